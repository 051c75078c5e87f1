// What the tests share.
import json
import server/scenarios { Reply, TestClient, anonymous, as_user }
import ./main
import ./policy { Policy }

pub const usual = Policy {
  min_kbps: 100,
  max_kbps: 10_000,
  step_kbps: 100,
  threshold_percent: 10,
  interval_seconds: 60,
  overflow_samples: 3,
}

pub fn with_server(scene: fn()) {
  scenarios.run(main.main, settings: ["ADMIN_NAME=admin", "ADMIN_PASSWORD=admin password"], scene)
}

pub fn log_in(name: Str) -> TestClient {
  as_user(name)
    .with_login(anonymous().post("/api/login", "name={name}&password={name}+password", :form))
}

pub fn post_operator(admin: TestClient, name: Str) -> Reply {
  body = json.object().put("name", name).put("password", "{name} password")
  admin.post("/api/operators", body.finish())
}

pub fn post_tunnel(operator: TestClient, name: Str, router: Str, policy: Policy = usual) -> Reply {
  body = json.object().put("name", name).put("router", router).put("policy", policy)
  operator.post("/api/tunnels", body.finish())
}

pub fn put_settings(operator: TestClient, name: Str, router: Str, policy: Policy) -> Reply {
  body = json.object().put("router", router).put("policy", policy)
  operator.put("/api/tunnels/{name}", body.finish())
}

pub fn post_link(operator: TestClient, name: Str, kbps: Int) -> Reply {
  operator.post("/api/links", json.object().put("name", name).put("capacity_kbps", kbps).finish())
}

pub fn put_capacity(operator: TestClient, name: Str, kbps: Int) -> Reply {
  operator.put("/api/links/{name}", json.object().put("capacity_kbps", kbps).finish())
}

// The settings that the tests of links start from.
pub const hourly = Policy {
  min_kbps: 1000,
  max_kbps: 100_000,
  step_kbps: 500,
  threshold_percent: 10,
  interval_seconds: 3600,
  overflow_samples: 3,
}

// Creates a tunnel of the router ams1 on these links.
pub fn post_on_links(
  operator: TestClient,
  name: Str,
  links: List<Text>,
  policy: Policy = hourly,
) -> Reply {
  body = json.object().put("name", name).put("router", "ams1").put("policy", policy)
  operator.post("/api/tunnels", body.put("links", links).finish())
}

// Creates a tunnel of the router ams1, whose `start_kbps` is this JSON.
pub fn post_starting_at(
  operator: TestClient,
  name: Str,
  start_kbps: Str,
  links: List<Text> = [],
  policy: Policy = hourly,
) -> Reply {
  body = json.object().put("name", name).put("router", "ams1").put("policy", policy)
  operator.post("/api/tunnels", body.put("links", links).raw("start_kbps", start_kbps).finish())
}

pub fn put_links(
  operator: TestClient,
  name: Str,
  links: List<Text>,
  policy: Policy = hourly,
) -> Reply {
  body = json.object().put("router", "ams1").put("policy", policy).put("links", links)
  operator.put("/api/tunnels/{name}", body.finish())
}

// Runs a scene that has links with these capacities. It's passed the admin and the router ams1.
pub fn with_links(links: [(Str, Int)], scene: fn(TestClient, TestClient)) {
  with_server(() => {
    admin = log_in("admin")
    for (name, kbps) in links { expect post_link(admin, name, kbps).status() == 201 }
    scene(admin, add_router(admin, "ams1"))
  })
}

pub fn post_key(operator: TestClient, router: Str) -> Reply {
  operator.post("/api/routers/{router}/keys", "\{}")
}

// Returns a client that has a new key for this router.
pub fn add_router(operator: TestClient, router: Str) -> TestClient {
  with_key(router, post_key(operator, router))
}

pub fn with_key(router: Str, created: Reply) -> TestClient {
  as_user(router).with_header("authorization", "Bearer {created.text_at("key")}")
}

pub fn post_sample(router: TestClient, tunnel: Str, kbps: Int) -> Reply {
  router.post("/api/tunnels/{tunnel}/samples", json.object().put("kbps", kbps).finish())
}

// Runs a scene in which the router ams1 has the tunnel ams-fra. It's passed the admin and ams1.
pub fn with_tunnel(policy: Policy, scene: fn(TestClient, TestClient)) {
  with_server(() => {
    admin = log_in("admin")
    ams1 = add_router(admin, "ams1")
    expect post_tunnel(admin, "ams-fra", "ams1", policy).status() == 201
    scene(admin, ams1)
  })
}
