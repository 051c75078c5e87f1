// What the tests share.
import json
import server/scenarios { Reply, TestClient, anonymous, as_user }
import ./main
import ./policy { Policy }

// Small sizes, and an interval that a test can wait for.
pub const usual = Policy {
  min_kbps: 100,
  max_kbps: 10_000,
  step_kbps: 100,
  threshold_percent: 10,
  interval_seconds: 60,
  overflow_samples: 3,
}

// Larger sizes, and an interval that's too long to end unless a test means it to.
pub const hourly = Policy {
  min_kbps: 1000,
  max_kbps: 100_000,
  step_kbps: 500,
  threshold_percent: 10,
  interval_seconds: 3600,
  overflow_samples: 3,
}

pub fn with_server(scene: fn()) {
  scenarios.run(main.main, settings: ["ADMIN_NAME=admin", "ADMIN_PASSWORD=admin password"], scene)
}

// Runs a scene that's passed the admin, and the router ams1, which has a key.
pub fn with_router(scene: fn(TestClient, TestClient)) {
  with_server(() => {
    admin = log_in("admin")
    scene(admin, add_router(admin, "ams1"))
  })
}

// This is `with_router`, with links that have these capacities.
pub fn with_links(links: [(Str, Int)], scene: fn(TestClient, TestClient)) {
  with_router((admin, ams1) => {
    for (name, kbps) in links { expect post_link(admin, name, kbps).status() == 201 }
    scene(admin, ams1)
  })
}

// This is `with_router`, where ams1 has the tunnel ams-fra.
pub fn with_tunnel(policy: Policy, scene: fn(TestClient, TestClient)) {
  with_router((admin, ams1) => {
    expect post_tunnel(admin, "ams-fra", policy).status() == 201
    scene(admin, ams1)
  })
}

pub fn log_in(name: Str) -> TestClient {
  as_user(name)
    .with_login(anonymous().post("/api/login", "name={name}&password={name}+password", :form))
}

pub fn post_operator(admin: TestClient, name: Str) -> Reply {
  body = json.object().put("name", name).put("password", "{name} password")
  admin.post("/api/operators", body.finish())
}

pub fn post_key(operator: TestClient, router: Str) -> Reply {
  operator.post("/api/routers/{router}/keys", "\{}")
}

// Returns a client that has a new key for this router.
pub fn add_router(operator: TestClient, router: Str) -> TestClient {
  with_key(router, post_key(operator, router))
}

pub fn with_key(router: Str, created: Reply) -> TestClient {
  as_user(router).with_header("authorization", "Bearer {created.text_at("key")}")
}

pub fn post_link(operator: TestClient, name: Str, kbps: Int) -> Reply {
  operator.post("/api/links", json.object().put("name", name).put("capacity_kbps", kbps).finish())
}

pub fn put_capacity(operator: TestClient, name: Str, kbps: Int) -> Reply {
  operator.put("/api/links/{name}", json.object().put("capacity_kbps", kbps).finish())
}

// The fields that a new tunnel has to have.
pub fn tunnel_body(name: Str, policy: Policy, router: Str) -> json.Writer {
  json.object().put("name", name).put("router", router).put("policy", policy)
}

pub fn post_tunnel(
  operator: TestClient,
  name: Str,
  policy: Policy = usual,
  router: Str = "ams1",
  links: List<Text>? = none,
  start_kbps: Int? = none,
) -> Reply {
  var body = tunnel_body(name, policy, router)
  if links is some(path) { body = body.put("links", path) }
  if start_kbps is some(kbps) { body = body.put("start_kbps", kbps) }
  operator.post("/api/tunnels", body.finish())
}

// Sends only the settings that it's given.
pub fn put_settings(
  operator: TestClient,
  name: Str,
  policy: Policy? = none,
  router: Str? = none,
  links: List<Text>? = none,
) -> Reply {
  var body = json.object()
  if policy is some(whole) { body = body.put("policy", whole) }
  if router is some(new_router) { body = body.put("router", new_router) }
  if links is some(path) { body = body.put("links", path) }
  operator.put("/api/tunnels/{name}", body.finish())
}

pub fn post_sample(router: TestClient, tunnel: Str, kbps: Int) -> Reply {
  router.post("/api/tunnels/{tunnel}/samples", json.object().put("kbps", kbps).finish())
}
