// What the tests share.
import json { Json }
import server/scenarios { Reply, TestClient, anonymous, as_user }
import ./main
import ./policy { Policy }
import ./reservation { Cut, Reason, Resize }

// Small sizes, and an interval that a test can wait for.
pub const usual = Policy {
  min_kbps: 100,
  max_kbps: 10_000,
  step_kbps: 100,
  threshold_percent: 10,
  interval_seconds: 60,
  overflow_samples: 3,
}

// Larger sizes, and an interval that's too long to end unless a test means it to.
pub const hourly = Policy {
  min_kbps: 1000,
  max_kbps: 100_000,
  step_kbps: 500,
  threshold_percent: 10,
  interval_seconds: 3600,
  overflow_samples: 3,
}

pub fn with_server(scene: fn()) {
  scenarios.run(main.main, settings: ["ADMIN_NAME=admin", "ADMIN_PASSWORD=admin password"], scene)
}

// Runs a scene that's passed the admin, and the router ams1, which has a key.
pub fn with_router(scene: fn(TestClient, TestClient)) {
  with_server(() => {
    admin = log_in("admin")
    scene(admin, add_router(admin, "ams1"))
  })
}

// This is `with_router`, with links that have these capacities.
pub fn with_links(links: [(Str, Int)], scene: fn(TestClient, TestClient)) {
  with_router((admin, ams1) => {
    for (name, kbps) in links { expect post_link(admin, name, kbps).status() == 201 }
    scene(admin, ams1)
  })
}

// This is `with_router`, where ams1 has the tunnel ams-fra.
pub fn with_tunnel(policy: Policy, scene: fn(TestClient, TestClient)) {
  with_router((admin, ams1) => {
    expect post_tunnel(admin, "ams-fra", policy).status() == 201
    scene(admin, ams1)
  })
}

pub fn log_in(name: Str) -> TestClient {
  as_user(name)
    .with_login(anonymous().post("/api/login", "name={name}&password={name}+password", :form))
}

pub fn post_operator(admin: TestClient, name: Str) -> Reply {
  body = json.object().put("name", name).put("password", "{name} password")
  admin.post("/api/operators", body.finish())
}

pub fn post_key(operator: TestClient, router: Str) -> Reply {
  operator.post("/api/routers/{router}/keys", "\{}")
}

// Returns a client that has a new key for this router.
pub fn add_router(operator: TestClient, router: Str) -> TestClient {
  with_key(router, post_key(operator, router))
}

pub fn with_key(router: Str, created: Reply) -> TestClient {
  as_user(router).with_header("authorization", "Bearer {created.text_at("key")}")
}

pub fn post_link(operator: TestClient, name: Str, kbps: Int) -> Reply {
  operator.post("/api/links", json.object().put("name", name).put("capacity_kbps", kbps).finish())
}

pub fn put_capacity(operator: TestClient, name: Str, kbps: Int) -> Reply {
  operator.put("/api/links/{name}", json.object().put("capacity_kbps", kbps).finish())
}

// The fields that a new tunnel has to have.
pub fn tunnel_body(name: Str, policy: Policy, router: Str) -> json.Writer {
  json.object().put("name", name).put("router", router).put("policy", policy)
}

pub fn post_tunnel(
  operator: TestClient,
  name: Str,
  policy: Policy = usual,
  router: Str = "ams1",
  links: List<Text>? = none,
  start_kbps: Int? = none,
) -> Reply {
  var body = tunnel_body(name, policy, router)
  if links is some(path) { body = body.put("links", path) }
  if start_kbps is some(kbps) { body = body.put("start_kbps", kbps) }
  operator.post("/api/tunnels", body.finish())
}

// Sends only the settings that it's given.
pub fn put_settings(
  operator: TestClient,
  name: Str,
  policy: Policy? = none,
  router: Str? = none,
  links: List<Text>? = none,
) -> Reply {
  var body = json.object()
  if policy is some(whole) { body = body.put("policy", whole) }
  if router is some(new_router) { body = body.put("router", new_router) }
  if links is some(path) { body = body.put("links", path) }
  operator.put("/api/tunnels/{name}", body.finish())
}

pub fn post_sample(router: TestClient, tunnel: Str, kbps: Int) -> Reply {
  router.post("/api/tunnels/{tunnel}/samples", json.object().put("kbps", kbps).finish())
}

// A tunnel's reservation, its overflow count and the link that holds it.
pub fn standing(operator: TestClient, tunnel: Str) -> (Int, Int, Text?) {
  shown = operator.get("/api/tunnels/{tunnel}")
  held_by = json.decode<Text?>(shown.json_at("held_by"))
  (shown.int_at("reserved_kbps"), shown.int_at("overflow_count"), held_by)
}

data ListedResize is Json {
  number: Int,
  at: Moment,
  old_kbps: Int,
  new_kbps: Int,
  reason: Reason,
  peak_kbps: Int,
  wanted_kbps: Int,
  limited_by: Text?,
}

// A tunnel's resizes, oldest first. They have to be numbered from 1, and to name a link just when
// they were cut.
pub fn listed_resizes(operator: TestClient, tunnel: Str) -> List<Resize> {
  listed = operator.get("/api/tunnels/{tunnel}/resizes").json_at("items")
  var oldest_first = List<Resize>()
  for item in json.decode<List<ListedResize>>(listed).reversed() {
    ListedResize { number, at, old_kbps, new_kbps, reason, peak_kbps, wanted_kbps, limited_by } =
      item
    expect number == oldest_first.size + 1 and (limited_by is none) == (wanted_kbps == new_kbps)
    cut = limited_by.map(link => Cut { wanted_kbps, link })
    oldest_first.push(Resize { at, old_kbps, new_kbps, reason, peak_kbps, cut })
  }

  oldest_first
}

// The same in words, as in "100 to 500: threshold" or "1000 to 4500: overflow, cut from 6000 by x".
pub fn resizes(operator: TestClient, tunnel: Str) -> List<Text> {
  listed_resizes(operator, tunnel).map<Text>(resize => {
    words = "{resize.old_kbps} to {resize.new_kbps}: {resize.reason.name}"
    cut = resize.cut else return words
    "{words}, cut from {cut.wanted_kbps} by {cut.link}"
  })
}
