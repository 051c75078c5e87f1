import json
import random
import tasks
import server/scenarios {
  TestClient, anonymous, count_writes_containing, kill, power_loss, start, wait,
}
import server/two_worlds
import ./helpers {
  add_router, hourly, log_in, post_key, post_operator, post_sample, post_tunnel, put_settings,
  standing, usual, with_server, with_tunnel,
}

test "a key is shown once, and is listed until it's revoked" with scenarios {
  with_server(() => {
    admin = log_in("admin")
    created = post_key(admin, "ams1")
    (id, key) = (created.text_at("id"), created.text_at("key"))

    listed = admin.get("/api/routers/ams1/keys")
    expect listed.text_at("keys.0.id") == id and not listed.contains(key)
    expect count_writes_containing(id) > 0 and count_writes_containing(key) == 0

    expect admin.delete("/api/routers/fra1/keys/{id}").status() == 404
    expect admin.delete("/api/routers/ams1/keys/{id}").status() == 204
    expect admin.get("/api/routers/ams1/keys").int_at("keys.size") == 0
  })
}

test "a router may have 100 working keys, which are listed oldest first" with scenarios {
  with_server(() => {
    admin = log_in("admin")
    labels = List.filled_by<Text>(100, i => "k{i}")
    for label in labels {
      body = json.object().put("label", label).finish()
      expect admin.post("/api/routers/r1/keys", body).status() == 201
    }

    listed = admin.get("/api/routers/r1/keys")
    expect listed.int_at("keys.size") == 100
    for i, label in labels { expect listed.text_at("keys.{i}.label") == label }

    refused = post_key(admin, "r1")
    expect refused.status() == 409 and refused.text_at("error") == "too_many_keys"
    revoke_oldest_key(admin, "r1")
    expect post_key(admin, "r1").status() == 201
    expect admin.get("/api/routers").json_at("items") == `[{"name":"r1","key_count":100}]`
  })
}

test "an old session needs the password to make a key" with scenarios {
  with_server(() => {
    admin = log_in("admin")
    wait(11m)
    expect post_key(admin, "ams1").status() == 403
    expect admin.post("/api/routers/ams1/keys", `{"password":"admin password"}`).status() == 201
  })
}

test "a router can't act as an operator" with scenarios {
  with_server(() => {
    ams1 = add_router(log_in("admin"), "ams1")
    expect post_tunnel(ams1, "ams-fra").status() == 401
    expect post_key(ams1, "fra1").status() == 401
  })
}

test "a router is told the reservation, and its run outlasts a power failure" with scenarios {
  with_tunnel(usual, (_, ams1) => {
    expect post_sample(ams1, "ams-fra", 950).body == `{"number":1,"reserved_kbps":100}`
    expect post_sample(ams1, "ams-fra", 200).body == `{"number":2,"reserved_kbps":100}`
    power_loss()
    start([])
    expect post_sample(ams1, "ams-fra", 200).body == `{"number":3,"reserved_kbps":1000}`
  })
}

test "a retry gets its first reply again, if it has the same router key" with scenarios {
  with_tunnel(hourly, (admin, ams1) => {
    once = ams1.with_header("idempotency-key", "a")
    first = post_sample(once, "ams-fra", 900)
    expect first.body == `{"number":1,"reserved_kbps":1000}`
      and not first.contains("x-already-done")
    for _ in 0..3 { _ = post_sample(ams1, "ams-fra", 50_000) }
    expect standing(admin, "ams-fra").0 == 50_000

    retried = post_sample(once, "ams-fra", 900)
    expect retried.status() == 201 and retried.body == first.body
    expect retried.header("x-already-done") == "1"
    reused = post_sample(once, "ams-fra", 901)
    expect reused.status() == 409 and reused.text_at("error") == "key_reused"
    expect admin.get("/api/tunnels/ams-fra/samples").int_at("items.size") == 4

    other_key = add_router(admin, "ams1").with_header("idempotency-key", "a")
    expect post_sample(other_key, "ams-fra", 900).body == `{"number":5,"reserved_kbps":50000}`
  })
}

test "only a tunnel's own router can post its samples" with scenarios {
  with_tunnel(usual, (admin, ams1) => {
    fra1 = add_router(admin, "fra1")
    expect post_sample(fra1, "ams-fra", 1).status() == 404
    expect post_sample(fra1, "ams-fra", 1).body == post_sample(fra1, "unknown", 1).body
    expect post_sample(admin, "ams-fra", 1).status() == 401
    expect post_sample(anonymous(), "ams-fra", 1).status() == 401
    expect post_sample(ams1, "ams-fra", 1).int_at("number") == 1

    key_id = admin.get("/api/routers/ams1/keys").text_at("keys.0.id")
    expect admin.delete("/api/routers/ams1/keys/{key_id}").status() == 204
    expect post_sample(ams1, "ams-fra", 1).status() == 401
  })
}

test "a router can't tell that another's tunnel exists" with scenarios {
  // The outsiders would replay the admin's login, password and all, and then be outsiders no more.
  two_worlds.run(with_server, except: ["POST /login", "POST /api/login"], worlds => {
    admin = log_in("admin")
    (ams1, fra1) = (add_router(admin, "ams1"), add_router(admin, "fra1"))
    _ = post_tunnel(admin, "fra-lon", router: "fra1")
    _ = worlds.secretly(owner: admin, outsiders: [fra1, anonymous()], () => {
      created = post_tunnel(admin, "ams-fra")
      for kbps in [950, 200, 300] { expect post_sample(ams1, "ams-fra", kbps).status() == 201 }
      created
    })

    expect post_sample(fra1, "ams-fra", 1).status() == 404
    expect post_sample(fra1, "ams-fra", -1).status() == 400
    expect post_sample(fra1, "fra-lon", 1).status() == 201
  })
}

test "a sample has to be a whole number in range" with scenarios {
  with_tunnel(usual, (_, ams1) => {
    for body in [`{"kbps":-1}`, `{"kbps":1000000000001}`, `{"kbps":1.5}`, `{}`] {
      expect ams1.post("/api/tunnels/ams-fra/samples", body).status() == 400
    }

    expect post_sample(ams1, "ams-fra", 1_000_000_000_000).int_at("number") == 1
  })
}

// One page of the routers, each as its name and its count of keys.
fn routers_in(page: scenarios.Reply) -> List<(Text, Int)> {
  List.filled_by(Size(page.int_at("items.size")), i => {
    (page.text_at("items.{i}.name"), page.int_at("items.{i}.key_count"))
  })
}

fn revoke_oldest_key(operator: TestClient, router: Str) {
  id = operator.get("/api/routers/{router}/keys").text_at("keys.0.id")
  expect operator.delete("/api/routers/{router}/keys/{id}").status() == 204
}

test "a key can be found, though its maker has gone and its router has no tunnel" with scenarios {
  with_server(() => {
    admin = log_in("admin")
    _ = post_tunnel(admin, "t", router: "r1")
    _ = post_key(admin, "ams1")
    ams1 = add_router(admin, "ams1")
    ann_id = post_operator(admin, "ann").text_at("id")
    _ = post_key(log_in("ann"), "fra2")
    expect admin.delete("/api/operators/{ann_id}").status() == 204

    all: List<(Text, Int)> = [("ams1", 2), ("fra2", 1), ("r1", 0)]
    expect routers_in(admin.get("/api/routers")) == all
    kill()
    start([])
    expect routers_in(admin.get("/api/routers")) == all

    first = admin.get("/api/routers?limit=2")
    expect routers_in(first) == [("ams1", 2), ("fra2", 1)]
    expect admin.get("/api/routers?limit=2&from={first.text_at("next")}").body
      == `{"items":[{"name":"r1","key_count":0}],"next":null}`
    for outsider in [anonymous(), ams1] { expect outsider.get("/api/routers").status() == 401 }

    for router in ["fra2", "ams1"] { revoke_oldest_key(admin, router) }
    _ = put_settings(admin, "t", usual, router: "r2")
    expect routers_in(admin.get("/api/routers")) == [("ams1", 1), ("r2", 0)]
  })
}

test "the routers take a limit and a cursor as the tunnels do" with scenarios {
  with_server(() => {
    admin = log_in("admin")
    for name in ["a", "b"] { _ = post_tunnel(admin, name, router: name) }
    for list in ["/api/tunnels", "/api/routers"] {
      for limit in [0, 1001] { expect admin.get("{list}?limit={limit}").status() == 400 }
      expect admin.get("{list}?limit=2").json_at("next") == "null"
      expect admin.get("{list}?from=not-a-cursor").text_at("items.0.name") == "a"
    }
  })
}

fn all_routers(operator: TestClient, limit: Int) -> List<(Text, Int)> {
  var routers = List<(Text, Int)>(), from = ""
  loop {
    page = operator.get("/api/routers?limit={limit}&from={from}")
    routers.append(routers_in(page))
    if page.json_at("next") == "null" { return routers }
    expect page.int_at("items.size") == limit
    from = page.text_at("next")
  }
}

// Does what an admin would after a theft, knowing none of the routers' names.
fn revoke_every_key(operator: TestClient) {
  for (router, key_count) in all_routers(operator, 2) {
    for _ in 0..key_count { revoke_oldest_key(operator, router) }
  }
}

// Some of these begin with others, or differ only in case.
const router_names: List<Text> = ["R", "r", "r-1", "r.1", "r1", "r10"]

test "the list has just the routers with a key or a tunnel, and leads to every key" (seed: u64)
    with scenarios {
  with_server(() => {
    admin = log_in("admin")
    var rng = random.new(seed), keys = List<(Text, TestClient)>(), router_of = Map<Text, Text>()
    for _ in 0..25 {
      router = copy router_names[rng.below(router_names.size)]
      match rng.below(8) {
        0..=2 => keys.push((router, add_router(admin, router)))
        3 | 4 => {
          at = keys.find_where(((name, _)) => name == router) else continue
          revoke_oldest_key(admin, router)
          _ = keys.remove(at)
        }
        5 | 6 => {
          tunnel = "t{rng.below(3)}"
          if post_tunnel(admin, tunnel, router: router).status() == 409 {
            expect put_settings(admin, tunnel, usual, router: router).status() == 200
          }

          router_of[tunnel] = router
        }
        else => {
          power_loss()
          start([])
        }
      }

      counted = router_names.map(name => (name, Int(keys.count(key => key.0 == name))))
      expected = counted.filter(((name, count)) => count > 0 or router_of.values().has(name))
      expect all_routers(admin, 1 + rng.below(4)) == expected
    }

    // A key that works gets 404 here.
    for (_, key) in keys { expect post_sample(key, "unknown", 1).status() == 404 }
    revoke_every_key(admin)
    for (_, key) in keys { expect post_sample(key, "unknown", 1).status() == 401 }
  })
}

test "whatever fails as keys are made, each one that works can be found" with scenarios {
  set_time_limit(5m)
  with_server(() => {
    admin = log_in("admin")
    _ = simulate(() => tasks.map_index(2, i => post_key(admin, "r{i}")))
    revoke_every_key(admin)
    for i in 0..2 {
      expect admin.get("/api/routers/r{i}/keys").int_at("keys.size") == 0
    }
  })
}
