// Tunnels that are created with a `start_kbps`, as the API shows them.
import json
import tasks
import server/scenarios { Reply, TestClient, kill, start, wait }
import ./helpers {
  hourly, post_sample, post_tunnel, resizes, standing, tunnel_body, with_links, with_router,
}
import ./policy { Policy }

// Asks for a tunnel whose `start_kbps` is this JSON, which needn't be a number.
fn post_raw_start(operator: TestClient, name: Str, start_kbps: Str) -> Reply {
  body = tunnel_body(name, hourly, "ams1").raw("start_kbps", start_kbps)
  operator.post("/api/tunnels", body.finish())
}

fn is_bad_start(reply: Reply) -> Bool {
  reply.status() == 400 and reply.text_at("field") == "start_kbps"
}

test "a tunnel keeps the size that it starts at until its first resize" with scenarios {
  with_router((admin, ams1) => {
    created = post_tunnel(admin, "a", hourly, start_kbps: 40_000)
    expect created.status() == 201 and created.int_at("reserved_kbps") == 40_000
    expect created.int_at("overflow_count") == 0 and not created.contains("start_kbps")
    for _ in 0..2 {
      expect admin.get("/api/tunnels/a").body == created.body
      expect admin.get("/api/tunnels").json_at("items.0") == created.body
      expect admin.get("/api/tunnels/a/samples").int_at("items.size") == 0
      expect resizes(admin, "a").is_empty()
      kill()
      start([])
    }

    for kbps in [39_000, 40_000, 38_000] {
      expect post_sample(ams1, "a", kbps).int_at("reserved_kbps") == 40_000
      newest = admin.get("/api/tunnels/a/samples")
      expect newest.int_at("items.0.kbps") == kbps
      expect newest.int_at("items.0.reserved_kbps") == 40_000
      expect standing(admin, "a") == (40_000, 0, none)
    }

    for kbps in [41_000, 42_200, 41_500] { _ = post_sample(ams1, "a", kbps) }
    first = "40000 to 42500: overflow"
    expect standing(admin, "a") == (42_500, 0, none) and resizes(admin, "a") == [first]

    // It can't be started again, whether by its name or by its settings.
    expect post_tunnel(admin, "a", hourly, start_kbps: 60_000).status() == 409
    calmer = Policy { ..hourly, threshold_percent: 20 }
    settings = json.object().put("router", "ams1").put("policy", calmer).put("start_kbps", 60_000)
    expect admin.put("/api/tunnels/a", settings.finish()).status() == 400
    expect admin.get("/api/tunnels/a").int_at("policy.threshold_percent") == 10
    expect standing(admin, "a") == (42_500, 0, none) and resizes(admin, "a") == [first]
  })
}

test "the size that a tunnel starts at is no floor" with scenarios {
  with_router((admin, ams1) => {
    _ = post_tunnel(admin, "a", Policy { ..hourly, interval_seconds: 2 }, start_kbps: 40_000)
    wait(5s)
    expect standing(admin, "a") == (40_000, 0, none)

    for (kbps, reserved) in [(37_000, 40_000), (20_000, 20_000), (0, 1000)] {
      _ = post_sample(ams1, "a", kbps)
      wait(2s)
      expect standing(admin, "a") == (reserved, 0, none)
    }

    expect resizes(admin, "a") == ["40000 to 20000: threshold", "20000 to 1000: threshold"]
  })
}

test "a tunnel that isn't given a size starts at its lowest" with scenarios {
  with_router((admin, _) => {
    expect post_tunnel(admin, "left-out", hourly).int_at("reserved_kbps") == 1000
    expect post_raw_start(admin, "null", "null").int_at("reserved_kbps") == 1000
    expect post_tunnel(admin, "lowest", hourly, start_kbps: 1000).int_at("reserved_kbps") == 1000
  })
}

test "a size to start at is a whole number from 0 to 10^12" with scenarios {
  with_router((admin, _) => {
    for bad in ["1.5", `"40000"`, "true", "[40000]", "-500", "1000000000500", "9".repeat(30)] {
      expect is_bad_start(post_raw_start(admin, "a", bad))
    }

    expect admin.get("/api/tunnels").int_at("items.size") == 0
    expect post_tunnel(admin, "a", hourly, start_kbps: 40_000).status() == 201

    widest = Policy { ..hourly, min_kbps: 0, max_kbps: 1_000_000_000_000 }
    for kbps in [0, 1_000_000_000_000] {
      created = post_tunnel(admin, "at-{kbps}", widest, start_kbps: kbps)
      expect created.int_at("reserved_kbps") == kbps
    }
  })
}

test "a tunnel can't start outside its limits, or off its step" with scenarios {
  with_links([("full", 0)], (admin, _) => {
    uneven = Policy { ..hourly, min_kbps: 1200, max_kbps: 99_800 }
    _ = post_tunnel(admin, "taken", hourly, start_kbps: 40_000)
    for kbps in [0, 1000, 1200, 42_200, 99_800, 100_000] {
      expect is_bad_start(post_tunnel(admin, "a", uneven, start_kbps: kbps))
      expect is_bad_start(post_tunnel(admin, "taken", uneven, links: ["full"], start_kbps: kbps))
    }

    expect admin.get("/api/tunnels/a").status() == 404
    for kbps in [1500, 99_500] {
      created = post_tunnel(admin, "at-{kbps}", uneven, start_kbps: kbps)
      expect created.int_at("reserved_kbps") == kbps
    }
  })
}

fn reserved_on(operator: TestClient, link: Str) -> Int {
  operator.get("/api/links/{link}").int_at("reserved_kbps")
}

test "a tunnel needs room on each link for all that it starts at" with scenarios {
  with_links([("wide", 90_000), ("core", 40_000)], (admin, _) => {
    refused = post_tunnel(admin, "a", hourly, links: ["wide", "core"], start_kbps: 40_500)
    expect refused.status() == 409 and refused.text_at("error") == "link_full"
    expect refused.text_at("message") == "that would overfill the link core"
    expect admin.get("/api/tunnels/a").status() == 404
    expect reserved_on(admin, "wide") == 0 and reserved_on(admin, "core") == 0

    created = post_tunnel(admin, "a", hourly, links: ["wide", "core"], start_kbps: 40_000)
    expect created.status() == 201
    expect reserved_on(admin, "wide") == 40_000 and reserved_on(admin, "core") == 40_000
  })
}

test "of ten new tunnels that race for a link, only those that fit are created" with scenarios {
  with_links([("core", 100_000)], (admin, _) => {
    replies = tasks.map_index(10, i => {
      post_tunnel(admin, "t{i}", hourly, links: ["core"], start_kbps: 40_000)
    })

    expect replies.count(reply => reply.status() == 201) == 2
    expect replies.count(reply => reply.status() == 409) == 8
    expect admin.get("/api/tunnels").int_at("items.size") == 2
    expect reserved_on(admin, "core") == 80_000
  })
}
