import server/scenarios { anonymous, kill, start }
import ./helpers {
  add_router, log_in, post_sample, post_tunnel, put_settings, usual, with_server, with_tunnel,
}

test "a new tunnel has its lowest reservation, and keeps its name after a crash" with scenarios {
  with_server(() => {
    admin = log_in("admin")
    created = post_tunnel(admin, "ams-fra", Policy { ..usual, min_kbps: 250 })
    expect created.status() == 201 and created.int_at("reserved_kbps") == 300

    kill()
    start([])
    expect post_tunnel(admin, "ams-fra", router: "ams2").status() == 409
  })
}

test "a stranger can't create a tunnel" with scenarios {
  with_server(() => { expect post_tunnel(anonymous(), "ams-fra").status() == 401 })
}

test "a name has to fit in a path" with scenarios {
  with_server(() => {
    admin = log_in("admin")
    for name in ["", "..", "a/b", "a b", "<b>", "é", "a".repeat(65)] {
      expect post_tunnel(admin, name).status() == 400
      expect post_tunnel(admin, "ams-fra", router: name).status() == 400
    }

    expect post_tunnel(admin, "a".repeat(64), router: "Core_1.ams").status() == 201
  })
}

test "settings that can't work are refused" with scenarios {
  with_server(() => {
    admin = log_in("admin")
    good = `{"name":"t","router":"r","policy":{json}}`.replace(`{json}`, json.encode(usual))
    for (field, bad) in [
      (`"min_kbps":100`, `"min_kbps":-1`),
      (`"min_kbps":100`, `"min_kbps":10001`),
      (`"max_kbps":10000`, `"max_kbps":1000000000001`),
      (`"step_kbps":100`, `"step_kbps":0`),
      (`"step_kbps":100`, `"step_kbps":10001`),
      (`"threshold_percent":10`, `"threshold_percent":-1`),
      (`"interval_seconds":60`, `"interval_seconds":0`),
      (`"overflow_samples":3`, `"overflow_samples":0`),
    ] {
      expect admin.post("/api/tunnels", good.replace(field, bad)).status() == 400
    }

    expect admin.post("/api/tunnels", good).status() == 201
  })
}

test "a resize is listed with its values, its time and its reason" with scenarios {
  with_tunnel(usual, (admin, ams1) => {
    for kbps in [950, 200, 300, 1001] { _ = post_sample(ams1, "ams-fra", kbps) }
    tunnel = admin.get("/api/tunnels/ams-fra")
    expect tunnel.int_at("reserved_kbps") == 1000 and tunnel.int_at("overflow_count") == 1

    samples = admin.get("/api/tunnels/ams-fra/samples")
    expect samples.int_at("items.0.kbps") == 1001
      and samples.int_at("items.0.reserved_kbps") == 1000
    expect samples.int_at("items.1.kbps") == 300 and samples.int_at("items.1.reserved_kbps") == 100

    resize = json.object()
      .put("number", 1)
      .put("at", samples.text_at("items.1.at"))
      .put("old_kbps", 100)
      .put("new_kbps", 1000)
      .put("reason", "overflow")
      .put("peak_kbps", 950)
      .put("wanted_kbps", 1000)
      .raw("limited_by", "null")
    expect admin.get("/api/tunnels/ams-fra/resizes").json_at("items") == "[{resize.finish()}]"
  })
}

test "pages of history have one tunnel's rows, and don't shift as more arrive" with scenarios {
  with_tunnel(usual, (admin, ams1) => {
    _ = post_tunnel(admin, "ams-fra2")
    for kbps in 1..=3 {
      _ = post_sample(ams1, "ams-fra", kbps)
      _ = post_sample(ams1, "ams-fra2", 500)
    }

    first = admin.get("/api/tunnels/ams-fra/samples?limit=2")
    expect first.int_at("items.0.kbps") == 3 and first.int_at("items.1.kbps") == 2
    _ = post_sample(ams1, "ams-fra", 4)
    last = admin.get("/api/tunnels/ams-fra/samples?limit=2&from={first.text_at("next")}")
    expect last.int_at("items.size") == 1 and last.int_at("items.0.kbps") == 1
    expect last.json_at("next") == "null"

    expect admin.get("/api/tunnels/ams-fra/resizes").int_at("items.size") == 0
    expect admin.get("/api/tunnels").text_at("items.1.name") == "ams-fra2"
    for path in ["", "/samples", "/resizes"] {
      expect admin.get("/api/tunnels/ams{path}").status() == 404
    }
  })
}

test "new settings never move the reservation" with scenarios {
  with_tunnel(Policy { ..usual, max_kbps: 1000, overflow_samples: 1 }, (admin, ams1) => {
    expect post_sample(ams1, "ams-fra", 5000).int_at("reserved_kbps") == 1000
    for policy in [
      Policy { ..usual, max_kbps: 999 },
      Policy { ..usual, min_kbps: 1001 },
      Policy { ..usual, step_kbps: 300 },
    ] {
      expect put_settings(admin, "ams-fra", policy, router: "ams1").status() == 409
    }

    roomier = Policy { ..usual, overflow_samples: 1 }
    expect put_settings(admin, "ams-fra", roomier, router: "ams1").int_at("reserved_kbps") == 1000
    expect post_sample(ams1, "ams-fra", 5000).int_at("reserved_kbps") == 5000
    expect put_settings(admin, "unknown", usual, router: "ams1").status() == 404
  })
}

test "a tunnel can move to another router" with scenarios {
  with_tunnel(usual, (admin, ams1) => {
    expect put_settings(admin, "ams-fra", usual, router: "ams2").text_at("router") == "ams2"
    expect post_sample(ams1, "ams-fra", 1).status() == 404
    expect post_sample(add_router(admin, "ams2"), "ams-fra", 1).status() == 201
  })
}
