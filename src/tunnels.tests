import server/scenarios { anonymous, kill, start }
import ./helpers { log_in, post_tunnel, usual, with_server }

test "a new tunnel has its lowest reservation, and keeps its name after a crash" with scenarios {
  with_server(() => {
    admin = log_in("admin")
    created = post_tunnel(admin, "ams-fra", "ams1", Policy { ..usual, min_kbps: 250 })
    expect created.status() == 201 and created.int_at("reserved_kbps") == 300

    kill()
    start([])
    expect post_tunnel(admin, "ams-fra", "ams2").status() == 409
  })
}

test "a stranger can't create a tunnel" with scenarios {
  with_server(() => {
    expect post_tunnel(anonymous(), "ams-fra", "ams1").status() == 401
  })
}

test "a name has to fit in a path" with scenarios {
  with_server(() => {
    admin = log_in("admin")
    for name in ["", "..", "a/b", "a b", "<b>", "é", "a".repeat(65)] {
      expect post_tunnel(admin, name, "ams1").status() == 400
      expect post_tunnel(admin, "ams-fra", name).status() == 400
    }

    expect post_tunnel(admin, "a".repeat(64), "Core_1.ams").status() == 201
  })
}

test "settings that can't work are refused" with scenarios {
  with_server(() => {
    admin = log_in("admin")
    good = `{"name":"t","router":"r","policy":{json}}`.replace(`{json}`, json.encode(usual))
    for (field, bad) in [
      (`"min_kbps":100`, `"min_kbps":-1`),
      (`"min_kbps":100`, `"min_kbps":10001`),
      (`"max_kbps":10000`, `"max_kbps":1000000000001`),
      (`"step_kbps":100`, `"step_kbps":0`),
      (`"step_kbps":100`, `"step_kbps":10001`),
      (`"threshold_percent":10`, `"threshold_percent":-1`),
      (`"interval_seconds":60`, `"interval_seconds":0`),
      (`"overflow_samples":3`, `"overflow_samples":0`),
    ] {
      expect admin.post("/api/tunnels", good.replace(field, bad)).status() == 400
    }

    expect admin.post("/api/tunnels", good).status() == 201
  })
}
