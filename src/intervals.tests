import tasks
import server/scenarios {
  Reply, TestClient, anonymous, becomes_true, kill, set_disk_fault, start, wait,
}
import ./helpers {
  hourly, post_sample, post_tunnel, resizes, standing, usual, with_router, with_tunnel,
}
import ./policy { Policy }

test "intervals end by themselves, and silent ones change nothing" with scenarios {
  with_tunnel(usual, (admin, ams1) => {
    _ = post_sample(ams1, "ams-fra", 450)
    wait(58s)
    expect resizes(admin, "ams-fra").is_empty()
    wait(3s)
    expect resizes(admin, "ams-fra") == ["100 to 500: threshold"]

    wait(5m)
    _ = post_sample(ams1, "ams-fra", 150)
    wait(1m)
    expect resizes(admin, "ams-fra") == ["100 to 500: threshold", "500 to 200: threshold"]
  })
}

test "an interval that ends while the server is down is acted on once" with scenarios {
  with_tunnel(usual, (admin, ams1) => {
    _ = post_sample(ams1, "ams-fra", 450)
    for _ in 0..2 {
      kill()
      wait(5m)
      start([])
      wait(2s)
      expect resizes(admin, "ams-fra") == ["100 to 500: threshold"]
    }
  })
}

test "a clock that's set back doesn't end an interval twice" with scenarios {
  with_tunnel(Policy { ..usual, interval_seconds: 300 }, (admin, ams1) => {
    _ = post_sample(ams1, "ams-fra", 9000)
    wait(301s)
    scenarios.move_clock(-70s)
    _ = post_sample(ams1, "ams-fra", 150)
    wait(80s)
    _ = post_sample(ams1, "ams-fra", 8950)
    wait(10m)
    expect resizes(admin, "ams-fra") == ["100 to 9000: threshold"]
  })
}

test "a clock that jumps forward ends the open interval early" with scenarios {
  with_router((admin, ams1) => {
    _ = post_tunnel(admin, "t", hourly, start_kbps: 80_000)
    expect post_sample(ams1, "t", 2000).int_at("reserved_kbps") == 80_000
    scenarios.move_clock(2h)
    expect post_sample(ams1, "t", 2000).int_at("reserved_kbps") == 2000
    expect resizes(admin, "t") == ["80000 to 2000: threshold"]
  })
}

test "a threshold of 100% never lets a tunnel shrink" with scenarios {
  with_router((admin, ams1) => {
    for threshold_percent in [99, 100] {
      policy = Policy { ..hourly, min_kbps: 0, interval_seconds: 2, threshold_percent }
      _ = post_tunnel(admin, "at-{threshold_percent}", policy, start_kbps: 80_000)
      expect post_sample(ams1, "at-{threshold_percent}", 0).status() == 201
    }

    wait(3s)
    expect resizes(admin, "at-99") == ["80000 to 0: threshold"]
    expect resizes(admin, "at-100").is_empty()
  })
}

test "an interval that ends while the disk is full is acted on once there's room" with scenarios {
  with_tunnel(Policy { ..hourly, interval_seconds: 2 }, (admin, ams1) => {
    _ = post_sample(ams1, "ams-fra", 9000)
    set_disk_fault(:full)
    wait(8s)
    expect standing(admin, "ams-fra").0 == 1000 and resizes(admin, "ams-fra").is_empty()
    login = anonymous().post("/api/login", "name=admin&password=admin+password", :form)
    expect login.status() == 507

    set_disk_fault(:ok)
    expect becomes_true(1m, () => standing(admin, "ams-fra").0 == 9000)
    wait(1m)
    expect resizes(admin, "ams-fra") == ["1000 to 9000: threshold"]
  })
}

fn post_once(router: TestClient, key: Int, kbps: Int) -> Reply {
  post_sample(router.with_header("idempotency-key", "sample-{key}"), "ams-fra", kbps)
}

test "samples that race each other and an interval's end make one resize" with scenarios {
  with_tunnel(Policy { ..usual, interval_seconds: 2 }, (admin, ams1) => {
    _ = post_sample(ams1, "ams-fra", 450)
    scenarios.move_clock(2s)
    replies = simulate(only: [], () => tasks.map_index(3, i => post_once(ams1, i, 450)))
    expect replies.map(reply => reply.int_at("number")).sorted() == [2, 3, 4]
    expect resizes(admin, "ams-fra") == ["100 to 500: threshold"]
  })
}

test "whatever fails, retried samples count once and make one resize" with scenarios {
  set_time_limit(5m)
  with_tunnel(Policy { ..usual, interval_seconds: 86_400 }, (admin, ams1) => {
    replies = simulate(() => tasks.map_index(3, i => post_once(ams1, i, 450)))
    saved = admin.get("/api/tunnels/ams-fra/samples").int_at("items.size")
    expect saved >= replies.count(reply => reply.end is :status(201))

    for i in 0..3 { expect post_once(ams1, i, 450).status() == 201 }
    expect admin.get("/api/tunnels/ams-fra/samples").int_at("items.size") == 3
    expect resizes(admin, "ams-fra") == ["100 to 500: overflow"]
  })
}

test "whatever fails as an interval ends, it makes one resize" with scenarios {
  set_time_limit(5m)
  with_tunnel(Policy { ..usual, interval_seconds: 2 }, (admin, ams1) => {
    _ = post_sample(ams1, "ams-fra", 450)
    simulate(() => wait(3s))
    expect becomes_true(2m, () => not resizes(admin, "ams-fra").is_empty())
    expect resizes(admin, "ams-fra") == ["100 to 500: threshold"]
  })
}
