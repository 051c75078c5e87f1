// What /healthz says while samples can and can't be saved.
import random
import server/scenarios {
  DiskFault, TestClient, anonymous, becomes_true, consistently, kill, set_disk_fault, start,
}
import ./helpers { hourly, post_sample, post_tunnel, with_tunnel }

fn health() -> Int { anonymous().get("/healthz").status() }

// Each core reuses its answer for 250 ms, so they may disagree for that long after a change.
fn await_health(status: Int, time_limit: Duration) {
  expect becomes_true(time_limit - 250ms, () => health() == status)
  scenarios.wait(250ms)
}

test "it gives 503 for as long as the disk is full, and recovers by itself" with scenarios {
  with_tunnel(hourly, (admin, ams1) => {
    expect post_sample(ams1, "ams-fra", 9000).status() == 201 and health() == 200

    set_disk_fault(:full)
    expect post_sample(ams1, "ams-fra", 9000).status() == 507
    await_health(503, 10s)
    expect consistently(1m, () => health() == 503)
    for path in ["/api/tunnels/ams-fra", "/api/tunnels/ams-fra/samples", "/tunnels/ams-fra"] {
      expect admin.get(path).status() == 200
    }

    set_disk_fault(:ok)
    await_health(200, 30s)
    expect post_sample(ams1, "ams-fra", 9000).int_at("number") == 2
  })
}

test "a request that's refused for its own fault doesn't affect it" with scenarios {
  with_tunnel(hourly, (admin, ams1) => {
    expect post_sample(ams1, "ams-fra", -1).status() == 400
    expect post_sample(anonymous(), "ams-fra", 1).status() == 401
    expect post_sample(ams1, "unknown", 1).status() == 404
    expect post_tunnel(admin, "ams-fra").status() == 409
    expect consistently(30s, () => health() == 200)
  })
}

// These are refused whatever state the disk is in.
fn send_bad_requests(admin: TestClient, ams1: TestClient) {
  once = ams1.with_header("idempotency-key", "once")
  for reply in [
    post_sample(ams1, "ams-fra", -1),
    post_sample(ams1, "unknown", 1),
    post_sample(admin, "ams-fra", 1),
    post_sample(once, "ams-fra", 2),
    ams1.post("/api/tunnels/ams-fra/samples", " ".repeat(70_000)),
    post_tunnel(admin, "ams-fra"),
  ] {
    expect reply.status() >= 400
  }
}

const disk_states: List<DiskFault> = [:ok, :full, :error]

test "it follows the disk, through restarts and with or without samples" (seed: u64)
    with scenarios {
  with_tunnel(hourly, (admin, ams1) => {
    expect post_sample(ams1.with_header("idempotency-key", "once"), "ams-fra", 1).status() == 201
    var rng = random.new(seed)
    for _ in 0..4 {
      disk = copy disk_states[rng.below(disk_states.size)]
      set_disk_fault(disk, optional: true)
      (status, time_limit) = if disk is :ok { (200, 30s) } else { (503, 10s) }
      if disk is not :error and rng.below(3) == 0 {
        kill()
        start([])
        expect health() == status
      }

      if disk is not :ok and rng.below(2) == 0 {
        expect post_sample(ams1, "ams-fra", 1).status() >= 500
      }

      await_health(status, time_limit)
      send_bad_requests(admin, ams1)
      expect consistently(20s, () => health() == status)
      expect admin.get("/api/tunnels/ams-fra/samples").status() == 200
      expect (post_sample(ams1, "ams-fra", 1).status() == 201) == (status == 200)
    }
  })
}

test "a sample that's refused counts, even if the next trial passes" with scenarios {
  with_tunnel(hourly, (_, ams1) => {
    set_disk_fault(:error)
    expect post_sample(ams1, "ams-fra", 1).status() >= 500
    set_disk_fault(:ok)
    expect consistently(10s, () => health() == 503)
    expect becomes_true(20s, () => health() == 200)
  })
}

test "a sample that's sent slowly doesn't affect it" with scenarios {
  with_tunnel(hourly, (_, ams1) => {
    for time in [29s, 31s, 59s, 90s] {
      _ = post_sample(ams1.with_timeout(2m).with_slow_body(time), "ams-fra", 1)
      expect consistently(1s, () => health() == 200)
    }
  })
}

test "samples that race with one idempotency key don't affect it" with scenarios {
  with_tunnel(hourly, (_, ams1) => {
    twice = ams1.with_header("idempotency-key", "twice")
    _ = simulate(only: [], () => tasks.map_index(3, i => post_sample(twice, "ams-fra", i / 2)))
    expect consistently(1s, () => health() == 200)
  })
}

test "a trial that hangs counts as failed" {
  var signs = Signs()
  now = Clock.monotonic()
  signs.end_trial(true)
  signs.begin_trial(now)
  expect signs.is_possible(now + 14s) and not signs.is_possible(now + 15s)
}

test "SIGTERM during a trial is a clean exit" with scenarios {
  with_tunnel(hourly, (_, _) => {
    since = scenarios.checkpoint()
    set_disk_fault(:slow(2s))
    scenarios.wait(6s)
    scenarios.send_sigterm()
    expect since.exit_codes() == [0]
  })
}
