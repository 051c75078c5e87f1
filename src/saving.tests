// What /healthz says while samples can and can't be saved.
import server/scenarios { anonymous, becomes_true, consistently, set_disk_fault }
import ./helpers { hourly, post_sample, post_tunnel, with_tunnel }

fn health() -> Int { anonymous().get("/healthz").status() }

test "it gives 503 for as long as the disk is full, and recovers by itself" with scenarios {
  with_tunnel(hourly, (admin, ams1) => {
    expect post_sample(ams1, "ams-fra", 9000).status() == 201 and health() == 200

    set_disk_fault(:full)
    expect post_sample(ams1, "ams-fra", 9000).status() == 507
    expect becomes_true(10s, () => health() == 503)
    expect consistently(1m, () => health() == 503)
    for path in ["/api/tunnels/ams-fra", "/api/tunnels/ams-fra/samples", "/tunnels/ams-fra"] {
      expect admin.get(path).status() == 200
    }

    set_disk_fault(:ok)
    expect becomes_true(30s, () => health() == 200)
    expect post_sample(ams1, "ams-fra", 9000).int_at("number") == 2
  })
}

test "a request that's refused for its own fault doesn't affect it" with scenarios {
  with_tunnel(hourly, (admin, ams1) => {
    expect post_sample(ams1, "ams-fra", -1).status() == 400
    expect post_sample(anonymous(), "ams-fra", 1).status() == 401
    expect post_sample(ams1, "unknown", 1).status() == 404
    expect post_tunnel(admin, "ams-fra", "ams1").status() == 409
    expect consistently(30s, () => health() == 200)
  })
}
