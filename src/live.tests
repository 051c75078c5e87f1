import server/scenarios { anonymous, wait }
import ./helpers { post_sample, post_tunnel, usual, with_tunnel }

test "an open page hears of its own tunnel's samples and resizes" with scenarios {
  with_tunnel(usual, (admin, ams1) => {
    _ = post_tunnel(admin, "other", "ams1")
    expect admin.get("/tunnels/ams-fra").body.contains(`src="/live.js"`)
    expect admin.get("/live.js").header("content-type").starts_with("text/javascript")

    pages = [0, 1].map(_ => admin.stream("/api/tunnels/ams-fra/events"))
    for events in pages { expect events.next(1s).header("event") == "changed" }

    _ = post_sample(ams1, "other", 450)
    for events in pages { expect events.read_for(2s).is_empty() }

    _ = post_sample(ams1, "ams-fra", 450)
    for events in pages { expect events.read_for(1s).size == 1 }

    wait(45s)
    for events in pages { expect events.read_for(1s).is_empty() }
    wait(10s)
    expect admin.get("/api/tunnels/ams-fra").int_at("reserved_kbps") == 500
    for events in pages { expect events.read_for(1s).size == 1 }
  })
}

test "only an operator can listen, and only until they log out" with scenarios {
  with_tunnel(usual, (admin, ams1) => {
    expect anonymous().get("/api/tunnels/ams-fra/events").status() == 401
    expect ams1.get("/api/tunnels/ams-fra/events").status() == 401
    expect admin.get("/api/tunnels/unknown/events").status() == 404

    events = admin.stream("/api/tunnels/ams-fra/events")
    _ = events.next(1s)
    _ = admin.post("/logout", "", :form)
    expect events.wait_for_close(31s) is not none
  })
}
