// Which refusal a new tunnel or a change of settings gets, even when it has several faults.
import json
import server/scenarios { Reply, TestClient }
import ./helpers { hourly, post_tunnel, with_links }

// Runs a scene whose tunnel "t" has 40,000, and whose only link, "full", has no room.
fn with_full_link(scene: fn(TestClient)) {
  with_links([("full", 0)], (admin, _) => {
    expect post_tunnel(admin, "t", hourly, start_kbps: 40_000).status() == 201
    scene(admin)
  })
}

// The status, and then a 400's field or any other's error.
fn refusal(reply: Reply) -> Text {
  "{reply.status()} {reply.text_at(if reply.status() == 400 { "field" } else { "error" })}"
}

test "a new tunnel's unknown link comes before its size, and its name before room" with scenarios {
  with_full_link(admin => {
    off_step = post_tunnel(admin, "new", hourly, links: ["nope"], start_kbps: 42_200)
    expect refusal(off_step) == "400 links"
    expect refusal(post_tunnel(admin, "t", hourly, links: ["full"])) == "409 taken"
  })
}

test "a change of settings is refused for the first of its faults" with scenarios {
  with_full_link(admin => {
    for (tunnel, body, expected) in [
      ("t", `{"links":["full"],"policy":{"max_kbps":30000}}`, "409 link_full"),
      ("t", `{"links":["nope"],"policy":{"max_kbps":30000}}`, "400 links"),
      ("t", `{"links":["nope"],"policy":{"min_kbps":200000}}`, "400 policy"),
      ("unknown", `{"policy":{"min_kbps":200000}}`, "404 not_found"),
      ("unknown", `{"links":["nope"]}`, "404 not_found"),
      ("unknown", `{"policy":{"min_kbps":200000,"max_kbps":100000,"step_kbps":500}}`, "400 policy"),
    ] {
      expect refusal(admin.put("/api/tunnels/{tunnel}", body)) == expected
    }
  })
}

test "a policy that leaves no size is refused in the same words, however it's sent" with scenarios {
  with_full_link(admin => {
    unfit = json.encode(hourly).replace(`"min_kbps":1000`, `"min_kbps":200000`)
    new = json.object().put("name", "new").put("router", "ams1").raw("policy", unfit)
    for refused in [
      admin.post("/api/tunnels", new.finish()),
      admin.put("/api/tunnels/t", json.object().raw("policy", unfit).finish()),
      admin.put("/api/tunnels/t", `{"policy":{"min_kbps":200000}}`),
    ] {
      expect refusal(refused) == "400 policy"
      expect refused.text_at("message")
        == "policy: needs a multiple of step_kbps between min_kbps and max_kbps"
    }
  })
}
