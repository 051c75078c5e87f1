// Changes of settings that leave some of them out.
import json
import tasks
import server/scenarios { TestClient }
import ./helpers { add_router, hourly, post_sample, post_starting_at, with_links }
import ./policy { Policy }

// Runs a scene whose tunnel "t" has 40,000 on the link "core". It's passed the admin.
fn with_started_tunnel(scene: fn(TestClient)) {
  with_links([("core", 100_000)], (admin, _) => {
    expect post_starting_at(admin, "t", "40000", ["core"]).status() == 201
    scene(admin)
  })
}

fn put(operator: TestClient, body: Str) -> scenarios.Reply { operator.put("/api/tunnels/t", body) }

test "a new threshold doesn't undo a move to another router" with scenarios {
  with_started_tunnel(admin => {
    expect put(admin, `{"router":"r2"}`).status() == 200
    changed = put(admin, `{"policy":{"threshold_percent":20}}`)
    expect changed.status() == 200 and changed.text_at("router") == "r2"
    expect changed.json_at("policy") == json.encode(Policy { ..hourly, threshold_percent: 20 })
    expect changed.json_at("links") == `["core"]` and changed.int_at("reserved_kbps") == 40_000
    expect admin.get("/api/tunnels/t/resizes").int_at("items.size") == 0

    expect put(admin, `{}`).body == changed.body
    expect put(admin, `{"policy":{}}`).body == changed.body
    expect post_sample(add_router(admin, "r2"), "t", 9000).status() == 201
  })
}

test "changes that are sent at once all take effect" with scenarios {
  with_started_tunnel(admin => {
    bodies = [
      `{"policy":{"threshold_percent":30}}`,
      `{"policy":{"overflow_samples":5}}`,
      `{"router":"r2"}`,
    ]
    replies = simulate(only: [], () => tasks.map(bodies, body => put(admin, body)))
    expect replies.all(reply => reply.status() == 200)

    shown = admin.get("/api/tunnels/t")
    both = Policy { ..hourly, threshold_percent: 30, overflow_samples: 5 }
    expect shown.json_at("policy") == json.encode(both) and shown.text_at("router") == "r2"
  })
}

test "a change that's refused alters nothing" with scenarios {
  with_started_tunnel(admin => {
    before = admin.get("/api/tunnels/t").body
    for body in [`{"policy":{"max_kbps":30000}}`, `{"router":"r3","policy":{"step_kbps":3000}}`] {
      refused = put(admin, body)
      expect refused.status() == 409 and refused.text_at("error") == "not_allowed"
    }

    for body in [
      `{"policy":{"min_kbps":200000}}`,
      `{"router":null}`,
      `{"policy":null}`,
      `{"policy":{"step_kbps":null}}`,
      `{"policy":{"step_kbps":0}}`,
      `{"policy":{"step":500}}`,
      `{"start_kbps":50000}`,
      `null`,
      `[]`,
      "",
    ] {
      expect put(admin, body).status() == 400
    }

    expect admin.get("/api/tunnels/t").body == before
  })
}

test "a tunnel has to exist to be changed, and needs a whole policy to be created" with scenarios {
  with_started_tunnel(admin => {
    expect admin.put("/api/tunnels/unknown", `{"router":"r2"}`).status() == 404
    unfit = json.encode(hourly).replace(`"min_kbps":1000`, `"min_kbps":200000`)
    whole = json.object().put("router", "r2").raw("policy", unfit).finish()
    expect admin.put("/api/tunnels/unknown", whole).status() == 400

    partial = `{"name":"new","router":"r2","policy":{"threshold_percent":20}}`
    expect admin.post("/api/tunnels", partial).status() == 400
  })
}
