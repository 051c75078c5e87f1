// Changes of settings that leave some of them out.
import json
import random
import tasks
import server/scenarios { TestClient }
import ./helpers { add_router, hourly, post_sample, post_tunnel, with_links }
import ./policy { Policy }

// Runs a scene whose tunnel "t" has 40,000 on the link "core". It's passed the admin.
fn with_started_tunnel(scene: fn(TestClient)) {
  with_links([("core", 100_000)], (admin, _) => {
    expect post_tunnel(admin, "t", hourly, links: ["core"], start_kbps: 40_000).status() == 201
    scene(admin)
  })
}

fn put(operator: TestClient, body: Str) -> scenarios.Reply { operator.put("/api/tunnels/t", body) }

test "a new threshold doesn't undo a move to another router" with scenarios {
  with_started_tunnel(admin => {
    expect put(admin, `{"router":"r2"}`).status() == 200
    changed = put(admin, `{"policy":{"threshold_percent":20}}`)
    expect changed.status() == 200 and changed.text_at("router") == "r2"
    expect changed.json_at("policy") == json.encode(Policy { ..hourly, threshold_percent: 20 })
    expect changed.json_at("links") == `["core"]` and changed.int_at("reserved_kbps") == 40_000
    expect admin.get("/api/tunnels/t/resizes").int_at("items.size") == 0

    expect put(admin, `{}`).body == changed.body
    expect put(admin, `{"policy":{}}`).body == changed.body
    expect post_sample(add_router(admin, "r2"), "t", 9000).status() == 201
  })
}

test "changes that are sent at once all take effect" with scenarios {
  with_started_tunnel(admin => {
    bodies = [
      `{"policy":{"threshold_percent":30}}`,
      `{"policy":{"overflow_samples":5}}`,
      `{"router":"r2"}`,
    ]
    replies = simulate(only: [], () => tasks.map(bodies, body => put(admin, body)))
    expect replies.all(reply => reply.status() == 200)

    shown = admin.get("/api/tunnels/t")
    both = Policy { ..hourly, threshold_percent: 30, overflow_samples: 5 }
    expect shown.json_at("policy") == json.encode(both) and shown.text_at("router") == "r2"
  })
}

test "a change that's refused alters nothing" with scenarios {
  with_started_tunnel(admin => {
    before = admin.get("/api/tunnels/t").body
    for body in [`{"policy":{"max_kbps":30000}}`, `{"router":"r3","policy":{"step_kbps":3000}}`] {
      refused = put(admin, body)
      expect refused.status() == 409 and refused.text_at("error") == "not_allowed"
    }

    for body in [
      `{"policy":{"min_kbps":200000}}`,
      `{"router":null}`,
      `{"policy":null}`,
      `{"policy":{"step_kbps":null}}`,
      `{"policy":{"step_kbps":0}}`,
      `{"policy":{"step":500}}`,
      `{"start_kbps":50000}`,
      `null`,
      `[]`,
      "",
    ] {
      expect put(admin, body).status() == 400
    }

    expect admin.get("/api/tunnels/t").body == before
  })
}

test "a tunnel has to exist to be changed, and needs a whole policy to be created" with scenarios {
  with_started_tunnel(admin => {
    expect admin.put("/api/tunnels/unknown", `{"router":"r2"}`).status() == 404
    unfit = json.encode(hourly).replace(`"min_kbps":1000`, `"min_kbps":200000`)
    whole = json.object().put("router", "r2").raw("policy", unfit).finish()
    expect admin.put("/api/tunnels/unknown", whole).status() == 400

    partial = `{"name":"new","router":"r2","policy":{"threshold_percent":20}}`
    expect admin.post("/api/tunnels", partial).status() == 400
  })
}

// Each of a policy's fields, with values to give it. Some don't go together, or don't allow 40,000.
const choices: List<(Text, List<Int>)> = [
  ("min_kbps", [1000, 0, 40_000, 40_001, 200_000]),
  ("max_kbps", [100_000, 40_000, 30_000, 300_000, 700]),
  ("step_kbps", [500, 1, 1000, 3000, 400_000]),
  ("threshold_percent", [10, 0, 20, 10_000]),
  ("interval_seconds", [3600, 1, 7200]),
  ("overflow_samples", [3, 1, 5]),
]

const paths = [`[]`, `["core"]`, `["spare","core"]`, `["tiny"]`, `["unknown"]`]

test "any change ends just as if the settings that it leaves out had been sent too" (seed: u64)
    with scenarios {
  with_links([("core", 100_000), ("spare", 100_000), ("tiny", 1)], (admin, _) => {
    for name in ["t", "twin"] {
      _ = post_tunnel(admin, name, hourly, links: ["core"], start_kbps: 40_000)
    }

    var rng = random.new(seed)
    for _ in 0..25 {
      was = admin.get("/api/tunnels/twin")
      var named_policy = json.object(), whole_policy = json.object(), names_a_field = false
      for (field, values) in choices {
        var value = was.int_at("policy.{field}")
        if rng.below(4) == 0 {
          value = values[rng.below(values.size)]
          named_policy = named_policy.put(field, value)
          names_a_field = true
        }

        whole_policy = whole_policy.put(field, value)
      }

      var named = json.object(), whole = json.object().object("policy", whole_policy)
      if names_a_field { named = named.object("policy", named_policy) }
      for (field, new) in [("router", "\"r{rng.below(3)}\""), ("links", paths[rng.below(5)])] {
        is_named = rng.below(3) == 0
        if is_named { named = named.raw(field, new) }
        whole = whole.raw(field, if is_named { new } else { was.json_at(field) })
      }

      (reply, twins) = (put(admin, named.finish()), admin.put("/api/tunnels/twin", whole.finish()))
      expect reply.status() == twins.status() and reply.body == twins.body.replace("twin", "t")
      expect admin.get("/api/tunnels/t").body
        == admin.get("/api/tunnels/twin").body.replace("twin", "t")
    }
  })
}
