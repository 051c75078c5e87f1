// Tunnels that share links, as the API shows them.
import json
import tasks
import server/scenarios { Reply, TestClient, kill, start, wait }
import ./helpers {
  hourly, post_link, post_sample, post_tunnel, put_capacity, put_settings, resizes, standing,
  with_links,
}
import ./policy { Policy }

const eager = Policy { ..hourly, overflow_samples: 1 }

// What's reserved on a link, and what's free.
fn figures(operator: TestClient, link: Str) -> (Int, Int) {
  shown = operator.get("/api/links/{link}")
  (shown.int_at("reserved_kbps"), shown.int_at("free_kbps"))
}

fn would_overfill(reply: Reply, link: Str) -> Bool {
  reply.status() == 409 and reply.text_at("message") == "that would overfill the link {link}"
}

test "two tunnels fill a link, one is held until it's raised, and the other moves" with scenarios {
  with_links([("core", 10_000)], (admin, ams1) => {
    for name in ["a", "b"] {
      expect post_tunnel(admin, name, hourly, links: ["core"]).status() == 201
    }

    expect figures(admin, "core") == (2000, 8000)
    for kbps in [4200, 5100, 4800] { _ = post_sample(ams1, "a", kbps) }
    expect resizes(admin, "a") == ["1000 to 5500: overflow"]
    for _ in 0..3 { _ = post_sample(ams1, "b", 6000) }
    cut = "1000 to 4500: overflow, cut from 6000 by core"
    expect resizes(admin, "b") == [cut] and standing(admin, "b") == (4500, 0, none)
    expect figures(admin, "core") == (10_000, 0)

    for _ in 0..4 { _ = post_sample(ams1, "b", 6000) }
    expect resizes(admin, "b") == [cut] and standing(admin, "b") == (4500, 4, "core")
    expect admin.get("/api/tunnels").text_at("items.1.held_by") == "core"
    _ = put_capacity(admin, "core", 10_400)
    expect post_sample(ams1, "b", 6000).body == `{"number":8,"reserved_kbps":4500}`
    expect standing(admin, "b") == (4500, 5, "core")
    _ = put_capacity(admin, "core", 12_000)
    expect standing(admin, "b") == (4500, 5, none)
    _ = post_sample(ams1, "b", 6000)
    expect resizes(admin, "b") == [cut, "4500 to 6000: overflow"]

    expect figures(admin, "core") == (11_500, 500)
    expect would_overfill(post_tunnel(admin, "c", hourly, links: ["core"]), "core")
    expect admin.get("/api/tunnels/c").status() == 404
    smaller = Policy { ..hourly, min_kbps: 500 }
    expect post_tunnel(admin, "c", smaller, links: ["core"]).status() == 201
    expect would_overfill(put_capacity(admin, "core", 11_999), "core")
    expect put_capacity(admin, "core", 12_000).status() == 200

    _ = post_link(admin, "spare", 5499)
    (before, calmer) =
      (admin.get("/api/tunnels/a").body, Policy { ..hourly, threshold_percent: 20 })
    expect would_overfill(put_settings(admin, "a", calmer, links: ["spare"]), "spare")
    expect admin.get("/api/tunnels/a").body == before and figures(admin, "core") == (12_000, 0)
    _ = put_capacity(admin, "spare", 5500)
    moved = put_settings(admin, "a", calmer, links: ["spare"])
    expect moved.int_at("policy.threshold_percent") == 20
    expect figures(admin, "spare") == (5500, 0) and figures(admin, "core") == (6500, 5500)
    expect resizes(admin, "a").size == 1
    expect put_settings(admin, "a", hourly, router: "ams1").json_at("links") == `["spare"]`
    expect put_settings(admin, "a", links: []).json_at("links") == "[]"
    expect figures(admin, "spare") == (0, 5500)
  })
}

test "an interval's rise has to be past the threshold once it's cut" with scenarios {
  with_links([("core", 11_000)], (admin, ams1) => {
    brief = Policy { ..hourly, min_kbps: 10_000, interval_seconds: 2 }
    _ = post_tunnel(admin, "t", brief, links: ["core"])
    _ = post_sample(ams1, "t", 20_000)
    wait(3s)
    expect resizes(admin, "t").is_empty()

    _ = put_capacity(admin, "core", 11_500)
    _ = post_sample(ams1, "t", 20_000)
    wait(3s)
    expect resizes(admin, "t") == ["10000 to 11500: threshold, cut from 20000 by core"]

    _ = post_sample(ams1, "t", 0)
    wait(3s)
    expect standing(admin, "t").0 == 10_000 and figures(admin, "core") == (10_000, 1500)
  })
}

test "a cut names the link that has the least free, or the first on a tie" with scenarios {
  (x_kbps, tightest) = each((3400, "y"), (3200, "x"))
  with_links([("x", x_kbps), ("y", 3200)], (admin, ams1) => {
    _ = post_tunnel(admin, "t", eager, links: ["x", "y"])
    _ = post_sample(ams1, "t", 9000)
    expect resizes(admin, "t") == ["1000 to 3000: overflow, cut from 9000 by {tightest}"]
    expect figures(admin, "x").0 == 3000 and figures(admin, "y").0 == 3000

    // It needs no more room to have the same links in another order.
    _ = post_sample(ams1, "t", 9000)
    expect standing(admin, "t") == (3000, 1, tightest)
    expect put_settings(admin, "t", links: ["y", "x"]).text_at("held_by") == "y"
    expect figures(admin, "x").0 == 3000 and figures(admin, "y").0 == 3000
  })
}

test "a tunnel that reaches its maximum is neither cut nor held" with scenarios {
  with_links([("x", 3400), ("y", 3200)], (admin, ams1) => {
    _ = post_tunnel(admin, "t", Policy { ..eager, max_kbps: 3000 }, links: ["x", "y"])
    for _ in 0..2 { _ = post_sample(ams1, "t", 9000) }
    expect resizes(admin, "t") == ["1000 to 3000: overflow"]
    expect standing(admin, "t") == (3000, 1, none)
  })
}

test "settings that are refused for their policy move nothing" with scenarios {
  with_links([("x", 5000), ("y", 5000)], (admin, _) => {
    _ = post_tunnel(admin, "t", hourly, links: ["x"])
    larger = Policy { ..hourly, min_kbps: 2000 }
    expect put_settings(admin, "t", larger, links: ["y"]).status() == 409
    expect figures(admin, "x").0 == 1000 and figures(admin, "y").0 == 0
  })
}

test "a path is up to 16 different links that exist" with scenarios {
  with_links([("full", 0)], (admin, _) => {
    names = List.filled_by<Text>(17, i => "link-{17 - i}")
    for name in names { _ = post_link(admin, name, 1000) }
    expect post_tunnel(admin, "t").json_at("links") == "[]"

    bad_paths: List<List<Text>> = [
      ["unknown"],
      ["full", "unknown"],
      ["link-1", "link-2", "link-1"],
      ["a/b"],
      names,
    ]
    for path in bad_paths {
      for name in ["new", "t"] {
        expect post_tunnel(admin, name, hourly, links: path).status() == 400
      }

      expect put_settings(admin, "t", hourly, links: path).status() == 400
    }

    for not_a_path in ["null", `"link-1"`, "[1]"] {
      settings = json.object().put("router", "r").put("policy", hourly).raw("links", not_a_path)
      expect admin.put("/api/tunnels/t", (copy settings).finish()).status() == 400
      expect admin.post("/api/tunnels", settings.put("name", "new").finish()).status() == 400
    }

    longest = copy names[..16]
    expect post_tunnel(admin, "new", hourly, links: longest).json_at("links")
      == json.encode(longest)
  })
}

// Creates the tunnels t0, t1 and so on, and returns their names.
fn add_tunnels(operator: TestClient, count: Size, links: List<Text>, policy: Policy) -> List<Text> {
  names = List.filled_by<Text>(count, i => "t{i}")
  for name in names {
    expect post_tunnel(operator, name, policy, links: links).status() == 201
  }

  names
}

test "fifty tunnels race for ten tunnels' room, and a crash changes nothing" with scenarios {
  with_links([("core", 60_000)], (admin, ams1) => {
    names = add_tunnels(admin, 50, ["core"], eager)
    _ = tasks.map(names, name => post_sample(ams1, name, 2000))
    after_race = names.map(name => standing(admin, name))
    expect after_race.count(it => it == (2000, 0, none)) == 10
    expect after_race.count(it => it == (1000, 1, "core")) == 40
    expect figures(admin, "core") == (60_000, 0)

    kill()
    start([])
    expect names.map(name => standing(admin, name)) == after_race
    expect figures(admin, "core") == (60_000, 0)
  })
}

test "intervals that end together share out the room that's left" with scenarios {
  with_links([("core", 7500)], (admin, ams1) => {
    names = add_tunnels(admin, 5, ["core"], Policy { ..hourly, interval_seconds: 60 })
    for name in names { _ = post_sample(ams1, name, 2000) }
    kill()
    wait(2m)
    start([])
    wait(1s)
    expect names.map(name => standing(admin, name).0).sorted() == [1000, 1000, 1500, 2000, 2000]
    expect figures(admin, "core") == (7500, 0)
  })
}

// Each of these wants some of core's last 1,500.
fn contend(operator: TestClient, router: TestClient, contender: Int) -> Reply {
  match contender {
    0 => post_sample(router, "t0", 2000)
    1 => post_tunnel(operator, "new", hourly, links: ["core"])
    2 => put_settings(operator, "mover", links: ["core"])
    else => put_capacity(operator, "core", 2000)
  }
}

test "whatever fails as samples and operators race for a link, its total is true" with scenarios {
  set_time_limit(5m)
  with_links([("core", 2500), ("spare", 9000)], (admin, ams1) => {
    _ = add_tunnels(admin, 1, ["spare", "core"], eager)
    _ = post_tunnel(admin, "mover", hourly, links: ["spare"])
    _ = simulate(() => tasks.map_index(4, i => contend(admin, ams1, i)))

    tunnels = json.decode<List<Crossing>>(admin.get("/api/tunnels").json_at("items"))
    for link in ["core", "spare"] {
      total = tunnels.filter(it => it.links.has(link)).sum(it => it.reserved_kbps)
      shown = admin.get("/api/links/{link}")
      expect shown.int_at("reserved_kbps") == total and total <= shown.int_at("capacity_kbps")
    }

    expect resizes(admin, "t0").size == if standing(admin, "t0").0 == 1000 { 0 } else { 1 }
  })
}

data Crossing is json.Json { links: List<Text>, reserved_kbps: Int }
