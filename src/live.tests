import server/scenarios { anonymous, wait }
import ./helpers {
  hourly, post_link, post_sample, post_tunnel, put_capacity, put_settings, usual, with_links,
  with_tunnel,
}
import ./policy { Policy }

test "an open page hears of its own tunnel's samples and resizes" with scenarios {
  with_tunnel(usual, (admin, ams1) => {
    _ = post_tunnel(admin, "other")
    expect admin.get("/tunnels/ams-fra").body.contains(`src="/live.js"`)
    expect admin.get("/live.js").header("content-type").starts_with("text/javascript")

    pages = [0, 1].map(_ => admin.stream("/api/tunnels/ams-fra/events"))
    for events in pages { expect events.next(1s).header("event") == "changed" }

    _ = post_sample(ams1, "other", 450)
    for events in pages { expect events.read_for(2s).is_empty() }

    _ = post_sample(ams1, "ams-fra", 450)
    for events in pages { expect events.read_for(1s).size == 1 }

    wait(45s)
    for events in pages { expect events.read_for(1s).is_empty() }
    wait(10s)
    expect admin.get("/api/tunnels/ams-fra").int_at("reserved_kbps") == 500
    for events in pages { expect events.read_for(1s).size == 1 }
  })
}

test "open pages hear of what other tunnels and links do to them" with scenarios {
  with_links([("x", 2400), ("y", 2500), ("apart", 9000)], (admin, ams1) => {
    eager = Policy { ..hourly, overflow_samples: 1 }
    _ = post_tunnel(admin, "t", eager, links: ["x", "y"])
    for link in ["x", "y", "apart"] { _ = post_tunnel(admin, "on-{link}", eager, links: [link]) }
    pages = ["tunnels/t", "links/x"].map(path => admin.stream("/api/{path}/events"))
    for events in pages { expect events.next(1s).header("event") == "changed" }

    _ = post_sample(ams1, "on-apart", 2000)
    for events in pages { expect events.read_for(2s).is_empty() }

    // Neither of these touches x's own figures. It comes to hold t, until y has even less free.
    for (tunnel, holder) in [("t", "x"), ("on-y", "y")] {
      _ = post_sample(ams1, tunnel, 2000)
      expect admin.get("/api/tunnels/t").text_at("held_by") == holder
      for events in pages { expect events.read_for(1s).size == 1 }
    }

    _ = put_capacity(admin, "x", 9000)
    for events in pages { expect events.read_for(1s).size == 1 }
    _ = put_settings(admin, "on-x", links: [])
    for events in pages { expect events.read_for(1s).size == 1 }
  })
}

test "a later page of a link's tunnels hears of its own rows, and of the total" with scenarios {
  with_links([("core", 51_000)], (admin, ams1) => {
    for i in 1..=51 {
      _ = post_tunnel(admin, "t{i.zero_pad(2)}", hourly, links: ["core"])
    }

    [query] = each_between(admin.get("/links/core").body, "href='/links/core", "'")
      else panic("it has one more page")
    events = admin.stream("/api/links/core/events{query}")
    _ = events.next(1s)

    _ = post_sample(ams1, "t01", 2000)
    expect events.read_for(2s).is_empty()
    _ = post_sample(ams1, "t51", 2000)
    expect events.read_for(1s).size == 1
    expect admin.get("/links/core{query}").contains("held by this link")
    _ = put_settings(admin, "t01", links: [])
    expect events.read_for(1s).size == 1

    _ = put_settings(admin, "t51", links: [])
    expect admin.get("/links/core{query}").contains("No more tunnels.")
  })
}

// The text between each `start` and the next `end`.
fn each_between(text: Str, start: Str, end: Str) -> List<Text> {
  text.split_text(start).list()[1..].map<Text>(rest => rest.cut_text(end).0)
}

// test/live_page.sh runs the script itself, on a machine that can.
test "the page has the ids and the address that its script relies on" with scenarios {
  with_tunnel(usual, (admin, _) => {
    _ = post_link(admin, "core", 1000)
    path = each("/tunnels/ams-fra", "/links/core")
    shown = admin.get(path)
    expect shown.header("content-security-policy").contains("script-src 'self'")
    expect each_between(shown.body, `<script type="module" src="`, `"`) == ["/live.js"]
    served = admin.get("/live.js").body

    ids = each_between(served, `getElementById("`, `"`)
    expect not ids.is_empty() and ids.all(id => shown.body.count(" id=\"{id}\"") == 1)
    expect each_between(served, `querySelectorAll("`, `"`) == ["section[id]"]

    [address] = each_between(served, "new EventSource(`", "`") else panic("it opens one stream")
    stream_path = address.replace(`${location.pathname}`, path).replace(`${location.search}`, "")
    event = admin.stream(stream_path).next(1s).header("event")
    expect served.contains("events.addEventListener(\"{event}\", refresh)")
  })
}

// What the script leaves as it was: the page without the contents of its sections.
fn frame(page: Str) -> Text {
  var rest = copy page
  for section in each_between(page, `<section id="`, "</section>") {
    rest = rest.replace(section, section.cut('"').0)
  }

  rest
}

test "all that changes on a page is in a section that its script replaces" with scenarios {
  with_tunnel(usual, (admin, ams1) => {
    at_first = admin.get("/tunnels/ams-fra").body
    for kbps in [950, 200, 300, 2000] { _ = post_sample(ams1, "ams-fra", kbps) }
    _ = put_settings(admin, "ams-fra", Policy { ..usual, max_kbps: 5000 }, router: "ams2")

    at_last = admin.get("/tunnels/ams-fra").body
    expect at_last != at_first and frame(at_last) == frame(at_first)
  })
}

test "so is all that links change on either page" with scenarios {
  with_links([("core", 2000)], (admin, ams1) => {
    _ = post_tunnel(admin, "t", hourly)
    path = each("/tunnels/t", "/links/core")
    at_first = admin.get(path).body
    _ = put_settings(admin, "t", links: ["core"])
    for _ in 0..4 { _ = post_sample(ams1, "t", 6000) }

    at_last = admin.get(path).body
    expect at_last != at_first and frame(at_last) == frame(at_first)
  })
}

test "only an operator can listen, and only until they log out" with scenarios {
  with_tunnel(usual, (admin, ams1) => {
    _ = post_link(admin, "core", 1000)
    (list, name) = each(("/api/tunnels", "ams-fra"), ("/api/links", "core"))
    expect anonymous().get("{list}/{name}/events").status() == 401
    expect ams1.get("{list}/{name}/events").status() == 401
    expect admin.get("{list}/unknown/events").status() == 404

    events = admin.stream("{list}/{name}/events")
    _ = events.next(1s)
    _ = admin.post("/logout", "", :form)
    expect events.wait_for_close(31s) is not none
  })
}
