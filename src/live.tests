import server/scenarios { anonymous, wait }
import ./helpers { post_sample, post_tunnel, put_settings, usual, with_tunnel }
import ./policy { Policy }

test "an open page hears of its own tunnel's samples and resizes" with scenarios {
  with_tunnel(usual, (admin, ams1) => {
    _ = post_tunnel(admin, "other", "ams1")
    expect admin.get("/tunnels/ams-fra").body.contains(`src="/live.js"`)
    expect admin.get("/live.js").header("content-type").starts_with("text/javascript")

    pages = [0, 1].map(_ => admin.stream("/api/tunnels/ams-fra/events"))
    for events in pages { expect events.next(1s).header("event") == "changed" }

    _ = post_sample(ams1, "other", 450)
    for events in pages { expect events.read_for(2s).is_empty() }

    _ = post_sample(ams1, "ams-fra", 450)
    for events in pages { expect events.read_for(1s).size == 1 }

    wait(45s)
    for events in pages { expect events.read_for(1s).is_empty() }
    wait(10s)
    expect admin.get("/api/tunnels/ams-fra").int_at("reserved_kbps") == 500
    for events in pages { expect events.read_for(1s).size == 1 }
  })
}

// The text between each `start` and the next `end`.
fn each_between(text: Str, start: Str, end: Str) -> List<Text> {
  text.split_text(start).list()[1..].map<Text>(rest => rest.cut_text(end).0)
}

// test/live_page.sh runs the script itself, on a machine that can.
test "the page has the ids and the address that its script relies on" with scenarios {
  with_tunnel(usual, (admin, _) => {
    path = "/tunnels/ams-fra"
    shown = admin.get(path)
    expect shown.header("content-security-policy").contains("script-src 'self'")
    expect each_between(shown.body, `<script type="module" src="`, `"`) == ["/live.js"]
    served = admin.get("/live.js").body

    ids = each_between(served, `getElementById("`, `"`)
    expect not ids.is_empty() and ids.all(id => shown.body.count(" id=\"{id}\"") == 1)
    expect each_between(served, `querySelectorAll("`, `"`) == ["section[id]"]

    [address] = each_between(served, "new EventSource(`", "`") else panic("it opens one stream")
    event = admin.stream(address.replace(`${location.pathname}`, path)).next(1s).header("event")
    expect served.contains("events.addEventListener(\"{event}\", refresh)")
  })
}

// What the script leaves as it was: the page without the contents of its sections.
fn frame(page: Str) -> Text {
  var rest = copy page
  for section in each_between(page, `<section id="`, "</section>") {
    rest = rest.replace(section, section.cut('"').0)
  }

  rest
}

test "all that changes on a page is in a section that its script replaces" with scenarios {
  with_tunnel(usual, (admin, ams1) => {
    at_first = admin.get("/tunnels/ams-fra").body
    for kbps in [950, 200, 300, 2000] { _ = post_sample(ams1, "ams-fra", kbps) }
    _ = put_settings(admin, "ams-fra", "ams2", Policy { ..usual, max_kbps: 5000 })

    at_last = admin.get("/tunnels/ams-fra").body
    expect at_last != at_first and frame(at_last) == frame(at_first)
  })
}

test "only an operator can listen, and only until they log out" with scenarios {
  with_tunnel(usual, (admin, ams1) => {
    expect anonymous().get("/api/tunnels/ams-fra/events").status() == 401
    expect ams1.get("/api/tunnels/ams-fra/events").status() == 401
    expect admin.get("/api/tunnels/unknown/events").status() == 404

    events = admin.stream("/api/tunnels/ams-fra/events")
    _ = events.next(1s)
    _ = admin.post("/logout", "", :form)
    expect events.wait_for_close(31s) is not none
  })
}
