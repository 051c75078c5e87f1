import server/scenarios { Reply, anonymous, kill, start, wait }
import ./policy { Policy }
import ./helpers {
  hourly, log_in, post_link, post_sample, post_tunnel, put_capacity, put_settings, usual,
  with_links, with_router, with_server, with_tunnel,
}

// The address of the page's first anchor that has this text.
fn href(shown: Reply, label: Str) -> Text {
  (before, after) = shown.body.cut_text("'>{label}</a>")
  expect after is not none
  (before.cut_last('\'').1 else "").replace("&amp;", "&")
}

test "an operator logs in to see the tunnels, and logs out" with scenarios {
  with_tunnel(usual, (_, _) => {
    var browser = anonymous().with_cookies()
    expect not browser.get("/").contains("ams-fra") and browser.path == "/login"

    refused = browser.post("/login", "name=admin&password=a+guess")
    expect refused.status() == 401 and refused.contains("The name or the password is wrong.")
    expect browser.post("/login", "name=admin&password=admin+password").contains("ams-fra")

    expect browser.post_cross_site("/logout", "").status() == 403
    expect browser.post("/logout", "").status() == 200
    expect not browser.get("/").contains("ams-fra") and browser.path == "/login"
  })
}

test "a long list of tunnels comes in pages" with scenarios {
  with_server(() => {
    admin = log_in("admin")
    expect admin.get("/").contains("No tunnels yet.")
    for i in 1..=51 { _ = post_tunnel(admin, "tunnel-{i.zero_pad(2)}") }

    first = admin.get("/")
    expect first.contains("tunnel-50") and not first.contains("tunnel-51")
    second = admin.get(href(first, "More tunnels"))
    expect second.contains("tunnel-51") and not second.contains("tunnel-50")
  })
}

// The text of each row in one of the page's sections, without its time.
fn rows(shown: Reply, section: Str) -> List<Text> {
  (table, _) = (shown.body.cut_text(`id="` + section + `"`).1 else "").cut_text("</section>")
  table.split_text("</time>").list()[1..].map(rest => texts(rest.cut_text("</tr>").0))
}

// The text that follows each tag.
fn texts(html: Str) -> Text {
  cells = html.split('<').map<Text>(part => part.cut('>').1 else "")
  cells.filter(cell => not cell.is_blank()).join(" | ")
}

test "a tunnel's page shows its samples and resizes, newest first" with scenarios {
  with_tunnel(usual, (admin, ams1) => {
    path = href(admin.get("/"), "ams-fra")
    expect admin.get(path).contains("No samples yet.")
      and admin.get(path).contains("No resizes yet.")
    for kbps in [1950, 200, 300, 2000] { _ = post_sample(ams1, "ams-fra", kbps) }

    shown = admin.get(path)
    expect rows(shown, "samples")
      == ["2,000 | 2,000", "300 | 100 | over", "200 | 100 | over", "1,950 | 100 | over"]
    expect rows(shown, "resizes") == ["100 | 2,000 | 1,950 | overflow"]
    expect shown.contains("<dd>2,000 kbit/s</dd>")

    expect admin.get("/tunnels/unknown").status() == 404
    expect anonymous().get(path).header("location") == "/login"
    expect ams1.get(path).header("location") == "/login"
  })
}

test "the pages show when things happened, and where a tunnel stands" with scenarios {
  with_tunnel(usual, (admin, ams1) => {
    wait(10s)
    _ = post_sample(ams1, "ams-fra", 1950)
    wait(1m)
    _ = post_sample(ams1, "ams-fra", 2500)

    shown = admin.get("/tunnels/ams-fra").body
    times = shown.split_text("<time>").list()[1..].map<Text>(rest => rest.cut('<').0)
    expect times.all(time => time.starts_with("2027-03-01 "))

    // The interval's end comes first, then the two samples, and then the resize.
    expect times.map<Text>(time => time[11..]) == ["09:02:00", "09:01:10", "09:00:10", "09:01:00"]
    expect shown.contains("<td>threshold</td>")
    expect shown.contains("<dd>1 of 3</dd>") and shown.contains("Peak of 2,500 kbit/s")

    listed = admin.get("/").body.replace(" class='number'", "")
    expect listed.contains("<td>ams1</td><td>2,000</td><td>2</td><td>1</td>")
  })
}

test "samples and resizes are paged separately" with scenarios {
  with_tunnel(Policy { ..usual, overflow_samples: 1 }, (admin, ams1) => {
    for i in 1..=51 { _ = post_sample(ams1, "ams-fra", i * 100 + 1) }
    path = "/tunnels/ams-fra"
    newest = admin.get(path)
    expect rows(newest, "samples").size == 50 and rows(newest, "resizes").size == 50

    older = admin.get(path + href(newest, "Older samples"))
    expect rows(older, "samples") == ["101 | 100 | over"] and rows(older, "resizes").size == 50

    oldest = admin.get(path + href(older, "Older resizes"))
    expect rows(oldest, "samples") == ["101 | 100 | over"] and not oldest.contains("Older")
    expect rows(oldest, "resizes") == ["100 | 200 | 101 | overflow"]

    back = admin.get(path + href(oldest, "Newest samples"))
    expect rows(back, "samples").size == 50 and rows(back, "resizes").size == 1
  })
}

// The text of each row below the headings, on a page that has one table.
fn table_rows(shown: Reply) -> List<Text> {
  shown.body.split_text("<tr").list()[2..].map(rest => texts(rest.cut_text("</tr>").0))
}

fn figures(shown: Reply) -> Text {
  texts((shown.body.cut_text("<dl>").1 else "").cut_text("</dl>").0)
}

test "the pages show a link's figures, a cut, and which link holds a tunnel" with scenarios {
  with_links([("core", 10_400), ("wide", 50_000)], (admin, ams1) => {
    links_path = href(admin.get("/"), "Links")
    expect admin.get("/links/core").contains("No tunnels yet.")
    _ = post_tunnel(admin, "b", hourly, links: ["wide", "core"])
    _ = post_tunnel(admin, "a", hourly, links: ["core"])
    _ = post_tunnel(admin, "alone", hourly)
    for kbps in [4200, 5100, 4800] { _ = post_sample(ams1, "a", kbps) }
    for _ in 0..7 { _ = post_sample(ams1, "b", 5900) }

    links = admin.get(links_path)
    expect table_rows(links) == ["core | 10,400 | 10,000 | 400", "wide | 50,000 | 4,500 | 45,500"]
    core = admin.get(href(links, "core"))
    expect figures(core)
      == "Capacity | 10,400 kbit/s | Reserved | 10,000 kbit/s | Free | 400 kbit/s"
    expect table_rows(core) == ["a | 5,500", "b | 4,500 | held by this link"]

    b = admin.get(href(core, "b"))
    expect figures(b).ends_with("Links | wide | core | Held by | core")
    expect rows(b, "resizes")
      == ["1,000 | 4,500 | 5,900 | overflow | wanted 6,000, limited by  | core"]
    expect table_rows(admin.get(href(b, "wide"))) == ["b | 4,500"]
    expect figures(admin.get("/tunnels/alone")).ends_with("Links | None")

    _ = put_capacity(admin, "core", 12_000)
    _ = put_settings(admin, "a", links: [])
    expect figures(admin.get("/tunnels/b")).ends_with("Links | wide | core")
    expect table_rows(admin.get("/links/core")) == ["b | 4,500"]

    expect admin.get("/links/unknown").status() == 404
    for path in [links_path, "/links/core"] {
      for outsider in [anonymous(), ams1] {
        expect outsider.get(path).header("location") == "/login"
      }
    }
  })
}

test "the pages show the size that a tunnel starts at, and still do after a crash" with scenarios {
  with_links([("core", 50_000)], (admin, _) => {
    _ = post_tunnel(admin, "a", hourly, links: ["core"], start_kbps: 40_000)
    for _ in 0..2 {
      shown = admin.get("/tunnels/a")
      expect figures(shown).starts_with("Reserved | 40,000 kbit/s | Overflow count | 0 of 3")
      expect shown.contains("No samples yet.") and shown.contains("No resizes yet.")
      expect table_rows(admin.get("/")) == ["a | ams1 | 40,000 | 0 | 0"]
      expect table_rows(admin.get("/links")) == ["core | 50,000 | 40,000 | 10,000"]
      expect table_rows(admin.get("/links/core")) == ["a | 40,000"]

      kill()
      start([])
    }
  })
}

test "long lists of links, and of a link's tunnels, come in pages by name" with scenarios {
  with_router((admin, _) => {
    expect admin.get("/links").contains("No links yet.")
    for i in 1..=51 { _ = post_link(admin, "link-{i.zero_pad(2)}", 99_000) }
    for i in reverse 1..=51 {
      _ = post_tunnel(admin, "tunnel-{i.zero_pad(2)}", hourly, links: ["link-01"])
    }

    for (path, noun, last_row) in [
      ("/links", "link", "link-51 | 99,000 | 0 | 99,000"),
      ("/links/link-01", "tunnel", "tunnel-51 | 1,000"),
    ] {
      first = admin.get(path)
      expect table_rows(first).size == 50 and table_rows(first)[0].starts_with("{noun}-01")
      second = admin.get(href(first, "More {noun}s"))
      expect table_rows(second) == [last_row] and not second.contains("More")
    }
  })
}
