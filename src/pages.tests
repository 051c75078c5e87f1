import server/scenarios { Reply, anonymous }
import ./helpers { log_in, post_tunnel, usual, with_server, with_tunnel }

// The address of the page's first link that has this text.
fn link(shown: Reply, label: Str) -> Text {
  (before, after) = shown.body.cut_text("'>{label}</a>")
  expect after is not none
  (before.cut_last('\'').1 else "").replace("&amp;", "&")
}

test "an operator logs in to see the tunnels, and logs out" with scenarios {
  with_tunnel(usual, (_, _) => {
    var browser = anonymous().with_cookies()
    expect not browser.get("/").contains("ams-fra") and browser.path == "/login"

    refused = browser.post("/login", "name=admin&password=a+guess")
    expect refused.status() == 401 and refused.contains("The name or the password is wrong.")
    expect browser.post("/login", "name=admin&password=admin+password").contains("ams-fra")

    expect browser.post_cross_site("/logout", "").status() == 403
    expect browser.post("/logout", "").status() == 200
    expect not browser.get("/").contains("ams-fra") and browser.path == "/login"
  })
}

test "a long list of tunnels comes in pages" with scenarios {
  with_server(() => {
    admin = log_in("admin")
    expect admin.get("/").contains("No tunnels yet.")
    for i in 1..=51 { _ = post_tunnel(admin, "tunnel-{i.zero_pad(2)}", "ams1") }

    first = admin.get("/")
    expect first.contains("tunnel-50") and not first.contains("tunnel-51")
    second = admin.get(link(first, "More tunnels"))
    expect second.contains("tunnel-51") and not second.contains("tunnel-50")
  })
}
