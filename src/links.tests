import server/scenarios { anonymous, kill, start }
import ./helpers { add_router, log_in, post_link, put_capacity, with_server }

test "a link is created once, and keeps its latest capacity after a crash" with scenarios {
  with_server(() => {
    admin = log_in("admin")
    created = post_link(admin, "core", 10_000)
    expect created.status() == 201
    expect created.body
      == `{"name":"core","capacity_kbps":10000,"reserved_kbps":0,"free_kbps":10000}`
    expect post_link(admin, "core", 5).status() == 409
    expect admin.get("/api/links/core").body == created.body

    lowered = put_capacity(admin, "core", 700)
    expect lowered.status() == 200 and lowered.int_at("free_kbps") == 700
    kill()
    start([])
    expect admin.get("/api/links/core").body == lowered.body

    expect admin.get("/api/links/unknown").status() == 404
    expect put_capacity(admin, "unknown", 700).status() == 404
  })
}

test "a link has a tunnel's rules for names and bandwidth" with scenarios {
  with_server(() => {
    admin = log_in("admin")
    for name in ["", "..", "a/b", "a b", "<b>", "é", "a".repeat(65)] {
      expect post_link(admin, name, 1).status() == 400
    }

    expect post_link(admin, "a".repeat(64), 1_000_000_000_000).status() == 201
    expect post_link(admin, "core", 0).status() == 201
    for kbps in [-1, 1_000_000_000_001] {
      expect post_link(admin, "spare", kbps).status() == 400
      expect put_capacity(admin, "core", kbps).status() == 400
    }

    expect admin.put("/api/links/core", `{"name":"spare","capacity_kbps":1}`).status() == 400
  })
}

test "links are listed by name, in pages" with scenarios {
  with_server(() => {
    admin = log_in("admin")
    for name in ["c", "a", "b"] { _ = post_link(admin, name, 100) }

    first = admin.get("/api/links?limit=2")
    expect first.json_at("items.0") == admin.get("/api/links/a").body
    expect first.int_at("items.size") == 2 and first.text_at("items.1.name") == "b"
    last = admin.get("/api/links?limit=2&from={first.text_at("next")}")
    expect last.text_at("items.0.name") == "c" and last.json_at("next") == "null"
  })
}

test "only operators can see or change links" with scenarios {
  with_server(() => {
    admin = log_in("admin")
    _ = post_link(admin, "core", 100)
    for outsider in [anonymous(), add_router(admin, "ams1")] {
      expect outsider.get("/api/links").status() == 401
      expect outsider.get("/api/links/core").status() == 401
      expect post_link(outsider, "spare", 1).status() == 401
      expect put_capacity(outsider, "core", 1).status() == 401
    }
  })
}
