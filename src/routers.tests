import server/scenarios { count_writes_containing, wait }
import ./helpers { add_router, log_in, post_key, post_tunnel, with_server }

test "a key is shown once, and is listed until it's revoked" with scenarios {
  with_server(() => {
    admin = log_in("admin")
    created = post_key(admin, "ams1")
    (id, key) = (created.text_at("id"), created.text_at("key"))

    listed = admin.get("/api/routers/ams1/keys")
    expect listed.text_at("keys.0.id") == id and not listed.contains(key)
    expect count_writes_containing(id) > 0 and count_writes_containing(key) == 0

    expect admin.delete("/api/routers/fra1/keys/{id}").status() == 404
    expect admin.delete("/api/routers/ams1/keys/{id}").status() == 204
    expect admin.get("/api/routers/ams1/keys").int_at("keys.size") == 0
  })
}

test "an old session needs the password to make a key" with scenarios {
  with_server(() => {
    admin = log_in("admin")
    wait(11m)
    expect post_key(admin, "ams1").status() == 403
    expect admin.post("/api/routers/ams1/keys", `{"password":"admin password"}`).status() == 201
  })
}

test "a router can't act as an operator" with scenarios {
  with_server(() => {
    ams1 = add_router(log_in("admin"), "ams1")
    expect post_tunnel(ams1, "ams-fra", "ams1").status() == 401
    expect post_key(ams1, "fra1").status() == 401
  })
}
