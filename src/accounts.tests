import server/scenarios { TestClient, anonymous, as_user, start }
import ./helpers { add_router, post_operator, post_sample, post_tunnel, with_server }

test "only the admin adds and removes operators, whose routers outlast them" with scenarios {
  with_server(() => {
    admin = helpers.log_in("admin")
    ann_id = post_operator(admin, "ann").text_at("id")
    expect admin.get("/api/operators").contains(ann_id)

    ann = helpers.log_in("ann")
    expect post_operator(ann, "bo").status() == 403
    expect ann.delete("/api/operators/{ann_id}").status() == 403
    expect post_tunnel(ann, "ams-fra", "ams1").status() == 201
    ams1 = add_router(ann, "ams1")

    expect admin.delete("/api/operators/{ann_id}").status() == 204
    expect ann.get("/api/tunnels").status() == 401
    expect post_sample(ams1, "ams-fra", 1).status() == 201

    admin_id = admin.get("/api/operators").text_at("operators.0.id")
    expect admin.delete("/api/operators/{admin_id}").status() == 403
  })
}

test "an operator can change their password, if they know the old one" with scenarios {
  with_server(() => {
    admin = helpers.log_in("admin")
    guess = admin.post("/api/password", `{"old_password":"a guess","password":"another one"}`)
    expect guess.status() == 403
    changed =
      admin.post("/api/password", `{"old_password":"admin password","password":"another one"}`)
    expect changed.status() == 204

    expect admin.get("/api/tunnels").status() == 401
    expect anonymous().post("/api/login", "name=admin&password=admin+password", :form).status()
      == 401
    expect anonymous().post("/api/login", "name=admin&password=another+one", :form).status() == 200
  })
}

// Restarts the server with this admin in its settings.
fn start_with_admin(name: Str) {
  start(["ADMIN_NAME={name}", "ADMIN_PASSWORD={name} password"])
}

fn try_login(name: Str, password: Str) -> scenarios.Reply {
  anonymous().post("/api/login", json.object().put("name", name).put("password", password).finish())
}

fn id_of(name: Str) -> Text { try_login(name, "{name} password").text_at("id") }

fn remove(admin: TestClient, id: Str) -> Int { admin.delete("/api/operators/{id}").status() }

test "an admin who's added at a start can shut out a stolen one" with scenarios {
  with_server(() => {
    admin_id = id_of("admin")
    stolen = `{"old_password":"admin password","password":"the thief's password"}`
    thief = as_user("thief").with_login(helpers.log_in("admin").post("/api/password", stolen))

    start_with_admin("boss")
    (boss, boss_id) = (helpers.log_in("boss"), id_of("boss"))
    expect post_tunnel(boss, "t", "r1").status() == 201
    watching = thief.stream("/api/tunnels/t/events")
    expect watching.response.status() == 200

    expect remove(thief, boss_id) == 403 and remove(boss, boss_id) == 403
    expect remove(boss, admin_id) == 204
    expect thief.get("/api/tunnels").status() == 401
    expect try_login("admin", "the thief's password").status() == 401
    expect watching.wait_for_close(35s) is not none
    expect remove(boss, admin_id) == 404
    expect remove(boss, post_operator(boss, "ann").text_at("id")) == 204

    start_with_admin("admin")
    for password in ["admin password", "the thief's password"] {
      expect try_login("admin", password).status() == 401
    }

    start_with_admin("chief")
    expect remove(boss, id_of("chief")) == 403
    expect remove(helpers.log_in("chief"), boss_id) == 204
  })
}
