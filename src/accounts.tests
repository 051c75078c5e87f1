import server/scenarios { anonymous }
import ./helpers { add_router, post_operator, post_sample, post_tunnel, with_server }

test "only the admin adds and removes operators, whose routers outlast them" with scenarios {
  with_server(() => {
    admin = helpers.log_in("admin")
    ann_id = post_operator(admin, "ann").text_at("id")
    expect admin.get("/api/operators").contains(ann_id)

    ann = helpers.log_in("ann")
    expect post_operator(ann, "bo").status() == 403
    expect ann.delete("/api/operators/{ann_id}").status() == 403
    expect post_tunnel(ann, "ams-fra", "ams1").status() == 201
    ams1 = add_router(ann, "ams1")

    expect admin.delete("/api/operators/{ann_id}").status() == 204
    expect ann.get("/api/tunnels").status() == 401
    expect post_sample(ams1, "ams-fra", 1).status() == 201

    admin_id = admin.get("/api/operators").text_at("operators.0.id")
    expect admin.delete("/api/operators/{admin_id}").status() == 403
  })
}

test "an operator can change their password, if they know the old one" with scenarios {
  with_server(() => {
    admin = helpers.log_in("admin")
    guess = admin.post("/api/password", `{"old_password":"a guess","password":"another one"}`)
    expect guess.status() == 403
    changed =
      admin.post("/api/password", `{"old_password":"admin password","password":"another one"}`)
    expect changed.status() == 204

    expect admin.get("/api/tunnels").status() == 401
    expect anonymous().post("/api/login", "name=admin&password=admin+password", :form).status()
      == 401
    expect anonymous().post("/api/login", "name=admin&password=another+one", :form).status() == 200
  })
}
