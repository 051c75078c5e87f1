import random
import server/scenarios { TestClient, anonymous, as_user, start }
import ./helpers { add_router, post_operator, post_sample, post_tunnel, with_server }

test "only the admin adds and removes operators, whose routers outlast them" with scenarios {
  with_server(() => {
    admin = helpers.log_in("admin")
    ann_id = post_operator(admin, "ann").text_at("id")
    expect admin.get("/api/operators").contains(ann_id)

    ann = helpers.log_in("ann")
    expect post_operator(ann, "bo").status() == 403
    expect ann.delete("/api/operators/{ann_id}").status() == 403
    expect post_tunnel(ann, "ams-fra").status() == 201
    ams1 = add_router(ann, "ams1")

    expect admin.delete("/api/operators/{ann_id}").status() == 204
    expect ann.get("/api/tunnels").status() == 401
    expect post_sample(ams1, "ams-fra", 1).status() == 201

    admin_id = admin.get("/api/operators").text_at("operators.0.id")
    expect admin.delete("/api/operators/{admin_id}").status() == 403
  })
}

test "an operator can change their password, if they know the old one" with scenarios {
  with_server(() => {
    admin = helpers.log_in("admin")
    guess = admin.post("/api/password", `{"old_password":"a guess","password":"another one"}`)
    expect guess.status() == 403
    changed =
      admin.post("/api/password", `{"old_password":"admin password","password":"another one"}`)
    expect changed.status() == 204

    expect admin.get("/api/tunnels").status() == 401
    expect anonymous().post("/api/login", "name=admin&password=admin+password", :form).status()
      == 401
    expect anonymous().post("/api/login", "name=admin&password=another+one", :form).status() == 200
  })
}

// Restarts the server with this admin in its settings.
fn start_with_admin(name: Str) {
  start(["ADMIN_NAME={name}", "ADMIN_PASSWORD={name} password"])
}

fn try_login(name: Str, password: Str) -> scenarios.Reply {
  anonymous().post("/api/login", json.object().put("name", name).put("password", password).finish())
}

fn id_of(name: Str) -> Text { try_login(name, "{name} password").text_at("id") }

fn remove(admin: TestClient, id: Str) -> Int { admin.delete("/api/operators/{id}").status() }

test "an admin who's added at a start can shut out a stolen one" with scenarios {
  with_server(() => {
    admin_id = id_of("admin")
    stolen = `{"old_password":"admin password","password":"the thief's password"}`
    thief = as_user("thief").with_login(helpers.log_in("admin").post("/api/password", stolen))

    start_with_admin("boss")
    (boss, boss_id) = (helpers.log_in("boss"), id_of("boss"))
    expect post_tunnel(boss, "t", router: "r1").status() == 201
    watching = thief.stream("/api/tunnels/t/events")
    expect watching.response.status() == 200

    expect remove(thief, boss_id) == 403 and remove(boss, boss_id) == 403
    expect remove(boss, admin_id) == 204
    expect thief.get("/api/tunnels").status() == 401
    expect try_login("admin", "the thief's password").status() == 401
    expect watching.wait_for_close(35s) is not none
    expect remove(boss, admin_id) == 404
    expect remove(boss, post_operator(boss, "ann").text_at("id")) == 204

    start_with_admin("admin")
    for password in ["admin password", "the thief's password"] {
      expect try_login("admin", password).status() == 401
    }

    start_with_admin("chief")
    expect remove(boss, id_of("chief")) == 403
    expect remove(helpers.log_in("chief"), boss_id) == 204
  })
}

test "each new admin has the next role, and a name that's been used adds nobody" with scenarios {
  with_server(() => {
    _ = post_operator(helpers.log_in("admin"), "ann")
    for name in ["boss", "boss", "chief"] { start_with_admin(name) }

    listed = helpers.log_in("chief").get("/api/operators")
    expect listed.int_at("operators.size") == 4
    for i, (name, role) in [("admin", 1), ("ann", 0), ("boss", 2), ("chief", 3)] {
      expect listed.text_at("operators.{i}.name") == name
      expect listed.int_at("operators.{i}.role") == role
    }
  })
}

type Person = admin | ann | bo | cy

// `number` counts the accounts that were made before this one.
data Account { id: Text, client: TestClient, is_admin: Bool, number: Int }

fn new_account(name: Str, is_admin: Bool, number: Int) -> Account {
  Account { id: id_of(name), client: helpers.log_in(name), is_admin, number }
}

test "an admin can remove just the operators and the earlier admins, however they came" (seed: u64)
    with scenarios {
  with_server(() => {
    var rng = random.new(seed), admin_names = Set.of([Person.admin])
    var accounts = Map.of_pairs([(Person.admin, new_account("admin", true, 0))])
    for number in 1..=25 {
      (by, person) = (accounts.keys()[rng.below(accounts.size)], Person.all[rng.below(4)])
      caller = copy accounts[by]
      match rng.below(4) {
        0 => {
          if rng.below(2) == 0 { scenarios.move_clock(-1h) }
          start_with_admin(person.name)
          if not accounts.has(person) and not admin_names.has(person) {
            accounts[person] = new_account(person.name, true, number)
          }

          admin_names.add(person)
        }
        1 => {
          expected = if not caller.is_admin {
            403
          } else if accounts.has(person) {
            409
          } else {
            201
          }

          expect post_operator(caller.client, person.name).status() == expected
          if expected == 201 { accounts[person] = new_account(person.name, false, number) }
        }
        else => {
          target = copy (accounts.get(person) else continue)
          may_remove = caller.is_admin and (not target.is_admin or target.number < caller.number)
          expect remove(caller.client, target.id) == if may_remove { 204 } else { 403 }
          expect target.client.get("/api/tunnels").status() == if may_remove { 401 } else { 200 }
          if may_remove { _ = accounts.swap_remove(person) }
        }
      }
    }

    for person in Person.all {
      expected = if accounts.has(person) { 200 } else { 401 }
      expect try_login(person.name, "{person.name} password").status() == expected
    }
  })
}
