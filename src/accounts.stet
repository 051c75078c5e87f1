// Operators' accounts. Nobody signs up. The admin comes from the settings, and adds the others.
import error
import json { Json }
import server/account
import server/http { Anyone, Created, NoLimit, Reply, Request, Response, SignedIn, Staff }
import server/members { Member }
import server/verbs { Verbs }
import ./layout
import ./state { database }

// Sessions are kept in cookies, since operators use a browser.
pub const options: members.Options = members.Options { token_transport: :cookie }

pub const admin_role = 1

pub fn add_routes(edit router: http.Router<Text>) {
  router.read("GET /login", (_: Anyone) => login_page(200, ""))
  router.write("POST /logout", log_out)
  router.read("GET /api/operators", list_operators)
  router.write("DELETE /api/operators/:id", remove_operator)

  // These hash a password, so they get a longer time limit.
  router.with(members.slow, group => {
    group.write("POST /login", log_in_by_form)
    group.write("POST /api/login", log_in)
    group.write("POST /api/password", change_password)
    group.write("POST /api/operators", add_operator)
  })
}

fn login_page(status: u16, problem: Str) -> Response {
  layout.for_anyone(
    status,
    "Log in",
    """
      <form method="post" action="/login">
      <label>Name <input name="name" autocomplete="username" required autofocus></label>
      <label>Password <input name="password" type="password" autocomplete="current-password" required></label>
      <button>Log in</button>
      </form>
      <p role="alert">{problem}</p>
      """,
  )
}

// server/members limits the rate of logins itself.
fn log_in(_: Anyone<NoLimit>, request: Request) -> Response {
  members.log_in_by_name(request, database)
}

fn log_in_by_form(_: Anyone<NoLimit>, request: Request) -> Response {
  login = members.login_in(request, "name")
  members.log_in(
    request,
    login,
    database,
    (_, _) => http.redirect("/"),
  ) catch error.Error { status: 401, .. } {
    login_page(401, "The name or the password is wrong.")
  }
}

fn log_out(caller: SignedIn<Text>, request: Request) -> Response {
  members.log_out(request, caller, database, http.redirect("/login"))
}

data NewPassword is Json { old_password: account.Password, password: account.Password }

fn change_password(caller: SignedIn<Text>, request: Request, new: NewPassword) -> Response {
  members.new_password(
    request,
    caller,
    new.old_password,
    new.password,
    database,
    (_, _) => http.empty(204),
  )
}

data Operators is Json { operators: List<Member> }

fn list_operators(_: Staff<Text>) -> Operators {
  Operators { operators: database.members().list().items }
}

data NewOperator is Json { name: Text, password: Text }

fn add_operator(admin: Staff<Text>, request: Request, new: NewOperator) -> Response {
  hash = members.hash_password(new.password, database)
  database.write(request, admin, (_, tx) => {
    Created(members.add_account(edit tx, new.name, hash, database).to_member()).respond()
  })
}

// The routers' keys that they made go on working, or removing someone would stop the samples.
fn remove_operator(admin: Staff<Text>, request: Request, id: Str) -> Response {
  database.write(request, admin, (_, tx) => {
    members.remove_account(edit tx, id, members.as_staff(admin), database)
    http.empty(204)
  })
}
