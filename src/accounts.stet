// Operators' accounts. Nobody signs up. Admins come from the settings, and add the others.
import error
import json { Json }
import server/account
import server/http { Anyone, Created, NoLimit, Reply, Request, Response, SignedIn, Staff }
import server/members { Member }
import server/verbs { Verbs }
import ./layout
import ./state { database }

// Sessions are kept in cookies, since operators use a browser.
pub const options: members.Options = members.Options { token_transport: :cookie }

// The first admin's role. Later ones have higher roles.
pub const admin_role = 1

// The new admin outranks everyone, so whoever starts the server can shut out the earlier ones.
pub fn add_admin_from_env() {
  highest_role = database.members().list().items.map(member => member.role).max() else 0
  members.add_admin_from_env("ADMIN_NAME", "ADMIN_PASSWORD", database, highest_role + 1)
}

pub fn add_routes(edit router: http.Router<Text>) {
  router.read("GET /login", (_: Anyone) => login_page(200, ""))
  router.write("POST /logout", log_out)
  router.read("GET /api/operators", list_operators)
  router.write("DELETE /api/operators/:id", remove_operator)

  // These hash a password, so they get a longer time limit.
  router.with(members.slow, group => {
    group.write("POST /login", log_in_by_form)
    group.write("POST /api/login", log_in)
    group.write("POST /api/password", change_password)
    group.write("POST /api/operators", add_operator)
  })
}

fn login_page(status: u16, problem: Str) -> Response {
  layout.for_anyone(
    status,
    "Log in",
    """
      <form method="post" action="/login">
      <label>Name <input name="name" autocomplete="username" required autofocus></label>
      <label>Password <input name="password" type="password" autocomplete="current-password" required></label>
      <button>Log in</button>
      </form>
      <p role="alert">{problem}</p>
      """,
  )
}

// server/members limits the rate of logins itself.
fn log_in(_: Anyone<NoLimit>, request: Request) -> Response {
  members.log_in_by_name(request, database)
}

fn log_in_by_form(_: Anyone<NoLimit>, request: Request) -> Response {
  login = members.login_in(request, "name")
  members.log_in(
    request,
    login,
    database,
    (_, _) => http.redirect("/"),
  ) catch error.Error { status: 401, .. } {
    login_page(401, "The name or the password is wrong.")
  }
}

fn log_out(caller: SignedIn<Text>, request: Request) -> Response {
  members.log_out(request, caller, database, http.redirect("/login"))
}

data NewPassword is Json { old_password: account.Password, password: account.Password }

fn change_password(caller: SignedIn<Text>, request: Request, new: NewPassword) -> Response {
  members.new_password(
    request,
    caller,
    new.old_password,
    new.password,
    database,
    (_, _) => http.empty(204),
  )
}

data Operators is Json { operators: List<Member> }

fn list_operators(_: Staff<Text>) -> Operators {
  Operators { operators: database.members().list().items }
}

data NewOperator is Json { name: Text, password: Text }

fn add_operator(admin: Staff<Text>, request: Request, new: NewOperator) -> Response {
  hash = members.hash_password(new.password, database)
  database.write(request, admin, (_, tx) => {
    Created(members.add_account(edit tx, new.name, hash, database).to_member()).respond()
  })
}

// The routers' keys that they made go on working, or removing someone would stop the samples.
fn remove_operator(admin: Staff<Text>, request: Request, id: Str) -> Response {
  database.write(request, admin, (_, tx) => {
    // `as_staff` covers those who have a lower role.
    permission = if is_earlier_peer(tx.members, id, of: tx.user_id) {
      members.allowed_by_app()
    } else {
      members.as_staff(admin)
    }

    members.remove_account(edit tx, id, permission, database)
    http.empty(204)
  })
}

// Older builds gave every admin the same role, so those rank by when they joined. That order
// follows the clock, which is why it isn't used for the rest.
fn is_earlier_peer(all: members.Members, id: Str, of: Str) -> Bool {
  if all.get(id)?.role != all.get(of)?.role { return false }
  all.list().items.first_where(member => member.id == id or member.id == of)?.id != of
}
