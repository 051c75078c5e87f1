// Operators' accounts. Nobody signs up, and the first operator comes from the settings.
import error
import server/http { Anyone, NoLimit, Request, Response, SignedIn }
import server/members
import server/verbs { Verbs }
import ./layout
import ./state { database }

// Sessions are kept in cookies, since operators use a browser.
pub const options: members.Options = members.Options { token_transport: :cookie }

pub fn add_routes(edit router: http.Router<Text>) {
  router.read("GET /login", (_: Anyone) => login_page(200, ""))
  router.write("POST /logout", log_out)

  // These hash a password, so they get a longer time limit.
  router.with(members.slow, group => {
    group.write("POST /login", log_in_by_form)
    group.write("POST /api/login", log_in)
  })
}

fn login_page(status: u16, problem: Str) -> Response {
  layout.for_anyone(
    status,
    "Log in",
    """
      <form method="post" action="/login">
      <label>Name <input name="name" autocomplete="username" required autofocus></label>
      <label>Password <input name="password" type="password" autocomplete="current-password" required></label>
      <button>Log in</button>
      </form>
      <p role="alert">{problem}</p>
      """,
  )
}

// server/members limits the rate of logins itself.
fn log_in(_: Anyone<NoLimit>, request: Request) -> Response {
  members.log_in_by_name(request, database)
}

fn log_in_by_form(_: Anyone<NoLimit>, request: Request) -> Response {
  login = members.login_in(request, "name")
  members.log_in(
    request,
    login,
    database,
    (_, _) => http.redirect("/"),
  ) catch error.Error { status: 401, .. } {
    login_page(401, "The name or the password is wrong.")
  }
}

fn log_out(caller: SignedIn<Text>, request: Request) -> Response {
  members.log_out(request, caller, database, http.redirect("/login"))
}
