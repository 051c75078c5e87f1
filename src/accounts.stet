// Operators' accounts. Nobody signs up, and the first operator comes from the settings.
import server/http { Anyone, NoLimit, Request, Response }
import server/members
import server/verbs { Verbs }
import ./state { database }

// Sessions are kept in cookies, since operators use a browser.
pub const options: members.Options = members.Options { token_transport: :cookie }

pub fn add_routes(edit router: http.Router<Text>) {
  router.with(members.slow, group => group.write("POST /api/login", log_in))
}

// server/members limits the rate of this itself.
fn log_in(_: Anyone<NoLimit>, request: Request) -> Response {
  members.log_in_by_name(request, database)
}
