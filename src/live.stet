// Keeps an open history page up to date. The server says when its tunnel has changed, and the
// page's script then fetches the page again, so an event that's missed loses nothing.
import server/http { Anyone, Request, SignedIn }
import server/updates
import server/verbs { Verbs }
import ./state { database, Name }

const script: Literal = embed "live.js"

pub fn add_routes(edit router: http.Router<Text>) {
  router.read("GET /live.js", (_: Anyone) => http.asset("text/javascript; charset=utf-8", script))
  router.stream("GET /api/tunnels/:name/events", watch)
}

// A tunnel's row counts its samples and resizes, so it changes with each of them.
fn watch(caller: SignedIn<Text>, edit out: http.Stream, request: Request, name: Name) {
  updates.notify_on_change(request, caller.id, edit out, () => some(database.state().tunnel(name)))
}
