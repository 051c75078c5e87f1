// Keeps a tunnel's or a link's open page up to date. The server says when it may have changed, and
// the page's script then fetches the page again, so an event that's missed loses nothing.
import server/http { Anyone, Request, SignedIn }
import server/updates
import server/verbs { Verbs }
import ./layout { ListCursor }
import ./link_page
import ./state { database, Name, State, Tunnel }

const script: Literal = embed "live.js"

pub fn add_routes(edit router: http.Router<Text>) {
  router.read("GET /live.js", (_: Anyone) => http.asset("text/javascript; charset=utf-8", script))
  router.stream("GET /api/tunnels/:name/events", watch_tunnel)
  router.stream("GET /api/links/:name/events", watch_link)
}

// A tunnel's row counts its samples and resizes, so it changes with each of them. Whether it's held
// depends on its links too, which other tunnels change.
data Watched { tunnel: Tunnel, link_revisions: List<Size> }

fn watched(state: State, tunnel: Tunnel) -> Watched {
  Watched { tunnel, link_revisions: tunnel.links.map(link => state.link(link).revision) }
}

fn watch_tunnel(caller: SignedIn<Text>, edit out: http.Stream, request: Request, name: Name) {
  updates.notify_on_change(request, caller.id, edit out, () => {
    state = database.state()
    some(watched(state, state.tunnel(name)))
  })
}

// This looks at only the tunnels that the page shows, however many share the link.
fn watch_link(
  caller: SignedIn<Text>,
  edit out: http.Stream,
  request: Request,
  name: Name,
  cursor: ListCursor,
) {
  updates.notify_on_change(request, caller.id, edit out, () => {
    state = database.state()
    shown = link_page.page_of_tunnels(state, name, cursor).items
    some((state.link(name), shown.map(((_, tunnel)) => watched(state, tunnel))))
  })
}
