// A link's page, with its tunnels.
import markup
import server/http { Request, Response, SignedIn }
import server/store
import server/verbs { Verbs }
import ./layout { ListCursor, number_cells, rows_per_page, tunnel_anchor }
import ./state { database, Link, Name, State, Tunnel }

pub fn add_routes(edit router: http.Router<Text>) { router.read("GET /links/:name", show) }

fn show(_: SignedIn<Text>, request: Request, name: Name, cursor: ListCursor) -> Response {
  content = database.read(request, state => sections(state, name, cursor))
  layout.for_operator("Link {name}", layout.live_sections(content))
}

fn sections(state: State, name: Str, cursor: ListCursor) -> Html {
  """
    <section id="summary">{summary(state.link(name))}</section>
    <section id="tunnels"><h2>Tunnels</h2>{tunnels(state, name, cursor)}</section>
    """
}

fn summary(link: Link) -> Html {
  """
    <dl>
    <div><dt>Capacity</dt><dd>{link.capacity_kbps.with_commas()} kbit/s</dd></div>
    <div><dt>Reserved</dt><dd>{link.reserved_kbps.with_commas()} kbit/s</dd></div>
    <div><dt>Free</dt><dd>{link.free_kbps().with_commas()} kbit/s</dd></div>
    </dl>
    """
}

// The tunnels that a link's page shows, with their names.
pub fn page_of_tunnels(state: State, link: Str, cursor: ListCursor) -> store.Page<(Text, Tunnel)> {
  by_name = state.tunnels.all_with_key(it => it.link, link)
  by_name.page<(Text, Tunnel)>(cursor.from, rows_per_page, (name, tunnel) => (name, tunnel))
}

fn tunnels(state: State, link: Str, cursor: ListCursor) -> Html {
  page = page_of_tunnels(state, link, cursor)
  if page.items.is_empty() {
    return if cursor.from.is_empty() { "<p>No tunnels yet.</p>" } else { "<p>No more tunnels.</p>" }
  }

  rows = page.items.map(((name, tunnel)) => tunnel_row(name, tunnel, state.held_by(tunnel) == link))
  layout.paged_table(tunnel_headings, rows, layout.more("/links/{link}", page.next, "tunnels"))
}

const tunnel_headings: Html = """
  <tr><th>Tunnel</th><th class="number">Reserved (kbit/s)</th><th></th></tr>
  """

fn tunnel_row(name: Str, tunnel: Tunnel, is_held_here: Bool) -> Html {
  cells: Html = "<td>{tunnel_anchor(name)}</td>{number_cells([tunnel.reservation.kbps])}"
  if is_held_here {
    "<tr class='over'>{cells}<td>held by this link</td></tr>"
  } else {
    "<tr>{cells}<td></td></tr>"
  }
}
