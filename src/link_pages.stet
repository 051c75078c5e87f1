// The page that lists the links, and each link's own page, with its tunnels.
import markup
import server/http { Request, Response, SignedIn }
import server/store
import server/verbs { Verbs }
import ./layout { ListCursor, link_anchor, number_cells, rows_per_page, tunnel_anchor }
import ./state { database, Link, Name, State, Tunnel }

pub fn add_routes(edit router: http.Router<Text>) {
  router.read("GET /links", list_links)
  router.read("GET /links/:name", show)
}

fn list_links(_: SignedIn<Text>, request: Request, cursor: ListCursor) -> Response {
  listed = database.read(request, state => {
    state.links.all().page(cursor.from, rows_per_page, (name, link) => link_row(name, link))
  })

  if listed.items.is_empty() { return layout.for_operator("Links", "<p>No links yet.</p>") }

  layout.for_operator(
    "Links",
    """
      <table>
      <tr><th>Link</th><th class="number">Capacity (kbit/s)</th><th class="number">Reserved</th>
      <th class="number">Free</th></tr>
      {listed.items}
      </table>
      <nav>{layout.more("/links", listed.next, "links")}</nav>
      """,
  )
}

fn link_row(name: Str, link: Link) -> Html {
  numbers = number_cells([link.capacity_kbps, link.reserved_kbps, link.free_kbps()])
  "<tr><td>{link_anchor(name)}</td>{numbers}</tr>"
}

fn show(_: SignedIn<Text>, request: Request, name: Name, cursor: ListCursor) -> Response {
  content = database.read(request, state => sections(state, name, cursor))
  layout.for_operator("Link {name}", layout.live_sections(content))
}

fn sections(state: State, name: Str, cursor: ListCursor) -> Html {
  """
    <section id="summary">{summary(state.link(name))}</section>
    <section id="tunnels"><h2>Tunnels</h2>{tunnels(state, name, cursor)}</section>
    """
}

fn summary(link: Link) -> Html {
  """
    <dl>
    <div><dt>Capacity</dt><dd>{link.capacity_kbps.with_commas()} kbit/s</dd></div>
    <div><dt>Reserved</dt><dd>{link.reserved_kbps.with_commas()} kbit/s</dd></div>
    <div><dt>Free</dt><dd>{link.free_kbps().with_commas()} kbit/s</dd></div>
    </dl>
    """
}

// The tunnels that a link's page shows, with their names.
pub fn page_of_tunnels(state: State, link: Str, cursor: ListCursor) -> store.Page<(Text, Tunnel)> {
  by_name = state.tunnels.all_with_key(it => it.link, link)
  by_name.page<(Text, Tunnel)>(cursor.from, rows_per_page, (name, tunnel) => (name, tunnel))
}

fn tunnels(state: State, link: Str, cursor: ListCursor) -> Html {
  page = page_of_tunnels(state, link, cursor)
  if page.items.is_empty() {
    return if cursor.from.is_empty() { "<p>No tunnels yet.</p>" } else { "<p>No more tunnels.</p>" }
  }

  rows = page.items.map(((name, tunnel)) => tunnel_row(name, tunnel, state.held_by(tunnel) == link))
  """
    <table>
    <tr><th>Tunnel</th><th class="number">Reserved (kbit/s)</th><th></th></tr>
    {rows}
    </table>
    <nav>{layout.more("/links/{link}", page.next, "tunnels")}</nav>
    """
}

fn tunnel_row(name: Str, tunnel: Tunnel, is_held_here: Bool) -> Html {
  cells: Html = "<td>{tunnel_anchor(name)}</td>{number_cells([tunnel.reservation.kbps])}"
  if is_held_here {
    "<tr class='over'>{cells}<td>held by this link</td></tr>"
  } else {
    "<tr>{cells}<td></td></tr>"
  }
}
