// The pages that list the tunnels and the links.
import markup
import server/http { Request, Response, SignedIn }
import server/store
import server/verbs { Verbs }
import ./layout { ListCursor, link_anchor, number_cells, rows_per_page, tunnel_anchor }
import ./state { database, Link, Tunnel }

pub fn add_routes(edit router: http.Router<Text>) {
  router.read("GET /", list_tunnels)
  router.read("GET /links", list_links)
}

fn list_tunnels(_: SignedIn<Text>, request: Request, cursor: ListCursor) -> Response {
  page = database.read(request, state => {
    state.tunnels.all().page(cursor.from, rows_per_page, (name, tunnel) => tunnel_row(name, tunnel))
  })

  layout.for_operator("Tunnels", list_table("/", "tunnels", tunnel_headings, page))
}

const tunnel_headings: Html = """
  <tr><th>Tunnel</th><th>Router</th><th class="number">Reserved (kbit/s)</th>
  <th class="number">Samples</th><th class="number">Resizes</th></tr>
  """

fn tunnel_row(name: Str, tunnel: Tunnel) -> Html {
  numbers = number_cells([tunnel.reservation.kbps, tunnel.sample_count, tunnel.resize_count])
  "<tr><td>{tunnel_anchor(name)}</td><td>{tunnel.router}</td>{numbers}</tr>"
}

fn list_links(_: SignedIn<Text>, request: Request, cursor: ListCursor) -> Response {
  page = database.read(request, state => {
    state.links.all().page(cursor.from, rows_per_page, (name, link) => link_row(name, link))
  })

  layout.for_operator("Links", list_table("/links", "links", link_headings, page))
}

const link_headings: Html = """
  <tr><th>Link</th><th class="number">Capacity (kbit/s)</th><th class="number">Reserved</th>
  <th class="number">Free</th></tr>
  """

fn link_row(name: Str, link: Link) -> Html {
  numbers = number_cells([link.capacity_kbps, link.reserved_kbps, link.free_kbps()])
  "<tr><td>{link_anchor(name)}</td>{numbers}</tr>"
}

fn list_table(path: Str, noun: Str, headings: Html, page: store.Page<Html>) -> Html {
  if page.items.is_empty() { return "<p>No {noun} yet.</p>" }
  layout.paged_table(headings, page.items, layout.more(path, page.next, noun))
}
