// The page that lists the tunnels.
import markup
import server/http { Request, Response, SignedIn }
import server/verbs { Verbs }
import ./layout { ListCursor, number_cells, rows_per_page, tunnel_anchor }
import ./state { database, Tunnel }

pub fn add_routes(edit router: http.Router<Text>) { router.read("GET /", list_tunnels) }

fn list_tunnels(_: SignedIn<Text>, request: Request, cursor: ListCursor) -> Response {
  listed = database.read(request, state => {
    state.tunnels.all().page(cursor.from, rows_per_page, (name, tunnel) => tunnel_row(name, tunnel))
  })

  if listed.items.is_empty() {
    return layout.for_operator("Tunnels", "<p>No tunnels yet.</p>")
  }

  layout.for_operator(
    "Tunnels",
    """
      <table>
      <tr><th>Tunnel</th><th>Router</th><th class="number">Reserved (kbit/s)</th>
      <th class="number">Samples</th><th class="number">Resizes</th></tr>
      {listed.items}
      </table>
      <nav>{layout.more("/", listed.next, "tunnels")}</nav>
      """,
  )
}

fn tunnel_row(name: Str, tunnel: Tunnel) -> Html {
  numbers = number_cells([tunnel.reservation.kbps, tunnel.sample_count, tunnel.resize_count])
  "<tr><td>{tunnel_anchor(name)}</td><td>{tunnel.router}</td>{numbers}</tr>"
}
