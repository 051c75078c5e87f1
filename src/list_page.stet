// The page that lists the tunnels.
import markup
import server/http { Request, Response, SignedIn }
import server/verbs { Verbs }
import ./layout { number_cells, rows_per_page }
import ./state { database, Tunnel }

pub fn add_routes(edit router: http.Router<Text>) { router.read("GET /", list_tunnels) }

data ListCursor is http.Query { from: Text = "" }

fn list_tunnels(_: SignedIn<Text>, request: Request, cursor: ListCursor) -> Response {
  listed = database.read(request, state => {
    state.tunnels.all().page(cursor.from, rows_per_page, (name, tunnel) => tunnel_row(name, tunnel))
  })

  if listed.items.is_empty() {
    return layout.for_operator("Tunnels", "<p>No tunnels yet.</p>")
  }

  more: Html = if listed.next is some(next) {
    "<a href='/?from={next}'>More tunnels</a>"
  } else {
    ""
  }

  layout.for_operator(
    "Tunnels",
    """
      <table>
      <tr><th>Tunnel</th><th>Router</th><th class="number">Reserved (kbit/s)</th>
      <th class="number">Samples</th><th class="number">Resizes</th></tr>
      {listed.items}
      </table>
      <nav>{more}</nav>
      """,
  )
}

fn tunnel_row(name: Str, tunnel: Tunnel) -> Html {
  numbers = number_cells([tunnel.reservation.kbps, tunnel.sample_count, tunnel.resize_count])
  "<tr><td><a href='/tunnels/{name}'>{name}</a></td><td>{tunnel.router}</td>{numbers}</tr>"
}
