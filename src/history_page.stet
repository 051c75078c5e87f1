// A tunnel's page, with its samples and its resizes.
import markup
import time
import server/http { Request, Response, SignedIn }
import server/store
import server/verbs { Verbs }
import ./layout { link_anchor, number_cells, rows_per_page }
import ./reservation { Resize }
import ./state { database, Name, Sample, State, Tunnel, newest_first }

pub fn add_routes(edit router: http.Router<Text>) { router.read("GET /tunnels/:name", show) }

// Where each table starts. "" is its newest row.
data Cursors is http.Query { samples: Text = "", resizes: Text = "" }

fn show(_: SignedIn<Text>, request: Request, name: Name, cursors: Cursors) -> Response {
  content = database.read(request, state => history(state, name, cursors))
  layout.for_operator(name, layout.live_sections(content))
}

fn history(state: State, name: Str, cursors: Cursors) -> Html {
  """
    <section id="summary">{summary(state, state.tunnel(name))}</section>
    <div class="history">
    <section id="samples"><h2>Samples</h2>{samples(state, name, cursors)}</section>
    <section id="resizes"><h2>Resizes</h2>{resizes(state, name, cursors)}</section>
    </div>
    """
}

fn summary(state: State, tunnel: Tunnel) -> Html {
  reservation = tunnel.reservation
  policy = reservation.policy
  interval: Html = if reservation.interval is some(open) {
    "Peak of {open.peak_kbps.with_commas()} kbit/s, ends {timestamp(open.ends_at)} UTC"
  } else {
    "No samples in it"
  }

  held: Html = if state.held_by(tunnel) is some(link) {
    "<div><dt>Held by</dt><dd>{link_anchor(link)}</dd></div>"
  } else {
    ""
  }

  """
    <dl>
    <div><dt>Reserved</dt><dd>{reservation.kbps.with_commas()} kbit/s</dd></div>
    <div><dt>Overflow count</dt><dd>{reservation.overflow.length} of {policy.overflow_samples}</dd></div>
    <div><dt>This interval</dt><dd>{interval}</dd></div>
    <div><dt>Links</dt><dd class="links">{path(tunnel)}</dd></div>
    {held}
    </dl>
    <p>Router {tunnel.router}. From {policy.min_kbps.with_commas()} to {policy.max_kbps.with_commas()}
    kbit/s in steps of {policy.step_kbps.with_commas()}, adjusted every
    {policy.interval_seconds.with_commas()} s past a threshold of {policy.threshold_percent}%.</p>
    """
}

fn path(tunnel: Tunnel) -> List<Html> {
  if tunnel.links.is_empty() {
    ["None"]
  } else {
    tunnel.links.map<Html>(link => "{link_anchor(link)} ")
  }
}

fn samples(state: State, name: Str, cursors: Cursors) -> Html {
  from = cursors.samples
  page = newest_first(state.samples, name, from, rows_per_page, (_, sample) => sample_row(sample))
  history_table("samples", sample_headings, page, from, to => Cursors { ..cursors, samples: to })
}

const sample_headings: Html = """
  <tr><th>Time (UTC)</th><th class="number">Traffic (kbit/s)</th><th class="number">Reserved</th><th></th></tr>
  """

fn sample_row(sample: Sample) -> Html {
  cells: Html = "<td>{timestamp(sample.at)}</td>{number_cells([sample.kbps, sample.reserved_kbps])}"
  if sample.kbps > sample.reserved_kbps {
    "<tr class='over'>{cells}<td>over</td></tr>"
  } else {
    "<tr>{cells}<td></td></tr>"
  }
}

fn resizes(state: State, name: Str, cursors: Cursors) -> Html {
  from = cursors.resizes
  page = newest_first(state.resizes, name, from, rows_per_page, (_, resize) => resize_row(resize))
  history_table("resizes", resize_headings, page, from, to => Cursors { ..cursors, resizes: to })
}

const resize_headings: Html = """
  <tr><th>Time (UTC)</th><th class="number">Old (kbit/s)</th><th class="number">New</th>
  <th class="number">Peak</th><th>Reason</th><th>Cut</th></tr>
  """

fn resize_row(resize: Resize) -> Html {
  numbers = number_cells([resize.old_kbps, resize.new_kbps, resize.peak_kbps])
  shortfall: Html = if resize.cut is some(cut) {
    "wanted {cut.wanted_kbps.with_commas()}, limited by {link_anchor(cut.link)}"
  } else {
    ""
  }

  "<tr><td>{timestamp(resize.at)}</td>{numbers}<td>{resize.reason.name}</td><td>{shortfall}</td></tr>"
}

// The page that starts at `from`, with anchors to the newest page and to the next. `moved` moves
// this table's cursor, and keeps the other's.
fn history_table(
  noun: Str,
  headings: Html,
  page: store.Page<Html>,
  from: Str,
  moved: fn(Str) -> Cursors,
) -> Html {
  if page.items.is_empty() { return "<p>No {noun} yet.</p>" }

  var anchors = List<Html>()
  if not from.is_empty() { anchors.push(anchor(moved(""), "Newest {noun}")) }
  if page.next is some(older) { anchors.push(anchor(moved(older), "Older {noun}")) }
  layout.paged_table(headings, page.items, "{anchors}")
}

fn anchor(to: Cursors, label: Str) -> Html {
  "<a href='?samples={to.samples}&amp;resizes={to.resizes}'>{label}</a>"
}

fn timestamp(at: Moment) -> Html {
  "<time>{time.date(at)} {time.time_of_day(at.round_down(1s))}</time>"
}
