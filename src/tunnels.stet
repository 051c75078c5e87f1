// The operators' JSON routes for tunnels and their history.
import json { Json }
import server/http { Created, Reply, Request, Response, SignedIn }
import server/store
import server/verbs { Verbs }
import ./listing { Listing, Paging }
import ./policy { Kbps, Policy, PolicyChange }
import ./reservation { Reason, Resize }
import ./state { database, History, Name, Path, Sample, State, newest_first }

pub fn add_routes(edit router: http.Router<Text>) {
  router.read("GET /api/tunnels", list)
  router.write("POST /api/tunnels", create)
  router.read("GET /api/tunnels/:name", show)
  router.write("PUT /api/tunnels/:name", change_settings)
  router.read("GET /api/tunnels/:name/samples", list_samples)
  router.read("GET /api/tunnels/:name/resizes", list_resizes)
}

data TunnelView {
  name: Text,
  router: Text,
  policy: Policy,
  reserved_kbps: Kbps,
  overflow_count: Int,
  links: List<Name>,
  held_by: Text?,
}

TunnelView is Json { writes_null = true }

fn view(state: State, name: Str) -> TunnelView {
  tunnel = state.tunnel(name)
  reservation = tunnel.reservation
  TunnelView {
    name,
    router: tunnel.router,
    policy: reservation.policy,
    reserved_kbps: reservation.kbps,
    overflow_count: reservation.overflow.length,
    links: tunnel.links,
    held_by: state.held_by(tunnel),
  }
}

data NewTunnel is Json {
  name: Name,
  router: Name,
  policy: Policy,
  links: Path = [],
  start_kbps: Kbps?,
}

fn create(caller: SignedIn<Text>, request: Request, new: NewTunnel) -> Response {
  database.write(request, caller, (state, tx) => {
    claim if succeeds { State.add_tunnel returned _ }
    claim before State.add_tunnel(_, name, _, _, _, _, start_kbps) {
      name == new.name and start_kbps == new.start_kbps
    }

    state.add_tunnel(new.name, new.router, new.policy, tx.now, new.links, new.start_kbps)
    Created(view(state, new.name)).respond()
  })
}

fn show(_: SignedIn<Text>, name: Name) -> TunnelView { view(database.state(), name) }

// What's left out keeps its value. A null is refused, since it could also mean to clear a setting.
data SettingsChange { router: Name?, policy: PolicyChange = PolicyChange {}, links: Path? }
SettingsChange is Json { null_is_none = false }

fn change_settings(
  caller: SignedIn<Text>,
  request: Request,
  name: Name,
  new: SettingsChange,
) -> Response {
  database.write(request, caller, (state, tx) => {
    claim if succeeds { State.change_settings returned _ }
    claim before State.change_settings(_, tunnel_name, router, change, _, links) {
      tunnel_name == name and router == new.router and change == new.policy and links == new.links
    }

    state.change_settings(name, new.router, new.policy, tx.now, new.links)
    http.json_of(200, view(state, name))
  })
}

fn list(_: SignedIn<Text>, request: Request, paging: Paging) -> Listing<TunnelView> {
  database.read(request, state => {
    Listing(state.tunnels.all().page(paging.from, paging.limit, (name, _) => view(state, name)))
  })
}

data SampleView is Json { number: Int, at: Moment, kbps: Kbps, reserved_kbps: Kbps }

fn sample_view(number: Int, sample: Sample) -> SampleView {
  SampleView { number, at: sample.at, kbps: sample.kbps, reserved_kbps: sample.reserved_kbps }
}

fn list_samples(
  _: SignedIn<Text>,
  request: Request,
  name: Name,
  paging: Paging,
) -> Listing<SampleView> {
  database.read(request, state => list_history(state, state.samples, name, paging, sample_view))
}

data ResizeView {
  number: Int,
  at: Moment,
  old_kbps: Kbps,
  new_kbps: Kbps,
  reason: Reason,
  peak_kbps: Kbps,
  wanted_kbps: Kbps,
  limited_by: Text?,
}

ResizeView is Json { writes_null = true }

fn resize_view(number: Int, resize: Resize) -> ResizeView {
  Resize { at, old_kbps, new_kbps, reason, peak_kbps, cut } = resize
  (wanted_kbps, limited_by) = (cut?.wanted_kbps else new_kbps, cut?.link)
  ResizeView { number, at, old_kbps, new_kbps, reason, peak_kbps, wanted_kbps, limited_by }
}

fn list_resizes(
  _: SignedIn<Text>,
  request: Request,
  name: Name,
  paging: Paging,
) -> Listing<ResizeView> {
  database.read(request, state => list_history(state, state.resizes, name, paging, resize_view))
}

fn list_history<Row: store.DiskRow + Copy + Owned, View: Owned>(
  state: State,
  history: History<Row>,
  name: Str,
  paging: Paging,
  to_view: fn(Int, Row) -> View,
) -> Listing<View> {
  state.check_tunnel_exists(name)
  Listing(newest_first(history, name, paging.from, paging.limit, to_view))
}
