// The stored data, and the changes to tunnels. Only this module and its parts can change the data,
// and every change has to pass the rules in state_rules.stet.
part capacity, history_claims, key_holders, state_rules, trials

import error
import server/saved_state { Tx }
import server/store
import ./policy { Kbps, Policy, PolicyChange, no_size_message }
import ./reservation { Reservation, Resize, Room }

// The name of a tunnel, a router or a link. It can go in a URL's path as it is.
pub type Name = Text
  where is_name(it), "must be 1 to 64 letters, digits, '-', '_' or '.', and can't start with '.'"

fn is_name(text: Str) -> Bool {
  1 <= text.size <= 64
    and not text.starts_with(".")
    and text.bytes.all(byte => byte.is_letter() or byte.is_digit() or byte is '-' | '_' | '.')
}

pub data Tunnel {
  router: Name,  // the one that posts its samples
  reservation: Reservation,
  sample_count: Size = 0,
  resize_count: Size = 0,
  links: Path = [],
}

pub data TunnelIndexes {
  interval_ends: store.Due,
  link: store.Index<Text>,
  router: store.Index<Text>,
}

pub TunnelIndexes is store.Indexes<Text, Tunnel> {
  fn add_keys(edit self, _name: Text, tunnel: Tunnel) {
    @interval_ends.add(tunnel.reservation.interval?.ends_at)
    for link in tunnel.links { @link.add(link) }
    @router.add(tunnel.router)
  }
}

// `reserved_kbps` is the reservation that the sample was compared with.
pub data Sample { at: Moment, kbps: Kbps, reserved_kbps: Kbps }

// Rows by their tunnel's name and a number that counts from 1. They pile up, so they're on disk.
pub type History<Row: store.DiskRow + Copy + Owned> = store.Table<(Text, Int), Row, store.OnDisk>

// One page of a tunnel's history, starting at the cursor `from`. `to_item` is given each row's
// number.
pub fn newest_first<Row: store.DiskRow + Copy + Owned, Item: Owned>(
  history: History<Row>,
  tunnel: Str,
  from: Str,
  limit: Int,
  to_item: fn(Int, Row) -> Item,
) -> store.Page<Item> {
  rows = history.all().under(tunnel).reversed()
  rows.page<Item>(from, limit, ((_, number), row) => to_item(number, row))
}

pub type State {
  pub readonly tunnels: store.Table<Text, Tunnel, store.InMemory, TunnelIndexes> = store.Table(),
  pub readonly samples: History<Sample> = store.Table(),
  pub readonly resizes: History<Resize> = store.Table(),
  pub readonly links: store.Table<Text, Link> = store.Table(),

  // The routers that may have keys, which the library can list only by their router's name.
  pub readonly key_holders: store.Table<Text, ()> = store.Table(),

  // The latest trial save. It's on disk, since the store may refuse just the tables that are there.
  trials: store.Table<Int, Trial, store.OnDisk> = store.Table(),
}

pub State is store.Tables

pub const database = saved_state.Database<State>.new()

pub fn State.new() -> State { State {} }

pub fn State.tunnel(self, name: Str) -> Tunnel {
  @tunnels.get(name) else fail error.not_found("there's no such tunnel")
}

// Fails with 404 if it doesn't.
pub fn State.check_tunnel_exists(self, name: Str) { _ = @tunnel(name) }

// If `start_kbps` is none, the tunnel starts at its lowest allowed size.
pub fn State.add_tunnel(
  edit self,
  name: Name,
  router: Name,
  policy: Policy,
  now: Moment,
  links: Path = [],
  start_kbps: Kbps? = none,
) {
  claim succeeds
    == ((old @tunnels).row(name) is none
      and policy.allows(start_kbps else policy.lowest())
      and (old self).has_room(start_kbps else policy.lowest(), [], links))

  claim if succeeds { @has_settings(name, router, policy, links) }
  claim if succeeds {
    @tunnels.row(name)?.reservation.kbps == (start_kbps else policy.lowest())
  }

  claim @tunnels.differs_only_at(old @tunnels, name)

  // The first check that fails decides the reply, so their order is part of the API.
  @check_links_exist(links)
  if start_kbps is some(kbps) and not policy.allows(kbps) {
    refusal = error.bad_request("must be a multiple of step_kbps between min_kbps and max_kbps")
    fail error.with_field(refusal, "start_kbps")
  }

  if @tunnels.has(name) {
    fail error.conflict("a tunnel already has that name", code: "taken")
  }

  reservation = Reservation(policy, now, start_kbps)
  @move_reservation(reservation.kbps, from: [], to: links)
  @tunnels.insert(name, Tunnel { router, reservation, links })
}

// The tunnel keeps each setting that's none.
pub fn State.change_settings(
  edit self,
  name: Str,
  router: Name?,
  change: PolicyChange,
  now: Moment,
  links: Path? = none,
) {
  // It's refused only if there's no such tunnel, the new policy leaves no size or doesn't allow the
  // one that the tunnel has by now, or a link is unknown or can't take that size.
  claim succeeds
    == ((old @tunnels).row(name) is some(was)
      and @tunnels.row(name) is some(tunnel)
      and was.reservation.policy.changed_by(change) is some(policy)
      and policy.allows(tunnel.reservation.kbps)
      and if links is some(path) {
        (old self).has_room(tunnel.reservation.kbps, was.links, path)
      })

  claim if succeeds and (old @tunnels).row(name) is some(was) {
    was.reservation.policy.changed_by(change) is some(policy)
      and @has_settings(name, router else was.router, policy, links else was.links)
  }

  claim @tunnels.differs_only_at(old @tunnels, name)

  // The first check that fails decides the reply, so their order is part of the API. It's the
  // tunnel, the policy itself, unknown links, full links, and then the current size.
  @end_interval(name, now)

  var tunnel = @tunnel(name)
  policy = tunnel.reservation.policy.changed_by(change)
    else fail error.with_field(error.bad_request(no_size_message), "policy")

  if links is some(path) {
    @check_links_exist(path)
    @move_reservation(tunnel.reservation.kbps, from: tunnel.links, to: path)
    tunnel.links = path
  }

  if router is some(new_router) and new_router != tunnel.router {
    // Keys from an older build weren't noted, so this tunnel may be all that shows their router.
    @note_key_holder(tunnel.router)
    tunnel.router = new_router
  }

  if not tunnel.reservation.set_policy(policy, now) {
    fail error.conflict("these settings don't allow the current reservation", code: "not_allowed")
  }

  @tunnels.put(name, tunnel)
}

// Ends the tunnel's interval, if its time has come.
pub fn State.end_interval(edit self, name: Str, now: Moment) {
  claim if (old @tunnels).row(name) is some(was) {
    succeeds
      and @has_settings(name, was.router, was.reservation.policy, was.links)
      and @tunnels.row(name) is some(tunnel)
      and not tunnel.reservation.is_interval_over(now)
  }

  claim @tunnels.differs_only_at(old @tunnels, name)

  var tunnel = @tunnel(name)
  resize = tunnel.reservation.end_interval(now, @tightest(tunnel.links))
  @save_tunnel(name, tunnel, resize)
}

pub fn State.add_sample(edit self, name: Str, router: Str, kbps: Kbps, now: Moment) {
  claim succeeds == ((old @tunnels).row(name)?.router == router)
  claim if succeeds and (old @tunnels).row(name) is some(was) {
    @tunnels.row(name)?.sample_count == was.sample_count + 1
      and @samples.row((name, was.sample_count + 1))?.kbps == kbps
      and @has_settings(name, router, was.reservation.policy, was.links)
  }

  claim @tunnels.differs_only_at(old @tunnels, name)

  // A router isn't told whether another's tunnel exists, since the refusal is always the same.
  claim if (old @tunnels).row(name)?.router != router {
    fails refusal and identical(refusal, not_its_tunnel())
  }

  if @tunnels.get(name)?.router != router { fail not_its_tunnel() }

  // The job that ends intervals may not have reached this one yet.
  @end_interval(name, now)

  var tunnel = @tunnel(name)
  tunnel.sample_count += 1
  sample = Sample { at: now, kbps, reserved_kbps: tunnel.reservation.kbps }
  @samples.insert((name, tunnel.sample_count), sample)
  resize = tunnel.reservation.add_sample(kbps, now, @tightest(tunnel.links))
  @save_tunnel(name, tunnel, resize)
}

fn not_its_tunnel() -> error.Error { error.not_found("this router has no such tunnel") }

// Saves a tunnel after one step, along with the resize that the step made.
fn State.save_tunnel(edit self, name: Str, take tunnel: Tunnel, resize: Resize?) {
  proved require if resize is some(made) {
    every link in tunnel.links { made.new_kbps - made.old_kbps <= @free_on(link) }
  }

  if resize is some(made) {
    tunnel.resize_count += 1
    @resizes.insert((name, tunnel.resize_count), made)
    @add_to_links(tunnel.links, made.new_kbps - made.old_kbps)
  }

  @tunnels.put(name, tunnel)
}

spec fn State.has_settings(self, name: Str, router: Str, policy: Policy, links: Path) -> Bool {
  @tunnels.row(name) is some(tunnel)
    and tunnel.router == router
    and tunnel.reservation.policy == policy
    and tunnel.links == links
}

// Whether each link of `to` exists, and is on `from` already or has `kbps` free.
spec fn State.has_room(self, kbps: Kbps, from: Path, to: Path) -> Bool {
  every link in to {
    @links.row(link) is not none and (crosses(from, link) or kbps <= @free_on(link))
  }
}
