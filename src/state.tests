// Most of these break a rule in `State.rules` on purpose. The routes never do, so nothing else
// would notice if a rule were weakened.
import ./helpers { usual }

const start = Moment.epoch()
const later = Moment.epoch() + 1h

// The tunnel "t", which has been resized from 100 to 500, and whose interval has peaked at 500.
fn resized_once() -> State {
  var state = State {}
  state.add_tunnel("t", "r", Policy { ..usual, overflow_samples: 1 }, start)
  state.add_sample("t", "r", 500, start)
  state
}

// Returns the rule that this edit breaks, or "" if it's allowed.
fn broken_rule(make_edit: fn(edit State) fails error.Error) -> Text {
  rule_broken_from(resized_once(), make_edit)
}

fn rule_broken_from(before: State, make_edit: fn(edit State) fails error.Error) -> Text {
  var after = copy before, tx = saved_state.fake_tx("", later)
  make_edit(edit after)
  saved_state.run_rules(before, after, edit tx)
  if tx.broken_rule is some(rule) { "{rule}" } else { "" }
}

// Resizes "t" from 500 to 900 for a sample, and records it as `forge` leaves it.
fn State.forge_resize(edit self, forge: fn(edit Resize?)) {
  var tunnel = @tunnel("t")
  tunnel.sample_count = 2
  @samples.insert(("t", 2), Sample { at: later, kbps: 900, reserved_kbps: 500 })
  _ = tunnel.reservation.end_interval(later)
  var resize = tunnel.reservation.add_sample(900, later)
  forge(edit resize)
  @save_tunnel("t", tunnel, resize)
}

const real = Resize { at: later, old_kbps: 500, new_kbps: 900, reason: :overflow, peak_kbps: 900 }

test "a tunnel and its history stay" {
  expect broken_rule(state => state.tunnels.remove("t")) == "a tunnel is never removed"
  rewritten = "history is never rewritten"
  expect broken_rule(state => state.samples.remove(("t", 1))) == rewritten
  expect broken_rule(state => state.resizes.put(("t", 1), real)) == rewritten
}

test "a link stays" {
  var before = State {}
  before.add_link("core", 1000)
  expect rule_broken_from(before, state => state.links.remove("core")) == "a link is never removed"
}

test "a router that may have keys stays" {
  var before = State {}
  before.note_key_holder("r")
  expect rule_broken_from(before, state => state.key_holders.remove("r"))
    == "a router that may have keys is never forgotten"
}

test "a tunnel's count matches its saved samples" {
  expect broken_rule(state => state.add_sample("t", "r", 300, later)) == ""

  uncounted = "each sample is its tunnel's next, and is counted"
  for key in [("t", 0), ("t", 2), ("t", 3), ("unknown", 1)] {
    sample = Sample { at: later, kbps: 300, reserved_kbps: 500 }
    expect broken_rule(state => state.samples.insert(key, sample)) == uncounted
  }

  expect broken_rule(state => state.add_sample("t", "r", 300, start)) == uncounted

  for count in [0, 2, 3] {
    expect broken_rule(state => {
      _ = state.tunnels.update("t", tunnel => tunnel.sample_count = Size(count))
    }) == "a tunnel counts only saved samples"
  }
}

test "a resize needs a true record" {
  expect broken_rule(state => state.forge_resize(resize => resize = real)) == ""

  for forged in [none, some(Resize { ..real, new_kbps: 800 })] {
    expect broken_rule(state => state.forge_resize(resize => resize = forged))
      == "every resize is recorded"
  }

  for forged in [Resize { ..real, old_kbps: 100 }, Resize { ..real, at: start }] {
    expect broken_rule(state => state.forge_resize(resize => resize = forged))
      == "each record is of a resize that has just happened"
  }
}

test "a count of resizes never falls" {
  expect broken_rule(state => {
    _ = state.tunnels.update("t", tunnel => tunnel.resize_count = 0)
  }) == "every resize is recorded"
}

test "a record needs a resize of its own" {
  unreal = "each record is of a resize that has just happened"
  expect broken_rule(state => state.resizes.insert(("t", 2), real)) == unreal
  expect broken_rule(state => {
    state.forge_resize(_ => {})
    state.save_tunnel("t", state.tunnel("t"), real)
  }) == unreal
}

const uncaused = "only time, a sample or new settings change a reservation"

test "a record has its resize's own reason and peak" {
  for forged in [Resize { ..real, reason: :threshold }, Resize { ..real, peak_kbps: 850 }] {
    expect broken_rule(state => state.forge_resize(resize => resize = forged)) == uncaused
  }
}

// The tunnel "t" at 100, in an interval that has peaked at 900, and two samples into a run of
// three.
fn almost_overflowing() -> State {
  var state = State {}
  state.add_tunnel("t", "r", usual, later)
  for kbps in [900, 0, 500, 200] { state.add_sample("t", "r", Kbps(kbps), later) }
  state
}

// Gives "t" a reservation that's been made with this history, in place of its own.
fn State.swap_reservation(edit self, created: Moment, samples: [Kbps]) {
  var tunnel = @tunnel("t")
  tunnel.reservation = Reservation(usual, created)
  for kbps in samples { _ = tunnel.reservation.add_sample(kbps, later) }
  @tunnels.put("t", tunnel)
}

test "a fresh reservation is no resize, even with a record to match" {
  reason = each(reservation.Reason.all)
  expect broken_rule(state => {
    var tunnel = state.tunnel("t")
    tunnel.reservation = Reservation(tunnel.reservation.policy, later)
    state.save_tunnel("t", tunnel, Resize {
      at: later,
      old_kbps: 500,
      new_kbps: 100,
      reason,
      peak_kbps: 0,
    })
  }) == uncaused
}

test "nothing else may touch the overflow run, the interval's peak or its schedule" {
  before = almost_overflowing()
  expect rule_broken_from(before, state => state.swap_reservation(later, [900, 0, 500, 200])) == ""

  // In turn, these clear the run, shorten it, lower its peak, and lower the interval's.
  forgeries: List<List<Kbps>> = [[900, 0], [900, 0, 500], [900, 0, 200, 200], [500, 200]]
  for samples in forgeries {
    expect rule_broken_from(before, state => state.swap_reservation(later, samples)) == uncaused
  }

  expect rule_broken_from(before, state => state.swap_reservation(later - 1s, [900, 0, 500, 200]))
    == uncaused
}

test "an interval can't be ended early" {
  expect rule_broken_from(almost_overflowing(), state => {
    var tunnel = state.tunnel("t")
    resize = tunnel.reservation.end_interval(later + 1m)
    state.save_tunnel("t", tunnel, resize.map(early => Resize { ..early, at: later }))
  }) == uncaused
}

test "an interval that has ended can't be passed over" {
  var before = resized_once()
  before.add_sample("t", "r", 200, start + 1m)
  longer_run = PolicyChange { overflow_samples: 3 }
  expect rule_broken_from(before, state => state.change_settings("t", "r2", longer_run, later))
    == ""
  expect rule_broken_from(before, state => {
    _ = state.tunnels.update("t", tunnel => tunnel.router = "r2")
  }) == uncaused
}

test "new settings can't bring a new size with them" {
  expect broken_rule(state => {
    var tunnel = state.tunnel("t")
    tunnel.reservation = Reservation(Policy { ..usual, min_kbps: 900 }, later)
    state.save_tunnel("t", tunnel, real)
  }) == uncaused
}

// Saves `sample` for "t", whose reservation is given `kbps` instead, or no sample at all.
fn State.forge_sample(edit self, sample: Sample?, kbps: Kbps?) {
  var tunnel = @tunnel("t")
  if sample is some(saved) {
    tunnel.sample_count += 1
    @samples.insert(("t", tunnel.sample_count), saved)
  }

  resize = if kbps is some(given) { tunnel.reservation.add_sample(given, later) } else { none }
  @save_tunnel("t", tunnel, resize)
}

test "a saved sample is the one that the reservation was given" {
  before = almost_overflowing()
  sample = Sample { at: later, kbps: 700, reserved_kbps: 100 }
  expect rule_broken_from(before, state => state.forge_sample(sample, 700)) == ""

  expect rule_broken_from(before, state => state.forge_sample(sample, 800)) == uncaused
  expect rule_broken_from(before, state => state.forge_sample(sample, none)) == uncaused
  expect rule_broken_from(before, state => state.forge_sample(none, 700)) == uncaused
  misread = Sample { ..sample, reserved_kbps: 700 }
  expect rule_broken_from(before, state => state.forge_sample(misread, 700)) == uncaused
}

test "a new tunnel has no past" {
  expect broken_rule(state => state.add_tunnel("new", "r", usual, later)) == ""
  expect broken_rule(state => state.add_tunnel("new", "r", usual, later, start_kbps: 900)) == ""

  stale = "a new tunnel starts afresh"
  expect broken_rule(state => state.add_tunnel("new", "r", usual, start)) == stale
  expect broken_rule(state => {
    state.tunnels.insert("new", Tunnel { router: "r", reservation: state.tunnel("t").reservation })
  }) == stale
}

test "a sample can end an interval and then overflow, and both are recorded" {
  var before = resized_once()
  before.add_sample("t", "r", 200, start + 1m)
  var after = copy before, tx = saved_state.fake_tx("", later)
  after.add_sample("t", "r", 300, later)
  saved_state.run_rules(before, after, edit tx)
  expect tx.broken_rule is none

  steps = after.resizes.all().values().map(row => (row.old_kbps, row.new_kbps, row.reason))
  expect steps == [(100, 500, :overflow), (500, 200, :threshold), (200, 300, :overflow)]
}

// The tunnel "t" at 100, on the links "x" and "y", which have 600 and 400 free. "z" has no tunnels.
fn on_links() -> State {
  var state = State {}
  for (name, kbps) in [("x", 700), ("y", 500), ("z", 900)] { state.add_link(name, Kbps(kbps)) }
  state.add_tunnel("t", "r", Policy { ..usual, overflow_samples: 1 }, later, ["x", "y"])
  state
}

test "a link's total moves with its tunnels' reservations, and with nothing else" {
  before = on_links()
  expect rule_broken_from(before, state => state.add_sample("t", "r", 300, later)) == ""

  wrong_total = "a link's total is the sum of its reservations"
  for link in ["x", "z"] {
    expect rule_broken_from(before, state => state.add_to_links([link], 100)) == wrong_total
  }

  expect rule_broken_from(before, state => {
    state.add_sample("t", "r", 300, later)
    state.links.put("y", before.link("y"))
  }) == wrong_total

  paths: List<Path> = [["x"], ["x", "y", "z"]]
  for path in paths {
    expect rule_broken_from(before, state => {
      _ = state.tunnels.update("t", tunnel => tunnel.links = path)
    }) == wrong_total
  }

  expect rule_broken_from(before, state => {
    state.links.insert("new", Link { capacity_kbps: 100, reserved_kbps: 100 })
  }) == wrong_total
}

test "a tunnel can't be put on a link that doesn't exist" {
  expect rule_broken_from(on_links(), state => {
    _ = state.tunnels.update("t", tunnel => tunnel.links = ["x", "y", "unknown"])
  }) == "a tunnel's links exist"
}

test "a cut is to the room on the tightest link, and names it" {
  (link, free_kbps, broken) = each(("y", 400, ""), ("y", 300, uncaused), ("x", 400, uncaused))
  expect rule_broken_from(on_links(), state => {
    var tunnel = state.tunnel("t")
    tunnel.sample_count = 1
    state.samples.insert(("t", 1), Sample { at: later, kbps: 900, reserved_kbps: 100 })
    resize = tunnel.reservation.add_sample(900, later, Room { link, free_kbps: Kbps(free_kbps) })
    state.save_tunnel("t", tunnel, resize)
  }) == broken
}

test "an overflow has the room that its interval's end has just freed" {
  var before = on_links()
  before.add_sample("t", "r", 500, start - 2m)
  before.add_sample("t", "r", 200, start)
  var after = copy before, tx = saved_state.fake_tx("", later)
  after.add_sample("t", "r", 900, later)
  saved_state.run_rules(before, after, edit tx)
  expect tx.broken_rule is none

  steps = after.resizes.all().values().map(row => (row.new_kbps, row.cut?.wanted_kbps))
  expect steps == [(500, none), (200, none), (500, some(900))]
}
