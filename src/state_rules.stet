// The rules for every change to the stored data. Each is checked at every save, and is also proved
// of every route and job.
part of state

pub State is saved_state.Stored {
  keeps_members = true

  // This runs after every change, whichever route or job made it. If a rule is broken, nothing is
  // saved, and the log names the first that was.
  fn rules(before: State, after: State, edit tx: Tx) {
    // A new table won't compile until it's listed here, so give it its rules then.
    State { tunnels: _, samples: _, resizes: _, links: _, key_holders: _, trials: _ } = after

    tunnel_rules(before, after, edit tx)
    sample_rules(before, after, edit tx)
    resize_rules(before, after, edit tx)
    reservation_rules(before, after, edit tx)
    link_rules(before, after, edit tx)
    key_rules(before, after, edit tx)

    // These are only proved, and never run. Only the tests that break a rule on purpose skip them.
    // package.stet lets no route do so.
    if not tx.skips_proof {
      proved require if before.history_is_valid() { after.history_is_valid() }
      proved require if before.history_is_valid() { after.has_causes(before, tx.now) }
      proved require if before.links_add_up() { after.links_add_up() }
    }
  }
}

pub proof fn new_state_is_valid() {
  claim State {}.history_is_valid() and State {}.links_add_up()
}

// A tunnel stays for good, and so does its history.
fn tunnel_rules(before: State, after: State, edit tx: Tx) {
  none_removed = after.tunnels.all_changes(before.tunnels, (_, _, tunnel) => tunnel is not none)
  kept_none_removed = tx.keeps_rule("a tunnel is never removed", none_removed)
  proved require kept_none_removed

  only_added = after.samples.all_old_rows(before.samples, _ => false)
    and after.resizes.all_old_rows(before.resizes, _ => false)
  kept_only_added = tx.keeps_rule("history is never rewritten", only_added)
  proved require kept_only_added
}

// A tunnel's samples are numbered from 1 to its count, with no gaps. It takes one at a time.
fn sample_rules(before: State, after: State, edit tx: Tx) {
  all_counted = after.samples.all_changes(before.samples, ((name, number), _, row) => {
    row?.at == tx.now
      and before.tunnels.get(name)?.sample_count == number - 1
      and after.tunnels.get(name)?.sample_count == number
  })

  kept_all_counted = tx.keeps_rule("each sample is its tunnel's next, and is counted", all_counted)
  proved require kept_all_counted

  all_saved = after.tunnels.all_changes(before.tunnels, (name, old_tunnel, tunnel) => {
    (old_count, count) = (old_tunnel?.sample_count else 0, tunnel?.sample_count else 0)
    count == old_count or (count == old_count + 1 and after.samples.has((name, count)))
  })

  kept_all_saved = tx.keeps_rule("a tunnel counts only saved samples", all_saved)
  proved require kept_all_saved
}

// One change can resize twice, when a sample ends an interval and then overflows. So these make the
// new records a chain from the old reservation to the new one.
fn resize_rules(before: State, after: State, edit tx: Tx) {
  all_recorded = after.tunnels.all_changes(before.tunnels, (name, old_tunnel, tunnel) => {
    match (old_tunnel, tunnel) {
      (some(was), some(changed)) =>
        after.size_after(name, was, changed.resize_count) == changed.reservation.kbps
      (none, some(new)) => new.resize_count == 0
      (_, none) => true
    }
  })

  kept_all_recorded = tx.keeps_rule("every resize is recorded", all_recorded)
  proved require kept_all_recorded

  all_real = after.resizes.all_changes(before.resizes, ((name, number), _, row) => {
    row is some(resize)
      and resize.at == tx.now
      and before.tunnels.get(name) is some(was)
      and after.tunnels.get(name) is some(changed)
      and was.resize_count < number <= changed.resize_count
      and after.size_after(name, was, number - 1) == resize.old_kbps
  })

  kept_all_real = tx.keeps_rule("each record is of a resize that has just happened", all_real)
  proved require kept_all_real
}

// What the records say that a tunnel reserved after this many resizes, given what it `was` when the
// change began.
fn State.size_after(self, name: Str, was: Tunnel, resize_count: Int) -> Kbps? {
  if resize_count < was.resize_count { return none }
  if resize_count == was.resize_count { return was.reservation.kbps }
  @resizes.get((name, resize_count))?.new_kbps
}

// These carry the claims of `Reservation`'s methods over to what's saved.
fn reservation_rules(before: State, after: State, edit tx: Tx) {
  all_start_afresh = after.tunnels.all_changes(before.tunnels, (_, old_tunnel, tunnel) => {
    match (old_tunnel, tunnel) {
      (none, some(new)) =>
        new.reservation == Reservation(new.reservation.policy, tx.now, new.reservation.kbps)
      else => true
    }
  })

  kept_all_start_afresh = tx.keeps_rule("a new tunnel starts afresh", all_start_afresh)
  proved require kept_all_start_afresh

  all_caused = after.tunnels.all_changes(before.tunnels, (name, old_tunnel, tunnel) => {
    match (old_tunnel, tunnel) {
      (some(was), some(changed)) =>
        after.explains(name, was, changed, tx.now, before.tightest(was.links))
      else => true
    }
  })

  kept_all_caused =
    tx.keeps_rule("only time, a sample or new settings change a reservation", all_caused)
  proved require kept_all_caused
}

// Whether the history accounts for all that has changed in a tunnel. This replays the change on the
// tunnel as it `was`: its interval ends if that's due, and then it takes the sample that was saved,
// or else its new settings. That has to give the same reservation, and just the same resizes.
// `room` is what it had when the change began.
fn State.explains(self, name: Str, was: Tunnel, changed: Tunnel, now: Moment, room: Room?) -> Bool {
  var replayed = copy was.reservation, resize_count: Int = was.resize_count
  if replayed.end_interval(now, room) is some(resize) {
    resize_count += 1
    if @resizes.get((name, resize_count)) != resize { return false }
  }

  if changed.sample_count == was.sample_count {
    if not replayed.set_policy(changed.reservation.policy, now) { return false }
  } else {
    sample = @samples.get((name, changed.sample_count)) else return false
    if sample.reserved_kbps != replayed.kbps { return false }

    // The interval's resize moved all of its links alike, so the same one is still the tightest.
    rise = replayed.kbps - was.reservation.kbps
    room_left = room.map(it => Room { ..it, free_kbps: it.free_kbps - rise })
    if replayed.add_sample(sample.kbps, now, room_left) is some(resize) {
      resize_count += 1
      if @resizes.get((name, resize_count)) != resize { return false }
    }
  }

  replayed == changed.reservation and resize_count == changed.resize_count
}

fn link_rules(before: State, after: State, edit tx: Tx) {
  links_stay = after.links.all_changes(before.links, (_, _, link) => link is not none)
  kept_links_stay = tx.keeps_rule("a link is never removed", links_stay)
  proved require kept_links_stay

  links_exist = after.tunnels.all_new_values(
    before.tunnels,
    tunnel => tunnel.links,
    path => { path.all(link => after.links.has(link)) },
  )

  kept_links_exist = tx.keeps_rule("a tunnel's links exist", links_exist)
  proved require kept_links_exist

  // A `Link` keeps its total within its capacity.
  follows_on_changed_links =
    after.links.all_changes(before.links, (link, _, _) => after.total_follows(before, link))
  totals_follow = follows_on_changed_links
    and after.tunnels.all_changes(before.tunnels, (_, old_tunnel, tunnel) => {
      (old_tunnel?.links else []).all(link => after.total_follows(before, link))
        and (tunnel?.links else []).all(link => after.total_follows(before, link))
    })

  kept_totals_follow = tx.keeps_rule("a link's total is the sum of its reservations", totals_follow)
  proved require kept_totals_follow
}

// Whether a link's total has moved since `before` by just as much as its tunnels' reservations.
// This reads only the tunnels that have changed.
fn State.total_follows(self, before: State, link: Str) -> Bool {
  moved = (@links.get(link)?.reserved_kbps else 0) - (before.links.get(link)?.reserved_kbps else 0)
  @tunnels.total_change(before.tunnels, tunnel => tunnel.reserved_on(link)) == i128(moved)
}

fn key_rules(before: State, after: State, edit tx: Tx) {
  holders_stay = after.key_holders.all_changes(before.key_holders, (_, _, row) => row is not none)
  kept_holders_stay = tx.keeps_rule("a router that may have keys is never forgotten", holders_stay)
  proved require kept_holders_stay
}
