// A tunnel's reservation, and when it's resized. Its fields can change only in this module, which
// uses no ports.
import json { Json }
import server/store
import ./policy { Kbps, Policy }

pub type Reason = threshold | overflow
pub Reason is Json

// A tunnel's tightest link, and what's free on it. A tunnel that has no links has none.
pub data Room { link: Text, free_kbps: Kbps }

// Why a resize fell short.
pub data Cut { wanted_kbps: Kbps, link: Text }

// `peak_kbps` is the sample that decided the wanted size.
pub data Resize {
  at: Moment,
  old_kbps: Kbps,
  new_kbps: Kbps,
  reason: Reason,
  peak_kbps: Kbps,
  cut: Cut? = none,
} where old_kbps != new_kbps

// An adjustment interval that has had a sample.
pub data Interval { ends_at: Moment, peak_kbps: Kbps }

// The latest samples, if each of them was above the reservation.
pub data Run { length: Size = 0, peak_kbps: Kbps = 0 }

pub type Reservation {
  pub readonly policy: Policy,
  pub readonly kbps: Kbps,
  pub readonly intervals_from: Moment,      // Intervals follow on from here. Earlier ones are over.
  pub readonly interval: Interval? = none,  // Without a sample, there's nothing to do at its end.
  pub readonly overflow: Run = Run {},
}
  claim @policy.min_kbps <= @kbps <= @policy.max_kbps
  claim @kbps % @policy.step_kbps == 0
  claim if @overflow.length == 0 { @overflow.peak_kbps == 0 } else { @overflow.peak_kbps > @kbps }

pub Reservation is store.Row, Equal

pub fn Reservation.new(policy: Policy, now: Moment, start_kbps: Kbps? = none) -> Reservation {
  proved require if start_kbps is some(kbps) { policy.allows(kbps) }
  claim result.policy == policy and result.interval is none and result.overflow.length == 0
  claim result.kbps == (start_kbps else policy.lowest()) and result.intervals_from == now

  Reservation { policy, kbps: start_kbps else policy.lowest(), intervals_from: now }
}

pub fn Reservation.is_interval_over(self, now: Moment) -> Bool {
  claim result == (@interval is some(open) and now >= open.ends_at)

  @interval is some(open) and open.ends_at <= now
}

// The link that keeps the tunnel from growing, while its traffic is above its reservation.
pub fn Reservation.held_by(self, room: Room?) -> Text? {
  claim (result is not none)
    == (@overflow.length > 0
      and @kbps + @policy.step_kbps <= @policy.max_kbps
      and not fits(@policy.step_kbps, room))

  claim if result is not none { result == room?.link }

  tightest = try room
  is_trying_to_grow = @overflow.length > 0 and @kbps + @policy.step_kbps <= @policy.max_kbps
  if is_trying_to_grow and tightest.free_kbps < @policy.step_kbps { tightest.link } else { none }
}

// The size for a peak of traffic, with any rise cut to the steps that there's room for.
fn Reservation.size_for(self, peak_kbps: Kbps, room: Room?) -> Kbps {
  claim @policy.allows(result) and fits(result - @kbps, room)

  // It differs from the wanted size only by falling short of a rise, when no other step would fit.
  claim result == @policy.target(peak_kbps)
    or (@kbps <= result < @policy.target(peak_kbps)
      and not fits(result + @policy.step_kbps - @kbps, room))

  wanted = @policy.target(peak_kbps)
  free = room?.free_kbps else return wanted
  min(wanted, @kbps + free - free % @policy.step_kbps)
}

// The end of the interval that `now` is in.
fn Reservation.next_interval_end(self, now: Moment) -> Moment {
  length = Duration.from_seconds(@policy.interval_seconds)
  @intervals_from + (now - @intervals_from).round_down(length) + length
}

// Ends the interval if its time has come, and otherwise does nothing.
pub fn Reservation.end_interval(edit self, now: Moment, room: Room? = none) -> Resize? {
  claim @policy == old @policy
  claim if (old @interval) is some(ended) and ended.ends_at <= now {
    @interval is none
      and @intervals_from == ended.ends_at
      and if @policy.is_past_threshold(old @kbps, (old self).size_for(ended.peak_kbps, room)) {
        result is some(resize)
          and resize.reason is :threshold
          and resize.peak_kbps == ended.peak_kbps
      } else {
        result is none
      }
  } else {
    result is none and self == old self
  }

  claim reports(result, old self, self, now, room)
  claim if result is none { @overflow == old @overflow } else { @overflow.length == 0 }

  // Bandwidth that the interval's traffic used is never taken away.
  claim if (old @interval) is some(ended) { @kbps >= min(old @kbps, ended.peak_kbps) }

  if not @is_interval_over(now) { return none }
  ended = try @interval.take()
  @intervals_from = ended.ends_at
  if not @policy.is_past_threshold(@kbps, @size_for(ended.peak_kbps, room)) { return none }
  @resize_for(ended.peak_kbps, :threshold, now, room)
}

// Call `end_interval` first, so that a sample never counts toward an interval that's over.
pub fn Reservation.add_sample(edit self, kbps: Kbps, now: Moment, room: Room? = none) -> Resize? {
  proved require not @is_interval_over(now)
  claim @policy == old @policy and @intervals_from == min(now, old @intervals_from)
  claim @interval?.peak_kbps == max(kbps, (old @interval)?.peak_kbps else 0)
  claim @ends_on_schedule(now)
  claim reports(result, old self, self, now, room)

  // It resizes just when this sample completes a run, and the limits and links leave room to grow.
  claim (result is not none)
    == (kbps > old @kbps
      and (old @overflow).length + 1 >= @policy.overflow_samples
      and old @kbps + @policy.step_kbps <= @policy.max_kbps
      and fits(@policy.step_kbps, room))

  claim if result is some(resize) {
    resize.reason is :overflow and resize.peak_kbps == max(kbps, (old @overflow).peak_kbps)
  }

  claim if result is not none or kbps <= old @kbps {
    @overflow.length == 0
  } else {
    @overflow.length == (old @overflow).length + 1
      and @overflow.peak_kbps == max(kbps, (old @overflow).peak_kbps)
  }

  // Traffic that's too high never takes bandwidth away.
  claim @kbps >= old @kbps

  // More samples never move the end of an interval that's on schedule.
  claim if (old self).ends_on_schedule(now) and (old @interval) is some(open) and is_in_era(now) {
    @interval?.ends_at == open.ends_at
  }

  // If the clock was set back into an interval that's over, a whole new one starts now. The end is
  // worked out again each time, so that such a clock can't leave it far in the future either.
  @intervals_from = min(now, @intervals_from)
  peak_kbps = max(kbps, @interval?.peak_kbps else 0)
  @interval = Interval { ends_at: @next_interval_end(now), peak_kbps }

  if kbps <= @kbps {
    @overflow = Run {}
    return none
  }

  @overflow = Run { length: @overflow.length + 1, peak_kbps: max(kbps, @overflow.peak_kbps) }
  if @overflow.length < @policy.overflow_samples { return none }
  if @size_for(@overflow.peak_kbps, room) == @kbps { return none }  // It's as large as it may be.
  @resize_for(@overflow.peak_kbps, :overflow, now, room)
}

// Returns false if `policy` doesn't allow the current size, since new settings are no reason to
// resize. Call `end_interval` first, so that an interval that's over is judged by its own settings.
pub fn Reservation.set_policy(edit self, policy: Policy, now: Moment) -> Bool {
  proved require not @is_interval_over(now)
  claim result == policy.allows(@kbps)
  claim if result { @policy == policy } else { self == old self }
  claim @kbps == old @kbps and @overflow == old @overflow
  claim @interval?.peak_kbps == (old @interval)?.peak_kbps

  // A new length runs in full from now. Other settings leave the schedule alone.
  claim if @policy.interval_seconds == (old @policy).interval_seconds {
    @intervals_from == old @intervals_from and @interval == old @interval
  } else {
    @intervals_from == now and @ends_on_schedule(now)
  }

  if not policy.allows(@kbps) { return false }
  is_new_length = policy.interval_seconds != @policy.interval_seconds
  @policy = policy
  if is_new_length {
    @intervals_from = now
    @interval = @interval.map(open => Interval { ..open, ends_at: @next_interval_end(now) })
  }

  true
}

fn Reservation.resize_for(
  edit self,
  peak_kbps: Kbps,
  reason: Reason,
  now: Moment,
  room: Room?,
) -> Resize {
  (wanted_kbps, new_kbps) = (@policy.target(peak_kbps), @size_for(peak_kbps, room))
  cut = if new_kbps < wanted_kbps {
    room.map(it => Cut { wanted_kbps, link: it.link })
  } else {
    none
  }

  resize = Resize { at: now, old_kbps: @kbps, new_kbps, reason, peak_kbps, cut }
  @kbps = new_kbps
  @overflow = Run {}
  resize
}

spec fn fits(rise: Int, room: Room?) -> Bool { rise <= (room?.free_kbps else rise) }

// Whether a step returned a true account of its resize, or else left the size alone.
spec fn reports(
  returned: Resize?,
  before: Reservation,
  after: Reservation,
  now: Moment,
  room: Room?,
) -> Bool {
  if returned is some(resize) {
    wanted = before.policy.target(resize.peak_kbps)
    resize.at == now
      and resize.old_kbps == before.kbps
      and resize.new_kbps == after.kbps
      and fits(after.kbps - before.kbps, room)
      and if resize.cut is some(cut) {
        before.kbps < after.kbps < wanted
          and not fits(after.kbps + before.policy.step_kbps - before.kbps, room)
          and cut.wanted_kbps == wanted
          and cut.link == room?.link
      } else {
        after.kbps == wanted
      }
  } else {
    after.kbps == before.kbps
  }
}

// Whether the open interval, if there is one, ends at the first time after `now` that's one or more
// whole intervals after `intervals_from`.
spec fn Reservation.ends_on_schedule(self, now: Moment) -> Bool {
  if not is_in_era(now) { return true }
  open = @interval else return true
  end = open.ends_at.micros()
  length = @policy.interval_seconds * 1_000_000
  @intervals_from <= now
    and now.micros() < end <= now.micros() + length
    and (end - @intervals_from.micros()) % length == 0
}

// Within 9,000 years of 1970. At twice that, a Moment's arithmetic is clamped.
spec fn is_in_era(time: Moment) -> Bool { -(1 << 58) <= time.micros() <= 1 << 58 }
