import ./helpers { usual }

fn second(n: Int) -> Moment { Moment.from_seconds(1_800_000_007 + n) }

// Adds samples that all arrive at one time.
fn Reservation.add_samples(edit self, samples: [Kbps], now: Moment) {
  for kbps in samples {
    _ = @end_interval(now)
    _ = @add_sample(kbps, now)
  }
}

// A reservation of this size, whose next interval runs from second 0 to second 60.
fn reserved(kbps: Kbps, policy: Policy = usual) -> Reservation {
  require policy.allows(kbps)

  Reservation { policy, kbps, intervals_from: second(0) }
}

test "an interval's highest sample is rounded up when it ends, and not before" {
  var reservation = reserved(1000)
  reservation.add_samples([200, 1401, 300], second(5))
  expect reservation.end_interval(second(60) - 1ms) is none
  expect reservation.end_interval(second(60)) == Resize {
    at: second(60),
    old_kbps: 1000,
    new_kbps: 1500,
    reason: :threshold,
    peak_kbps: 1401,
  }

  expect reservation.end_interval(second(60)) is none
}

test "only a change that's past the threshold is made" {
  (peak, expected) = each((1100, 1000), (1101, 1200), (801, 1000), (800, 800), (0, 100))
  var reservation = reserved(1000)
  reservation.add_samples([Kbps(peak)], second(5))
  _ = reservation.end_interval(second(60))
  expect reservation.kbps == expected
}

test "the threshold is tested on the size that the limits allow" {
  var reservation = reserved(9500)
  reservation.add_samples([50_000], second(5))
  expect reservation.end_interval(second(60)) is none
}

test "an interval with no samples changes nothing" {
  var reservation = reserved(1000)
  expect reservation.end_interval(second(6000)) is none
}

test "a sample at an interval's end belongs to the next" {
  var reservation = reserved(1000)
  reservation.add_samples([1000], second(0))
  reservation.add_samples([300], second(60))
  expect reservation.kbps == 1000
  expect reservation.interval == Interval { ends_at: second(120), peak_kbps: 300 }
}

test "intervals keep to their schedule after a long silence" {
  var reservation = reserved(1000)
  reservation.add_samples([300], second(6000 + 59))
  expect reservation.interval?.ends_at == second(6060)
}

test "a clock that's set back doesn't put off the interval's end" {
  var reservation = reserved(1000)
  reservation.add_samples([500], second(100_000_000))
  reservation.add_samples([300], second(-70))
  expect reservation.interval == Interval { ends_at: second(-10), peak_kbps: 500 }
}

test "a clock that's set back within an interval leaves its end alone" {
  var reservation = reserved(1000)
  reservation.add_samples([1000], second(5))
  reservation.add_samples([500], second(110))
  reservation.add_samples([300], second(60))
  expect reservation.interval == Interval { ends_at: second(120), peak_kbps: 500 }
}

test "a run resizes at once to its own highest sample, whatever the threshold" {
  var reservation = reserved(1000, Policy { ..usual, threshold_percent: 500 })
  reservation.add_samples([9000, 10, 1201, 1001], second(5))
  expect reservation.kbps == 1000
  expect reservation.add_sample(1001, second(6))
    == Resize { at: second(6), old_kbps: 1000, new_kbps: 1300, reason: :overflow, peak_kbps: 1201 }
  expect reservation.overflow.length == 0

  // The interval goes on.
  expect reservation.end_interval(second(60))?.new_kbps == 9000
}

test "a sample that equals the reservation ends a run" {
  var reservation = reserved(1000)
  reservation.add_samples([2000, 2000, 1000, 2000, 2000], second(5))
  expect reservation.kbps == 1000 and reservation.overflow.length == 2
}

test "a resize at an interval's end resets the count" {
  var reservation = reserved(1000)
  reservation.add_samples([2000, 2000], second(5))
  reservation.add_samples([3000], second(65))
  expect reservation.kbps == 2000 and reservation.overflow.length == 1
}

test "a run carries on past an interval's end that doesn't resize" {
  var reservation = reserved(1000)
  reservation.add_samples([1050, 1050], second(5))
  reservation.add_samples([1001], second(65))
  expect reservation.kbps == 1100
}

test "a run at the maximum isn't a resize" {
  var reservation = reserved(10_000)
  for _ in 0..5 { expect reservation.add_sample(20_000, second(5)) is none }
  expect reservation.overflow.length == 5
}

fn free(kbps: Kbps) -> Room { Room { link: "core", free_kbps: kbps } }

test "a rise is cut to the steps that fit, and says why" {
  (room, new_kbps) = each((100, 1100), (399, 1300), (499, 1400), (500, 1500), (9000, 1500))
  var reservation = reserved(1000, Policy { ..usual, overflow_samples: 1 })
  expect reservation.add_sample(1401, second(5), free(Kbps(room))) == Resize {
    at: second(5),
    old_kbps: 1000,
    new_kbps,
    reason: :overflow,
    peak_kbps: 1401,
    cut: if new_kbps < 1500 { Cut { wanted_kbps: 1500, link: "core" } } else { none },
  }
}

test "the threshold is tested on the size after the cut, and a fall is never cut" {
  (peak, room, expected) = each((5000, 0, 1000), (5000, 199, 1000), (5000, 200, 1200), (0, 0, 100))
  var reservation = reserved(1000)
  reservation.add_samples([Kbps(peak)], second(5))
  _ = reservation.end_interval(second(60), free(Kbps(room)))
  expect reservation.kbps == expected
}

test "a run with no room for a step is held, and goes on until there is" {
  var reservation = reserved(1000)
  expect reservation.held_by(free(99)) is none
  for kbps in [3000, 2000, 2000, 2000] {
    expect reservation.add_sample(Kbps(kbps), second(5), free(99)) is none
    expect reservation.held_by(free(99)) == "core"
  }

  expect reservation.overflow.length == 4
  expect reservation.held_by(free(100)) is none and reservation.held_by(none) is none
  expect reservation.add_sample(1001, second(6), free(5000))?.new_kbps == 3000
}

test "a tunnel at its maximum isn't held" {
  var reservation = reserved(1000, Policy { ..usual, max_kbps: 1099 })
  _ = reservation.add_sample(2000, second(5), free(0))
  expect reservation.held_by(free(0)) is none
}

test "only a new length restarts the interval, which keeps its samples" {
  var reservation = reserved(1000)
  reservation.add_samples([500], second(5))
  expect reservation.set_policy(Policy { ..usual, threshold_percent: 5 }, second(10))
  expect reservation.interval == Interval { ends_at: second(60), peak_kbps: 500 }
  expect reservation.set_policy(Policy { ..usual, interval_seconds: 30 }, second(10))
  expect reservation.interval == Interval { ends_at: second(40), peak_kbps: 500 }
}

type Seconds = Int where 1 <= it <= 150
type ClockEvent = sample(Kbps) | pass(Seconds) | set_back(Seconds)

// The two counts are of seconds that have really passed, whatever the clock says.
test "however the clock is set back, no interval is cut short or put off" (
  events: List<ClockEvent>,
) {
  var reservation = reserved(1000), now = second(0)
  var since_last_end = 0, since_sample: Int? = none
  for event in events + [:sample(0), :pass(60)] {
    match event {
      :sample(kbps) => {
        reservation.add_samples([kbps], now)
        since_sample = 0
      }
      :set_back(seconds) => {
        now -= 1s * seconds
        since_sample = none
      }
      :pass(seconds) => for _ in 0..seconds {
        now += 1s
        since_last_end += 1
        since_sample = since_sample.map(waited => waited + 1)

        was_open = reservation.interval is not none
        _ = reservation.end_interval(now)
        if was_open and reservation.interval is none {
          expect since_last_end >= usual.interval_seconds
          since_last_end = 0
        }

        if since_sample == usual.interval_seconds { expect reservation.interval is none }
      }
    }
  }
}
