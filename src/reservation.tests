import ./helpers { usual }

fn second(n: Int) -> Moment { Moment.from_seconds(1_800_000_007 + n) }

// Adds samples that all arrive at one time.
fn Reservation.add_samples(edit self, samples: [Kbps], now: Moment) {
  for kbps in samples {
    _ = @end_interval(now)
    @add_sample(kbps, now)
  }
}

// A reservation of this size, whose next interval runs from second 0 to second 60.
fn reserved(kbps: Kbps, policy: Policy = usual) -> Reservation {
  Reservation { policy, kbps, intervals_from: second(0) }
}

test "an interval's highest sample is rounded up when it ends, and not before" {
  var reservation = reserved(1000)
  reservation.add_samples([200, 1401, 300], second(5))
  expect reservation.end_interval(second(60) - 1ms) is none
  expect reservation.end_interval(second(60)) == Resize {
    at: second(60),
    old_kbps: 1000,
    new_kbps: 1500,
    reason: :threshold,
    peak_kbps: 1401,
  }

  expect reservation.end_interval(second(60)) is none
}

test "only a change that's past the threshold is made" {
  (peak, expected) = each((1100, 1000), (1101, 1200), (801, 1000), (800, 800), (0, 100))
  var reservation = reserved(1000)
  reservation.add_samples([Kbps(peak)], second(5))
  _ = reservation.end_interval(second(60))
  expect reservation.kbps == expected
}

test "the threshold is tested on the size that the limits allow" {
  var reservation = reserved(9500)
  reservation.add_samples([50_000], second(5))
  expect reservation.end_interval(second(60)) is none
}

test "an interval with no samples changes nothing" {
  var reservation = reserved(1000)
  expect reservation.end_interval(second(6000)) is none
}

test "a sample at an interval's end belongs to the next" {
  var reservation = reserved(1000)
  reservation.add_samples([1000], second(0))
  reservation.add_samples([300], second(60))
  expect reservation.kbps == 1000
  expect reservation.interval == Interval { ends_at: second(120), peak_kbps: 300 }
}

test "intervals keep to their schedule after a long silence" {
  var reservation = reserved(1000)
  reservation.add_samples([300], second(6000 + 59))
  expect reservation.interval?.ends_at == second(6060)
}

test "a clock that's set back doesn't put off the interval's end" {
  var reservation = reserved(1000)
  reservation.add_samples([500], second(100_000_000))
  reservation.add_samples([300], second(-70))
  expect reservation.interval == Interval { ends_at: second(-60), peak_kbps: 500 }
}
