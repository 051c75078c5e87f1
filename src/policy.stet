// A tunnel's settings, and the arithmetic that follows from them.
import json { Json }

// Bandwidth in kilobits a second, up to a petabit.
pub type Kbps = Int where 0 <= it <= 1_000_000_000_000

pub type Step = Int where 1 <= it <= 1_000_000_000_000
pub type Percent = Int where 0 <= it <= 10_000
pub type IntervalSeconds = Int where 1 <= it <= 366 * 24 * 60 * 60
pub type RunLength = Int where 1 <= it <= 1_000_000_000

// Whether some multiple of the step lies between the limits. Every policy needs one.
fn leaves_a_size(min_kbps: Kbps, max_kbps: Kbps, step_kbps: Step) -> Bool {
  min_kbps.round_up(step_kbps) <= max_kbps
}

// What a policy that leaves none is told. A `where` can't name a constant as its message, so the
// two below spell it out, and refusals.tests checks that they agree.
pub const no_size_message = "needs a multiple of step_kbps between min_kbps and max_kbps"

pub data Policy is Json {
  min_kbps: Kbps,
  max_kbps: Kbps,
  step_kbps: Step,
  threshold_percent: Percent,
  interval_seconds: IntervalSeconds,
  overflow_samples: RunLength,
}
  where leaves_a_size(min_kbps, max_kbps, step_kbps),
    "needs a multiple of step_kbps between min_kbps and max_kbps"

// The fields to change in a policy. A change that gives both limits and the step is judged as it's
// read, just as a new tunnel's `Policy` is, and so gets 400 even if there's no such tunnel. Any
// other depends on the saved policy, so it's left to `changed_by`.
pub data PolicyChange {
  min_kbps: Kbps? = none,
  max_kbps: Kbps? = none,
  step_kbps: Step? = none,
  threshold_percent: Percent? = none,
  interval_seconds: IntervalSeconds? = none,
  overflow_samples: RunLength? = none,
}
  where if (min_kbps, max_kbps, step_kbps) is (some(low), some(high), some(step)) {
    leaves_a_size(low, high, step)
  } else {
    true
  }, "needs a multiple of step_kbps between min_kbps and max_kbps"

pub PolicyChange is Json { null_is_none = false }

// Returns none if the result would allow no size.
pub fn Policy.changed_by(self, change: PolicyChange) -> Policy? {
  claim if change == (PolicyChange {}) { result == self }
  claim if result is none {
    every kbps: Kbps {
      kbps < (change.min_kbps else @min_kbps)
        or kbps > (change.max_kbps else @max_kbps)
        or kbps % (change.step_kbps else @step_kbps) != 0
    }
  }

  min_kbps = change.min_kbps else @min_kbps
  max_kbps = change.max_kbps else @max_kbps
  step_kbps = change.step_kbps else @step_kbps
  if not leaves_a_size(min_kbps, max_kbps, step_kbps) { return none }
  Policy {
    min_kbps,
    max_kbps,
    step_kbps,
    threshold_percent: change.threshold_percent else @threshold_percent,
    interval_seconds: change.interval_seconds else @interval_seconds,
    overflow_samples: change.overflow_samples else @overflow_samples,
  }
}

// Whether a reservation may have this size.
pub fn Policy.allows(self, kbps: Kbps) -> Bool {
  @min_kbps <= kbps <= @max_kbps and kbps % @step_kbps == 0
}

pub fn Policy.lowest(self) -> Kbps {
  claim @allows(result)
  claim every other: Kbps {
    if @allows(other) { result <= other }
  }

  @min_kbps.round_up(@step_kbps)
}

// The reservation for a peak of traffic: rounded up to the step, and kept within the limits.
pub fn Policy.target(self, peak: Kbps) -> Kbps {
  claim @allows(result)

  // It falls short of the traffic only if nothing larger is allowed.
  claim every other: Kbps {
    if @allows(other) and other > result { result >= peak }
  }

  // Nothing smaller that's allowed would carry the traffic.
  claim every other: Kbps {
    if @allows(other) and other < result { other < peak }
  }

  highest = @max_kbps - @max_kbps % @step_kbps
  peak.round_up(@step_kbps).clamp(@lowest(), highest)
}

pub fn Policy.is_past_threshold(self, current: Kbps, target: Kbps) -> Bool {
  claim result
    == (target * 100 > current * (100 + @threshold_percent)
      or target * 100 < current * (100 - @threshold_percent))

  (target - current).abs() * 100 > current * @threshold_percent
}
