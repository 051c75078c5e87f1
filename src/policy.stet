// A tunnel's settings, and the arithmetic that follows from them.
import json { Json }

// Bandwidth in kilobits a second, up to a petabit.
pub type Kbps = Int where 0 <= it <= 1_000_000_000_000

pub type Step = Int where 1 <= it <= 1_000_000_000_000
pub type Percent = Int where 0 <= it <= 10_000
pub type IntervalSeconds = Int where 1 <= it <= 366 * 24 * 60 * 60
pub type RunLength = Int where 1 <= it <= 1_000_000_000

pub data Policy is Json {
  min_kbps: Kbps,
  max_kbps: Kbps,
  step_kbps: Step,
  threshold_percent: Percent,
  interval_seconds: IntervalSeconds,
  overflow_samples: RunLength,
}
  where min_kbps.round_up(step_kbps) <= max_kbps,
    "needs a multiple of step_kbps between min_kbps and max_kbps"

// Whether a reservation may have this size.
pub fn Policy.allows(self, kbps: Kbps) -> Bool {
  @min_kbps <= kbps <= @max_kbps and kbps % @step_kbps == 0
}

pub fn Policy.lowest(self) -> Kbps {
  claim @allows(result)
  claim every other: Kbps {
    if @allows(other) { result <= other }
  }

  @min_kbps.round_up(@step_kbps)
}

// The reservation for a peak of traffic: rounded up to the step, and kept within the limits.
pub fn Policy.target(self, peak: Kbps) -> Kbps {
  claim @allows(result)

  // It falls short of the traffic only if nothing larger is allowed.
  claim every other: Kbps {
    if @allows(other) and other > result { result >= peak }
  }

  // Nothing smaller that's allowed would carry the traffic.
  claim every other: Kbps {
    if @allows(other) and other < result { other < peak }
  }

  highest = @max_kbps - @max_kbps % @step_kbps
  peak.round_up(@step_kbps).clamp(@lowest(), highest)
}

pub fn Policy.is_past_threshold(self, current: Kbps, target: Kbps) -> Bool {
  claim result
    == (target * 100 > current * (100 + @threshold_percent)
      or target * 100 < current * (100 - @threshold_percent))

  (target - current).abs() * 100 > current * @threshold_percent
}
