// Compares the stored history with a slow model that's written from SPEC.md and NOTES.md. The model
// keeps every sample, visits every second and tries every size, and shares no logic with the code.
import ./policy { Policy }
import ./state { State }

type Small = Int where 0 <= it <= 40
type Few = Int where 1 <= it <= 4
type Percent = Int where 0 <= it <= 120

data Setup { min: Small, room: Small, step: Few, threshold: Percent, seconds: Few, run: Few }

// A second passes, and the job that ends intervals may or may not get to run.
type Event = sample(Small) | second(is_job_on_time: Bool)

type Model {
  policy: Policy,
  reserved: Int,
  in_interval: List<Int> = [],
  in_run: List<Int> = [],
  resizes: List<(Int, Int, Text)> = [],
}

fn size_for(policy: Policy, samples: [Int]) -> Int {
  var size = -1
  for candidate in policy.min_kbps..=policy.max_kbps {
    if candidate % policy.step_kbps != 0 { continue }
    size = candidate
    if samples.all(sample => sample <= candidate) { break }
  }

  size
}

fn Model.resize(edit self, size: Int, reason: Str) {
  if size == @reserved { return }
  @resizes.push((@reserved, size, reason))
  @reserved = size
  @in_run.clear()
}

fn Model.add_sample(edit self, kbps: Int) {
  @in_interval.push(kbps)
  if kbps > @reserved { @in_run.push(kbps) } else { @in_run.clear() }
  if @in_run.size >= @policy.overflow_samples { @resize(size_for(@policy, @in_run), "overflow") }
}

fn Model.end_interval(edit self) {
  if @in_interval.is_empty() { return }
  size = size_for(@policy, @in_interval)
  @in_interval.clear()
  margin = F64(@reserved * @policy.threshold_percent) / 100.0
  if F64((size - @reserved).abs()) > margin { @resize(size, "threshold") }
}

test "the resizes match a slow model" (setup: Setup, events: List<Event>) {
  policy = Policy {
    min_kbps: setup.min / 2,
    max_kbps: setup.min / 2 + setup.step - 1 + setup.room,
    step_kbps: setup.step,
    threshold_percent: setup.threshold,
    interval_seconds: setup.seconds,
    overflow_samples: setup.run,
  }

  created = Moment.from_ms(1_800_000_007_123)
  var model = Model { policy, reserved: size_for(policy, []) }, state = State(), elapsed = 0
  state.add_tunnel("t", "r", policy, created)
  for event in events {
    match event {
      :sample(kbps) => {
        model.add_sample(kbps)
        state.add_sample("t", "r", kbps, created + 1s * elapsed)
        expect state.tunnel("t").reservation.kbps == model.reserved
        expect state.tunnel("t").reservation.overflow.length == model.in_run.size
      }
      :second(is_job_on_time) => {
        elapsed += 1
        if elapsed % setup.seconds == 0 { model.end_interval() }
        if is_job_on_time { state.end_interval("t", created + 1s * elapsed) }
      }
    }
  }

  state.end_interval("t", created + 1s * elapsed)
  recorded = state.resizes.all().values()
  expect recorded.map<(Int, Int, Text)>(row => (row.old_kbps, row.new_kbps, row.reason.name))
    == model.resizes
}
