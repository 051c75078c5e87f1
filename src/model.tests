// Compares the stored data with a slow model that's written from SPEC.md and NOTES.md. The model
// keeps every sample, counts each interval down and tries every size, and shares no logic with the
// code. api_model.tests compares it with the running server.
import error
import random
import server/saved_state
import ./policy { Policy }
import ./reservation { Reason, Resize }
import ./state { Sample, State }

// A resize has no time until the server has had a chance to notice it.
data ModelResize { at: Moment?, old_kbps: Int, new_kbps: Int, reason: Reason, peak_kbps: Int }

pub type Model {
  pub readonly router: Text,
  pub readonly policy: Policy,
  pub readonly reserved: Int,
  pub readonly in_run: List<Int> = [],
  pub readonly samples: List<Sample> = [],
  in_interval: List<Int> = [],
  interval_left: Duration,
  noted: List<ModelResize> = [],
}

fn allowed_sizes(policy: Policy) -> List<Int> {
  var sizes = List<Int>()
  for size in 0..=policy.max_kbps by policy.step_kbps {
    if size >= policy.min_kbps { sizes.push(size) }
  }

  sizes
}

fn size_for(policy: Policy, samples: [Int]) -> Int {
  var size = -1
  for candidate in allowed_sizes(policy) {
    size = candidate
    if samples.all(sample => sample <= candidate) { break }
  }

  size
}

pub fn Model.new(router: Str, policy: Policy) -> Model {
  interval_left = 1s * policy.interval_seconds
  Model { router, policy, reserved: size_for(policy, []), interval_left }
}

fn Model.resize(edit self, samples: [Int], reason: Reason) {
  new_kbps = size_for(@policy, samples)
  if new_kbps == @reserved { return }
  peak_kbps = samples.max() else panic("a resize needs a sample")
  @noted.push(ModelResize { at: none, old_kbps: @reserved, new_kbps, reason, peak_kbps })
  @reserved = new_kbps
  @in_run.clear()
}

// The server looks at the tunnel, and so records any resize that's due.
pub fn Model.notice(edit self, now: Moment) {
  for edit resize in @noted { resize.at = resize.at else now }
}

// The resizes that the server has recorded so far.
pub fn Model.resizes(self) -> List<Resize> {
  @noted.filter_map(resize => {
    ModelResize { at, old_kbps, new_kbps, reason, peak_kbps } = resize
    Resize { at: try at, old_kbps, new_kbps, reason, peak_kbps }
  })
}

// Returns whether the sample is taken.
pub fn Model.add_sample(edit self, router: Str, kbps: Int, now: Moment) -> Bool {
  if router != @router { return false }
  @samples.push(Sample { at: now, kbps, reserved_kbps: @reserved })
  @in_interval.push(kbps)
  if kbps > @reserved { @in_run.push(kbps) } else { @in_run.clear() }
  if @in_run.size >= @policy.overflow_samples { @resize(@in_run, :overflow) }
  @notice(now)
  true
}

// Returns whether the settings are taken.
pub fn Model.change_settings(edit self, router: Str, policy: Policy, now: Moment) -> Bool {
  if not allowed_sizes(policy).has(@reserved) { return false }
  if policy.interval_seconds != @policy.interval_seconds {
    @interval_left = 1s * policy.interval_seconds
  }

  @router = router
  @policy = policy
  @notice(now)
  true
}

// Every interval has to be a whole number of ticks.
pub fn Model.pass(edit self, tick: Duration) {
  @interval_left -= tick
  if @interval_left > 0s { return }
  @interval_left = 1s * @policy.interval_seconds
  samples = replace(edit @in_interval, [])
  if samples.is_empty() { return }
  margin = F64(@reserved * @policy.threshold_percent) / 100.0
  if F64((size_for(@policy, samples) - @reserved).abs()) > margin { @resize(samples, :threshold) }
}

type Small = Int where 0 <= it <= 40
type Few = Int where 1 <= it <= 4
type Percent = Int where 0 <= it <= 120

pub data Setup { min: Small, room: Small, step: Few, threshold: Percent, length: Few, run: Few }

// The interval is `length` times `unit`.
pub fn Setup.to_policy(self, unit: Duration) -> Policy {
  Policy {
    min_kbps: @min / 2,
    max_kbps: @min / 2 + @step - 1 + @room,
    step_kbps: @step,
    threshold_percent: @threshold,
    interval_seconds: @length * unit.seconds(),
    overflow_samples: @run,
  }
}

// One name begins with the other, as their rows' keys then do.
pub type TunnelName = t | t2
pub type RouterName = r | r2

pub type Event =
  | configure(TunnelName, RouterName, Setup)  // This creates the tunnel if there's none.
  | sample(TunnelName, Small)
  | stray_sample(TunnelName, RouterName, Small)
  | tick(is_job_on_time: Bool)

// Generated lists are short, and often name a tunnel that isn't there. These are long and busy.
pub fn busy_events(seed: u64, count: Int) -> List<Event> {
  var rng = random.new(seed)
  List.filled_by(count, _ => {
    name = TunnelName.all[rng.below(2)]
    router = RouterName.all[rng.below(2)]
    match rng.below(10) {
      0 | 1 => :configure(name, router, Setup {
        min: rng.below(20),
        room: 10 + rng.below(31),
        step: 1 + rng.below(4),
        threshold: rng.below(7) * 10,
        length: 1 + rng.below(4),
        run: 1 + rng.below(4),
      })
      2..=5 => :sample(name, rng.below(41))
      6 => :stray_sample(name, router, rng.below(41))
      else => :tick(rng.below(3) > 0)
    }
  })
}

// Makes a change as the store does, so one that fails saves nothing. Returns whether it was saved.
fn save(edit state: State, now: Moment, change: fn(edit State) fails error.Error) -> Bool {
  var after = copy state, tx = saved_state.fake_tx("", now)
  change(edit after) catch _ { return false }
  saved_state.run_rules(state, after, edit tx)
  expect tx.broken_rule is none
  state = after
  true
}

fn expect_match(state: State, name: Str, model: Model) {
  tunnel = state.tunnel(name)
  expect tunnel.router == model.router and tunnel.reservation.policy == model.policy
  expect state.samples.all().under(name).values() == model.samples
  expect state.resizes.all().under(name).values() == model.resizes()

  // If the job is late, the model is already past a resize that the server has yet to make.
  if model.noted.all(resize => resize.at is not none) {
    expect tunnel.reservation.kbps == model.reserved
    expect tunnel.reservation.overflow.length == model.in_run.size
  }
}

fn play(events: [Event]) {
  tick = 500ms
  var models = Map<Text, Model>(), state = State(), now = Moment.from_ms(1_800_000_007_123)
  for event in events + [:tick(true)] {
    match event {
      :configure(tunnel, router, setup) => {
        (name, policy) = (tunnel.name, setup.to_policy(1s))
        if edit models.get(name) is some(model) {
          expect save(edit state, now, it => it.change_settings(name, router.name, policy, now))
            == model.change_settings(router.name, policy, now)
        } else {
          expect save(edit state, now, it => it.add_tunnel(name, router.name, policy, now))
          models[name] = Model(router.name, policy)
        }
      }
      :sample(tunnel, kbps) => {
        edit model = models.get(tunnel.name) else continue
        expect save(edit state, now, it => it.add_sample(tunnel.name, model.router, kbps, now))
        expect model.add_sample(model.router, kbps, now)
      }
      :stray_sample(tunnel, router, kbps) => {
        expect save(edit state, now, it => it.add_sample(tunnel.name, router.name, kbps, now))
          == (edit models.get(tunnel.name) is some(model)
            and model.add_sample(router.name, kbps, now))
      }
      :tick(is_job_on_time) => {
        now += tick
        for name, edit model in models {
          model.pass(tick)
          if not is_job_on_time { continue }
          expect save(edit state, now, it => it.end_interval(name, now))
          model.notice(now)
        }
      }
    }

    for name, model in models { expect_match(state, name, model) }
  }
}

test "the stored data matches a slow model" (setup: Setup, events: List<Event>) {
  play([Event.configure(:t, :r, setup)] + events)
}

test "it still matches over a long, busy run" (seed: u64) { play(busy_events(seed, 150)) }
