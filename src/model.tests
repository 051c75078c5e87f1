// Compares the stored data with a slow model that's written from SPEC.md and NOTES.md. The model
// keeps every sample, counts each interval down, tries every size and adds each link up afresh, and
// shares no logic with the code. api_model.tests compares it with the running server.
import error
import json
import random
import server/saved_state
import ./policy { Policy, PolicyChange }
import ./reservation { Cut, Reason, Resize }
import ./state { Name, Path, Sample, State }

pub type Model {
  pub readonly router: Text,
  pub readonly policy: Policy,
  pub readonly reserved: Int,
  pub readonly links: List<Text> = [],
  pub readonly in_run: List<Int> = [],
  pub readonly samples: List<Sample> = [],
  pub readonly resizes: List<Resize> = [],
  in_interval: List<Int> = [],
  in_ended_interval: List<Int> = [],  // until the server has had a chance to notice it
  interval_left: Duration,
}

pub type Network {
  pub readonly tunnels: Map<Text, Model> = Map(),
  pub readonly capacities: Map<Text, Int> = Map(),
}

pub Model is Equal
pub Network is Equal

pub fn Network.new() -> Network { Network {} }

fn allowed_sizes(policy: Policy) -> List<Int> {
  var sizes = List<Int>()
  for size in 0..=policy.max_kbps by policy.step_kbps {
    if size >= policy.min_kbps { sizes.push(size) }
  }

  sizes
}

fn size_for(policy: Policy, samples: [Int]) -> Int {
  var size = -1
  for candidate in allowed_sizes(policy) {
    size = candidate
    if samples.all(sample => sample <= candidate) { break }
  }

  size
}

pub fn Network.reserved_on(self, link: Str) -> Int {
  @tunnels.values().filter(model => model.links.has(link)).sum(model => model.reserved)
}

fn Network.free_on(self, link: Str) -> Int { @capacities[link] - @reserved_on(link) }

fn Network.overfilled(self) -> List<Text> { @capacities.keys().filter(link => @free_on(link) < 0) }

fn Network.fits(self, name: Str, size: Int) -> Bool {
  var tried = copy self
  tried.tunnels[name].reserved = size
  tried.overfilled().is_empty()
}

fn Network.tightest(self, name: Str) -> Text {
  links = @tunnels[name].links
  links.filter(link => links.all(other => @free_on(link) <= @free_on(other)))[0]
}

pub fn Network.held_by(self, name: Str) -> Text? {
  model = @tunnels[name]
  next_size = try allowed_sizes(model.policy).first_where(size => size > model.reserved)
  if model.in_run.is_empty() or @fits(name, next_size) { none } else { @tightest(name) }
}

fn Network.resize(edit self, name: Str, samples: [Int], reason: Reason, now: Moment) {
  (policy, old_kbps) = (@tunnels[name].policy, @tunnels[name].reserved)
  wanted_kbps = size_for(policy, samples)
  fitting = allowed_sizes(policy).filter(size => size <= wanted_kbps and @fits(name, size))
  new_kbps = fitting.max() else panic("it fits as it is")
  margin = if reason is :threshold { F64(old_kbps * policy.threshold_percent) / 100.0 } else { 0.0 }
  if F64((new_kbps - old_kbps).abs()) <= margin { return }

  peak_kbps = samples.max() else panic("a resize needs a sample")
  cut = if new_kbps == wanted_kbps { none } else { Cut { wanted_kbps, link: @tightest(name) } }
  edit model = @tunnels[name]
  model.resizes.push(Resize { at: now, old_kbps, new_kbps, reason, peak_kbps, cut })
  model.reserved = new_kbps
  model.in_run.clear()
}

// The server looks at the tunnel, and so makes any resize that's due.
pub fn Network.notice(edit self, name: Str, now: Moment) {
  edit model = @tunnels.get(name) else return
  samples = replace(edit model.in_ended_interval, [])
  if not samples.is_empty() { @resize(name, samples, :threshold, now) }
}

// Returns whether the sample is taken.
pub fn Network.add_sample(edit self, name: Str, router: Str, kbps: Int, now: Moment) -> Bool {
  if @tunnels.get(name)?.router != router { return false }
  @notice(name, now)
  edit model = @tunnels[name]
  model.samples.push(Sample { at: now, kbps, reserved_kbps: model.reserved })
  model.in_interval.push(kbps)
  if kbps > model.reserved { model.in_run.push(kbps) } else { model.in_run.clear() }
  run = copy model.in_run
  if run.size >= model.policy.overflow_samples { @resize(name, run, :overflow, now) }
  true
}

// Creates a tunnel or changes its settings, and returns the status of the reply.
pub fn Network.configure(
  edit self,
  name: Str,
  router: Str,
  policy: Policy,
  links: List<Text>?,
  start_kbps: Int?,
  now: Moment,
) -> Int {
  if (links else []).any(link => not @capacities.has(link)) { return 400 }
  first_size = if @tunnels.has(name) { none } else { start_kbps }
  if first_size is some(size) and not allowed_sizes(policy).has(size) { return 400 }
  var tried = copy self
  tried.notice(name, now)
  interval_left = 1s * policy.interval_seconds
  new = Model { router, policy, reserved: first_size else size_for(policy, []), interval_left }
  edit model = tried.tunnels.get_or_insert(name, new)
  if not allowed_sizes(policy).has(model.reserved) { return 409 }
  if policy.interval_seconds != model.policy.interval_seconds {
    model.interval_left = interval_left
  }

  model.router = router
  model.policy = policy
  if links is some(path) { model.links = path }
  @accept(tried, is_new: not @tunnels.has(name))
}

// Changes just these of a tunnel's settings, and returns the status of the reply.
pub fn Network.change(
  edit self,
  name: Str,
  router: Text?,
  change: PolicyChange,
  links: List<Text>?,
  now: Moment,
) -> Int {
  model = copy (@tunnels.get(name) else return 404)
  var fields = json.decode<Map<Text, Int>>(json.encode(model.policy))
  for field, value in json.decode<Map<Text, Int>>(json.encode(change)) { fields[field] = value }
  whole = json.try_decode<Policy>(json.encode(fields)) else return 400
  @configure(name, router else model.router, whole, links, none, now)
}

// Creates a link or changes its capacity, and returns the status of the reply.
pub fn Network.set_capacity(edit self, link: Str, kbps: Int) -> Int {
  var tried = copy self
  tried.capacities[link] = kbps
  @accept(tried, is_new: not @capacities.has(link))
}

fn Network.accept(edit self, take tried: Network, is_new: Bool) -> Int {
  if not tried.overfilled().is_empty() { return 409 }
  self = tried
  if is_new { 201 } else { 200 }
}

// Every interval has to be a whole number of ticks.
pub fn Network.pass(edit self, tick: Duration) {
  for _, edit model in @tunnels {
    model.interval_left -= tick
    if model.interval_left > 0s { continue }
    model.interval_left = 1s * model.policy.interval_seconds
    model.in_ended_interval.append(replace(edit model.in_interval, []))
  }
}

type Small = Int where 0 <= it <= 40
type Few = Int where 1 <= it <= 4
type Percent = Int where 0 <= it <= 120

pub data Setup { min: Small, room: Small, step: Few, threshold: Percent, length: Few, run: Few }

// The interval is `length` times `unit`.
pub fn Setup.to_policy(self, unit: Duration) -> Policy {
  Policy {
    min_kbps: @min / 2,
    max_kbps: @min / 2 + @step - 1 + @room,
    step_kbps: @step,
    threshold_percent: @threshold,
    interval_seconds: @length * unit.seconds(),
    overflow_samples: @run,
  }
}

pub type Field = min | max | step | threshold | length | run

// A change that gives just these fields the values that `to_policy` does.
pub fn Setup.to_change(self, unit: Duration, fields: [Field]) -> PolicyChange {
  whole = @to_policy(unit)
  var change = PolicyChange {}
  for field in fields {
    match field {
      :min => change.min_kbps = whole.min_kbps
      :max => change.max_kbps = whole.max_kbps
      :step => change.step_kbps = whole.step_kbps
      :threshold => change.threshold_percent = whole.threshold_percent
      :length => change.interval_seconds = whole.interval_seconds
      :run => change.overflow_samples = whole.overflow_samples
    }
  }

  change
}

// One name begins with the other, as their rows' keys then do.
pub type TunnelName = t | t2
pub type RouterName = r | r2
pub type LinkName = x | y

// But for the first two, each is named for its links.
pub type PathChoice = left_out | empty | x | y | x_y | y_x

pub fn PathChoice.links(self) -> List<Text>? {
  match self {
    :left_out => none
    :empty => some([])
    else => @name.split('_').map<Text>(link => link)
  }
}

pub type Event =
  // This creates the tunnel if there's none, and only then is `start_kbps` sent.
  | configure(TunnelName, RouterName, Setup, PathChoice, start_kbps: Small?)
  | change(TunnelName, RouterName?, Setup, List<Field>, PathChoice)
  | set_capacity(LinkName, Small)  // This creates the link if there's none.
  | sample(TunnelName, Small)
  | stray_sample(TunnelName, RouterName, Small)
  | tick(is_job_on_time: Bool)

// Generated lists are short, and often name a tunnel that isn't there. These are long and busy.
pub fn busy_events(seed: u64, count: Int) -> List<Event> {
  var rng = random.new(seed)
  List.filled_by(count, _ => {
    name = TunnelName.all[rng.below(2)]
    router = RouterName.all[rng.below(2)]
    setup = Setup {
      min: rng.below(20),
      room: 10 + rng.below(31),
      step: 1 + rng.below(4),
      threshold: rng.below(7) * 10,
      length: 1 + rng.below(4),
      run: 1 + rng.below(4),
    }

    match rng.below(12) {
      0 | 1 => :configure(
        name,
        router,
        setup,
        PathChoice.all[rng.below(6)],
        if rng.below(2) == 0 { none } else { Small(rng.below(16) * 2) },
      )
      2..=5 => :sample(name, rng.below(41))
      6 => :stray_sample(name, router, rng.below(41))
      7 => :set_capacity(LinkName.all[rng.below(2)], 10 + rng.below(31))
      8 => :change(
        name,
        if rng.below(2) == 0 { none } else { router },
        setup,
        Field.all.filter(_ => rng.below(3) == 0),
        PathChoice.all[rng.below(6)],
      )
      else => :tick(rng.below(3) > 0)
    }
  })
}

// Makes a change as the store does, so one that fails saves nothing. Returns whether it was saved.
fn save(edit state: State, now: Moment, change: fn(edit State) fails error.Error) -> Bool {
  var after = copy state, tx = saved_state.fake_tx("", now)
  change(edit after) catch _ { return false }
  saved_state.run_rules(state, after, edit tx)
  expect tx.broken_rule is none
  state = after
  true
}

fn expect_match(state: State, network: Network) {
  expect state.tunnels.size() == network.tunnels.size
  for name, model in network.tunnels {
    tunnel = state.tunnel(name)
    expect tunnel.router == model.router and tunnel.reservation.policy == model.policy
    expect state.samples.all().under(name).values() == model.samples
    expect state.resizes.all().under(name).values() == model.resizes
    expect tunnel.reservation.kbps == model.reserved
    expect tunnel.reservation.overflow.length == model.in_run.size
    expect tunnel.links == model.links and state.held_by(tunnel) == network.held_by(name)
  }

  for name, capacity in network.capacities {
    link = state.link(name)
    expect link.capacity_kbps == capacity and link.reserved_kbps == network.reserved_on(name)
  }
}

fn play(events: [Event]) {
  tick = 500ms
  var network = Network(), state = State(), now = Moment.from_ms(1_800_000_007_123)
  for event in events + [:tick(true)] {
    match event {
      :configure(tunnel, router, setup, choice, start_kbps) => {
        (name, policy) = (tunnel.name, setup.to_policy(1s))
        path = choice.links().map(links => Path(links.map(link => Name(link))))
        is_saved = save(edit state, now, it => {
          if network.tunnels.has(name) {
            it.change_settings(name, Name(router.name), setup.to_change(1s, Field.all), now, path)
          } else {
            it.add_tunnel(name, router.name, policy, now, path else [], start_kbps)
          }
        })

        status = network.configure(name, router.name, policy, choice.links(), start_kbps, now)
        expect is_saved == (status < 300)
      }
      :change(tunnel, new_router, setup, fields, choice) => {
        (router, change) = (new_router.map(it => Name(it.name)), setup.to_change(1s, fields))
        path = choice.links().map(links => Path(links.map(link => Name(link))))
        expect save(
          edit state,
          now,
          it => it.change_settings(tunnel.name, router, change, now, path),
        ) == (network.change(tunnel.name, router, change, choice.links(), now) == 200)
      }
      :set_capacity(link, kbps) => {
        is_saved = save(edit state, now, it => {
          if network.capacities.has(link.name) {
            it.set_capacity(link.name, kbps)
          } else {
            it.add_link(link.name, kbps)
          }
        })

        expect is_saved == (network.set_capacity(link.name, kbps) < 300)
      }
      :sample(tunnel, kbps) => {
        router = network.tunnels.get(tunnel.name)?.router else continue
        expect save(edit state, now, it => it.add_sample(tunnel.name, router, kbps, now))
        expect network.add_sample(tunnel.name, router, kbps, now)
      }
      :stray_sample(tunnel, router, kbps) => {
        expect save(edit state, now, it => it.add_sample(tunnel.name, router.name, kbps, now))
          == network.add_sample(tunnel.name, router.name, kbps, now)
      }
      :tick(is_job_on_time) => {
        now += tick
        network.pass(tick)
        for name in network.tunnels.keys() {
          if not is_job_on_time { continue }
          expect save(edit state, now, it => it.end_interval(name, now))
          network.notice(name, now)
        }
      }
    }

    expect_match(state, network)
  }
}

test "the stored data matches a slow model" (setup: Setup, events: List<Event>) {
  play([Event.configure(:t, :r, setup, :left_out, none)] + events)
}

test "it matches for a tunnel that starts at any size that it's allowed" (
  setup: Setup,
  choice: Small,
  events: List<Event>,
) {
  sizes = allowed_sizes(setup.to_policy(1s)).filter_map(size => Small.of(size))
  play([Event.configure(:t, :r, setup, :left_out, sizes[choice % sizes.size])] + events)
}

test "it matches for two tunnels that start on the same links" (
  setup: Setup,
  x: Small,
  y: Small,
  events: List<Event>,
) {
  links = [Event.set_capacity(:x, x), :set_capacity(:y, y)]
  tunnels = [Event.configure(:t, :r, setup, :x_y, none), :configure(:t2, :r, setup, :y_x, none)]
  play(links[..] + tunnels + events)
}

test "it still matches over a long, busy run" (seed: u64) { play(busy_events(seed, 200)) }
