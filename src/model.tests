// A slow model of the service, written from SPEC.md, README.md and NOTES.md. It keeps every sample,
// counts each interval down, tries every size and adds each link up afresh, and shares no logic
// with the code. state_model.tests compares it with the stored data, and api_model.tests with the
// running server.
import json
import ./policy { Policy, PolicyChange }
import ./reservation { Cut, Reason, Resize }
import ./state { Sample }

pub type Model {
  pub readonly router: Text,
  pub readonly policy: Policy,
  pub readonly reserved: Int,
  pub readonly links: List<Text> = [],
  pub readonly in_run: List<Int> = [],
  pub readonly samples: List<Sample> = [],
  pub readonly resizes: List<Resize> = [],
  in_interval: List<Int> = [],
  in_ended_interval: List<Int> = [],  // until the server has had a chance to notice it
  interval_left: Duration,
}

pub type Network {
  pub readonly tunnels: Map<Text, Model> = Map(),
  pub readonly capacities: Map<Text, Int> = Map(),
}

pub Model is Equal
pub Network is Equal

pub fn Network.new() -> Network { Network {} }

pub fn allowed_sizes(policy: Policy) -> List<Int> {
  var sizes = List<Int>()
  for size in 0..=policy.max_kbps by policy.step_kbps {
    if size >= policy.min_kbps { sizes.push(size) }
  }

  sizes
}

fn size_for(policy: Policy, samples: [Int]) -> Int {
  var size = -1
  for candidate in allowed_sizes(policy) {
    size = candidate
    if samples.all(sample => sample <= candidate) { break }
  }

  size
}

pub fn Network.reserved_on(self, link: Str) -> Int {
  @tunnels.values().filter(model => model.links.has(link)).sum(model => model.reserved)
}

fn Network.free_on(self, link: Str) -> Int { @capacities[link] - @reserved_on(link) }

fn Network.overfilled(self) -> List<Text> { @capacities.keys().filter(link => @free_on(link) < 0) }

fn Network.fits(self, name: Str, size: Int) -> Bool {
  var tried = copy self
  tried.tunnels[name].reserved = size
  tried.overfilled().is_empty()
}

fn Network.tightest(self, name: Str) -> Text {
  links = @tunnels[name].links
  links.filter(link => links.all(other => @free_on(link) <= @free_on(other)))[0]
}

pub fn Network.held_by(self, name: Str) -> Text? {
  model = @tunnels[name]
  next_size = try allowed_sizes(model.policy).first_where(size => size > model.reserved)
  if model.in_run.is_empty() or @fits(name, next_size) { none } else { @tightest(name) }
}

fn Network.resize(edit self, name: Str, samples: [Int], reason: Reason, now: Moment) {
  (policy, old_kbps) = (@tunnels[name].policy, @tunnels[name].reserved)
  wanted_kbps = size_for(policy, samples)
  fitting = allowed_sizes(policy).filter(size => size <= wanted_kbps and @fits(name, size))
  new_kbps = fitting.max() else panic("it fits as it is")
  margin = if reason is :threshold { F64(old_kbps * policy.threshold_percent) / 100.0 } else { 0.0 }
  if F64((new_kbps - old_kbps).abs()) <= margin { return }

  peak_kbps = samples.max() else panic("a resize needs a sample")
  cut = if new_kbps == wanted_kbps { none } else { Cut { wanted_kbps, link: @tightest(name) } }
  edit model = @tunnels[name]
  model.resizes.push(Resize { at: now, old_kbps, new_kbps, reason, peak_kbps, cut })
  model.reserved = new_kbps
  model.in_run.clear()
}

// The server looks at the tunnel, and so makes any resize that's due.
pub fn Network.notice(edit self, name: Str, now: Moment) {
  edit model = @tunnels.get(name) else return
  samples = replace(edit model.in_ended_interval, [])
  if not samples.is_empty() { @resize(name, samples, :threshold, now) }
}

// Returns whether the sample is taken.
pub fn Network.add_sample(edit self, name: Str, router: Str, kbps: Int, now: Moment) -> Bool {
  if @tunnels.get(name)?.router != router { return false }
  @notice(name, now)
  edit model = @tunnels[name]
  model.samples.push(Sample { at: now, kbps, reserved_kbps: model.reserved })
  model.in_interval.push(kbps)
  if kbps > model.reserved { model.in_run.push(kbps) } else { model.in_run.clear() }
  run = copy model.in_run
  if run.size >= model.policy.overflow_samples { @resize(name, run, :overflow, now) }
  true
}

// Creates a tunnel or changes its settings, and returns the status of the reply.
pub fn Network.configure(
  edit self,
  name: Str,
  router: Str,
  policy: Policy,
  links: List<Text>?,
  start_kbps: Int?,
  now: Moment,
) -> Int {
  if (links else []).any(link => not @capacities.has(link)) { return 400 }
  first_size = if @tunnels.has(name) { none } else { start_kbps }
  if first_size is some(size) and not allowed_sizes(policy).has(size) { return 400 }
  var tried = copy self
  tried.notice(name, now)
  interval_left = 1s * policy.interval_seconds
  new = Model { router, policy, reserved: first_size else size_for(policy, []), interval_left }
  edit model = tried.tunnels.get_or_insert(name, new)
  if not allowed_sizes(policy).has(model.reserved) { return 409 }
  if policy.interval_seconds != model.policy.interval_seconds {
    model.interval_left = interval_left
  }

  model.router = router
  model.policy = policy
  if links is some(path) { model.links = path }
  @accept(tried, is_new: not @tunnels.has(name))
}

// Changes just these of a tunnel's settings, and returns the status of the reply.
pub fn Network.change(
  edit self,
  name: Str,
  router: Text?,
  change: PolicyChange,
  links: List<Text>?,
  now: Moment,
) -> Int {
  model = copy (@tunnels.get(name) else return 404)
  var fields = json.decode<Map<Text, Int>>(json.encode(model.policy))
  for field, value in json.decode<Map<Text, Int>>(json.encode(change)) { fields[field] = value }
  whole = json.try_decode<Policy>(json.encode(fields)) else return 400
  @configure(name, router else model.router, whole, links, none, now)
}

// Creates a link or changes its capacity, and returns the status of the reply.
pub fn Network.set_capacity(edit self, link: Str, kbps: Int) -> Int {
  var tried = copy self
  tried.capacities[link] = kbps
  @accept(tried, is_new: not @capacities.has(link))
}

fn Network.accept(edit self, take tried: Network, is_new: Bool) -> Int {
  if not tried.overfilled().is_empty() { return 409 }
  self = tried
  if is_new { 201 } else { 200 }
}

// Every interval has to be a whole number of ticks.
pub fn Network.pass(edit self, tick: Duration) {
  for _, edit model in @tunnels {
    model.interval_left -= tick
    if model.interval_left > 0s { continue }
    model.interval_left = 1s * model.policy.interval_seconds
    model.in_ended_interval.append(replace(edit model.in_interval, []))
  }
}
