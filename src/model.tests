// A slow model of the service, written from SPEC.md, README.md and NOTES.md. It keeps every sample,
// counts each interval down, tries every size and adds each link up afresh, and shares no logic
// with the code. state_model.tests compares it with the stored data, and api_model.tests with the
// running server.
import json
import ./policy { Policy, PolicyChange }
import ./reservation { Cut, Reason, Resize }
import ./state { Sample }

pub type Model {
  pub readonly router: Text,
  pub readonly policy: Policy,
  pub readonly reserved: Int,
  pub readonly links: List<Text> = [],
  pub readonly in_run: List<Int> = [],
  pub readonly samples: List<Sample> = [],
  pub readonly resizes: List<Resize> = [],
  in_interval: List<Int> = [],
  in_ended_interval: List<Int> = [],  // until the server has had a chance to notice it
  interval_left: Duration,
}

pub type Network {
  pub readonly tunnels: Map<Text, Model> = Map(),
  pub readonly capacities: Map<Text, Int> = Map(),
}

pub Model is Equal
pub Network is Equal

pub fn Network.new() -> Network { Network {} }

fn multiples_between(low: Int, high: Int, step: Int) -> List<Int> {
  var sizes = List<Int>()
  for size in 0..=high by step {
    if size >= low { sizes.push(size) }
  }

  sizes
}

pub fn allowed_sizes(policy: Policy) -> List<Int> {
  multiples_between(policy.min_kbps, policy.max_kbps, policy.step_kbps)
}

fn size_for(policy: Policy, samples: [Int]) -> Int {
  var size = -1
  for candidate in allowed_sizes(policy) {
    size = candidate
    if samples.all(sample => sample <= candidate) { break }
  }

  size
}

pub fn Network.reserved_on(self, link: Str) -> Int {
  @tunnels.values().filter(model => model.links.has(link)).sum(model => model.reserved)
}

fn Network.free_on(self, link: Str) -> Int { @capacities[link] - @reserved_on(link) }

fn Network.overfilled(self) -> List<Text> { @capacities.keys().filter(link => @free_on(link) < 0) }

fn Network.fits(self, name: Str, size: Int) -> Bool {
  var tried = copy self
  tried.tunnels[name].reserved = size
  tried.overfilled().is_empty()
}

fn Network.tightest(self, name: Str) -> Text {
  links = @tunnels[name].links
  links.filter(link => links.all(other => @free_on(link) <= @free_on(other)))[0]
}

pub fn Network.held_by(self, name: Str) -> Text? {
  model = @tunnels[name]
  next_size = try allowed_sizes(model.policy).first_where(size => size > model.reserved)
  if model.in_run.is_empty() or @fits(name, next_size) { none } else { @tightest(name) }
}

fn Network.resize(edit self, name: Str, samples: [Int], reason: Reason, now: Moment) {
  (policy, old_kbps) = (@tunnels[name].policy, @tunnels[name].reserved)
  wanted_kbps = size_for(policy, samples)
  fitting = allowed_sizes(policy).filter(size => size <= wanted_kbps and @fits(name, size))
  new_kbps = fitting.max() else panic("it fits as it is")
  margin = if reason is :threshold { F64(old_kbps * policy.threshold_percent) / 100.0 } else { 0.0 }
  if F64((new_kbps - old_kbps).abs()) <= margin { return }

  peak_kbps = samples.max() else panic("a resize needs a sample")
  cut = if new_kbps == wanted_kbps { none } else { Cut { wanted_kbps, link: @tightest(name) } }
  edit model = @tunnels[name]
  model.resizes.push(Resize { at: now, old_kbps, new_kbps, reason, peak_kbps, cut })
  model.reserved = new_kbps
  model.in_run.clear()
}

// The server looks at the tunnel, and so makes any resize that's due.
pub fn Network.notice(edit self, name: Str, now: Moment) {
  edit model = @tunnels.get(name) else return
  samples = replace(edit model.in_ended_interval, [])
  if not samples.is_empty() { @resize(name, samples, :threshold, now) }
}

// Returns whether the sample is taken.
pub fn Network.add_sample(edit self, name: Str, router: Str, kbps: Int, now: Moment) -> Bool {
  if @tunnels.get(name)?.router != router { return false }
  @notice(name, now)
  edit model = @tunnels[name]
  model.samples.push(Sample { at: now, kbps, reserved_kbps: model.reserved })
  model.in_interval.push(kbps)
  if kbps > model.reserved { model.in_run.push(kbps) } else { model.in_run.clear() }
  run = copy model.in_run
  if run.size >= model.policy.overflow_samples { @resize(name, run, :overflow, now) }
  true
}

// Returns the status of the reply.
pub fn Network.add_tunnel(
  edit self,
  name: Str,
  router: Str,
  policy: Policy,
  links: List<Text>,
  start_kbps: Int?,
) -> Int {
  reserved = start_kbps else size_for(policy, [])
  if not @has_links(links) or not allowed_sizes(policy).has(reserved) { return 400 }
  if @tunnels.has(name) { return 409 }

  var tried = copy self
  interval_left = 1s * policy.interval_seconds
  tried.tunnels[name] = Model { router, policy, reserved, links, interval_left }
  @accept(tried, 201)
}

// Changes just the settings that it's given, and returns the status of the reply.
pub fn Network.change_settings(
  edit self,
  name: Str,
  router: Text?,
  change: PolicyChange,
  links: List<Text>?,
  now: Moment,
) -> Int {
  if not @tunnels.has(name) { return 404 }
  policy = merged(@tunnels[name].policy, change) else return 400
  if not @has_links(links else []) { return 400 }

  var tried = copy self
  tried.notice(name, now)
  edit model = tried.tunnels[name]
  if not allowed_sizes(policy).has(model.reserved) { return 409 }
  if policy.interval_seconds != model.policy.interval_seconds {
    model.interval_left = 1s * policy.interval_seconds
  }

  model.policy = policy
  if router is some(new_router) { model.router = new_router }
  if links is some(path) { model.links = path }
  @accept(tried, 200)
}

// Lays a change's JSON over a policy's. Returns none if that allows no size.
fn merged(policy: Policy, change: PolicyChange) -> Policy? {
  var fields = json.decode<Map<Text, Int>>(json.encode(policy))
  for field, value in json.decode<Map<Text, Int>>(json.encode(change)) { fields[field] = value }
  sizes = multiples_between(fields["min_kbps"], fields["max_kbps"], fields["step_kbps"])
  if sizes.is_empty() { none } else { json.decode<Policy>(json.encode(fields)) }
}

fn Network.has_links(self, links: [Text]) -> Bool { links.all(link => @capacities.has(link)) }

// Creates a link or changes its capacity, and returns the status of the reply.
pub fn Network.set_capacity(edit self, link: Str, kbps: Int) -> Int {
  var tried = copy self
  tried.capacities[link] = kbps
  @accept(tried, if @capacities.has(link) { 200 } else { 201 })
}

// Keeps what was tried and returns `status`, unless that overfills a link.
fn Network.accept(edit self, take tried: Network, status: Int) -> Int {
  if not tried.overfilled().is_empty() { return 409 }
  self = tried
  status
}

// Every interval has to be a whole number of ticks.
pub fn Network.pass(edit self, tick: Duration) {
  for _, edit model in @tunnels {
    model.interval_left -= tick
    if model.interval_left > 0s { continue }
    model.interval_left = 1s * model.policy.interval_seconds
    model.in_ended_interval.append(replace(edit model.in_interval, []))
  }
}
