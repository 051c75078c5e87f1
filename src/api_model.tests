// Compares the running server with the slow model, which also covers the routes, the job that ends
// intervals, and restarts.
import json { Json }
import server/scenarios { TestClient, checkpoint, power_loss, start, wait }
import ./events { RouterName, TunnelName, busy_events, to_play }
import ./helpers {
  add_router, listed_resizes, log_in, post_link, post_sample, post_tunnel, put_capacity,
  with_server,
}
import ./model { Network }
import ./policy { Policy }
import ./reservation { Resize }
import ./state { Sample }

// All of a scene's requests together take less than this, so a time tells which tick it's in.
const tick = 20s

data Shown is Json {
  router: Text,
  policy: Policy,
  reserved_kbps: Int,
  overflow_count: Int,
  links: List<Text>,
  held_by: Text?,
}

data ListedSample is Json { number: Int, at: Moment, kbps: Int, reserved_kbps: Int }

fn clock() -> Moment { Moment.from_ms(checkpoint().at) }

fn start_of_tick(at: Moment, began: Moment) -> Moment { began + (at - began).round_down(tick) }

// The tunnel's resizes, each with the time when its tick began, as the model has them.
fn resizes_by_tick(operator: TestClient, name: Str, began: Moment) -> List<Resize> {
  listed_resizes(operator, name).map(it => Resize { ..it, at: start_of_tick(it.at, began) })
}

fn expect_match(operator: TestClient, network: Network, began: Moment) {
  for name, model in network.tunnels {
    path = "/api/tunnels/{name}"
    expect json.decode<Shown>(operator.get(path).body) == Shown {
      router: model.router,
      policy: model.policy,
      reserved_kbps: model.reserved,
      overflow_count: model.in_run.size,
      links: model.links,
      held_by: network.held_by(name),
    }

    samples = json.decode<List<ListedSample>>(operator.get("{path}/samples").json_at("items"))
    expect samples.size == model.samples.size
    for i, ListedSample { number, at, kbps, reserved_kbps } in samples.reversed() {
      sample = Sample { at: start_of_tick(at, began), kbps, reserved_kbps }
      expect number == i + 1 and sample == model.samples[i]
    }

    expect resizes_by_tick(operator, name, began) == model.resizes
  }

  for name, capacity in network.capacities {
    (shown, reserved) = (operator.get("/api/links/{name}"), network.reserved_on(name))
    expect shown.int_at("capacity_kbps") == capacity and shown.int_at("reserved_kbps") == reserved
    expect shown.int_at("free_kbps") == capacity - reserved
  }
}

// The job may take the two tunnels in either order, so this follows the one that the server took.
fn follow_job(operator: TestClient, edit network: Network, now: Moment, began: Moment) {
  var other = copy network
  for tunnel in TunnelName.all { network.notice(tunnel.name, now) }
  for tunnel in TunnelName.all.reversed() { other.notice(tunnel.name, now) }
  if other == network { return }
  if other.tunnels.all((name, model) => resizes_by_tick(operator, name, began) == model.resizes) {
    network = other
  }
}

test "the server matches the slow model" (seed: u64) with scenarios {
  set_time_limit(5m)
  with_server(() => {
    admin = log_in("admin")
    routers = Map.of(RouterName.all, router => (router.name, add_router(admin, router.name)))
    began = clock()
    var network = Network(), now = began, is_up = true
    for event in to_play(busy_events(seed, 80)) {
      // The power stays off for as long as the job is to be late.
      if not is_up and event is not :tick(false) {
        start([])
        wait(100ms)
        is_up = true
        follow_job(admin, edit network, now, began)
      }

      match event {
        :add_tunnel(tunnel, router, setup, choice, start_kbps) => {
          (name, policy, links) = (tunnel.name, setup.to_policy(tick), choice.links())
          expect post_tunnel(admin, name, policy, router.name, links, start_kbps).status()
            == network.add_tunnel(name, router.name, policy, links else [], start_kbps)
        }
        :change_settings(tunnel, new_router, setup, fields, choice) => {
          (router, change) = (new_router.map<Text>(it => it.name), setup.to_change(tick, fields))
          var body = json.object().put("policy", change)
          if router is some(name) { body = body.put("router", name) }
          if choice.links() is some(links) { body = body.put("links", links) }
          expect admin.put("/api/tunnels/{tunnel.name}", body.finish()).status()
            == network.change_settings(tunnel.name, router, change, choice.links(), now)
        }
        :set_capacity(link, kbps) => {
          reply = if network.capacities.has(link.name) {
            put_capacity(admin, link.name, kbps)
          } else {
            post_link(admin, link.name, kbps)
          }

          expect reply.status() == network.set_capacity(link.name, kbps)
        }
        :sample(tunnel, kbps) => {
          router = network.tunnels.get(tunnel.name)?.router else continue
          receipt = post_sample(routers[router], tunnel.name, kbps)
          expect network.add_sample(tunnel.name, router, kbps, now)
          expect receipt.int_at("number") == network.tunnels[tunnel.name].samples.size
          expect receipt.int_at("reserved_kbps") == network.tunnels[tunnel.name].reserved
        }
        :stray_sample(tunnel, router, kbps) => {
          expected = if network.add_sample(tunnel.name, router.name, kbps, now) { 201 } else { 404 }
          expect post_sample(routers[router.name], tunnel.name, kbps).status() == expected
        }
        :tick(is_job_on_time) => {
          if is_up and not is_job_on_time { power_loss() }
          is_up = is_job_on_time
          wait(tick + 100ms)
          now += tick
          network.pass(tick)
          if is_up {
            follow_job(admin, edit network, now, began)
            expect_match(admin, network, began)
          }
        }
      }
    }

    expect clock() - now < tick
  })
}
