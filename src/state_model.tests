// Compares the stored data with the slow model, after each of a run of drawn events.
import error
import server/saved_state
import ./events { Event, Setup, Small, busy_events, to_play }
import ./model { Network, allowed_sizes }
import ./state { Name, Path, State }

// Makes a change as the store does, so one that fails saves nothing. Returns whether it was saved.
fn save(edit state: State, now: Moment, change: fn(edit State) fails error.Error) -> Bool {
  var after = copy state, tx = saved_state.fake_tx("", now)
  change(edit after) catch _ { return false }
  saved_state.run_rules(state, after, edit tx)
  expect tx.broken_rule is none
  state = after
  true
}

fn expect_match(state: State, network: Network) {
  expect state.tunnels.size() == network.tunnels.size
  for name, model in network.tunnels {
    tunnel = state.tunnel(name)
    expect tunnel.router == model.router and tunnel.reservation.policy == model.policy
    expect state.samples.all().under(name).values() == model.samples
    expect state.resizes.all().under(name).values() == model.resizes
    expect tunnel.reservation.kbps == model.reserved
    expect tunnel.reservation.overflow.length == model.in_run.size
    expect tunnel.links == model.links and state.held_by(tunnel) == network.held_by(name)
  }

  for name, capacity in network.capacities {
    link = state.link(name)
    expect link.capacity_kbps == capacity and link.reserved_kbps == network.reserved_on(name)
  }
}

fn to_path(links: List<Text>) -> Path { Path(links.map(link => Name(link))) }

fn play(events: [Event]) {
  tick = 500ms
  var network = Network(), state = State(), now = Moment.from_ms(1_800_000_007_123)
  for event in to_play(events) {
    match event {
      :add_tunnel(tunnel, router, setup, choice, start_kbps) => {
        (name, policy, links) = (tunnel.name, setup.to_policy(1s), choice.links() else [])
        is_saved = save(edit state, now, it => {
          it.add_tunnel(name, router.name, policy, now, to_path(links), start_kbps)
        })

        expect is_saved == (network.add_tunnel(name, router.name, policy, links, start_kbps) == 201)
      }
      :change_settings(tunnel, new_router, setup, fields, choice) => {
        (name, router) = (tunnel.name, new_router.map(it => Name(it.name)))
        (change, links) = (setup.to_change(1s, fields), choice.links())
        is_saved = save(edit state, now, it => {
          it.change_settings(name, router, change, now, links.map(to_path))
        })

        expect is_saved == (network.change_settings(name, router, change, links, now) == 200)
      }
      :set_capacity(link, kbps) => {
        is_saved = save(edit state, now, it => {
          if network.capacities.has(link.name) {
            it.set_capacity(link.name, kbps)
          } else {
            it.add_link(link.name, kbps)
          }
        })

        expect is_saved == (network.set_capacity(link.name, kbps) < 300)
      }
      :sample(tunnel, kbps) => {
        router = network.tunnels.get(tunnel.name)?.router else continue
        expect save(edit state, now, it => it.add_sample(tunnel.name, router, kbps, now))
        expect network.add_sample(tunnel.name, router, kbps, now)
      }
      :stray_sample(tunnel, router, kbps) => {
        expect save(edit state, now, it => it.add_sample(tunnel.name, router.name, kbps, now))
          == network.add_sample(tunnel.name, router.name, kbps, now)
      }
      :tick(is_job_on_time) => {
        now += tick
        network.pass(tick)
        for name in network.tunnels.keys() {
          if not is_job_on_time { continue }
          expect save(edit state, now, it => it.end_interval(name, now))
          network.notice(name, now)
        }
      }
    }

    expect_match(state, network)
  }
}

test "the stored data matches a slow model" (setup: Setup, events: List<Event>) {
  play([Event.add_tunnel(:t, :r, setup, :left_out, none)] + events)
}

test "it matches for a tunnel that starts at any size that it's allowed" (
  setup: Setup,
  choice: Small,
  events: List<Event>,
) {
  sizes = allowed_sizes(setup.to_policy(1s)).filter_map(size => Small.of(size))
  play([Event.add_tunnel(:t, :r, setup, :left_out, sizes[choice % sizes.size])] + events)
}

test "it matches for two tunnels that start on the same links" (
  setup: Setup,
  x: Small,
  y: Small,
  events: List<Event>,
) {
  links = [Event.set_capacity(:x, x), :set_capacity(:y, y)]
  tunnels = [Event.add_tunnel(:t, :r, setup, :x_y, none), :add_tunnel(:t2, :r, setup, :y_x, none)]
  play(links[..] + tunnels + events)
}

test "it still matches over a long, busy run" (seed: u64) { play(busy_events(seed, 200)) }
