// Compares the running server with the slow model, which also covers the routes, the job that ends
// intervals, and restarts.
import json { Json }
import server/scenarios { TestClient, checkpoint, power_loss, start, wait }
import ./helpers { add_router, log_in, post_sample, post_tunnel, put_settings, with_server }
import ./model { Model, RouterName, busy_events }
import ./policy { Policy }
import ./reservation { Reason, Resize }
import ./state { Sample }

// All of a scene's requests together take less than this, so a time tells which tick it's in.
const tick = 20s

data Shown is Json { router: Text, policy: Policy, reserved_kbps: Int, overflow_count: Int }
data ListedSample is Json { number: Int, at: Moment, kbps: Int, reserved_kbps: Int }

data ListedResize is Json {
  number: Int,
  at: Moment,
  old_kbps: Int,
  new_kbps: Int,
  reason: Reason,
  peak_kbps: Int,
}

fn clock() -> Moment { Moment.from_ms(checkpoint().at) }

fn expect_match(operator: TestClient, name: Str, model: Model, began: Moment) {
  path = "/api/tunnels/{name}"
  expect json.decode<Shown>(operator.get(path).body) == Shown {
    router: model.router,
    policy: model.policy,
    reserved_kbps: model.reserved,
    overflow_count: model.in_run.size,
  }

  samples = json.decode<List<ListedSample>>(operator.get("{path}/samples").json_at("items"))
  expect samples.size == model.samples.size
  for i, ListedSample { number, at, kbps, reserved_kbps } in samples.reversed() {
    sample = Sample { at: began + (at - began).round_down(tick), kbps, reserved_kbps }
    expect number == i + 1 and sample == model.samples[i]
  }

  resizes = json.decode<List<ListedResize>>(operator.get("{path}/resizes").json_at("items"))
  expect resizes.size == model.resizes().size
  for i, ListedResize { number, at, old_kbps, new_kbps, reason, peak_kbps } in resizes.reversed() {
    tick_began = began + (at - began).round_down(tick)
    resize = Resize { at: tick_began, old_kbps, new_kbps, reason, peak_kbps }
    expect number == i + 1 and resize == model.resizes()[i]
  }
}

test "the server matches the slow model" (seed: u64) with scenarios {
  set_time_limit(5m)
  with_server(() => {
    admin = log_in("admin")
    routers = Map.of(RouterName.all, router => (router.name, add_router(admin, router.name)))
    began = clock()
    var models = Map<Text, Model>(), now = began, is_up = true
    for event in busy_events(seed, 60) + [:tick(true)] {
      // The power stays off for as long as the job is to be late.
      if not is_up and event is not :tick(false) {
        start([])
        wait(100ms)
        is_up = true
        for _, edit model in models { model.notice(now) }
      }

      match event {
        :configure(tunnel, router, setup) => {
          (name, policy) = (tunnel.name, setup.to_policy(tick))
          if edit models.get(name) is some(model) {
            expected = if model.change_settings(router.name, policy, now) { 200 } else { 409 }
            expect put_settings(admin, name, router.name, policy).status() == expected
          } else {
            expect post_tunnel(admin, name, router.name, policy).status() == 201
            models[name] = Model(router.name, policy)
          }
        }
        :sample(tunnel, kbps) => {
          edit model = models.get(tunnel.name) else continue
          receipt = post_sample(routers[model.router], tunnel.name, kbps)
          expect model.add_sample(model.router, kbps, now)
          expect receipt.int_at("number") == model.samples.size
          expect receipt.int_at("reserved_kbps") == model.reserved
        }
        :stray_sample(tunnel, router, kbps) => {
          is_taken =
            edit models.get(tunnel.name) is some(model) and model.add_sample(router.name, kbps, now)
          expected = if is_taken { 201 } else { 404 }
          expect post_sample(routers[router.name], tunnel.name, kbps).status() == expected
        }
        :tick(is_job_on_time) => {
          if is_up and not is_job_on_time { power_loss() }
          is_up = is_job_on_time
          wait(tick + 100ms)
          now += tick
          for _, edit model in models {
            model.pass(tick)
            if is_up { model.notice(now) }
          }

          if is_up {
            for name, model in models { expect_match(admin, name, model, began) }
          }
        }
      }
    }

    expect clock() - now < tick
  })
}
