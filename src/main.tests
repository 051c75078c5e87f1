// These tests find every route by themselves, including any that's added later.
import json
import server/access_test { Customer }
import server/request_search
import server/scenarios
import ./helpers {
  log_in, post_key, post_link, post_operator, post_sample, post_tunnel, put_settings, usual,
  with_key, with_server,
}
import ./policy { Policy }

// An operator with a router, two links and a tunnel, whose resize has been cut.
fn set_up_site(name: Str) -> Customer {
  admin = log_in("admin")
  _ = post_operator(admin, name)
  password = "{name} password"
  same_password = json.object().put("old_password", password).put("password", password)
  _ = log_in(name).post("/api/password", same_password.finish())

  operator = log_in(name)
  router = with_key("{name}-router", post_key(operator, "{name}-router"))
  links: List<Text> = ["{name}-link", "{name}-spare"]
  for link in links { _ = post_link(operator, link, 800) }
  eager = Policy { ..usual, overflow_samples: 1 }
  _ = post_tunnel(operator, "{name}-tunnel", eager, links: links)
  _ = put_settings(operator, "{name}-tunnel", eager, router: "ams1", links: links.reversed())
  _ = put_settings(operator, "{name}-tunnel", eager, router: "{name}-router")
  for kbps in [950, 200] { _ = post_sample(router, "{name}-tunnel", kbps) }

  Customer {
    people: [operator, router],
    staff: [admin],
    staff_only: ["/api/operators/*"],
    refused: [
      (router, "/* except /api/tunnels/:name/samples /login /api/login /live.js /healthz"),
      (router, "GET /api/tunnels/:name/samples"),
      (operator, "POST /api/tunnels/:name/samples"),
    ],
  }
}

// Operators share every tunnel, so this tests the roles.
test "each route refuses those who may not use it" with scenarios {
  set_time_limit(5m)
  access_test.run(with_server, set_up_site, [:shared("/*")])
}

test "no sequence of requests breaks a rule, panics or gets a 500" (seed: request_search.Seed)
    with scenarios {
  request_search.run(with_server, seed, set_up_site)
}
