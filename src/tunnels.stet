// The operators' JSON routes for tunnels.
import json { Json }
import server/http { Created, Reply, Request, Response, SignedIn }
import server/verbs { Verbs }
import ./policy { Kbps, Policy }
import ./state { database, Name, Tunnel }

pub fn add_routes(edit router: http.Router<Text>) { router.write("POST /api/tunnels", create) }

data TunnelView is Json { name: Text, router: Text, policy: Policy, reserved_kbps: Kbps }

fn view(name: Str, tunnel: Tunnel) -> TunnelView {
  reservation = tunnel.reservation
  TunnelView {
    name,
    router: tunnel.router,
    policy: reservation.policy,
    reserved_kbps: reservation.kbps,
  }
}

data NewTunnel is Json { name: Name, router: Name, policy: Policy }

fn create(caller: SignedIn<Text>, request: Request, new: NewTunnel) -> Response {
  database.write(request, caller, (state, tx) => {
    state.add_tunnel(new.name, new.router, new.policy, tx.now)
    Created(view(new.name, state.tunnel(new.name))).respond()
  })
}
