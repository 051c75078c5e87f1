// Which routers there are. A router has no row of its own, so it's known by its tunnels, and by a
// note that it may have keys.
part of state

pub fn State.note_key_holder(edit self, router: Str) {
  claim @key_holders.row(router) is not none

  @key_holders.put(router, ())
}

// The first router after `name` that has a tunnel, or may have keys.
pub fn State.router_after(self, name: Str) -> Text? {
  tunnels = @tunnels.all_by(it => it.router).after(name).limit(1).values()
  key_holders = @key_holders.all().after(name).limit(1).keys()
  (key_holders + tunnels.map<Text>(tunnel => tunnel.router)).min()
}

pub fn State.has_tunnel_for(self, router: Str) -> Bool {
  @tunnels.count_by(it => it.router, router) > 0
}
