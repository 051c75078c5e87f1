// The links, and what's reserved on them.
part of state

// `revision` rises with each edit, so that an open page hears even of one that's soon undone.
pub data Link { capacity_kbps: Kbps, reserved_kbps: Kbps = 0, revision: Size = 0 }
  where reserved_kbps <= capacity_kbps

pub fn Link.free_kbps(self) -> Kbps { @capacity_kbps - @reserved_kbps }

// The links that a tunnel crosses, in order.
pub type Path = List<Name>
  where it.size <= 16, "can't have more than 16 links",
    every i in 0..it.size {
      every j in 0..i { it[i] != it[j] }
    }, "can't have a link twice"

pub fn State.link(self, name: Str) -> Link {
  @links.get(name) else fail error.not_found("there's no such link")
}

pub fn State.add_link(edit self, name: Name, capacity_kbps: Kbps) {
  claim succeeds == ((old @links).row(name) is none)
  claim if succeeds { @links.row(name)?.capacity_kbps == capacity_kbps }
  claim @links.differs_only_at(old @links, name)

  if @links.has(name) {
    fail error.conflict("a link already has that name", code: "taken")
  }

  @links.insert(name, Link { capacity_kbps })
}

pub fn State.set_capacity(edit self, name: Str, capacity_kbps: Kbps) {
  claim succeeds == ((old @links).row(name) is some(was) and was.reserved_kbps <= capacity_kbps)
  claim if succeeds { @links.row(name)?.capacity_kbps == capacity_kbps }
  claim @links.differs_only_at(old @links, name)

  link = @link(name)
  if capacity_kbps < link.reserved_kbps { fail overfilled(name) }
  @links.put(name, Link { ..link, capacity_kbps, revision: link.revision + 1 })
}

// The link of a saved path that has the least free, or the first of those that tie.
pub fn State.tightest(self, path: Path) -> Room? {
  claim @is_tightest(path, result)

  rooms = path.map(name => Room { link: name, free_kbps: @saved_link(name).free_kbps() })
  rooms.min_by(room => room.free_kbps)
}

pub fn State.held_by(self, tunnel: Tunnel) -> Text? {
  claim (result is not none)
    == (tunnel.reservation.overflow.length > 0
      and tunnel.reservation.kbps + tunnel.reservation.policy.step_kbps
        <= tunnel.reservation.policy.max_kbps
      and any link in tunnel.links { @free_on(link) < tunnel.reservation.policy.step_kbps })

  claim if result is some(link) {
    @is_tightest(tunnel.links, Room { link, free_kbps: @free_on(link) })
  }

  tunnel.reservation.held_by(@tightest(tunnel.links))
}

fn State.saved_link(self, name: Str) -> Link {
  @links.get(name) else panic("a tunnel's links exist")
}

fn State.check_links_exist(self, path: Path) {
  claim succeeds == every link in path { @links.row(link) is not none }

  if not path.all(name => @links.has(name)) {
    fail error.with_field(error.bad_request("has a link that doesn't exist"), "links")
  }
}

// Moves a reservation from one path to another, unless that would overfill a link.
fn State.move_reservation(edit self, kbps: Kbps, from: Path, to: Path) {
  claim succeeds == every link in to { crosses(from, link) or kbps <= (old self).free_on(link) }

  for name in to {
    if not from.has(name) and @saved_link(name).free_kbps() < kbps { fail overfilled(name) }
  }

  @add_to_links(from, -kbps)
  @add_to_links(to, kbps)
}

fn State.add_to_links(edit self, path: Path, kbps: Int) {
  proved require every link in path { kbps <= @free_on(link) }
  claim @has_added(old self, path, kbps)

  for done, name in path {
    invariant @has_added(old self, path[..done], kbps)

    link = @saved_link(name)
    reserved_kbps = link.reserved_kbps + kbps
    @links.put(name, Link { ..link, reserved_kbps, revision: link.revision + 1 })
  }
}

fn Tunnel.reserved_on(self, link: Str) -> Kbps {
  if @links.any(name => name == link) { @reservation.kbps } else { 0 }
}

// Each link's total is the sum of the reservations that cross it, which is within its capacity.
spec fn State.links_add_up(self) -> Bool {
  every name: Text {
    total = @tunnels.sum(tunnel => tunnel.reserved_on(name))
    if @links.row(name) is some(link) {
      link.reserved_kbps == total and total <= link.capacity_kbps
    } else {
      total == 0
    }
  }
}

spec fn crosses(path: [Name], link: Str) -> Bool {
  any name in path { name == link }
}

spec fn State.free_on(self, name: Str) -> Kbps {
  if @links.row(name) is some(link) { link.capacity_kbps - link.reserved_kbps } else { 0 }
}

spec fn State.is_tightest(self, path: Path, room: Room?) -> Bool {
  Room { link, free_kbps } = room else return path.is_empty()
  @free_on(link) == free_kbps
    and (every other in path { @free_on(other) >= free_kbps })
    and any i in 0..path.size {
      path[i] == link and every earlier in 0..i { @free_on(path[earlier]) > free_kbps }
    }
}

// Whether the links are as they were `before`, but for `kbps` more on each of `path`.
spec fn State.has_added(self, before: State, path: [Name], kbps: Int) -> Bool {
  every name: Text {
    @links.row(name)?.capacity_kbps == before.links.row(name)?.capacity_kbps
      and (@links.row(name)?.reserved_kbps else 0)
        == (before.links.row(name)?.reserved_kbps else 0)
          + if crosses(path, name) { kbps } else { 0 }
  }
}

// The message is logged too. It's given a saved link's name, as the log has for any of its routes.
fn overfilled(link: Str) -> error.Error {
  error.conflict(error.any_text("that would overfill the link {link}"), code: "link_full")
}
