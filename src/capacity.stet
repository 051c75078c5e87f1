// The links, and what's reserved on them.
part of state

pub data Link { capacity_kbps: Kbps, reserved_kbps: Kbps = 0 } where reserved_kbps <= capacity_kbps

pub fn Link.free_kbps(self) -> Kbps { @capacity_kbps - @reserved_kbps }

pub fn State.link(self, name: Str) -> Link {
  @links.get(name) else fail error.not_found("there's no such link")
}

pub fn State.add_link(edit self, name: Name, capacity_kbps: Kbps) {
  claim succeeds == ((old @links).row(name) is none)
  claim if succeeds { @links.row(name)?.capacity_kbps == capacity_kbps }
  claim @links.differs_only_at(old @links, name)

  if @links.has(name) {
    fail error.conflict("a link already has that name", code: "taken")
  }

  @links.insert(name, Link { capacity_kbps })
}

pub fn State.set_capacity(edit self, name: Str, capacity_kbps: Kbps) {
  claim succeeds == ((old @links).row(name) is some(was) and was.reserved_kbps <= capacity_kbps)
  claim if succeeds { @links.row(name)?.capacity_kbps == capacity_kbps }
  claim @links.differs_only_at(old @links, name)

  link = @link(name)
  if capacity_kbps < link.reserved_kbps { fail overfilled(name) }
  @links.put(name, Link { ..link, capacity_kbps })
}

// The message is logged too. It's given a saved link's name, as the log has for any of its routes.
fn overfilled(link: Str) -> error.Error {
  error.conflict(error.any_text("that would overfill the link {link}"), code: "link_full")
}
