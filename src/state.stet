// The stored data, and the rules that every change to it has to follow.
import error
import server/saved_state { Tx }
import server/store
import ./policy { Policy }
import ./reservation { Reservation }

// The name of a tunnel or a router. It can go in a URL's path as it is.
pub type Name = Text
  where is_name(it), "must be 1 to 64 letters, digits, '-', '_' or '.', and can't start with '.'"

fn is_name(text: Str) -> Bool {
  1 <= text.size <= 64
    and not text.starts_with(".")
    and text.bytes.all(byte => byte.is_letter() or byte.is_digit() or byte is '-' | '_' | '.')
}

// `router` is the one that posts this tunnel's samples.
pub data Tunnel { router: Name, reservation: Reservation }

pub type State { pub readonly tunnels: store.Table<Text, Tunnel> = store.Table() }
pub State is store.Tables

pub const database = saved_state.Database<State>.new()

pub State is saved_state.Stored {
  keeps_members = true

  // This runs after every change, whichever route or job made it. If a rule is broken, nothing is
  // saved.
  fn rules(before: State, after: State, edit tx: Tx) {
    State { tunnels } = after  // A new table won't compile until it's listed here.

    none_removed = tunnels.all_changes(before.tunnels, (_, _, tunnel) => tunnel is not none)
    kept_none_removed = tx.keeps_rule("a tunnel is never removed", none_removed)
    proved require kept_none_removed
  }
}

pub fn State.add_tunnel(
  edit self,
  name: Name,
  router: Name,
  policy: Policy,
  now: Moment,
) -> Tunnel {
  if @tunnels.has(name) {
    fail error.conflict("a tunnel already has that name", code: "taken")
  }

  tunnel = Tunnel { router, reservation: Reservation(policy, now) }
  @tunnels.insert(name, tunnel)
  tunnel
}
