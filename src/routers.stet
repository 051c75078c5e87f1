// Routers' keys, and the samples that they post. A router is only a name, which is the team that
// its keys belong to.
import error
import json { Json }
import server/account
import server/api_keys { Key }
import server/http { Created, Reply, Request, Response, SignedIn }
import server/members
import server/verbs { Verbs }
import ./listing { Listing, Paging }
import ./policy { Kbps }
import ./saving
import ./state { database, Name, State }

pub fn add_routes(edit router: http.Router<Text>) {
  router.read("GET /api/routers", list)
  router.with(members.slow, group => group.write("POST /api/routers/:name/keys", create_key))
  router.read("GET /api/routers/:name/keys", list_keys)
  router.write("DELETE /api/routers/:name/keys/:id", revoke_key)

  router.with(http.Options { caller_kinds: ["team_key"] }, group => {
    group.write("POST /api/tunnels/:name/samples", add_sample)
  })
}

data RouterView is Json { name: Text, key_count: Int }

// The names come from two tables, so the store's own cursors don't fit. As with those, any text
// that isn't one gets the first page.
const cursor_prefix = "after-"

fn list(_: SignedIn<Text>, request: Request, paging: Paging) -> Listing<RouterView> {
  all_members = database.members()
  database.read(request, state => {
    var items = List<RouterView>()
    var last_seen: Text = paging.from.strip_prefix(cursor_prefix) else ""
    while state.router_after(last_seen) is some(name) {
      key_count = api_keys.list(all_members, :team(name)).size
      if key_count > 0 or state.has_tunnel_for(name) {
        if items.size == paging.limit {
          return Listing { items, next: "{cursor_prefix}{items[items.size - 1].name}" }
        }

        items.push(RouterView { name, key_count })
      }

      last_seen = name
    }

    Listing { items, next: none }
  })
}

data NewKey is Json { label: Text = "", password: account.Password? }

// A key outlasts the session, so ten minutes after logging in, this needs the password again. The
// library adds the key's text to the reply, which is the only time that it's shown.
fn create_key(caller: SignedIn<Text>, request: Request, name: Name, new: NewKey) -> Response {
  api_keys.create(
    request,
    caller,
    new.password,
    new.label,
    database,
    password_grace: 10m,
    (state, _, key) => {
      state.note_key_holder(name)
      Created(key).respond()
    },
    rights: :team(name),
  )
}

data Keys is Json { keys: List<Key> }

fn list_keys(_: SignedIn<Text>, name: Name) -> Keys {
  Keys { keys: api_keys.list(database.members(), :team(name)) }
}

fn revoke_key(caller: SignedIn<Text>, request: Request, name: Name, id: Str) -> Response {
  database.write(request, caller, (_, tx) => {
    api_keys.revoke(edit tx, :team(name), id)
    http.empty(204)
  })
}

data NewSample is Json { kbps: Kbps }
data Receipt is Json { number: Int, reserved_kbps: Kbps }

fn add_sample(caller: SignedIn<Text>, request: Request, name: Name, new: NewSample) -> Response {
  database.write(request, caller, (state, tx) => {
    claim if succeeds { State.add_sample returned _ }
    claim before State.add_sample(_, tunnel_name, router, kbps, _) {
      last api_keys.team_of returned team
        and team == router
        and tunnel_name == name
        and kbps == new.kbps
    }

    router = api_keys.team_of(tx.members, caller) else fail error.forbidden()
    state.add_sample(name, router, new.kbps, tx.now)
    tunnel = state.tunnel(name)
    Created(Receipt { number: tunnel.sample_count, reserved_kbps: tunnel.reservation.kbps })
      .respond()
  }) catch e {
    saving.note_failed_sample(e)
    fail e
  }
}
