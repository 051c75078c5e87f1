// A server that keeps each tunnel's bandwidth reservation in line with its traffic.
//
// What must never happen, and what stops it:
// - A reservation is outside its limits, or off its step. `Reservation`'s claims rule that out.
// - A resize has no cause, or one that's due is skipped. The claims on `Reservation`'s methods say
//   just when each resizes, and `State.rules` lets only those methods change a saved one.
// - A resize or a sample isn't recorded, or is recorded twice. `State.rules` refuses that,
//   whichever route or job tries.
// - A link is overfilled, or its total isn't the sum of its reservations. `Link` keeps the total
//   within the capacity, and `State.rules` makes it follow the tunnels.
// - A router posts a sample for another's tunnel. `State.add_sample` refuses that, and nothing else
//   adds one.
// - A stolen admin can't be shut out. `accounts.add_admin_from_env` ranks each new admin highest.
// - A router's key can't be found. Only src/routers makes one, and it notes the router in the same
//   change. `State.rules` never lets that go.
// - /healthz says "ok" while samples can't be saved. src/saving keeps trying a save.
// - A change of settings alters one that it doesn't name. `State.change_settings` fills in the rest
//   from the saved tunnel, inside the change.

import cores
import settings
import system
import server/auth
import server/config
import server/http
import server/members
import server/saved_state
import server/saved_state_disk
import ./accounts
import ./history_page
import ./intervals
import ./layout
import ./link_page
import ./links
import ./list_pages
import ./live
import ./routers
import ./saving
import ./state { database }
import ./tunnels

fn add_routes(edit router: http.Router<Text>) {
  accounts.add_routes(edit router)
  list_pages.add_routes(edit router)
  history_page.add_routes(edit router)
  link_page.add_routes(edit router)
  links.add_routes(edit router)
  live.add_routes(edit router)
  routers.add_routes(edit router)
  saving.add_routes(edit router)
  tunnels.add_routes(edit router)
  intervals.add_job(edit router)
}

fn sign_in(request: http.SignInRequest) -> auth.SignIn<Text> {
  members.identify_caller(request, database.members())
}

fn main() {
  system.private_file_modes()  // so that this machine's other users can't read what it saves
  host = settings.host("HOST") else "127.0.0.1"
  port = settings.port("PORT") else 8080
  http_config = http.Config {
    max_body: 65_536,
    logged_params: ["name", "id"],
    staff_role: accounts.admin_role,
  }

  // Check the settings first, since opening the data may upgrade it, and that can't be undone.
  http_config.validate(host)
  store_options = saved_state.Options {
    members: accounts.options,
    // A router uses one for each sample. They're kept on disk, and only for a day.
    max_idempotency_keys_per_caller: system.no_limit,
  }

  with saved_state.Store = saved_state_disk.open(database, store_options),
      saving.Saving = saving.Signs() {
    accounts.add_admin_from_env()
    saving.make_trial()  // so that /healthz has something to go on from the start
    cores.each(config.core_count(port), _ => {
      http.serve(
        host,
        port,
        http_config,
        sign_in,
        layout.failure,
        add_routes,
        store: database.upkeep(),
      )
    })
  }
}
