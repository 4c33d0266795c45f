// Notes Along the Lighting Cues: follows a proposed lighting change through later cues, and tells
// everyone who would inherit it. NOTES.md lists what must always hold.

import cores
import settings
import system
import server/auth
import server/config
import server/http
import server/members
import server/private_rows
import server/saved_state
import ./access
import ./accounts
import ./cues
import ./departures
import ./followers
import ./history
import ./inbox
import ./marking
import ./notes
import ./queries
import ./scenes
import ./shows
import ./state { database }
import ./threads

// A show's rows can only be read for a member of its company. That takes this claim and those in
// access.stet. It trusts sign-in, and doesn't hide keys, counts or what's in an index.
claim never uses private_rows.read_as except [
  access.viewer_for,
  access.writer_for,
  state.State.rules,
]

fn add_routes(edit router: http.Router<Text>) {
  accounts.add_routes(edit router)
  shows.add_routes(edit router)
  scenes.add_routes(edit router)
  cues.add_routes(edit router)
  notes.add_routes(edit router)
  followers.add_routes(edit router)
  inbox.add_routes(edit router)
  marking.add_routes(edit router)
  threads.add_routes(edit router)
  history.add_routes(edit router)
  departures.add_sweep(edit router)
  router.health("/healthz", () => true)
}

fn sign_in(request: http.SignInRequest) -> auth.SignIn<Text> {
  members.identify_caller(request, database.members())
}

// HOSTS lists the names that the server answers to, and DATA is the folder for its data.
fn main() {
  system.private_file_modes()  // so that this machine's other users can't read what it saves
  host = settings.host("HOST") else "127.0.0.1"
  port = settings.port("PORT") else 8080

  http_config = http.Config { max_body: 256 << 10, logged_params: ["show"] }

  // Check the settings first, since opening the data may upgrade it, and that can't be undone.
  http_config.validate(host)
  with saved_state.Store = database.open() {
    // Up to four cores serve requests. They share what's provided above, and each has its own
    // copy of anything that's created inside this call.
    cores.each(config.core_count(port), _ => {
      http.serve(
        host,
        port,
        http_config,
        sign_in,
        http.coded_errors,
        add_routes,
        store: database.upkeep(),
        order: queries.RefusedOnWrites {},
      )
    })
  }
}
