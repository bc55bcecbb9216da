// A service where curators build feeds of add-on releases from each other's feeds. NOTES.md lists
// the rules that must always hold, and README.md says what's proved and what's only tested.

import cores
import settings
import system
import server/auth
import server/config
import server/http
import server/members
import server/saved_state
import server/slots
import ./accounts
import ./entries
import ./feeds
import ./headroom
import ./inbox
import ./picks
import ./propagation/background
import ./releases
import ./service_clock
import ./state { database }

fn add_routes(edit router: http.Router<Text>) {
  accounts.add_routes(edit router)
  releases.add_routes(edit router)
  feeds.add_routes(edit router)
  picks.add_routes(edit router)
  entries.add_routes(edit router)
  inbox.add_routes(edit router)
  background.add_jobs(edit router)
  service_clock.add_jobs(edit router)
  headroom.add_jobs(edit router)
  router.health("/healthz", () => true)
}

fn sign_in(request: http.SignInRequest) -> auth.SignIn<Text> {
  members.identify_caller(request, database.members())
}

// HOSTS lists the names that the server answers to, and DATA is the folder for its data.
fn main() {
  system.private_file_modes()  // so that this machine's other users can't read what it saves
  host = settings.host("HOST") else "127.0.0.1"
  port = settings.port("PORT") else 8080
  http_config = http.Config { max_body: 65_536 }

  // Check the settings first, since opening the data may upgrade it, and that can't be undone.
  http_config.validate(host)
  with saved_state.Store = database.open(),
      service_clock.Latest = service_clock.Mark.new(),
      slots.Slots = slots.SlotTable.new() {
    cores.each(config.core_count(port), _ => {
      http.serve(
        host,
        port,
        http_config,
        sign_in,
        http.coded_errors,
        add_routes,
        store: database.upkeep(),
      )
    })
  }
}
