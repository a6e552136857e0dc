// A service where a cooperative's knitters earn the right to label their own work. NOTES.md lists
// what must always hold, and README.md what checks each rule.
//
// ladder, sampling, inspection, rework and voting have the decisions, as plain functions. state and
// history have the stored data, data_rules says how it may change, and access says who may see it.
// The modules added below have the routes.

import cores
import settings
import system
import server/auth
import server/config
import server/http
import server/members
import server/private_rows
import server/saved_state
import ./access
import ./accounts
import ./appeals
import ./batches
import ./handover
import ./inspections
import ./people
import ./privacy
import ./proposals
import ./queues
import ./reworks
import ./standings
import ./state { coordinator_role, database }
import ./techniques

// A knitter's rows can only be read for them or for an inspector. That takes this claim and those
// in access.stet.
claim never uses private_rows.read_as except [access.Viewer.open, state.State.rules]

fn add_routes(edit router: http.Router<Text>) {
  accounts.add_routes(edit router)
  people.add_routes(edit router)
  techniques.add_routes(edit router)
  batches.add_routes(edit router)
  queues.add_routes(edit router)
  inspections.add_routes(edit router)
  standings.add_routes(edit router)
  appeals.add_routes(edit router)
  reworks.add_routes(edit router)
  proposals.add_routes(edit router)
  router.health("/healthz", () => true)
}

fn sign_in(request: http.SignInRequest) -> auth.SignIn<Text> {
  members.identify_caller(request, database.members())
}

// HOSTS lists the names that the server answers to, and DATA is the folder for its data.
pub fn main() {
  system.private_file_modes()  // so that this machine's other users can't read what it saves
  host = settings.host("HOST") else "127.0.0.1"
  port = settings.port("PORT") else 8080
  http_config = http.Config {
    max_body: 65_536,
    logged_params: ["id"],
    staff_role: coordinator_role,
  }

  // Check the settings first, since opening the data may upgrade it, and that can't be undone.
  http_config.validate(host)
  with saved_state.Store = database.open() {
    handover.appoint_from_settings()
    cores.each(config.core_count(port), _ => {
      http.serve(
        host,
        port,
        http_config,
        sign_in,
        http.coded_errors,
        add_routes,
        store: database.upkeep(),
      )
    })
  }
}
