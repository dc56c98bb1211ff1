// A service that estimates what an animation will cost to render, and keeps its project within an
// allowance. NOTES.md lists the rules that must always hold, and README.md says what checks each.

import cores
import settings
import system
import server/auth
import server/config
import server/http
import server/members
import server/private_rows
import server/saved_state
import ./access
import ./accounts
import ./decisions
import ./frames
import ./jobs
import ./ledger
import ./lengths
import ./methods
import ./projects
import ./state { database }
import ./team

// A project's rows can only be read for a member of its team. That takes this claim and those in
// src/access.stet. It trusts sign-in, and doesn't hide keys, counts or roles.
claim never uses private_rows.read_as except [
  access.viewer_for,
  access.writer_for,
  state.State.rules,
]

// Only a request to resume a job or to apply a mix can restart one. The rules in src/state.stet
// can't see the request, and couldn't tell a grant from a new allowance that restarted a job.
claim never uses ledger.Ledger.resume except [decisions.resume]
claim never uses ledger.Ledger.lower_estimate except [decisions.apply_mix]

// Nor could those rules tell a lead's report from their correction. Only a correction saves a frame
// that's already finished.
claim never uses frames.save_frame except [frames.finish_frame, frames.correct]

fn add_routes(edit router: http.Router<Text>) {
  accounts.add_routes(edit router)
  projects.add_routes(edit router)
  team.add_routes(edit router)
  jobs.add_routes(edit router)
  frames.add_routes(edit router)
  decisions.add_routes(edit router)
  methods.add_routes(edit router)
  lengths.add_routes(edit router)
  router.health("/healthz", () => true)
}

fn sign_in(request: http.SignInRequest) -> auth.SignIn<Text> {
  members.identify_caller(request, database.members())
}

// HOSTS lists the names that the server answers to, and DATA is the folder for its data.
fn main() {
  system.private_file_modes()  // so that this machine's other users can't read what it saves
  host = settings.host("HOST") else "127.0.0.1"
  port = settings.port("PORT") else 8080

  http_config = http.Config { max_body: 65_536 }

  // Check the settings first, since opening the data may upgrade it, and that can't be undone.
  http_config.validate(host)
  with saved_state.Store = database.open() {
    cores.each(config.core_count(port), _ => {
      http.serve(
        host,
        port,
        http_config,
        sign_in,
        http.coded_errors,
        add_routes,
        store: database.upkeep(),
      )
    })
  }
}
