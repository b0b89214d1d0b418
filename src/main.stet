// A service that turns the comments on a live sale into orders. NOTES.md lists its rules.

import cores
import settings
import system
import server/auth
import server/config
import server/http
import server/members
import server/private_rows
import server/saved_state
import ./access
import ./routes/accounts
import ./routes/checkout
import ./routes/comments
import ./routes/limits
import ./routes/resolutions
import ./routes/review
import ./routes/sales
import ./routes/settlement
import ./routes/setup
import ./state { database }

// A sale's rows can only be read for one of its people, by the rules, or to renew its revision.
claim never uses private_rows.read_as except [
  access.viewer_for,
  access.writer_for,
  state.State.rules,
  state.State.renew_outdated,
]

fn add_routes(edit router: http.Router<Text>) {
  accounts.add_routes(edit router)
  sales.add_routes(edit router)
  setup.add_routes(edit router)
  comments.add_routes(edit router)
  router.with(limits.whole_sale, group => {
    review.add_routes(edit group)
    resolutions.add_routes(edit group)
    checkout.add_routes(edit group)
    settlement.add_routes(edit group)
  })

  router.health("/healthz", () => true)
}

fn sign_in(request: http.SignInRequest) -> auth.SignIn<Text> {
  members.identify_caller(request, database.members())
}

// HOSTS lists the names that the server answers to, and DATA is the folder for its data.
fn main() {
  system.private_file_modes()  // so that this machine's other users can't read what it saves
  host = settings.host("HOST") else "127.0.0.1"
  port = settings.port("PORT") else 8080

  http_config = http.Config {
    max_body: 65_536,
    logged_params: ["id"],  // The log shows each write's :id, so it mustn't be a secret.
  }

  // Check the settings first, since opening the data may upgrade it, and that can't be undone.
  http_config.validate(host)
  with saved_state.Store = database.open() {
    state.renew_revisions()

    // Up to four cores serve requests. They share what's provided above, and each has its own
    // copy of anything that's created inside this call (`stet doc SERVICE.cores`).
    cores.each(config.core_count(port), _ => {
      http.serve(
        host,
        port,
        http_config,
        sign_in,
        http.coded_errors,
        add_routes,
        store: database.upkeep(),
      )
    })
  }
}
