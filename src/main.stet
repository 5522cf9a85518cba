// Starts the server, which embeds the built page. Its settings are HOST, PORT, HOSTS, DATA,
// STET_BEHIND_PROXY, ADMIN_EMAIL, ADMIN_PASSWORD and those in mail_settings.stet.

import cores
import settings
import system
import server/backend
import server/built_page
import server/compression
import server/config
import server/earlier_pages
import server/http
import server/private_rows
import server/saved_state
import ./access
import ./answering
import ./people
import ./posting
import ./privacy  // so that its claims are proved
import ./reminders
import ./results
import ./routes
import ./saved/comment_rows
import ./sharing
import ./state { database }

// Only these can look at a right choice, or at someone's answer.
claim never uses private_rows.read_as except [
  access.right_choice,
  access.is_right,
  access.own_answer,
  access.first_attempts,
  access.acknowledgements,
  access.acknowledged_at,
  access.has_acknowledged,
  state.State.rules,
  state.State.invariants,
]

// Only the mutation that saves a try can test a choice.
claim never uses access.is_right except [answering.pick]

// No export can ask whether a colleague has acknowledged, unless it has a `Manager` to pass.
claim never uses access.has_acknowledged except [reminders.deliver]

// A manager's mutation could copy a right choice to where staff would see it, or work it out from
// the attempts. The only mutations here are `update` and `revise`, and privacy.stet covers those.
claim never uses access.right_choice except [
  posting.details,
  posting.update,
  posting.revise,
  results.of,
]

claim never uses access.first_attempts except [results.of]

// The rules only let a comment be shared along with `switch_on`. No other action can call that,
// either by itself or by way of `set_shared`.
claim never uses comment_rows.ShowToAll.switch_on except [sharing.set_shared]
claim never uses sharing.set_shared except [sharing.add_routes]

fn main() {
  system.private_file_modes()  // so that this machine's other users can't read what it saves
  host = settings.host("HOST") else "127.0.0.1"
  port = settings.port("PORT") else 8080
  routes.config().validate(host)  // so that a bad setting stops it before it upgrades the data
  var page = built_page.load()
  with saved_state.Store = database.open(state.store_options) {
    // After a deploy, a returning visitor then downloads only what has changed in the scripts.
    earlier_pages.remember(edit page, database.upload_folder().path)
    people.add_first_admin()

    // Up to four cores serve requests. They share what's provided above, and each has its own
    // copy of anything that's created inside this call (stet doc SERVICE.cores).
    cores.each(config.core_count(port), _ => {
      http.serve(
        host,
        port,
        routes.config(),
        routes.identify,
        backend.error_response,
        store: database.upkeep(),
        router => {
          routes.add(edit router)

          router.public_page("GET /*", page)
          router.health("/healthz", () => true)
        },
        order: compression.Gzipped(),
      )
    })
  }
}
