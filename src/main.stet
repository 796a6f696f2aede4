// Starts the server, which embeds the built page. Its settings are HOST, PORT, HOSTS, DATA,
// STET_BEHIND_PROXY, ADMIN_EMAIL, ADMIN_PASSWORD and those in mail_settings.stet.

import cores
import settings
import system
import server/backend
import server/built_page
import server/compression
import server/config
import server/earlier_pages
import server/http
import server/private_rows
import server/saved_state
import ./access
import ./board
import ./clerks
import ./counts
import ./letters
import ./lineups
import ./notices
import ./offers
import ./plans
import ./postings
import ./routes
import ./secrecy  // so that a release has to prove it
import ./seats
import ./state { database }
import ./undoing

// These are the only ways to look inside a private row. This doesn't cover a copy of what's in one.
claim never uses private_rows.read_as except [
  access.open_own,
  access.open_as_clerk,
  access.affiliations,
  state.State.rules,
  state.without_reason,
]

// Each of these claims which seats it may change, and that it saves them this way, which tells
// those who are affected. Give a new one such claims before you list it.
claim never uses plans.save except [
  board.accept,
  counts.cancel,
  counts.publish,
  counts.update,
  lineups.accept,
  seats.assign,
  seats.change_tables,
  seats.fill,
  undoing.undo,
]

// Only an Accept can be undone.
claim never uses undoing.save_accept except [board.accept, lineups.accept]

// Only these three mail a volunteer about a count, and each claims whom it mails.
claim never uses letters.queue except [letters.to_volunteer, letters.to_clerks]
claim never uses letters.to_volunteer except [postings.post, offers.ask_again, notices.settle]

fn main() {
  system.private_file_modes()  // so that this machine's other users can't read what it saves
  host = settings.host("HOST") else "127.0.0.1"
  port = settings.port("PORT") else 8080
  routes.config().validate(host)  // so that a bad setting stops it before it upgrades the data
  var page = built_page.load()
  with saved_state.Store = database.open(state.store_options) {
    // After a deploy, a returning visitor then downloads only what has changed in the scripts.
    earlier_pages.remember(edit page, database.upload_folder().path)
    clerks.add_first()

    // Up to four cores serve requests. They share what's provided above, and each has its own
    // copy of anything that's created inside this call (stet doc SERVICE.cores).
    cores.each(config.core_count(port), _ => {
      http.serve(
        host,
        port,
        routes.config(),
        routes.identify,
        backend.error_response,
        store: database.upkeep(),
        router => {
          routes.add(edit router)

          router.public_page("GET /*", page)
          router.health("/healthz", () => true)
        },
        order: compression.Gzipped(),
      )
    })
  }
}
