// Starts the server, which embeds the built page. Its settings are HOST, PORT, HOSTS, DATA,
// STET_BEHIND_PROXY, ADMIN_USERNAME and ADMIN_PASSWORD.

import cores
import settings
import system
import unicode
import server/backend
import server/built_page
import server/compression
import server/config
import server/earlier_pages
import server/http
import server/members
import server/password_reset
import server/private_rows
import server/saved_state
import ../share/text_key
import ./access
import ./older_data
import ./people
import ./predictions
import ./privacy
import ./replies
import ./routes
import ./state { database }

// Only these can look inside a private row, and each claims when it does.
claim never uses private_rows.read_as except [
  access.own_prediction,
  access.add_to_tally,
  access.published_tally,
  access.published_median,
  state.State.rules,
  state.State.invariants,
]

// Nor can any code read one by way of an index.
claim never uses private_rows.Private.read_for_index

// Only these make a private row, and each claims what it puts there.
claim never uses private_rows.Private.new except [access.add_to_tally, predictions.save]
claim never uses access.add_to_tally except [replies.send]

// Only these make a slip or clear a password, and each leaves an officer's miner waiting.
claim never uses password_reset.invite_by_hand except [people.add, people.new_slip]
claim never uses members.set_password except [people.new_slip]

// That key tells apart two texts that differ only in the spaces between their words.
claim never uses unicode.name_key except [text_key.of]

fn main() {
  system.private_file_modes()  // so that this machine's other users can't read what it saves
  host = settings.host("HOST") else "127.0.0.1"
  port = settings.port("PORT") else 8080
  routes.config().validate(host)  // so that a bad setting stops it before it upgrades the data
  var page = built_page.load()
  with saved_state.Store = database.open(state.store_options) {
    // After a deploy, a returning visitor then downloads only what has changed in the scripts.
    earlier_pages.remember(edit page, database.upload_folder().path)
    people.add_first_admin()
    older_data.upgrade()

    // Up to four cores serve requests. They share what's provided above, and each has its own
    // copy of anything that's created inside this call (stet doc SERVICE.cores).
    cores.each(config.core_count(port), _ => {
      http.serve(
        host,
        port,
        routes.config(),
        routes.identify,
        backend.error_response,
        store: database.upkeep(),
        router => {
          routes.add(edit router)

          router.public_page("GET /*", page)
          router.health("/healthz", () => true)
        },
        order: compression.Gzipped(),
      )
    })
  }
}
