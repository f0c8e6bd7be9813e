// Starts the server, which embeds the built page. Its settings are HOST, PORT, HOSTS, DATA,
// STET_BEHIND_PROXY, ADMIN_EMAIL, ADMIN_PASSWORD and those in mail_settings.stet.

import cores
import settings
import system
import server/backend
import server/built_page
import server/compression
import server/config
import server/earlier_pages
import server/http
import server/private_rows
import server/saved_state
import ./access
import ./changes
import ./guest_mail
import ./hosting
import ./outbox
import ./people
import ./privacy
import ./routes
import ./seats
import ./serving
import ./state { database }

// Only these can look inside a private row. This doesn't cover what they return.
claim never uses private_rows.read_as except [
  access.own_background,
  access.saved_details,
  access.availability,
  access.standing,
  access.place_of,
  access.busy_in_line,
  access.needs,
  access.managed_seating,
  access.rewrite_seating,
  state.State.rules,
]

// An index can look inside a row too, and any code can search what it puts there.
claim never uses private_rows.Private.read_for_index except [state.SeatingIndexes.add_keys]

// This lends a whole seating to its caller, and even a query could call it on a copy of the State.
claim never uses access.rewrite_seating except [serving.serve_table, serving.resume_table]

// These tell who was waiting, and where else they have a place.
claim never uses access.busy_in_line except [serving.serve_table]

claim never uses serving.serve_table except [changes.make_and_mail, hosting.save_edit]

// These read other people's details, and tell where else they have a place.
claim never uses access.saved_details except [serving.resume_table]

claim never uses serving.resume_table except [hosting.save_reopening]

// A resident mustn't learn who else is coming.
claim never uses access.place_of except [seats.leave, guest_mail.send]

// A letter that was sent any other way could overtake an older one.
claim never uses guest_mail.send except [outbox.send_oldest]

fn main() {
  system.private_file_modes()  // so that this machine's other users can't read what it saves
  host = settings.host("HOST") else "127.0.0.1"
  port = settings.port("PORT") else 8080
  routes.config().validate(host)  // so that a bad setting stops it before it upgrades the data
  var page = built_page.load()
  with saved_state.Store = database.open(state.store_options) {
    // After a deploy, a returning visitor then downloads only what has changed in the scripts.
    earlier_pages.remember(edit page, database.upload_folder().path)
    people.add_first_admin()
    outbox.adopt_loose_letters()

    // Up to four cores serve requests. They share what's provided above, and each has its own
    // copy of anything that's created inside this call (stet doc SERVICE.cores).
    cores.each(config.core_count(port), _ => {
      http.serve(
        host,
        port,
        routes.config(),
        routes.identify,
        backend.error_response,
        store: database.upkeep(),
        router => {
          routes.add(edit router)

          router.public_page("GET /*", page)
          router.health("/healthz", () => true)
        },
        order: compression.Gzipped(),
      )
    })
  }
}
