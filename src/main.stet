// Starts the server, which embeds the built page. Its settings are HOST, PORT, HOSTS, DATA,
// STET_BEHIND_PROXY, ADMIN_EMAIL, ADMIN_PASSWORD and those in mail_settings.stet.

import cores
import settings
import system
import server/backend
import server/built_page
import server/compression
import server/config
import server/earlier_pages
import server/http
import server/members
import server/password_reset
import server/private_rows
import server/saved_state
import ./access
import ./desk
import ./invitations
import ./items
import ./people
import ./privacy
import ./register
import ./repair
import ./reports
import ./routes
import ./shelf
import ./state { database }

// Only these can look at a guest's saved details, or at a clerk's note about a thing.
claim never uses private_rows.read_as except [access.owner, access.notes]

// Before you add to these, make sure that it can't copy them into something that attendants see.
claim never uses access.owner except [
  desk.current,
  items.one,
  register.page,
  reports.entry,
  reports.update,
]

claim never uses access.notes except [shelf.one]

// Only these invite, disable or demote anyone, so that no invitation outlasts its sender.
claim never uses password_reset.invite except [invitations.send]
claim never uses members.disable except [people.set_disabled]
claim never uses members.set_role except [invitations.send, people.set_role]

// Nothing else can get round the rules.
claim never uses state.State.mark_as_repair except [repair.run]

fn main() {
  system.private_file_modes()  // so that this machine's other users can't read what it saves
  host = settings.host("HOST") else "127.0.0.1"
  port = settings.port("PORT") else 8080
  routes.config().validate(host)  // so that a bad setting stops it before it upgrades the data
  var page = built_page.load()
  with saved_state.Store = database.open(state.store_options) {
    // After a deploy, a returning visitor then downloads only what has changed in the scripts.
    earlier_pages.remember(edit page, database.upload_folder().path)
    repair.run()
    people.add_first_admin()

    // Up to four cores serve requests. They share what's provided above, and each has its own
    // copy of anything that's created inside this call (stet doc SERVICE.cores).
    cores.each(config.core_count(port), _ => {
      http.serve(
        host,
        port,
        routes.config(),
        routes.identify,
        backend.error_response,
        store: database.upkeep(),
        router => {
          routes.add(edit router)

          router.public_page("GET /*", page)
          router.health("/healthz", () => true)
        },
        order: compression.Gzipped(),
      )
    })
  }
}
