// Starts the server, which embeds the built page. Its settings are HOST, PORT, HOSTS, DATA,
// STET_BEHIND_PROXY, ADMIN_EMAIL, ADMIN_PASSWORD and those in mail_settings.stet.

import cores
import settings
import system
import server/backend
import server/built_page
import server/compression
import server/config
import server/earlier_pages
import server/http
import server/members
import server/private_rows
import server/saved_state
import ./access
import ./claims
import ./decisions
import ./departures
import ./desk
import ./news
import ./people
import ./routes
import ./rules
import ./secrecy  // so that its proofs are part of every release
import ./shipping
import ./state { database }

// Only these can look inside a private row. The first group have claims about whom they read for,
// and the second only compare what they read.
claim never uses private_rows.read_as except [
  access.own_parcel,
  access.own_slip,
  access.statement,
  access.withheld,

  access.is_right_code,
  access.new_code,
  rules.differs_only_in_trip,
]

// A code only goes to a family's screens and letters, and an address also to rangers. Each function
// that's listed has a claim about whom it reads for.
claim never uses access.own_slip except [claims.for_report, news.write_letter]

claim never uses access.own_parcel except [
  access.parcel,
  claims.for_report,
  news.write_letter,
  shipping.change_address,
]

// A letter is only written to be mailed, and a code is only compared at an approval, at a handover
// or in a search of the desk.
claim never uses news.write_letter except [news.send]
claim never uses access.new_code except [decisions.rule]
claim never uses access.is_right_code except [access.is_present_code, decisions.hand_over]
claim never uses access.is_present_code except [desk.today]

// A find only leaves by the calls that check its claim first.
claim never uses departures.on_code except [decisions.hand_over]
claim never uses departures.without_code except [decisions.rule]
claim never uses departures.by_shipping except [decisions.ship]

// Nobody stops being a ranger without a record of it.
claim never uses members.set_role except [people.give_role]

fn main() {
  system.private_file_modes()  // so that this machine's other users can't read what it saves
  host = settings.host("HOST") else "127.0.0.1"
  port = settings.port("PORT") else 8080
  routes.config().validate(host)  // so that a bad setting stops it before it upgrades the data
  var page = built_page.load()
  with saved_state.Store = database.open(state.store_options) {
    // After a deploy, a returning visitor then downloads only what has changed in the scripts.
    earlier_pages.remember(edit page, database.upload_folder().path)
    people.add_first_admin()

    // Up to four cores serve requests. They share what's provided above, and each has its own
    // copy of anything that's created inside this call (stet doc SERVICE.cores).
    cores.each(config.core_count(port), _ => {
      http.serve(
        host,
        port,
        routes.config(),
        routes.identify,
        backend.error_response,
        store: database.upkeep(),
        router => {
          routes.add(edit router)

          router.public_page("GET /*", page)
          router.health("/healthz", () => true)
        },
        order: compression.Gzipped(),
      )
    })
  }
}
