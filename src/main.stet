// Starts the server, which embeds the built page. Its settings are HOST, PORT, HOSTS, DATA,
// JOIN_WORD and STET_BEHIND_PROXY.

import cores
import settings { Given }
import system
import server/backend
import server/built_page
import server/compression
import server/config
import server/earlier_pages
import server/http
import server/private_rows
import server/saved_state
import ./access
import ./account
import ./bell
import ./boarding
import ./driver
import ./invitation { Invitation }
import ./rides
import ./routes
import ./secrecy  // so that its proof is checked
import ./standings
import ./state { database }
import ./turns

// Nothing else can look at a saved durian, including code that's added later.
claim never uses private_rows.read_as except [
  access.secrets,
  access.take_secret_turn,
  driver.arrive,
  driver.count_votes,
  state.State.rules,
]

// And only these exports can reach those functions. Before you add one, prove in secrecy.stet that
// it gives nothing away, since even a mutation that only reads the caller's role could publish it.
claim never uses private_rows.read_as except [
  rides.show,
  rides.mine,
  standings.among_friends,
  boarding.depart,
  turns.take_turn,
  turns.vote,
  bell.drive_on,
  state.State.rules,
]

// Nobody gets an account unless the invitation word has been checked, in that same call.
claim before backend.sign_up inside account.join { Invitation.check_word returned _ }

fn main() {
  system.private_file_modes()  // so that this machine's other users can't read what it saves
  host = settings.host("HOST") else "127.0.0.1"
  port = settings.port("PORT") else 8080
  routes.config().validate(host)  // so that a bad setting stops it before it upgrades the data
  invited = Invitation.from_settings()
  var page = built_page.load()
  with Given = settings.give(invited), saved_state.Store = database.open(state.store_options) {
    // After a deploy, a returning visitor then downloads only what has changed in the scripts.
    earlier_pages.remember(edit page, database.upload_folder().path)

    // Up to four cores serve requests. They share what's provided above, and each has its own
    // copy of anything that's created inside this call (stet doc SERVICE.cores).
    cores.each(config.core_count(port), _ => {
      http.serve(
        host,
        port,
        routes.config(),
        routes.identify,
        backend.error_response,
        store: database.upkeep(),
        router => {
          routes.add(edit router)

          router.public_page("GET /*", page)
          router.health("/healthz", () => true)
        },
        order: compression.Gzipped(),
      )
    })
  }
}
