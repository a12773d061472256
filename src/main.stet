// Follow the Damp, a detective game for leak assessors. NOTES.md lists what must always hold.

import cores
import settings
import system
import server/auth
import server/config
import server/http
import server/members
import server/private_rows
import server/saved_state
import server/slots
import ./access
import ./accounts
import ./game
import ./games
import ./houses
import ./listing
import ./overview
import ./secrecy  // Nothing calls it, but this makes its claims part of the program.
import ./state { database }
import ./teams
import ./verdicts
import ./visits

// No route can look inside a saved game, except for someone whom `access.game_in` lets in.
claim never uses private_rows.read_as except [access.game_in, state.State.rules]

// Ending a game unlocks its report, so no route may end a copy of one and not save it.
claim never uses game.Game.finish except [verdicts.finish]

fn add_routes(edit router: http.Router<Text>) {
  accounts.add_routes(edit router)
  games.add_routes(edit router)
  listing.add_routes(edit router)
  overview.add_routes(edit router)
  houses.add_routes(edit router)
  teams.add_routes(edit router)
  visits.add_routes(edit router)
  verdicts.add_routes(edit router)
  router.health("/healthz", () => true)
}

fn sign_in(request: http.SignInRequest) -> auth.SignIn<Text> {
  members.identify_caller(request, database.members())
}

pub fn main() { serve(saved_state.Options {}) }

// HOSTS lists the names that the server answers to, and DATA is the folder for its data.
pub fn serve(store_options: saved_state.Options) {
  system.private_file_modes()  // so that this machine's other users can't read what it saves
  host = settings.host("HOST") else "127.0.0.1"
  port = settings.port("PORT") else 8080

  http_config = http.Config {
    max_body: 65_536,
    logged_params: ["id"],  // The log shows each write's :id, so it mustn't be a secret.
  }

  // Check the settings first, since opening the data may upgrade it, and that can't be undone.
  http_config.validate(host)
  with saved_state.Store = database.open(store_options), slots.Slots = slots.SlotTable.new() {
    // Up to four cores serve requests. They share what's provided above, and each has its own
    // copy of anything that's created inside this call.
    cores.each(config.core_count(port), _ => {
      http.serve(
        host,
        port,
        http_config,
        sign_in,
        http.coded_errors,
        add_routes,
        store: database.upkeep(),
      )
    })
  }
}
