// A service that brings an old backup of staff access up to date from incomplete journals.
// NOTES.md lists what must always hold, and README.md says what makes sure of each rule.

import cores
import settings
import system
import server/config
import server/http
import server/saved_state
import ./access
import ./bars
import ./callers
import ./confirmations
import ./corrections
import ./departments
import ./emergencies
import ./fragments
import ./holder_left
import ./people
import ./recoveries
import ./report
import ./returning
import ./state { database }

fn add_routes(edit router: http.Router<Text>) {
  recoveries.add_routes(edit router)
  fragments.add_routes(edit router)
  corrections.add_routes(edit router)
  access.add_routes(edit router)
  departments.add_routes(edit router)
  confirmations.add_routes(edit router)
  emergencies.add_routes(edit router)
  people.add_routes(edit router)
  bars.add_routes(edit router)
  returning.add_routes(edit router)
  report.add_routes(edit router)
  router.health("/healthz", () => true)
}

fn main() {
  system.private_file_modes()  // so that this machine's other users can't read what it saves
  host = settings.host("HOST") else "127.0.0.1"
  port = settings.port("PORT") else 8080
  tokens_file = settings.path("TOKENS") else fail settings.invalid("TOKENS", "is required")
  var tokens = config.LiveTokensState.new(config.tokens_from_file(tokens_file))
  http_config = http.Config { max_body: 65_536, logged_params: ["id", "name"] }

  // Check the settings first, since opening the data may upgrade it, and that can't be undone.
  http_config.validate(host)
  with saved_state.Store = database.open(), config.LiveTokens = edit tokens {
    holder_left.record_all()
    cores.each(config.core_count(port), _ => {
      http.serve(host, port, http_config, callers.sign_in, http.coded_errors, (edit router) => {
        add_routes(edit router)
        router.background(() => config.reload_tokens(tokens_file, 5s))
      }, store: database.upkeep())
    })
  }
}
