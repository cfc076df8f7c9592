// A desk for wedding invitations, meals and seating. wedding.stet has the plan and its rules,
// state.stet stores it, writes.stet shares the store among weddings, and routes/ has the HTTP API.
// privacy.stet proves what parties and caterers can't learn. NOTES.md lists what must always hold.

import cores
import settings
import system
import server/auth
import server/config
import server/http
import server/saved_state
import server/slots
import ./privacy
import ./routes/meals
import ./routes/parties
import ./routes/replies
import ./routes/seating
import ./routes/tokens
import ./routes/weddings
import ./state { database, State }
import ./wedding { Wedding }
import ./writes

// No other route does these as a side effect, or gets around `Wedding`'s claims by starting afresh.
claim never uses Wedding.close_meals except [meals.close]
claim never uses Wedding.reopen_meals except [meals.reopen]
claim never uses Wedding.remove_rule except [seating.remove_rule]
claim never uses Wedding.new except [State.start_wedding]

// Only a party's own reply may replace allergies without listing them.
claim never uses Wedding.reply except [State.reply, Wedding.record_reply]

// All weddings share one store, so a write to any of them has to wait for that wedding's turn.
claim before saved_state.Database.write(_, _, _, _) inside slots.run_when_free, weddings.start {
  true
}

claim never uses saved_state.Database.write except [writes.save, weddings.start]

fn add_routes(edit router: http.Router<Text>) {
  weddings.add_routes(edit router)
  tokens.add_routes(edit router)
  parties.add_routes(edit router)
  meals.add_routes(edit router)
  replies.add_routes(edit router)
  seating.add_routes(edit router)
  router.health("/healthz", () => true)
}

fn sign_in(request: http.SignInRequest) -> auth.SignIn<Text> {
  auth.by_hash(request.bearer(), hash => database.state().identify(hash))
}

fn main() {
  system.private_file_modes()  // so that this machine's other users can't read what it saves
  host = settings.host("HOST") else "127.0.0.1"
  port = settings.port("PORT") else 8080
  http_config = http.Config { max_body: 262_144 }

  // Check the settings first, since opening the data may upgrade it, and that can't be undone.
  http_config.validate(host)
  with saved_state.Store = database.open() {
    cores.each(config.core_count(port), _ => {
      http.serve(
        host,
        port,
        http_config,
        sign_in,
        http.coded_errors,
        add_routes,
        store: database.upkeep(),
      )
    })
  }
}
