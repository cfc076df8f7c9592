// How a signed-in caller's write reaches the store, which all weddings share.
import error
import json { Json }
import server/http { Request, Response, SignedIn }
import server/rate
import server/saved_state
import server/slots
import ./state { database, State, Token }

// The store keeps each idempotency key in memory for a day. A wedding gets more than it takes to
// fill every quota, and no party or caterer can use them all up.
const wedding_keys = rate.Rate { name: "wedding_keys", n: 30_000, per: 24h }
const token_keys = rate.Rate { name: "token_keys", n: 2_000, per: 24h }

fn count_key(token_id: Str, token: Token) {
  claim if succeeds { rate.enforce(key: token.wedding_id) returned _ }

  if token.holder is not :couple { rate.enforce(token_keys, token_id) }
  rate.enforce(wedding_keys, token.wedding_id)
}

data NoFields is Json {}

fn says_nothing(body: [u8]) -> Bool {
  if body.is_empty() { return true }
  _ = json.decode_strict<NoFields>(body) catch _ { return false }
  true
}

// Use this in place of `database.write`. A large wedding is slow to save, so each wedding has just
// one write in the store's queue, and its others wait here.
pub inline fn save(
  caller: SignedIn<Text>,
  request: Request,
  change: saved_state.Edit<State, Response>,
) -> Response {
  // The store keeps a write's idempotency key, so a write that has one is counted first.
  claim before saved_state.Database.write(_, _, _, _) {
    Request.header returned none or rate.enforce returned _
  }

  // No DELETE reads its body, so one that said anything could remove more than was meant. That's
  // checked here, and not as each handler's input, so that a new route can't leave it out.
  if request.method == "DELETE" and not says_nothing(request.any_sent().body()) {
    fail error.bad_request("A DELETE takes no body. Its path says what it removes.")
  }

  token = database.state().token_of(caller)
  if request.header("idempotency-key") is not none { count_key(caller.id, token) }
  slots.run_when_free(token.wedding_id, () => 1, 20s, () => database.write(request, caller, change))
    else fail error.new(429, "This wedding has too many changes waiting.", code: "wedding_busy")
}
