// How a signed-in caller's write reaches the store, which all weddings share.
import error
import server/http { Request, Response, SignedIn }
import server/rate
import server/saved_state
import server/slots
import ./state { database, State }

// Use this in place of `database.write`. A large wedding is slow to save, so each wedding has just
// one write in the store's queue, and its others wait here.
pub inline fn save(
  caller: SignedIn<Text>,
  request: Request,
  change: saved_state.Edit<State, Response>,
) -> Response {
  // The store keeps a write's idempotency key, so a write that has one is counted first.
  claim before saved_state.Database.write(_, _, _, _) {
    Request.header returned none or rate.enforce returned _
  }

  wedding_id = database.state().wedding_id_of(caller)
  slots.run_when_free(wedding_id, () => 1, 20s, () => database.write(request, caller, change))
    else fail error.new(429, "This wedding has too many changes waiting.", code: "wedding_busy")
}
