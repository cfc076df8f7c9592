// The routes for the menu, and for the order that comes of it.
import json { Json }
import server/http { Request, Response, SignedIn }
import server/verbs { Verbs }
import ../state { database }
import ../wedding { Allergies, NamesInOrder, Order }
import ../writes
import ./plan { Named }

pub fn add_routes(edit router: http.Router<Text>) {
  router.write("POST /dishes", add_dish)
  router.write("PATCH /dishes/:id", rename_dish)
  router.write("DELETE /dishes/:id", remove_dish)

  // These search every allergy for names.
  router.with(http.Options { cpu: 1s }, group => {
    group.read("GET /meals/names", show_names)

    // The quotas let 4 MB of texts be held. This has room to allow them all, and for JSON's
    // escapes.
    group.with(http.Options { max_body: 8 << 20 }, large => large.write("POST /meals/close", close))
  })

  router.write("POST /meals/reopen", reopen)
  router.read("GET /order", show_order)
}

fn add_dish(caller: SignedIn<Text>, request: Request, new: Named) -> Response {
  plan.add(caller, request, (wedding, id) => wedding.add_dish(id, new.name))
}

fn rename_dish(caller: SignedIn<Text>, request: Request, id: Str, new: Named) -> Response {
  plan.change(caller, request, wedding => wedding.rename_dish(id, new.name))
}

fn remove_dish(caller: SignedIn<Text>, request: Request, id: Str) -> Response {
  plan.change(caller, request, wedding => wedding.remove_dish(id))
}

fn show_names(caller: SignedIn<Text>, request: Request) -> NamesInOrder {
  database.read(request, state => state.plan(caller).names_in_order())
}

data Closing is Json { allow: List<Text> = [] }

fn close(
  caller: SignedIn<Text>,
  request: Request,
  body: http.Body,
  closing: http.Later<Closing>,
) -> Response {
  writes.save(caller, request, (state, tx) => {
    // A parsed list can be many times its body's size, so it isn't read until the wedding's turn.
    allowed = if body.bytes.is_empty() { Set<Text>() } else { Set.of(closing.read().allow) }
    state.change_plan(tx, wedding => wedding.close_meals(allowed))
    http.empty(204)
  })
}

fn reopen(caller: SignedIn<Text>, request: Request) -> Response {
  plan.change(caller, request, wedding => wedding.reopen_meals())
}

pub data LineView is Json { dish: Text, total: Int, allergies: List<Allergies> }
pub data OrderView is Json { revision: Int, dishes: List<LineView> }

fn show_order(caller: SignedIn<Text>, request: Request) -> OrderView {
  view(database.read(request, state => state.order(caller)))
}

// privacy.stet proves what this can't depend on, so put anything new here and not in the handler.
pub fn view(order: Order) -> OrderView {
  // Every total and every plate is passed on as it is.
  claim result.dishes.size == order.lines.size and every i, entry in order.lines.entry_list() {
    result.dishes[i].dish == entry.value.dish
      and result.dishes[i].total == entry.value.total
      and result.dishes[i].allergies == entry.value.allergies
  }

  OrderView {
    revision: order.revision,
    dishes: order.lines.map((_, line) => LineView {
      dish: line.dish,
      total: line.total,
      allergies: line.allergies,
    }),
  }
}
