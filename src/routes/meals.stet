// The routes for the menu.
import server/http { Request, Response, SignedIn }
import server/verbs { Verbs }
import ./plan { Named }

pub fn add_routes(edit router: http.Router<Text>) {
  router.write("POST /dishes", add_dish)
  router.write("PATCH /dishes/:id", rename_dish)
  router.write("DELETE /dishes/:id", remove_dish)
}

fn add_dish(caller: SignedIn<Text>, request: Request, new: Named) -> Response {
  plan.add(caller, request, (wedding, id) => wedding.add_dish(id, new.name))
}

fn rename_dish(caller: SignedIn<Text>, request: Request, id: Str, new: Named) -> Response {
  plan.change(caller, request, wedding => wedding.rename_dish(id, new.name))
}

fn remove_dish(caller: SignedIn<Text>, request: Request, id: Str) -> Response {
  plan.change(caller, request, wedding => wedding.remove_dish(id))
}
