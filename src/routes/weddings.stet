// The routes for a wedding as a whole.
import json { Json }
import server/auth
import server/http { Anyone, Created, Reply, Request, Response, SignedIn }
import server/rate
import server/rules
import server/verbs { Verbs }
import ../state { database }
import ../writes
import ./plan { Named, PlanView }

pub fn add_routes(edit router: http.Router<Text>) {
  router.write("POST /weddings", start)
  router.read("GET /wedding", show)
  router.write("PATCH /wedding", rename)
  router.write("DELETE /wedding", remove)
}

type NewWeddings {}
NewWeddings is http.Limit { rate = rate.Rate { name: "new_weddings", n: 10, per: 1h } }

data Started is Json { name: Text, token_id: Text }

fn start(_: Anyone<NewWeddings>, request: Request, new: Named) -> Response {
  token = auth.new_token()
  database.write(request, rules.no_caller(), (state, tx) => {
    token_id = state.start_wedding(edit tx, new.name, token.hash)
    Created(Started { name: new.name, token_id }).respond().with_token("token", token)
  })
}

fn show(caller: SignedIn<Text>, request: Request) -> PlanView {
  database.read(request, state => plan.view(state.plan(caller)))
}

fn rename(caller: SignedIn<Text>, request: Request, new: Named) -> Response {
  plan.change(caller, request, wedding => wedding.rename(new.name))
}

fn remove(caller: SignedIn<Text>, request: Request) -> Response {
  writes.save(caller, request, (state, tx) => {
    state.remove_wedding(tx)
    http.empty(204)
  })
}
