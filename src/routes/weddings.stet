// The routes for a wedding as a whole.
import json { Json }
import server/auth
import server/http { Anyone, Created, Reply, Request, Response, SignedIn }
import server/rate
import server/rules
import server/verbs { Verbs }
import ../state { database }
import ../wedding { Name }

pub fn add_routes(edit router: http.Router<Text>) {
  router.write("POST /weddings", start)
  router.read("GET /wedding", show)
  router.write("DELETE /wedding", remove)
}

type NewWeddings {}
NewWeddings is http.Limit { rate = rate.Rate { name: "new_weddings", n: 10, per: 1h } }

data Named is Json { name: Name }
data Started is Json { name: Text, token_id: Text }

fn start(_: Anyone<NewWeddings>, request: Request, new: Named) -> Response {
  token = auth.new_token()
  database.write(request, rules.no_caller(), (state, tx) => {
    token_id = state.start_wedding(edit tx, new.name, token.hash)
    Created(Started { name: new.name, token_id }).respond().with_token("token", token)
  })
}

data WeddingView is Json { name: Text }

fn show(caller: SignedIn<Text>, request: Request) -> WeddingView {
  database.read(request, state => WeddingView { name: state.plan(caller).name })
}

fn remove(caller: SignedIn<Text>, request: Request) -> Response {
  database.write(request, caller, (state, tx) => {
    state.remove_wedding(tx)
    http.empty(204)
  })
}
