// The routes for a wedding as a whole.
import json { Json }
import server/http { Anyone, Created, Reply, Request, Response }
import server/rate
import server/rules
import server/verbs { Verbs }
import ../state { database }
import ../wedding { Name }

pub fn add_routes(edit router: http.Router<()>) { router.write("POST /weddings", start) }

type NewWeddings {}
NewWeddings is http.Limit { rate = rate.Rate { name: "new_weddings", n: 10, per: 1h } }

data Named is Json { name: Name }

fn start(_: Anyone<NewWeddings>, request: Request, new: Named) -> Response {
  database.write(request, rules.no_caller(), (state, tx) => {
    state.start_wedding(edit tx, new.name)
    Created(new).respond()
  })
}
