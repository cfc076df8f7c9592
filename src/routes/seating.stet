// The couple's routes for the seating plan.
import json { Json }
import server/http { Request, Response, SignedIn }
import server/verbs { Verbs }
import ../refusal { Refusal }
import ../state { database }
import ../wedding { Clash, LeftOut, Move, Name, Pair, Scope, Seats, Table }
import ../writes
import ./plan

pub fn add_routes(edit router: http.Router<Text>) {
  router.write("POST /tables", add_table)
  router.write("PATCH /tables/:id", change_table)
  router.write("DELETE /tables/:id", remove_table)
  router.write("PUT /guests/:id/seat", seat)
  router.write("DELETE /guests/:id/seat", unseat)
  router.write("POST /swaps", swap_guests)
  router.write("POST /keep-apart", add_rule)
  router.write("DELETE /keep-apart/:id", remove_rule)
  router.read("POST /seating/suggest", suggest)
  router.with(http.Options { max_body: 1 << 20 }, large => {
    large.write("POST /seating/moves", move_guests)
  })
}

data NewTable is Json { name: Name, seats: Seats }

fn add_table(caller: SignedIn<Text>, request: Request, new: NewTable) -> Response {
  table = Table { name: new.name, seats: new.seats }
  plan.add(caller, request, (wedding, id) => wedding.add_table(id, table))
}

data TableChanges is Json { name: Name? = none, seats: Seats? = none }

fn change_table(caller: SignedIn<Text>, request: Request, id: Str, new: TableChanges) -> Response {
  plan.change(caller, request, wedding => wedding.change_table(id, new.name, new.seats))
}

fn remove_table(caller: SignedIn<Text>, request: Request, id: Str) -> Response {
  plan.change(caller, request, wedding => wedding.remove_table(id))
}

data NewSeat is Json { table: Text }

fn seat(caller: SignedIn<Text>, request: Request, id: Str, new: NewSeat) -> Response {
  plan.change(caller, request, wedding => wedding.move_guest(id, new.table))
}

fn unseat(caller: SignedIn<Text>, request: Request, id: Str) -> Response {
  plan.change(caller, request, wedding => wedding.move_guest(id, none))
}

data TwoGuests is Json { first: Text, second: Text }

fn swap_guests(caller: SignedIn<Text>, request: Request, pair: TwoGuests) -> Response {
  plan.change(caller, request, wedding => wedding.swap_guests(pair.first, pair.second))
}

data ListedMove { guest: Text, from: Text? = none, to: Text? = none }
ListedMove is Json { writes_null = true }

data MoveList is Json { moves: List<ListedMove> }

fn MoveList.by_guest(self) -> Map<Text, Move> {
  var moves = Map<Text, Move>()
  for move in @moves {
    if moves.has(move.guest) { fail Refusal.listed_twice }
    moves[move.guest] = Move { from: move.from, to: move.to }
  }

  moves
}

fn move_guests(caller: SignedIn<Text>, request: Request, body: http.Later<MoveList>) -> Response {
  writes.save(caller, request, (state, tx) => {
    // A parsed list can be many times its body's size, so it isn't read until the wedding's turn.
    list = body.read()
    state.change_plan(tx, wedding => wedding.move_guests(list.by_guest())) catch Clash(clash) {
      return clash_response(clash)
    }

    http.empty(204)
  })
}

// This is the usual refusal, with a field for the ids.
fn clash_response(clash: Clash) -> Response {
  (refusal, field, ids) = match clash {
    :rules(ids) => (Refusal.kept_apart, "rules", ids)
    :tables(ids) => (Refusal.table_full, "tables", ids)
  }

  body = json.object().put("error", refusal.name).put("message", refusal.message).put(field, ids)
  http.json(refusal.status, body.finish())
}

data Wanted is Json {
  parties: List<Text>? = none,
  tables: List<Text>? = none,
  awaited: Bool = false,
}

data LeftOutView is Json { party: Text, reason: LeftOut }
data SuggestionView is Json { moves: List<ListedMove>, left_out: List<LeftOutView> }

fn suggest(caller: SignedIn<Text>, request: Request, wanted: Wanted) -> SuggestionView {
  scope = Scope {
    parties: wanted.parties.map(ids => Set.of(ids)),
    tables: wanted.tables.map(ids => Set.of(ids)),
    includes_awaited: wanted.awaited,
  }

  suggestion = database.read(request, state => {
    state.plan(caller).suggest(scope) catch Refusal(refusal) { fail refusal.to_error() }
  })

  SuggestionView {
    moves: suggestion.moves.map((guest, move) => ListedMove {
      guest,
      from: move.from,
      to: move.to,
    }),
    left_out: suggestion.left_out.map((party, reason) => LeftOutView { party, reason }),
  }
}

fn add_rule(caller: SignedIn<Text>, request: Request, new: TwoGuests) -> Response {
  pair = Pair { first: new.first, second: new.second }
  plan.add(caller, request, (wedding, id) => wedding.add_rule(id, pair))
}

fn remove_rule(caller: SignedIn<Text>, request: Request, id: Str) -> Response {
  plan.change(caller, request, wedding => wedding.remove_rule(id))
}
