// Seating many guests at once, by a list of moves or from a suggestion.
import json
import tasks
import server/scenarios { power_loss, start }
import ../main { with_server }
import ./helpers/requests {
  accepts, add_caterer, add_guest, add_table, close_meals, declines, expect_suggested, invite,
  is_refused, move_guests, remove_rule, start_wedding, suggest,
}
import ./helpers/set_ups { Hall, set_up_empty_hall, set_up_full_hall, set_up_hall }

with scenarios

// ## A list of moves

test "only the final seating of a list is judged, and a refusal names what's in the way" {
  with_server(() => {
    hall = set_up_full_hall()
    cook = add_caterer(hall.couple)
    (plan, order) = (hall.couple.get("/wedding").body, cook.get("/order").body)

    together = hall.move(["Cy C B", "Ann A B"])
    expect together.status() == 409
    expect together.body
      == json.object()
        .put("error", "kept_apart")
        .put("message", "Two guests who must be kept apart would share a table.")
        .put("rules", [hall.ids["Ann's rule"], hall.ids["Cy's rule"]])
        .finish()

    overfull = hall.move(["Ann A C"])
    expect is_refused(overfull, 409, "table_full") and not overfull.contains("rules")
    expect overfull.json_at("tables") == json.encode([hall.ids["C"]])
    expect is_refused(hall.move(["Ann A -", "Bob C -"]), 409, "seating_changed")
    expect hall.couple.get("/wedding").body == plan

    expect hall.move(["Ann A B", "Bob B C", "Cy C A"]).status() == 204
    hall.expect_seated([["Cy"], ["Ann"], ["Bob"]])
    expect cook.get("/order").body == order
  })
}

test "a list of moves takes the couple, a well-formed body and their own guests and tables" {
  with_server(() => {
    hall = set_up_full_hall()
    stranger = invite(start_wedding("max"), "Foxes", ["Al"]).guests[0]
    expect is_refused(hall.move(["Ann B -", "Bob B Nowhere"]), 404, "no_such_table")
    expect is_refused(hall.move(["Ann A -", "Ann A -"]), 400, "listed_twice")
    expect is_refused(hall.move(["Nobody - -", "Ann A -", "Ann A B"]), 400, "listed_twice")
    expect is_refused(hall.move(["{stranger} - -"]), 404, "no_such_guest")
    expect hall.move([]).status() == 204
    for body in [`{"moves":"all"}`, `{}`, `{"moves":[{}]}`, `{"moves":[],"left_out":[]}`, ""] {
      expect hall.couple.post("/seating/moves", body).status() == 400
    }

    for outsider in [hall.parties["Ann"].client, add_caterer(hall.couple)] {
      for moves in [hall.with_ids(["Ann A -"]), hall.with_ids(["Ann A B", "Ann A C"])] {
        expect is_refused(move_guests(outsider, moves), 403, "wrong_role")
      }
    }

    hall.expect_seated([["Ann"], ["Bob"], ["Cy"]])
  })
}

test "a move may leave out either side, which then means no table" {
  with_server(() => {
    hall = set_up_full_hall()
    for (side, table) in [("from", "A"), ("to", "A")] {
      move = json.object().put("guest", hall.ids["Ann"]).put(side, hall.ids[table]).finish()
      expect hall.couple.post("/seating/moves", "\{\"moves\":[{move}]}").status() == 204
      hall.expect_seated([if side == "from" { [] } else { ["Ann"] }])
    }
  })
}

test "when two lists and a changed reply race for the same guest and seat, only one wins" {
  with_server(() => {
    hall = set_up_hall([("A", 1), ("B", 1)], [["Ann"], ["Bob"], ["Cy"]])
    (cy, cys_party) = (hall.ids["Cy"], hall.parties["Cy"])
    hall.seat("Cy", "A")
    expect cys_party.reply([declines(cy)]).status() == 204
    replies = simulate(only: [], () => tasks.map_index(3, i => match i {
      0 => hall.move(["Ann - A", "Bob - B"])
      1 => hall.move(["Bob - A"])
      else => cys_party.reply([accepts(cy)])
    }))

    statuses = replies.map(reply => reply.status())
    expect statuses.sorted() == [204, 409, 409]
    hall.expect_seated(match statuses.find(204) {
      some(0) => [["Ann"], ["Bob"]]
      some(1) => [["Bob"], []]
      else => [["Cy"], []]
    })
  })
}

test "whatever fails, a list of moves is made whole or not at all" {
  with_server(() => {
    hall = set_up_hall([("A", 2), ("B", 2)], [["Ann", "Bob"]])
    keyed = hall.couple.with_header("idempotency-key", "moves")
    moves = hall.with_ids(["Ann - A", "Bob - B"])
    first_try = simulate(() => move_guests(keyed, moves))
    is_made = first_try.end is :status(204)
      or hall.couple.get("/wedding").int_at("tables.0.guests.size") > 0
    hall.expect_seated(if is_made { [["Ann"], ["Bob"]] } else { [[], []] })

    expect move_guests(keyed, moves).status() == 204
    hall.expect_seated([["Ann"], ["Bob"]])
  })
}

// ## Suggestions

fn Hall.only_tables(self, names: [Text]) -> Text {
  json.object().put("tables", names.map(name => copy @ids[name])).finish()
}

fn Hall.only_parties(self, names: [Text]) -> Text {
  json.object().put("parties", names.map(name => copy @parties[name].id)).finish()
}

// Each of `left_out` is a party's first guest and a reason, as in "Bob no_room".
fn Hall.expect_suggested(self, body: Str, moves: [Text], left_out: [Text]) {
  reasons = left_out.map(entry => {
    [name, reason] = entry.words().list() else panic("an entry has 2 words")
    (copy @parties[name].id, copy reason)
  })

  expect_suggested(@couple, body, @with_ids(moves), reasons)
}

test "a room is seated in two requests, and the same moves can't be made twice" {
  with_server(() => {
    hall = set_up_empty_hall()
    before = hall.couple.get("/wedding").body
    moves: List<Text> = [
      "Ann - A", "Bob - B", "Cy - B", "Di - A", "Ed - A", "Flo - A", "Gus - B", "Hal - B",
    ]
    hall.expect_suggested(`{}`, moves, [])
    expect hall.couple.get("/wedding").body == before

    expect hall.move(moves).status() == 204
    power_loss()
    start([])
    hall.expect_seated([["Ann", "Di", "Ed", "Flo"], ["Bob", "Cy", "Gus", "Hal"]])
    hall.expect_suggested(`{}`, [], [])
    expect is_refused(hall.move(moves), 409, "seating_changed")
  })
}

test "a suggestion keeps to the tables and parties that are listed, in any order" {
  with_server(() => {
    hall = set_up_empty_hall()
    hall.expect_suggested(
      hall.only_tables(["B"]),
      ["Ann - B", "Di - B", "Ed - B", "Flo - B"],
      ["Bob no_room", "Gus no_room"],
    )

    for parties in [hall.only_parties(["Gus", "Bob"]), hall.only_parties(["Bob", "Gus", "Bob"])] {
      hall.expect_suggested(parties, ["Bob - A", "Cy - A", "Gus - B", "Hal - B"], [])
    }

    nobody: List<Text> = ["Ann no_room", "Bob no_room", "Di no_room", "Gus no_room"]
    hall.expect_suggested(`{"tables":[]}`, [], nobody)
    hall.expect_suggested(`{"parties":[]}`, [], [])
    for everything in [hall.only_tables(["B", "A", "B"]), `{"tables":null,"parties":null}`] {
      expect suggest(hall.couple, everything).body == suggest(hall.couple, `{}`).body
    }
  })
}

test "a group is left out for a rule with a group that's placed, or for one within it" {
  with_server(() => {
    hall = set_up_empty_hall()
    rule = hall.keep_apart("Bob", "Gus")
    hall.expect_suggested(
      `{}`,
      ["Ann - B", "Bob - B", "Cy - B", "Di - A", "Ed - A", "Flo - A"],
      ["Gus kept_apart"],
    )

    expect remove_rule(hall.couple, rule).status() == 204
    _ = hall.keep_apart("Di", "Ed")
    hall.expect_suggested(
      `{}`,
      ["Ann - A", "Bob - A", "Cy - A", "Gus - B", "Hal - B"],
      ["Di kept_apart"],
    )
  })
}

test "a group joins the rest of its party first, if their table is offered, even once meals close" {
  with_server(() => {
    hall = set_up_hall([("Top", 1), ("A", 3)], [["Ann", "Bob"], ["Cy", "Di"], ["Ed", "Flo"]])
    hall.seat("Ann", "Top")
    hall.seat("Ed", "A")
    hall.expect_suggested(`{}`, ["Flo - A"], ["Ann no_room", "Cy no_room"])
    expect close_meals(hall.couple).status() == 204
    hall.expect_suggested(hall.only_tables(["A"]), ["Bob - A", "Flo - A"], ["Cy no_room"])
  })
}

test "a guest who has declined takes no seat and blocks nobody, and can only be moved to no table" {
  with_server(() => {
    var hall = set_up_hall([("A", 2)], [["Ann"], ["Di"]])
    (anns, dis) = (hall.parties["Ann"], hall.parties["Di"])
    for name in ["Bob", "Cy"] {
      hall.ids[name] = add_guest(hall.couple, anns.id, name).text_at("id")
    }

    hall.seat("Di", "A")
    expect anns.reply([declines(hall.ids["Cy"])]).status() == 204
    expect dis.reply([declines(hall.ids["Di"])]).status() == 204
    _ = hall.keep_apart("Di", "Ann")
    hall.expect_suggested(`{}`, ["Ann - A"], [])
    hall.expect_suggested(`{"awaited":true}`, ["Ann - A", "Bob - A"], [])
    expect hall.move(["Ann - A", "Bob - A"]).status() == 204

    returning = dis.reply([accepts(hall.ids["Di"])])
    expect returning.status() == 409
    expect returning.body
      == `{"error":"ask_the_couple",`
        + `"message":"The seating has changed since you declined. Please ask the couple."}`
    expect is_refused(hall.move(["Di A A"]), 409, "guest_declined")
    expect is_refused(hall.move(["Di - -"]), 409, "seating_changed")
    expect hall.move(["Di A -"]).status() == 204
  })
}

test "a suggestion takes the couple, a well-formed body and their own parties and tables" {
  with_server(() => {
    hall = set_up_full_hall()
    max = start_wedding("max")
    strangers = json.object().put("parties", [invite(max, "Foxes", ["Al"]).id])
    _ = add_table(max, 1)
    expect suggest(max, `{"awaited":true}`).int_at("moves.size") == 1
    hall.expect_suggested(`{"awaited":true}`, [], [])
    expect is_refused(suggest(hall.couple, strangers.finish()), 404, "no_such_party")
    expect is_refused(
      suggest(hall.couple, `{"tables":["x"],"parties":["x"]}`),
      404,
      "no_such_party",
    )
    expect is_refused(suggest(hall.couple, `{"tables":["x"],"parties":[]}`), 404, "no_such_table")
    for body in [`{"awaited":"yes"}`, `{"tables":"all"}`, `{"table":[]}`, ""] {
      expect suggest(hall.couple, body).status() == 400
    }

    for outsider in [hall.parties["Ann"].client, add_caterer(hall.couple)] {
      for body in [`{}`, `{"parties":["x"]}`] {
        expect is_refused(suggest(outsider, body), 403, "wrong_role")
      }
    }
  })
}
