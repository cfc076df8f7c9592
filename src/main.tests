// The scenes that are about the whole server. Those about one subject are in scenes/. They all run
// the real server on a simulated network, disk and clock.
import json
import tasks
import server/access_test { Customer }
import server/request_search
import server/scenarios { BodyType, TestClient, anonymous, served_routes, set_disk_fault }
import server/two_worlds
import ./scenes/helpers/requests {
  accepts, add_caterer, add_dish, add_table, close_allowing, close_meals, declines, invite,
  is_refused, issue, keep_apart, move_guests, named, party_token, record_reply, remove_rule,
  rename_guest, reopen_meals, resize_table, seat, signed_in, start_wedding, suggest, swap_guests,
  take_back, unseat,
}
import ./scenes/helpers/set_ups { Desk, set_up_feud, set_up_replies }

with scenarios

pub fn with_server(scene: fn()) { scenarios.run(main, scene) }

// ## A DELETE's body

test "a DELETE that names one guest, or a wedding, is refused and removes nothing" {
  with_server(() => {
    Desk { couple, smiths, .. } = set_up_replies()
    before = couple.get("/wedding").body
    only_bob = "\{\"guests\":[\{\"id\":\"{smiths.guests[1]}\"}]}"
    expect couple.call("DELETE", "/parties/{smiths.id}/reply", only_bob).status() == 400
    for name in ["max", "kim"] {
      expect couple.call("DELETE", "/wedding", named(name)).status() == 400
    }

    expect couple.get("/wedding").body == before
  })
}

// Returns the couple, and a path for each DELETE route, in an order in which they all succeed.
fn set_up_removals() -> (TestClient, List<Text>) {
  Desk { couple, trout, smiths, joneses, ann, bob, tables, rules, .. } = set_up_feud()
  expect smiths.reply([accepts(ann, allergies: ["nuts"]), accepts(bob)]).status() == 204
  removals: List<(Text, Text)> = [
    ("/parties/:id/reply", smiths.id),
    ("/guests/:id/seat", ann),
    ("/keep-apart/:id", rules[0]),
    ("/tables/:id", tables[0]),
    ("/dishes/:id", trout),
    ("/guests/:id", bob),
    ("/parties/:id", joneses.id),
    ("/tokens/:id", issue(couple, "caterer").text_at("id")),
    ("/wedding", ""),
  ]

  // A new DELETE route has to be added above.
  for (method, pattern) in served_routes() {
    expect method != "DELETE" or removals.any(((listed, _)) => listed == pattern)
  }

  (couple, removals.map(((pattern, id)) => pattern.replace(":id", id)))
}

fn expect_no_delete_takes(bodies: [Text]) {
  (couple, paths) = set_up_removals()
  (plan, tokens) = (couple.get("/wedding").body, couple.get("/tokens").body)
  for path in paths {
    for body in bodies {
      expect couple.call("DELETE", path, body).status() == 400
      expect couple.call("DELETE", path, body, :form).status() == 400
    }
  }

  expect couple.get("/wedding").body == plan and couple.get("/tokens").body == tokens
}

test "every DELETE refuses a body that says anything, JSON or not" {
  bodies: List<Text> = [`{"x": 1}`, `{"x":null}`, `[]`, `null`, `{}{"x":1}`, `{`, "name=max", " "]
  with_server(() => expect_no_delete_takes(bodies))
}

test "every DELETE refuses any JSON but an empty object" (sample: json.Sample) {
  body = json.encode(sample.tree())
  if body != `{}` { with_server(() => expect_no_delete_takes([body])) }
}

test "every DELETE works with no body, an empty one or an empty object, whatever its content type" {
  (body, body_type) = (each("", `{}`, " \{ }\n"), each(BodyType.json, :form))
  with_server(() => {
    (couple, paths) = set_up_removals()
    expect is_refused(couple.call("DELETE", "/dishes/x", body, body_type), 404, "no_such_dish")
    for path in paths {
      expect anonymous().call("DELETE", path, body, body_type).status() == 401
      expect couple.call("DELETE", path, body, body_type).status() == 204
    }
  })
}

// ## Every route, and every failure

// Makes one wedding, and passes through the states that random requests would seldom reach. No
// text is held, so those requests can close meals again.
fn set_up_customer(name: Str) -> Customer {
  couple = start_wedding(name)
  caterer = add_caterer(couple)
  (dish, _) = (add_dish(couple, "{name}pie"), add_dish(couple, "{name}soup"))
  members = ["senior", "junior", "cousin", "aunt"].map(member => "{name} {member}")
  party = invite(couple, "{name}-family", members)

  // The aunt is given no table, so there's always something to suggest.
  [senior, junior, cousin, aunt] = party.guests else panic("four were invited")
  (first, second) = (add_table(couple, 2), add_table(couple, 1))
  spares = [issue(couple, "couple"), couple.post("/tokens", party_token(party.id, "{name} junior"))]
  limited = json.object().put("parties", [party.id]).put("tables", [first])
  for reply in [
    rename_guest(couple, cousin, "{name} niece"),
    seat(couple, senior, first),
    seat(couple, junior, second),
    keep_apart(couple, senior, junior),
    suggest(couple, limited.put("awaited", true).finish()),
    swap_guests(couple, senior, junior),
    move_guests(couple, ["{senior} {second} {second}"]),
    party.reply([declines(senior)]),
    take_back(couple, party.id),
    party.reply([accepts(senior, dish, ["{name}berries"]), declines(cousin)]),
    record_reply(couple, party.id, [accepts(junior, dish), accepts(aunt, dish)]),
    close_meals(couple),
    caterer.get("/order"),
    reopen_meals(couple),
  ] {
    expect reply.status() < 300
  }

  Customer {
    people: [couple, party.client, caterer],
    refused: [
      (party.client, "/* except /invitation/* /weddings /healthz"),
      (caterer, "/* except /order /weddings /healthz"),
    ],
    leavers: spares.map(
      spare => (
        signed_in(spare.text_at("label"), spare),
        couple.new_request("DELETE", "/tokens/{spare.text_at("id")}", ""),
      )
    ),
  }
}

// This gives GET /meals/names something to show, and closing something to allow.
fn set_up_with_held_dish(name: Str) -> Customer {
  customer = set_up_customer(name)
  couple = customer.people[0]
  _ = add_dish(couple, "Plate for {name}")
  expect close_allowing(couple, ["Plate for {name}"]).status() == 204
  expect reopen_meals(couple).status() == 204
  customer
}

test "each route keeps weddings and roles apart" {
  set_time_limit(5m)
  access_test.run(with_server, set_up_with_held_dish)
}

test "no sequence of requests breaks a rule or gets a 500" (seed: request_search.Seed) {
  set_time_limit(120s)
  request_search.run(with_server, seed, set_up_customer)
}

test "neither a caterer nor another party can tell that a party has replied" {
  two_worlds.run(with_server, worlds => {
    Desk { couple, cook, trout, smiths, joneses, ann, .. } = set_up_feud()
    _ = worlds.secretly(
      owner: smiths.client,
      outsiders: [cook, joneses.client, anonymous()],
      () => smiths.reply([accepts(ann, trout, ["nuts"])]),
    )

    for (outsider, status) in [(cook, 403), (joneses.client, 403), (anonymous(), 401)] {
      refused = record_reply(outsider, smiths.id, [accepts(ann)])
      expect refused.status() == status
      expect take_back(outsider, smiths.id).status() == status
    }
  })
}

test "neither a party nor a caterer can tell that another guest's name holds an allergy" {
  two_worlds.run(with_server, worlds => {
    Desk { couple, cook, trout, smiths, ann, di, .. } = set_up_feud()
    _ = worlds.secretly(
      owner: couple,
      outsiders: [smiths.client, cook],
      () => rename_guest(couple, di, "Di Brazil"),
    )
    expect smiths.reply([accepts(ann, trout, ["Brazil nuts"])]).status() == 204
    for outsider in [smiths.client, cook] { expect close_allowing(outsider, []).status() == 403 }
  })
}

type SeatingSecret = move | unseat | list_of_moves | new_rule | removed_rule | new_table

test "a party can't tell how its members are seated, or whom they're kept from" {
  secret = each(SeatingSecret.all)
  two_worlds.run(with_server, worlds => {
    Desk { couple, smiths, joneses, ann, bob, di, tables, rules, .. } = set_up_feud()
    _ = worlds.secretly(owner: couple, outsiders: [smiths.client, joneses.client], () => {
      match secret {
        :move => seat(couple, ann, tables[2])
        :unseat => unseat(couple, ann)
        :list_of_moves =>
          move_guests(couple, ["{ann} {tables[0]} -", "{di} {tables[1]} {tables[0]}"])
        :new_rule => keep_apart(couple, bob, di)
        :removed_rule => remove_rule(couple, rules[0])
        :new_table => couple.post("/tables", `{"name":"Porch","seats":1}`)
      }
    })

    // The dish's id is made after the secret, so it would show one that came from a counter.
    beef = add_dish(couple, "Beef")
    expect smiths.reply([accepts(ann, beef), declines(bob)]).status() == 204
    expect is_refused(smiths.reply([accepts(di)]), 422, "not_in_party")

    // The couple would be told whether the party has a rule.
    for party in [smiths, joneses] {
      expect is_refused(party.client.delete("/parties/{party.id}"), 403, "wrong_role")
    }
  })
}

// Di is a party of one. A larger party can learn more, as the next test shows.
test "a guest who must ask the couple can't tell a keep-apart rule from a full table" {
  two_worlds.run(with_server, worlds => {
    Desk { couple, joneses, ann, bob, di, tables, .. } = set_up_feud()
    expect joneses.reply([declines(di)]).status() == 204
    expect resize_table(couple, tables[1], 1).status() == 204
    _ = worlds.secretly_either(
      owner: couple,
      outsiders: [joneses.client],
      () => seat(couple, ann, tables[1]),
      () => seat(couple, bob, tables[1]),
    )
    expect is_refused(joneses.reply([accepts(di)]), 409, "ask_the_couple")
  })
}

test "another member's declining makes room at a full table, but doesn't get around a rule" {
  is_for_rule = each(false, true)
  with_server(() => {
    Desk { couple, smiths, ann, bob, di, tables, .. } = set_up_feud()
    expect smiths.reply([declines(ann)]).status() == 204
    blocked = if is_for_rule {
      seat(couple, di, tables[0])
    } else {
      resize_table(couple, tables[0], 1)
    }

    expect blocked.status() == 204
    expect is_refused(smiths.reply([accepts(ann)]), 409, "ask_the_couple")
    expect smiths.reply([accepts(ann), declines(bob)]).status()
      == if is_for_rule { 409 } else { 204 }
  })
}

test "a caterer can't tell from a closed order whose plate is whose, or what a guest is called" {
  is_about_names = each(false, true)
  two_worlds.run(with_server, worlds => {
    Desk { couple, cook, trout, smiths, ann, bob, .. } = set_up_feud()
    as_told = [accepts(ann, trout, ["nuts"]), accepts(bob, trout, ["kiwi"])]
    traded = [accepts(ann, trout, ["kiwi"]), accepts(bob, trout, ["nuts"])]
    expect smiths.reply(as_told).status() == 204
    _ = worlds.secretly(owner: couple, outsiders: [cook], () => {
      if is_about_names { rename_guest(couple, ann, "Zoe") } else { smiths.reply(traded) }
    })

    expect close_meals(couple).status() == 204
    expect cook.get("/order").int_at("dishes.0.allergies.size") == 2
    expect is_refused(cook.delete("/dishes/{trout}"), 403, "wrong_role")
  })
}

test "writes that wait too long for their wedding's turn are refused, and change nothing" {
  with_server(() => {
    kim = start_wedding("kim")
    set_disk_fault(:slow(2s))
    replies = tasks.map_index(16, i => kim.post("/dishes", named("Dish {i}")))
    set_disk_fault(:ok)

    added = replies.count(reply => reply.status() == 201)
    expect 0 < added < 16
    expect replies.count(reply => is_refused(reply, 429, "wedding_busy")) == 16 - added
    expect kim.get("/wedding").int_at("menu.size") == added
  })
}
