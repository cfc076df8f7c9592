// The scenes that are about the whole server. Those about one subject are in scenes/. They all run
// the real server on a simulated network, disk and clock.
import json
import tasks
import server/access_test { Customer }
import server/request_search
import server/scenarios { BodyType, TestClient, anonymous, served_routes, set_disk_fault }
import ./scenes/helpers/requests {
  accepts, add_caterer, add_dish, add_table, close_allowing, close_meals, declines, invite,
  is_refused, issue, keep_apart, move_guests, named, party_token, record_reply, rename_guest,
  reopen_meals, seat, signed_in, start_wedding, suggest, swap_guests, take_back,
}
import ./scenes/helpers/set_ups { Desk, set_up_desk, set_up_feud, set_up_replies }

with scenarios

pub fn with_server(scene: fn()) { scenarios.run(main, scene) }

// ## A DELETE's body

test "a DELETE that names one guest, or a wedding, is refused and removes nothing" {
  with_server(() => {
    Desk { couple, smiths, .. } = set_up_replies()
    before = couple.get("/wedding").body
    only_bob = "\{\"guests\":[\{\"id\":\"{smiths.guests[1]}\"}]}"
    expect couple.call("DELETE", "/parties/{smiths.id}/reply", only_bob).status() == 400
    for name in ["max", "kim"] {
      expect couple.call("DELETE", "/wedding", named(name)).status() == 400
    }

    expect couple.get("/wedding").body == before
  })
}

test "a DELETE's body is refused after a missing token, and before a wrong role or an unknown id" {
  with_server(() => {
    Desk { couple, cook, trout, smiths, .. } = set_up_desk()
    (before, body) = (couple.get("/wedding").body, `{"x": 1}`)
    expect anonymous().call("DELETE", "/dishes/{trout}", body).status() == 401
    for outsider in [cook, smiths.client] {
      expect is_refused(outsider.call("DELETE", "/dishes/{trout}", body), 400, "bad_request")
    }

    expect is_refused(couple.call("DELETE", "/dishes/x", body), 400, "bad_request")
    expect couple.get("/wedding").body == before
  })
}

// Returns the couple, and a path for each DELETE route, in an order in which they all succeed.
fn set_up_removals() -> (TestClient, List<Text>) {
  Desk { couple, trout, smiths, joneses, ann, bob, tables, rules, .. } = set_up_feud()
  expect smiths.reply([accepts(ann, allergies: ["nuts"]), accepts(bob)]).status() == 204
  removals: List<(Text, Text)> = [
    ("/parties/:id/reply", smiths.id),
    ("/guests/:id/seat", ann),
    ("/keep-apart/:id", rules[0]),
    ("/tables/:id", tables[0]),
    ("/dishes/:id", trout),
    ("/guests/:id", bob),
    ("/parties/:id", joneses.id),
    ("/tokens/:id", issue(couple, "caterer").text_at("id")),
    ("/wedding", ""),
  ]

  // A new DELETE route has to be added above.
  for (method, pattern) in served_routes() {
    expect method != "DELETE" or removals.any(((listed, _)) => listed == pattern)
  }

  (couple, removals.map(((pattern, id)) => pattern.replace(":id", id)))
}

fn expect_no_delete_takes(bodies: [Text]) {
  (couple, paths) = set_up_removals()
  (plan, tokens) = (couple.get("/wedding").body, couple.get("/tokens").body)
  for path in paths {
    for body in bodies {
      expect couple.call("DELETE", path, body).status() == 400
      expect couple.call("DELETE", path, body, :form).status() == 400
    }
  }

  expect couple.get("/wedding").body == plan and couple.get("/tokens").body == tokens
}

test "every DELETE refuses a body that says anything, JSON or not" {
  bodies: List<Text> = [`{"x": 1}`, `{"x":null}`, `[]`, `null`, `{}{"x":1}`, `{`, "name=max", " "]
  with_server(() => expect_no_delete_takes(bodies))
}

test "every DELETE refuses any JSON but an empty object" (sample: json.Sample) {
  body = json.encode(sample.tree())
  if body != `{}` { with_server(() => expect_no_delete_takes([body])) }
}

test "every DELETE works with no body, an empty one or an empty object, whatever its content type" {
  (body, body_type) = (each("", `{}`, " \{ }\n"), each(BodyType.json, :form))
  with_server(() => {
    (couple, paths) = set_up_removals()
    expect is_refused(couple.call("DELETE", "/dishes/x", body, body_type), 404, "no_such_dish")
    for path in paths {
      expect anonymous().call("DELETE", path, body, body_type).status() == 401
      expect couple.call("DELETE", path, body, body_type).status() == 204
    }
  })
}

// ## Every route

// Makes one wedding, and passes through the states that random requests would seldom reach. No
// text is held, so those requests can close meals again.
fn set_up_customer(name: Str) -> Customer {
  couple = start_wedding(name)
  caterer = add_caterer(couple)
  (dish, _) = (add_dish(couple, "{name}pie"), add_dish(couple, "{name}soup"))
  members = ["senior", "junior", "cousin", "aunt"].map(member => "{name} {member}")
  party = invite(couple, "{name}-family", members)

  // The aunt is given no table, so there's always something to suggest.
  [senior, junior, cousin, aunt] = party.guests else panic("four were invited")
  (first, second) = (add_table(couple, 2), add_table(couple, 1))
  spares = [issue(couple, "couple"), couple.post("/tokens", party_token(party.id, "{name} junior"))]
  limited = json.object().put("parties", [party.id]).put("tables", [first])
  for reply in [
    rename_guest(couple, cousin, "{name} niece"),
    seat(couple, senior, first),
    seat(couple, junior, second),
    keep_apart(couple, senior, junior),
    suggest(couple, limited.put("awaited", true).finish()),
    swap_guests(couple, senior, junior),
    move_guests(couple, ["{senior} {second} {second}"]),
    party.reply([declines(senior)]),
    take_back(couple, party.id),
    party.reply([accepts(senior, dish, ["{name}berries"]), declines(cousin)]),
    record_reply(couple, party.id, [accepts(junior, dish), accepts(aunt, dish)]),
    close_meals(couple),
    caterer.get("/order"),
    reopen_meals(couple),
  ] {
    expect reply.status() < 300
  }

  Customer {
    people: [couple, party.client, caterer],
    refused: [
      (party.client, "/* except /invitation/* /weddings /healthz"),
      (caterer, "/* except /order /weddings /healthz"),
    ],
    leavers: spares.map(
      spare => (
        signed_in(spare.text_at("label"), spare),
        couple.new_request("DELETE", "/tokens/{spare.text_at("id")}", ""),
      )
    ),
  }
}

// This gives GET /meals/names something to show, and closing something to allow.
fn set_up_with_held_dish(name: Str) -> Customer {
  customer = set_up_customer(name)
  couple = customer.people[0]
  _ = add_dish(couple, "Plate for {name}")
  expect close_allowing(couple, ["Plate for {name}"]).status() == 204
  expect reopen_meals(couple).status() == 204
  customer
}

test "each route keeps weddings and roles apart" {
  set_time_limit(5m)
  access_test.run(with_server, set_up_with_held_dish)
}

test "no sequence of requests breaks a rule or gets a 500" (seed: request_search.Seed) {
  set_time_limit(120s)
  request_search.run(with_server, seed, set_up_customer)
}

// ## A busy wedding

test "writes that wait too long for their wedding's turn are refused, and change nothing" {
  with_server(() => {
    kim = start_wedding("kim")
    set_disk_fault(:slow(2s))
    replies = tasks.map_index(16, i => kim.post("/dishes", named("Dish {i}")))
    set_disk_fault(:ok)

    added = replies.count(reply => reply.status() == 201)
    expect 0 < added < 16
    expect replies.count(reply => is_refused(reply, 429, "wedding_busy")) == 16 - added
    expect kim.get("/wedding").int_at("menu.size") == added
  })
}
