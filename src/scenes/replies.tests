// Replies, whether a party sends its own or the couple records one.
import json
import tasks
import server/scenarios { Reply, TestClient }
import ../main { with_server }
import ./helpers/requests {
  Party, Says, accepts, add_dish, close_meals, declines, invite, is_refused, record_reply,
  reopen_meals, reply_body, resize_table, seat, start_wedding, take_back,
}
import ./helpers/set_ups { Desk, set_up_desk, set_up_feud }

with scenarios

// The party sends its own reply, and the couple a recorded one.
type Route = own | recorded

fn post_reply(route: Route, couple: TestClient, party: Party, body: Str) -> Reply {
  match route {
    :own => party.client.post("/invitation/reply", body)
    :recorded => couple.post("/parties/{party.id}/reply", body)
  }
}

fn expect_allergies(couple: TestClient, anns: List<Text>, bobs: List<Text> = []) {
  plan = couple.get("/wedding")
  expect plan.json_at("parties.0.guests.0.allergies") == json.encode(anns)
  expect plan.json_at("parties.0.guests.1.allergies") == json.encode(bobs)
}

// ## A party's own reply

test "a party replies for its members, and a later reply keeps what it leaves out" {
  with_server(() => {
    kim = start_wedding("kim")
    (beef, fish) = (add_dish(kim, "Beef"), add_dish(kim, "Fish"))
    smiths = invite(kim, "Smiths", ["Ann", "Bob"])
    ann = smiths.guests[0]
    expect smiths.reply([accepts(ann, beef, ["nuts"])]).status() == 204
    expect is_refused(kim.delete("/dishes/{beef}"), 409, "dish_is_chosen")
    expect smiths.reply([declines(ann)]).status() == 204
    expect kim.delete("/dishes/{beef}").status() == 204
    expect is_refused(smiths.reply([accepts(ann, beef)]), 422, "not_on_menu")
    expect record_reply(kim, smiths.id, [accepts(ann, fish)]).status() == 204
    expect smiths.reply([accepts(ann)]).status() == 204

    seen = smiths.client.get("/invitation")
    expect seen.text_at("guests.0.attendance") == "attending"
      and seen.text_at("guests.0.dish") == fish
    expect seen.json_at("guests.0.allergies") == `["nuts"]`
    expect seen.text_at("guests.1.attendance") == "awaited"
    expect kim.get("/wedding").text_at("parties.0.guests.0.dish") == fish
  })
}

test "a party can't accept for more than its named places, or see or answer for another's" {
  with_server(() => {
    kim = start_wedding("kim")
    (smiths, joneses) = (invite(kim, "Smiths", ["Ann"]), invite(kim, "Joneses", ["Dinah"]))
    (ann, dinah) = (smiths.guests[0], joneses.guests[0])
    expect is_refused(smiths.reply([accepts(ann), accepts("plus one")]), 422, "not_in_party")
    expect is_refused(smiths.reply([accepts(ann), accepts(dinah)]), 422, "not_in_party")
    expect is_refused(smiths.reply([accepts(ann), accepts(ann)]), 400, "listed_twice")
    expect is_refused(record_reply(smiths.client, joneses.id, [accepts(dinah)]), 403, "wrong_role")
    expect not kim.get("/wedding").contains("attending")
    expect not smiths.client.get("/invitation").contains("Dinah")
  })
}

test "an allergy may name anyone, and doesn't reveal who else is invited" {
  with_server(() => {
    kim = start_wedding("kim")
    (smiths, _) = (invite(kim, "Smiths", ["Ann", "Bob"]), invite(kim, "Joneses", ["Brazil"]))
    ann = smiths.guests[0]
    expect smiths.reply([accepts(ann, allergies: ["egg", "nuts, like Bob"])]).status() == 204
    expect smiths.reply([accepts(ann, allergies: ["Brazil nuts"])]).status() == 204
  })
}

test "a reply is accepted whatever its party's places are called" {
  with_server(() => {
    lees = invite(start_wedding("kim"), "Lees", ["Ann Lee", "Sam, Ann and Jo's son"])
    expect lees.reply([accepts(lees.guests[0], allergies: ["nuts and eggs"])]).status() == 204
  })
}

// ## A reply by either route

test "an allergy that shares a word with the guest's name is stored as written" {
  (name, allergy) = each(
    ("Ann White", "egg white"),
    ("Tom Brown", "brown shrimp"),
    ("May Lee", "anything that may contain nuts"),
  )

  route = each(Route.all)
  with_server(() => {
    kim = start_wedding("kim")
    party = invite(kim, "Party", [name])
    answers = [accepts(party.guests[0], add_dish(kim, "Trout"), [allergy])]
    expect post_reply(route, kim, party, reply_body(answers)).status() == 204
    expect party.client.get("/invitation").json_at("guests.0.allergies") == json.encode([allergy])
  })
}

test "a guest who's listed twice is reported before a wrong role or an unknown party" {
  with_server(() => {
    Desk { couple, cook, trout, smiths, ann, .. } = set_up_desk()
    before = couple.get("/wedding").body
    for (times, status, code) in [(2, 400, "listed_twice"), (1, 403, "wrong_role")] {
      answers = List.filled(times, accepts(ann, trout))
      expect is_refused(cook.post("/invitation/reply", reply_body(answers)), status, code)
      expect is_refused(record_reply(cook, smiths.id, answers), status, code)
    }

    twice = List.filled(2, accepts(ann, trout))
    expect is_refused(record_reply(couple, "x", twice), 400, "listed_twice")
    expect couple.get("/wedding").body == before
  })
}

test "a null dish or list changes nothing, and a decline's dish has to be on the menu" {
  route = each(Route.all)
  with_server(() => {
    Desk { couple, trout, smiths, ann, .. } = set_up_desk()
    expect smiths.reply([accepts(ann, trout, ["nuts"])]).status() == 204
    before = couple.get("/wedding").body
    accepting = reply_body([accepts(ann)])

    nulls = accepting.replace("true", `true,"dish":null,"allergies":null`)
    expect post_reply(route, couple, smiths, nulls).status() == 204
    expect couple.get("/wedding").body == before

    declining = reply_body([Says { ..declines(ann), dish: "x" }])
    expect is_refused(post_reply(route, couple, smiths, declining), 422, "not_on_menu")
    expect couple.get("/wedding").body == before

    null_list = accepting.replace("true", `true,"may_remove":null`)
    expect post_reply(route, couple, smiths, null_list).status()
      == if route is :recorded { 204 } else { 400 }
    expect couple.get("/wedding").body == before
  })
}

test "a guest has at most 20 allergies, each of at most 100 bytes and not blank" {
  route = each(Route.all)
  with_server(() => {
    Desk { couple, trout, smiths, ann, .. } = set_up_desk()
    longest = "é".repeat(50)
    most = List.filled(20, longest)
    expect post_reply(route, couple, smiths, reply_body([accepts(ann, trout, most)])).status()
      == 204

    wrong_lists: List<List<Text>> = [most + ["nuts"], ["{longest}x"], [" "]]
    for wrong in wrong_lists {
      refused = post_reply(route, couple, smiths, reply_body([accepts(ann, trout, wrong)]))
      expect refused.status() == 400
      expect_allergies(couple, most)
    }
  })
}

// ## A reply that the couple records

test "rewording an allergy doesn't erase one that was just reported" {
  with_server(() => {
    Desk { couple, smiths, ann, trout, .. } = set_up_desk()
    expect smiths.reply([accepts(ann, trout, ["Ann: nuts"])]).status() == 204
    expect smiths.reply([accepts(ann, trout, ["Ann: nuts", "sesame"])]).status() == 204
    stale_lists: List<List<Text>?> = [
      none,
      ["Ann: nuts"],
      ["Ann: nuts", "Sesame"],
      ["Ann: nuts", "sesame\u{200e}"],
    ]
    for may_remove in stale_lists {
      refused = record_reply(couple, smiths.id, [accepts(ann, trout, ["nuts"], may_remove)])
      expect is_refused(refused, 409, "allergy_would_be_lost")
      expect refused.contains("Read the allergies again")
      expect_allergies(couple, ["Ann: nuts", "sesame"])
    }

    reworded = accepts(ann, trout, ["nuts", "sesame"], may_remove: ["Ann: nuts"])
    for _ in 0..2 {
      expect record_reply(couple, smiths.id, [reworded]).status() == 204
    }

    expect close_meals(couple).status() == 204
    expect couple.get("/order").json_at("dishes.0.allergies") == `[["nuts","sesame"]]`
  })
}

test "may_remove removes nothing itself, and order, repeats and other entries don't matter" {
  with_server(() => {
    Desk { couple, smiths, ann, trout, .. } = set_up_desk()
    expect smiths.reply([accepts(ann, trout, ["nuts", "egg", "nuts"])]).status() == 204
    expect record_reply(couple, smiths.id, [accepts(ann, trout, ["egg", "soy", "nuts"])]).status()
      == 204
    expect record_reply(couple, smiths.id, [Says { ..declines(ann), may_remove: ["soy"] }]).status()
      == 204
    odd: List<Text> = ["", "x".repeat(101)] + List.filled(21, "egg")
    expect record_reply(couple, smiths.id, [accepts(ann, trout, may_remove: odd)]).status() == 204
    expect_allergies(couple, ["egg", "soy", "nuts"])

    cleared = accepts(ann, trout, [], may_remove: ["nuts", "fish", "soy", "egg"])
    expect record_reply(couple, smiths.id, [cleared]).status() == 204
    expect_allergies(couple, [])
  })
}

test "may_remove is for one guest, and neither a party's own reply nor taking one back needs it" {
  with_server(() => {
    Desk { couple, smiths, ann, bob, trout, .. } = set_up_desk()
    expect smiths.reply([accepts(ann, trout, ["nuts"]), accepts(bob, trout, ["egg"])]).status()
      == 204
    cleared = [accepts(ann, trout, [], may_remove: ["nuts", "egg"]), accepts(bob, trout, [])]
    expect is_refused(record_reply(couple, smiths.id, cleared), 409, "allergy_would_be_lost")
    expect close_meals(couple).status() == 204
    expect is_refused(record_reply(couple, smiths.id, cleared), 409, "meals_closed")
    expect_allergies(couple, ["nuts"], ["egg"])

    expect reopen_meals(couple).status() == 204
    expect smiths.reply([accepts(bob, trout, [])]).status() == 204
    expect_allergies(couple, ["nuts"], [])
    expect take_back(couple, smiths.id).status() == 204
    expect_allergies(couple, [], [])
  })
}

test "may_remove is a list of texts or null, and only the couple's reply has it" {
  with_server(() => {
    Desk { couple, smiths, ann, trout, .. } = set_up_desk()
    expect smiths.reply([accepts(ann, trout, ["nuts"])]).status() == 204
    body = reply_body([accepts(ann, trout, [], ["nuts"])])
    with_null = post_reply(:recorded, couple, smiths, body.replace(`["nuts"]`, "null"))
    expect is_refused(with_null, 409, "allergy_would_be_lost")
    for wrong in [`"nuts"`, `[1]`, `[null]`] {
      expect post_reply(:recorded, couple, smiths, body.replace(`["nuts"]`, wrong)).status() == 400
    }

    expect post_reply(:own, couple, smiths, body).status() == 400
  })
}

test "every other refusal of a reply comes before a lost allergy" {
  with_server(() => {
    Desk { couple, smiths, ann, bob, di, tables, .. } = set_up_feud()
    expect smiths.reply([declines(ann), accepts(bob, allergies: ["nuts"])]).status() == 204
    losing = accepts(bob, allergies: [])
    expect is_refused(record_reply(smiths.client, smiths.id, [losing]), 403, "wrong_role")
    expect is_refused(record_reply(couple, "x", [losing]), 404, "no_such_party")

    expect seat(couple, di, tables[0]).status() == 204
    for (other, status, code) in [
      (accepts(bob), 400, "listed_twice"),
      (accepts(di), 422, "not_in_party"),
      (accepts(ann, "x"), 422, "not_on_menu"),
      (accepts(ann), 409, "kept_apart"),
    ] {
      expect is_refused(record_reply(couple, smiths.id, [losing, other]), status, code)
    }

    expect seat(couple, di, tables[1]).status() == 204
    expect resize_table(couple, tables[0], 1).status() == 204
    expect is_refused(record_reply(couple, smiths.id, [losing, accepts(ann)]), 409, "table_full")
  })
}

test "an allergy that races a rewording is kept, whichever comes first" {
  with_server(() => {
    Desk { couple, smiths, ann, trout, .. } = set_up_desk()
    expect smiths.reply([accepts(ann, trout, ["Ann: nuts"])]).status() == 204
    rewording = [accepts(ann, trout, ["nuts"], may_remove: ["Ann: nuts"])]
    (reported, reworded) = simulate(
      only: [],
      () => tasks.all(
        () => smiths.reply([accepts(ann, trout, ["Ann: nuts", "sesame"])]),
        () => record_reply(couple, smiths.id, rewording),
      ),
    )

    expect reported.status() == 204
    expect reworded.status() == 204 or is_refused(reworded, 409, "allergy_would_be_lost")
    expect_allergies(couple, ["Ann: nuts", "sesame"])
  })
}
