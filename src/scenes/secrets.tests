// What parties and caterers can't find out. Most of these run the server with and without a secret,
// and compare what the outsiders are sent.
import server/scenarios { anonymous }
import server/two_worlds
import ../main { with_server }
import ./helpers/requests {
  accepts, add_dish, close_allowing, close_meals, declines, is_refused, keep_apart, move_guests,
  record_reply, remove_rule, rename_guest, resize_table, seat, take_back, unseat,
}
import ./helpers/set_ups { Desk, set_up_feud }

with scenarios

test "neither a caterer nor another party can tell that a party has replied" {
  two_worlds.run(with_server, worlds => {
    Desk { couple, cook, trout, smiths, joneses, ann, .. } = set_up_feud()
    _ = worlds.secretly(
      owner: smiths.client,
      outsiders: [cook, joneses.client, anonymous()],
      () => smiths.reply([accepts(ann, trout, ["nuts"])]),
    )

    for (outsider, status) in [(cook, 403), (joneses.client, 403), (anonymous(), 401)] {
      refused = record_reply(outsider, smiths.id, [accepts(ann)])
      expect refused.status() == status
      expect take_back(outsider, smiths.id).status() == status
    }
  })
}

test "neither a party nor a caterer can tell that another guest's name holds an allergy" {
  two_worlds.run(with_server, worlds => {
    Desk { couple, cook, trout, smiths, ann, di, .. } = set_up_feud()
    _ = worlds.secretly(
      owner: couple,
      outsiders: [smiths.client, cook],
      () => rename_guest(couple, di, "Di Brazil"),
    )
    expect smiths.reply([accepts(ann, trout, ["Brazil nuts"])]).status() == 204
    for outsider in [smiths.client, cook] { expect close_allowing(outsider, []).status() == 403 }
  })
}

type SeatingSecret = move | unseat | list_of_moves | new_rule | removed_rule | new_table

test "a party can't tell how its members are seated, or whom they're kept from" {
  secret = each(SeatingSecret.all)
  two_worlds.run(with_server, worlds => {
    Desk { couple, smiths, joneses, ann, bob, di, tables, rules, .. } = set_up_feud()
    _ = worlds.secretly(owner: couple, outsiders: [smiths.client, joneses.client], () => {
      match secret {
        :move => seat(couple, ann, tables[2])
        :unseat => unseat(couple, ann)
        :list_of_moves =>
          move_guests(couple, ["{ann} {tables[0]} -", "{di} {tables[1]} {tables[0]}"])
        :new_rule => keep_apart(couple, bob, di)
        :removed_rule => remove_rule(couple, rules[0])
        :new_table => couple.post("/tables", `{"name":"Porch","seats":1}`)
      }
    })

    // The dish's id is made after the secret, so it would show one that came from a counter.
    beef = add_dish(couple, "Beef")
    expect smiths.reply([accepts(ann, beef), declines(bob)]).status() == 204
    expect is_refused(smiths.reply([accepts(di)]), 422, "not_in_party")

    // The couple would be told whether the party has a rule.
    for party in [smiths, joneses] {
      expect is_refused(party.client.delete("/parties/{party.id}"), 403, "wrong_role")
    }
  })
}

// Di is a party of one. A larger party can learn more, as the next test shows.
test "a guest who must ask the couple can't tell a keep-apart rule from a full table" {
  two_worlds.run(with_server, worlds => {
    Desk { couple, joneses, ann, bob, di, tables, .. } = set_up_feud()
    expect joneses.reply([declines(di)]).status() == 204
    expect resize_table(couple, tables[1], 1).status() == 204
    _ = worlds.secretly_either(
      owner: couple,
      outsiders: [joneses.client],
      () => seat(couple, ann, tables[1]),
      () => seat(couple, bob, tables[1]),
    )
    expect is_refused(joneses.reply([accepts(di)]), 409, "ask_the_couple")
  })
}

test "another member's declining makes room at a full table, but doesn't get around a rule" {
  is_for_rule = each(false, true)
  with_server(() => {
    Desk { couple, smiths, ann, bob, di, tables, .. } = set_up_feud()
    expect smiths.reply([declines(ann)]).status() == 204
    blocked = if is_for_rule {
      seat(couple, di, tables[0])
    } else {
      resize_table(couple, tables[0], 1)
    }

    expect blocked.status() == 204
    expect is_refused(smiths.reply([accepts(ann)]), 409, "ask_the_couple")
    expect smiths.reply([accepts(ann), declines(bob)]).status()
      == if is_for_rule { 409 } else { 204 }
  })
}

test "a caterer can't tell from a closed order whose plate is whose, or what a guest is called" {
  is_about_names = each(false, true)
  two_worlds.run(with_server, worlds => {
    Desk { couple, cook, trout, smiths, ann, bob, .. } = set_up_feud()
    as_told = [accepts(ann, trout, ["nuts"]), accepts(bob, trout, ["kiwi"])]
    traded = [accepts(ann, trout, ["kiwi"]), accepts(bob, trout, ["nuts"])]
    expect smiths.reply(as_told).status() == 204
    _ = worlds.secretly(owner: couple, outsiders: [cook], () => {
      if is_about_names { rename_guest(couple, ann, "Zoe") } else { smiths.reply(traded) }
    })

    expect close_meals(couple).status() == 204
    expect cook.get("/order").int_at("dishes.0.allergies.size") == 2
    expect is_refused(cook.delete("/dishes/{trout}"), 403, "wrong_role")
  })
}
