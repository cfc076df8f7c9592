// The menu, closing meals, and the caterer's order.
import tasks
import server/scenarios
import ../main { with_server }
import ./helpers/requests {
  accepts, add_caterer, add_dish, add_table, close_meals, declines, invite, is_refused, named,
  record_reply, rename_dish, rename_guest, reopen_meals, seat, start_wedding,
}
import ./helpers/set_ups { Desk, set_up_desk }

with scenarios

test "a couple keeps a menu" {
  with_server(() => {
    kim = start_wedding("kim")
    (beef, fish, _) = (add_dish(kim, "Beef"), add_dish(kim, "Fish"), add_dish(kim, "Risotto"))
    expect rename_dish(kim, fish, "Trout").status() == 204
    expect kim.delete("/dishes/{beef}").status() == 204
    expect is_refused(kim.delete("/dishes/{beef}"), 404, "no_such_dish")

    plan = kim.get("/wedding")
    expect plan.int_at("menu.size") == 2
    expect plan.text_at("menu.0.name") == "Trout" and plan.text_at("menu.1.name") == "Risotto"
  })
}

test "a caterer sees nothing until meals are closed, and then only totals and allergies" {
  with_server(() => {
    kim = start_wedding("kim")
    cook = add_caterer(kim)
    (beef, _) = (add_dish(kim, "Beef"), add_dish(kim, "Fish"))
    smiths = invite(kim, "Smiths", ["Ann", "Bob", "Cy", "Di", "Ed"])
    [ann, bob, cy, di, _] = smiths.guests else panic("five were invited")
    answers = [
      accepts(ann, beef, ["nuts", "egg"]),
      accepts(bob, beef, ["kiwi"]),
      accepts(cy),
      accepts(di, beef, ["soy"]),
    ]
    expect smiths.reply(answers).status() == 204 and smiths.reply([declines(di)]).status() == 204
    expect is_refused(close_meals(kim), 409, "dish_missing")
    expect is_refused(cook.get("/order"), 403, "meals_open")

    expect smiths.reply([accepts(cy, beef)]).status() == 204
    expect close_meals(kim).status() == 204
    expect cook.get("/order").body
      == `{"revision":1,"dishes":[`
        + `{"dish":"Beef","total":3,"allergies":[["kiwi"],["nuts","egg"]]},`
        + `{"dish":"Fish","total":0,"allergies":[]}]}`
    expect cook.get("/wedding").status() == 403 and cook.get("/invitation").status() == 403
    expect smiths.client.get("/order").status() == 403
  })
}

test "two dishes that have one name are two lines of the order" {
  with_server(() => {
    Desk { couple, cook, trout, smiths, ann, bob, .. } = set_up_desk()
    answers = [accepts(ann, trout, ["nuts"]), accepts(bob, add_dish(couple, "Trout"), ["egg"])]
    expect smiths.reply(answers).status() == 204
    expect close_meals(couple).status() == 204
    expect cook.get("/order").body
      == `{"revision":1,"dishes":[{"dish":"Trout","total":1,"allergies":[["nuts"]]},`
        + `{"dish":"Trout","total":1,"allergies":[["egg"]]}]}`
  })
}

test "an order changes only by reopening meals, and then has a new revision" {
  with_server(() => {
    kim = start_wedding("kim")
    cook = add_caterer(kim)
    (beef, smiths) = (add_dish(kim, "Beef"), invite(kim, "Smiths", ["Ann", "Bob"]))
    (ann, bob) = (smiths.guests[0], smiths.guests[1])
    expect smiths.reply([accepts(ann, beef)]).status() == 204
    expect close_meals(kim).status() == 204
    order = cook.get("/order").body

    for refused in [
      smiths.reply([accepts(bob, beef)]),
      record_reply(kim, smiths.id, [declines(ann)]),
      kim.post("/dishes", named("Fish")),
      rename_dish(kim, beef, "Lamb"),
      kim.delete("/dishes/{beef}"),
      kim.delete("/guests/{ann}"),
      kim.delete("/parties/{smiths.id}"),
    ] {
      expect is_refused(refused, 409, "meals_closed")
    }

    for allowed in [
      seat(kim, ann, add_table(kim, 8)),
      rename_guest(kim, ann, "Annie"),
      kim.delete("/guests/{bob}"),
      close_meals(kim),
    ] {
      expect allowed.status() == 204
    }

    expect cook.get("/order").body == order
    expect reopen_meals(kim).status() == 204
    expect cook.get("/order").status() == 403
    expect smiths.reply([accepts(ann, allergies: ["nuts"])]).status() == 204
    expect close_meals(kim).status() == 204
    expect cook.get("/order").body
      == `{"revision":2,"dishes":[{"dish":"Beef","total":1,"allergies":[["nuts"]]}]}`
  })
}

test "a reply that races the closing is either in the order or refused" {
  with_server(() => {
    kim = start_wedding("kim")
    beef = add_dish(kim, "Beef")
    parties = List.filled_by(3, i => invite(kim, "party{i}", ["Guest"]))
    (replies, closing) = simulate(
      only: [],
      () => tasks.all(
        () => tasks.map_index(3, i => parties[i].reply([accepts(parties[i].guests[0], beef)])),
        () => close_meals(kim),
      ),
    )

    expect closing.status() == 204
    expect replies.all(reply => reply.status() == 204 or is_refused(reply, 409, "meals_closed"))
    expect kim.get("/order").int_at("dishes.0.total")
      == replies.count(reply => reply.status() == 204)
  })
}
