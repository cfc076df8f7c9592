// The texts that are held for having a guest's name, which meals don't close on until they're
// allowed.
import tasks
import server/scenarios
import ../main { with_server }
import ../wedding { Allergy }
import ./helpers/requests {
  accepts, add_caterer, add_dish, close_allowing, close_meals, declines, held_report, invite,
  is_refused, record_reply, rename_dish, rename_guest, reopen_meals, start_wedding,
}
import ./helpers/set_ups { Desk, set_up_desk }

with scenarios

// ## What is held

type Slip = renamed_later | other_party | dish_name

test "a caterer isn't shown a name that was given later, is another party's or is in a dish" {
  slip = each(Slip.all)
  with_server(() => {
    kim = start_wedding("kim")
    cook = add_caterer(kim)
    (smiths, _) = (invite(kim, "Smiths", ["Plus one"]), invite(kim, "Joneses", ["Di Jones"]))
    guest = smiths.guests[0]
    (dish_name, allergy) = match slip {
      :renamed_later => ("Beef", "Tom can't eat nuts")
      :other_party => ("Beef", "nuts, like Di Jones")
      :dish_name => ("Vegan plate for Di Jones", "nuts")
    }

    dish = add_dish(kim, dish_name)
    expect smiths.reply([accepts(guest, dish, [allergy])]).status() == 204
    expect rename_guest(kim, guest, "Tom Brown").status() == 204
    expect is_refused(close_meals(kim), 409, "name_in_order")
    expect is_refused(cook.get("/order"), 403, "meals_open")

    found = kim.get("/meals/names")
    expect found.text_at(if slip is :dish_name { "dishes.0" } else { "guests.0" })
      == if slip is :dish_name { dish } else { guest }
    expect found.int_at("dishes.size") + found.int_at("guests.size") == 1
    expect start_wedding("max").get("/meals/names").body == held_report([], [], [])
    expect is_refused(cook.get("/meals/names"), 403, "wrong_role")

    reworded = [accepts(guest, dish, ["nuts"], may_remove: [allergy])]
    expect record_reply(kim, smiths.id, reworded).status() == 204
    expect rename_dish(kim, dish, "Vegan plate").status() == 204
    expect close_meals(kim).status() == 204
    expect not cook.get("/order").contains("Tom") and not cook.get("/order").contains("Di Jones")
  })
}

test "a first name alone is held, as a whole allergy, from another party or in a dish" {
  with_server(() => {
    kim = start_wedding("kim")
    cook = add_caterer(kim)
    (trout, vegan) = (add_dish(kim, "Trout"), add_dish(kim, "Vegan plate for Di"))
    smiths = invite(kim, "Smiths", ["Ann Smith", "Bob Smith"])
    _ = invite(kim, "Joneses", ["Di Jones"])
    (ann, bob) = (smiths.guests[0], smiths.guests[1])
    answers = [accepts(ann, trout, ["Ann", "nuts"]), accepts(bob, trout, ["gluten, same as Di"])]
    expect smiths.reply(answers).status() == 204
    expect is_refused(close_meals(kim), 409, "name_in_order")
    expect kim.get("/meals/names").body
      == held_report([vegan], [ann, bob], ["Ann", "Vegan plate for Di", "gluten, same as Di"])
    expect is_refused(close_allowing(kim, ["Ann"]), 409, "name_in_order")
    expect is_refused(cook.get("/order"), 403, "meals_open")

    reworded = [
      accepts(ann, allergies: ["nuts"], may_remove: ["Ann"]),
      accepts(bob, allergies: ["gluten"], may_remove: ["gluten, same as Di"]),
    ]
    expect record_reply(kim, smiths.id, reworded).status() == 204
    expect rename_dish(kim, vegan, "Vegan plate").status() == 204
    expect kim.get("/meals/names").body == held_report([], [], [])
    expect close_meals(kim).status() == 204
  })
}

test "a held text is listed once, and only while someone who has it is coming" {
  with_server(() => {
    kim = start_wedding("kim")
    trout = add_dish(kim, "Trout")
    (roys, foxes) = (invite(kim, "Roys", ["Ginger Roy"]), invite(kim, "Foxes", ["Al Fox"]))
    for party in [roys, foxes] {
      expect party.reply([accepts(party.guests[0], trout, ["ginger"])]).status() == 204
    }

    expect kim.get("/meals/names").body == held_report([], roys.guests + foxes.guests, ["ginger"])
    for party in [roys, foxes] {
      expect party.reply([declines(party.guests[0])]).status() == 204
    }

    expect kim.get("/meals/names").body == held_report([], [], [])
  })
}

test "an initial or a common word isn't held, but a name that's given later is" {
  with_server(() => {
    kim = start_wedding("kim")
    (trout, smiths) = (add_dish(kim, "Trout"), invite(kim, "Smiths", ["Ann D. Smith", "Plus one"]))
    (ann, tom) = (smiths.guests[0], smiths.guests[1])
    answers = [
      accepts(ann, trout, ["vitamin D"]),
      accepts(tom, trout, ["carries one EpiPen", "Tom can't eat nuts"]),
    ]
    expect smiths.reply(answers).status() == 204
    expect kim.get("/meals/names").body == held_report([], [], [])
    expect rename_guest(kim, tom, "Tom").status() == 204
    expect kim.get("/meals/names").body == held_report([], [tom], ["Tom can't eat nuts"])
  })
}

test "a name that's given after closing is held, but only stops the next closing" {
  with_server(() => {
    Desk { couple, cook, trout, smiths, ann, bob, .. } = set_up_desk()
    expect smiths.reply([accepts(ann, trout, ["Tom: nuts"])]).status() == 204
    expect close_meals(couple).status() == 204
    order = `{"revision":1,"dishes":[{"dish":"Trout","total":1,"allergies":[["Tom: nuts"]]}]}`
    expect cook.get("/order").body == order

    expect rename_guest(couple, bob, "Tom Smith").status() == 204
    expect couple.get("/meals/names").body == held_report([], [ann], ["Tom: nuts"])
    expect close_meals(couple).status() == 204
    expect cook.get("/order").body == order

    expect reopen_meals(couple).status() == 204
    expect is_refused(close_meals(couple), 409, "name_in_order")
  })
}

// ## Ways of writing a name

// Returns whether the allergy is held in a wedding whose one guest has it.
fn is_held(name: Str, allergy: Str) -> Bool {
  kim = start_wedding("kim")
  party = invite(kim, "Party", [name])
  expect party.reply([accepts(party.guests[0], add_dish(kim, "Trout"), [allergy])]).status() == 204
  expect kim.get("/wedding").text_at("parties.0.guests.0.name") == name

  (report, closing) = (kim.get("/meals/names"), close_meals(kim))
  if closing.status() == 204 {
    expect report.body == held_report([], [], [])
    return false
  }

  expect is_refused(closing, 409, "name_in_order")
  expect report.body == held_report([], party.guests, [allergy])
  true
}

test "a name is held whatever invisible characters are in it or beside it" {
  (name, allergy, expected) = each(
    ("Ann Smith", "\u{26a0}\u{fe0f}Ann: nuts", true),
    ("Ann Smith", "@\u{2068}Ann Smith\u{2069} nuts", true),
    ("Ann Smith", "\u{200e}Ann: nuts", true),
    ("Ann Smith", "Ann\u{200b}: nuts", true),
    ("Ann Smith", "Smi\u{ad}th: nuts", true),
    ("\u{202a}Ann Smith\u{202c}", "Ann: nuts", true),
    ("\u{feff}Ann Smith", "Ann: nuts", true),
    ("Ann D\u{200e} \u{2764}\u{fe0f}", "vitamin D", false),
    ("Ann D\u{200e} \u{2764}\u{fe0f}", "\u{26a0}\u{fe0f} nuts", false),
  )

  with_server(() => { expect is_held(name, allergy) == expected })
}

test "a text with an invisible character is listed, allowed and ordered as written" {
  with_server(() => {
    Desk { couple, smiths, ann, trout, .. } = set_up_desk()
    (dish, allergy) = ("Pie for \u{200e}Ann", "\u{200e}Ann: nuts")
    pie = add_dish(couple, dish)
    expect couple.get("/meals/names").body == held_report([pie], [], [dish])
    expect is_refused(close_meals(couple), 409, "name_in_order")
    expect couple.delete("/dishes/{pie}").status() == 204

    expect smiths.reply([accepts(ann, trout, [allergy])]).status() == 204
    expect is_refused(close_allowing(couple, ["Ann: nuts"]), 409, "name_in_order")
    expect close_allowing(couple, [allergy]).status() == 204
    expect couple.get("/order").text_at("dishes.0.allergies.0.0") == allergy
  })
}

test "a Turkish name is held in another case, and other accents still count" {
  (name, allergy, expected) = each(
    ("Aylin Yılmaz", "AYLİN YILMAZ: nuts", true),
    ("Ayşe YILMAZ", "Yılmaz: nuts", true),
    ("Iris", "IRIS: nuts", true),
    ("İpek", "ipek: nuts", true),
    ("İpek", "IPEK: nuts", true),
    ("İpek", "i\u{307}pek: nuts", true),
    ("Zoë", "Zoe: nuts", false),
    ("Inés", "Ines: nuts", false),
  )

  with_server(() => { expect is_held(name, allergy) == expected })
}

test "a single Han, kana or Hangul character is a name, and other single letters are initials" {
  (name, allergy, expected) = each(
    ("林 翼", "林 翼 nuts", true),
    ("李 明", "李 明: nuts", true),
    ("李 明", "明: nuts", true),
    ("김 민", "민: 땅콩", true),
    ("李 明", "李子", false),
    ("Ann D. Smith", "vitamin D", false),
    ("Анна В. Ли", "витамин В", false),
  )

  with_server(() => { expect is_held(name, allergy) == expected })
}

// ## Allowing a held text

test "a held allergy reaches the caterer if it's allowed exactly, and for that closing only" {
  with_server(() => {
    kim = start_wedding("kim")
    (cook, trout) = (add_caterer(kim), add_dish(kim, "Trout"))
    whites = invite(kim, "Whites", ["Ann White"])
    expect whites.reply([accepts(whites.guests[0], trout, ["egg white"])]).status() == 204
    refused = close_meals(kim)
    expect is_refused(refused, 409, "name_in_order") and refused.contains("Reword or allow")
    expect kim.get("/meals/names").body == held_report([], whites.guests, ["egg white"])
    expect close_allowing(kim, ["egg white"]).status() == 204
    expect cook.get("/order").body
      == `{"revision":1,"dishes":[{"dish":"Trout","total":1,"allergies":[["egg white"]]}]}`

    expect reopen_meals(kim).status() == 204
    for body in ["", `{}`, `{"allow":[]}`, `{"allow":["Egg white"]}`, `{"allow":["egg white "]}`] {
      expect is_refused(kim.post("/meals/close", body), 409, "name_in_order")
    }

    expect close_allowing(kim, ["soy", "egg white"]).status() == 204
    expect cook.get("/order").int_at("revision") == 2
    expect close_meals(kim).status() == 204
    expect cook.get("/order").int_at("revision") == 2
  })
}

test "allowing a text takes the couple, a well-formed body and a dish for everyone" {
  with_server(() => {
    kim = start_wedding("kim")
    (cook, trout) = (add_caterer(kim), add_dish(kim, "Trout"))
    whites = invite(kim, "Whites", ["Ann White"])
    expect whites.reply([accepts(whites.guests[0], allergies: ["egg white"])]).status() == 204
    expect is_refused(close_meals(kim), 409, "dish_missing")
    expect is_refused(close_allowing(kim, ["egg white"]), 409, "dish_missing")
    for body in [`{"allow":"egg white"}`, `{"allow":[1]}`, `{"alow":[]}`, `["egg white"]`, `{`] {
      expect kim.post("/meals/close", body).status() == 400
    }

    for outsider in [whites.client, cook] {
      expect is_refused(close_allowing(outsider, ["egg white"]), 403, "wrong_role")
      expect is_refused(outsider.get("/meals/names"), 403, "wrong_role")
    }

    // Other entries are ignored, even repeats and those that couldn't be a dish or an allergy.
    expect whites.reply([accepts(whites.guests[0], trout)]).status() == 204
    expect close_allowing(kim, ["", "x".repeat(201), "egg white", "egg white"]).status() == 204
  })
}

test "a dish that shares a guest's name can be allowed, and is held even if neither is wanted" {
  with_server(() => {
    kim = start_wedding("kim")
    _ = (add_dish(kim, "Trout"), add_dish(kim, "Rosemary lamb"))
    lambs = invite(kim, "Lambs", ["Rosemary Lamb"])
    expect lambs.reply([declines(lambs.guests[0])]).status() == 204
    expect is_refused(close_meals(kim), 409, "name_in_order")
    expect close_allowing(kim, ["Rosemary lamb"]).status() == 204
    expect kim.get("/order").json_at("dishes.1")
      == `{"dish":"Rosemary lamb","total":0,"allergies":[]}`
  })
}

test "whatever a guest is called, the couple can allow it as a dish and an allergy" (
  text: Allergy,
) {
  with_server(() => {
    kim = start_wedding("kim")
    (cook, party) = (add_caterer(kim), invite(kim, "Party", [text]))
    expect party.reply([accepts(party.guests[0], add_dish(kim, text), [text])]).status() == 204
    expect close_allowing(kim, [text]).status() == 204

    order = cook.get("/order")
    expect order.text_at("dishes.0.dish") == text
      and order.text_at("dishes.0.allergies.0.0") == text
  })
}

test "a name that races the closing isn't let through by another text's being allowed" {
  with_server(() => {
    kim = start_wedding("kim")
    (trout, whites) = (add_dish(kim, "Trout"), invite(kim, "Whites", ["Ann White", "Bob White"]))
    (ann, bob) = (whites.guests[0], whites.guests[1])
    expect whites.reply([accepts(ann, trout, ["egg white"])]).status() == 204
    (replied, closing) = simulate(
      only: [],
      () => tasks.all(
        () => whites.reply([accepts(bob, trout, ["same as Ann"])]),
        () => close_allowing(kim, ["egg white"]),
      ),
    )

    expect (replied.status() == 204 and is_refused(closing, 409, "name_in_order"))
      or (closing.status() == 204 and is_refused(replied, 409, "meals_closed"))
    expect not kim.get("/order").contains("Ann")
  })
}
