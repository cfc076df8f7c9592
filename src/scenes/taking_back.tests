// The couple takes back all of a party's answers.
import json
import tasks
import server/scenarios { Reply, anonymous, power_loss, start }
import ../main { with_server }
import ./helpers/requests {
  Says, accepts, add_table, close_meals, declines, expect_suggested, held_report, invite,
  is_refused, record_reply, reopen_meals, resize_table, seat, start_wedding, take_back, unseat,
}
import ./helpers/set_ups { Desk, set_up_feud, set_up_replies }

with scenarios

// The attendance, dish and allergies of each guest in the list at `path`.
fn answers_at(seen: Reply, path: Str) -> List<Text> {
  List.filled_by(seen.int_at("{path}.size"), i => {
    ["attendance", "dish", "allergies"].map(field => seen.json_at("{path}.{i}.{field}")).join(" ")
  })
}

const no_answer = `"awaited" null []`

test "a reply that's taken back leaves its party awaited and others alone, even after a restart" {
  with_server(() => {
    Desk { couple, smiths, .. } = set_up_replies()
    before = couple.get("/wedding")
    expect take_back(couple, smiths.id).status() == 204
    (plan, invitation) = (couple.get("/wedding"), smiths.client.get("/invitation"))
    expect answers_at(plan, "parties.0.guests") == [no_answer, no_answer]
    expect answers_at(invitation, "guests") == [no_answer, no_answer]
    expect plan.json_at("parties.1") == before.json_at("parties.1")

    power_loss()
    start([])
    expect couple.get("/wedding").body == plan.body
    expect smiths.client.get("/invitation").body == invitation.body
    expect take_back(couple, smiths.id).status() == 204
    expect couple.get("/wedding").body == plan.body
  })
}

test "a reply that's taken back isn't in the next order" {
  with_server(() => {
    Desk { couple, smiths, .. } = set_up_replies()
    expect take_back(couple, smiths.id).status() == 204
    expect close_meals(couple).status() == 204
    expect couple.get("/order").body
      == `{"revision":1,"dishes":[{"dish":"Trout","total":1,"allergies":[["egg"]]},`
        + `{"dish":"Beef","total":0,"allergies":[]}]}`
  })
}

test "a fresh reply inherits nothing from one that was taken back" {
  with_server(() => {
    Desk { couple, smiths, .. } = set_up_replies()
    expect take_back(couple, smiths.id).status() == 204
    expect smiths.reply([accepts(smiths.guests[0])]).status() == 204
    expect answers_at(smiths.client.get("/invitation"), "guests")
      == [`"attending" null []`, no_answer]
    expect is_refused(close_meals(couple), 409, "dish_missing")
  })
}

test "taking back a reply clears a decline and its allergies, and a text that was held" {
  with_server(() => {
    Desk { couple, joneses, di, .. } = set_up_replies()
    card = [
      Says { ..declines(joneses.guests[1]), allergies: ["soy"] },
      accepts(di, allergies: ["same as Ann"], may_remove: ["egg"]),
    ]
    expect record_reply(couple, joneses.id, card).status() == 204
    expect couple.get("/meals/names").body == held_report([], [di], ["same as Ann"])

    expect take_back(couple, joneses.id).status() == 204
    expect answers_at(couple.get("/wedding"), "parties.1.guests") == [no_answer, no_answer]
    expect couple.get("/meals/names").body == held_report([], [], [])
    expect close_meals(couple).status() == 204
  })
}

test "a guest whose reply is taken back keeps their table, or is suggested one only as awaited" {
  with_server(() => {
    Desk { couple, smiths, joneses, ann, bob, di, .. } = set_up_replies()
    (cy, table) = (joneses.guests[1], add_table(couple, 4))
    expect seat(couple, ann, table).status() == 204
    expect take_back(couple, smiths.id).status() == 204
    expect couple.get("/wedding").text_at("parties.0.guests.0.table") == table

    expect_suggested(couple, `{}`, ["{di} - {table}"], [])
    expect_suggested(couple, `{"awaited":true}`, [bob, di, cy].map(id => "{id} - {table}"), [])
  })
}

test "a reply can't be taken back while meals are closed, and an unknown party is reported first" {
  with_server(() => {
    Desk { couple, smiths, .. } = set_up_replies()
    beef = couple.get("/wedding").text_at("menu.1.id")
    silent = invite(couple, "Foxes", ["Al"])
    expect close_meals(couple).status() == 204
    (plan, order) = (couple.get("/wedding").body, couple.get("/order").body)
    expect is_refused(take_back(couple, smiths.id), 409, "meals_closed")
    expect is_refused(take_back(couple, silent.id), 409, "meals_closed")
    expect is_refused(take_back(couple, "x"), 404, "no_such_party")
    expect couple.get("/wedding").body == plan and couple.get("/order").body == order

    expect reopen_meals(couple).status() == 204
    expect take_back(couple, silent.id).status() == 204
    expect take_back(couple, smiths.id).status() == 204
    expect couple.delete("/dishes/{beef}").status() == 204
  })
}

test "only its own couple can take back a party's reply" {
  with_server(() => {
    Desk { couple, cook, smiths, joneses, .. } = set_up_replies()
    before = couple.get("/wedding").body
    expect take_back(anonymous(), smiths.id).status() == 401
    for outsider in [smiths.client, joneses.client, cook] {
      expect is_refused(take_back(outsider, smiths.id), 403, "wrong_role")
    }

    expect is_refused(take_back(start_wedding("max"), smiths.id), 404, "no_such_party")
    expect couple.get("/wedding").body == before
  })
}

test "a decline whose seat is gone can be taken back once that guest's table is cleared" {
  code = each("kept_apart", "table_full")
  with_server(() => {
    Desk { couple, smiths, ann, bob, di, tables, .. } = set_up_feud()
    expect smiths.reply([declines(ann), accepts(bob, allergies: ["nuts"])]).status() == 204
    blocked = if code == "kept_apart" {
      seat(couple, di, tables[0])
    } else {
      resize_table(couple, tables[0], 1)
    }

    expect blocked.status() == 204
    before = couple.get("/wedding").body
    expect is_refused(take_back(couple, smiths.id), 409, code)
    expect is_refused(take_back(smiths.client, smiths.id), 403, "wrong_role")
    expect couple.get("/wedding").body == before

    expect unseat(couple, ann).status() == 204
    expect take_back(couple, smiths.id).status() == 204
    expect answers_at(smiths.client.get("/invitation"), "guests") == [no_answer, no_answer]
  })
}

test "when taking back a decline and a move race for one table, only one gets it" {
  with_server(() => {
    Desk { couple, smiths, ann, bob, di, tables, .. } = set_up_feud()
    expect smiths.reply([declines(ann)]).status() == 204
    (moved, taken) = simulate(
      only: [],
      () => tasks.all(() => seat(couple, di, tables[0]), () => take_back(couple, smiths.id)),
    )
    expect (moved.status(), taken.status()) is (204, 409) | (409, 204)
    expect couple.get("/wedding").json_at("tables.0.guests")
      == json.encode(if moved.status() == 204 { [bob, di] } else { [ann, bob] })
  })
}

test "whatever fails, a reply is taken back whole, and a late retry doesn't erase a fresh one" {
  with_server(() => {
    Desk { couple, smiths, ann, .. } = set_up_replies()
    beef = couple.get("/wedding").text_at("menu.1.id")
    keyed = couple.with_header("idempotency-key", "take back")
    before = smiths.client.get("/invitation").body
    first_try = simulate(() => take_back(keyed, smiths.id))
    seen = smiths.client.get("/invitation")
    if first_try.end is :status(204) or seen.body != before {
      expect answers_at(seen, "guests") == [no_answer, no_answer]
    }

    expect take_back(keyed, smiths.id).status() == 204
    expect smiths.reply([accepts(ann, beef)]).status() == 204
    expect take_back(keyed, smiths.id).status() == 204
    expect answers_at(smiths.client.get("/invitation"), "guests")
      == ["\"attending\" \"{beef}\" []", no_answer]
  })
}
