// Seating guests one at a time, and keeping pairs of them apart.
import json
import tasks
import server/scenarios { power_loss, start }
import ../main { with_server }
import ./helpers/requests {
  accepts, add_table, declines, invite, is_refused, keep_apart, named, record_reply, remove_rule,
  rename_guest, resize_table, seat, start_wedding, swap_guests, unseat,
}
import ./helpers/set_ups { Desk, set_up_feud }

with scenarios

// ## Tables, moves and swaps

test "guests are moved and swapped, and a table is never overfull" {
  with_server(() => {
    kim = start_wedding("kim")
    [ann, bob, cy] =
      invite(kim, "Smiths", ["Ann", "Bob", "Cy"]).guests else panic("three were invited")
    (small, large) = (add_table(kim, 1), add_table(kim, 2))
    for (guest, table) in [(ann, small), (bob, large), (cy, large)] {
      expect seat(kim, guest, table).status() == 204
    }

    expect is_refused(seat(kim, ann, large), 409, "table_full")
    expect is_refused(resize_table(kim, large, 1), 409, "table_full")
    expect swap_guests(kim, ann, bob).status() == 204
    expect kim.get("/wedding").text_at("tables.0.guests.0") == bob

    expect kim.delete("/tables/{small}").status() == 204
    expect kim.get("/wedding").json_at("parties.0.guests.1.table") == "null"
    expect resize_table(kim, large, 3).status() == 204
    expect kim.get("/wedding").text_at("tables.0.name") == "kim table"
    expect kim.patch("/tables/{large}", named("Top")).status() == 204
    expect kim.get("/wedding").text_at("tables.0.name") == "Top"
      and kim.get("/wedding").int_at("tables.0.seats") == 3
    expect seat(kim, bob, large).status() == 204
  })
}

test "a guest who declines frees a seat, and can return only while there's room" {
  with_server(() => {
    kim = start_wedding("kim")
    smiths = invite(kim, "Smiths", ["Ann", "Bob"])
    (ann, bob, table) = (smiths.guests[0], smiths.guests[1], add_table(kim, 1))
    expect seat(kim, ann, table).status() == 204 and smiths.reply([declines(ann)]).status() == 204
    expect is_refused(seat(kim, ann, table), 409, "guest_declined")
    expect seat(kim, bob, table).status() == 204
    expect is_refused(smiths.reply([accepts(ann)]), 409, "ask_the_couple")

    // A reply is judged as a whole, whatever order its answers come in.
    expect smiths.reply([accepts(ann), declines(bob)]).status() == 204
    expect kim.get("/wedding").json_at("tables.0.guests") == json.encode([ann])
    expect not smiths.client.get("/invitation").contains(table)

    expect unseat(kim, bob).status() == 204
    expect smiths.reply([accepts(bob)]).status() == 204
  })
}

test "whatever fails, a swap that's retried happens once, and whole" {
  with_server(() => {
    Desk { couple, ann, di, .. } = set_up_feud()
    keyed = couple.with_header("idempotency-key", "swap")
    first_try = simulate(() => swap_guests(keyed, ann, di))
    if first_try.end is :status(204) {
      expect couple.get("/wedding").text_at("tables.1.guests.0") == ann
    }

    expect swap_guests(keyed, ann, di).status() == 204
    plan = couple.get("/wedding")
    expect plan.json_at("tables.1.guests") == json.encode([ann])
      and plan.text_at("tables.0.guests.1") == di
  })
}

// ## Keeping guests apart

test "a move, a swap or a new rule that would put a pair together is refused" {
  with_server(() => {
    Desk { couple, ann, bob, di, tables, .. } = set_up_feud()
    before = couple.get("/wedding").body
    expect is_refused(seat(couple, di, tables[0]), 409, "kept_apart")
    expect is_refused(swap_guests(couple, bob, di), 409, "kept_apart")
    expect is_refused(keep_apart(couple, ann, bob), 409, "kept_apart")
    expect is_refused(keep_apart(couple, di, ann), 409, "rule_exists")
    expect is_refused(keep_apart(couple, di, di), 422, "same_guest")
    expect couple.get("/wedding").body == before

    // The pair themselves may trade places.
    expect swap_guests(couple, ann, di).status() == 204
  })
}

test "a changed reply that would put a pair together is refused, and only the couple learns why" {
  with_server(() => {
    Desk { couple, smiths, ann, di, tables, .. } = set_up_feud()
    expect smiths.reply([declines(ann)]).status() == 204
    expect seat(couple, di, tables[0]).status() == 204
    expect is_refused(smiths.reply([accepts(ann)]), 409, "ask_the_couple")
    expect is_refused(record_reply(couple, smiths.id, [accepts(ann)]), 409, "kept_apart")

    expect seat(couple, di, tables[1]).status() == 204
    expect smiths.reply([accepts(ann)]).status() == 204
  })
}

test "a rule outlasts a new name, a removal and a power cut, until it's removed itself" {
  with_server(() => {
    Desk { couple, joneses, ann, di, tables, rules, .. } = set_up_feud()
    expect rename_guest(couple, ann, "Annie").status() == 204
    expect is_refused(couple.delete("/guests/{ann}"), 409, "guest_has_rule")
    expect is_refused(couple.delete("/parties/{joneses.id}"), 409, "guest_has_rule")
    expect couple.delete("/tables/{tables[1]}").status() == 204
    power_loss()
    start([])
    expect is_refused(seat(couple, di, tables[0]), 409, "kept_apart")

    expect remove_rule(couple, rules[0]).status() == 204
    expect seat(couple, di, tables[0]).status() == 204
  })
}

test "when a move and a changed reply race for one table, only one gets it" {
  with_server(() => {
    Desk { couple, smiths, ann, di, tables, .. } = set_up_feud()
    expect smiths.reply([declines(ann)]).status() == 204
    (moved, replied) = simulate(
      only: [],
      () => tasks.all(() => seat(couple, di, tables[0]), () => smiths.reply([accepts(ann)])),
    )
    expect (moved.status(), replied.status()) is (204, 409) | (409, 204)
    expect couple.get("/wedding").int_at("tables.0.guests.size") == 2
  })
}
