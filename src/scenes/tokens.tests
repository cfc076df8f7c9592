// Starting and removing a wedding, and the tokens that open it.
import tasks
import server/scenarios { anonymous, count_writes_containing, stored_rows, wait }
import ../main { with_server }
import ./helpers/requests { is_refused, issue, named, signed_in, start_wedding }
import ./helpers/set_ups { Desk, set_up_desk }

with scenarios

test "a wedding needs a name, and is saved" {
  with_server(() => {
    expect anonymous().post("/weddings", `{"name":" "}`).status() == 400
    expect anonymous().post("/weddings", `{"name":"Kim and Lee"}`).status() == 201
    expect stored_rows("weddings").size == 1
  })
}

test "one address may start ten weddings an hour" {
  with_server(() => {
    for _ in 0..10 {
      expect anonymous().post("/weddings", `{"name":"K"}`).status() == 201
    }

    expect anonymous().post("/weddings", `{"name":"K"}`).status() == 429
    wait(2h)
    expect anonymous().post("/weddings", `{"name":"K"}`).status() == 201
  })
}

test "a token opens its own wedding, in its own role, until it's revoked" {
  with_server(() => {
    (kim, max) = (start_wedding("kim"), start_wedding("max"))
    expect kim.get("/wedding").text_at("name") == "kim"
      and max.get("/wedding").text_at("name") == "max"
    expect anonymous().get("/wedding").status() == 401

    issued = issue(kim, "caterer")
    (cook, path) = (signed_in("cook", issued), "/tokens/{issued.text_at("id")}")
    expect count_writes_containing(issued.text_at("token")) == 0
    expect kim.get("/tokens").int_at("tokens.size") == 2
    expect is_refused(cook.get("/wedding"), 403, "wrong_role")
    expect is_refused(issue(cook, "couple"), 403, "wrong_role")
    expect max.delete(path).status() == 404
    expect kim.delete(path).status() == 204
    expect cook.get("/wedding").status() == 401
  })
}

test "a couple can't lock themselves out, even by revoking each other's tokens at once" {
  with_server(() => {
    first = anonymous().post("/weddings", named("kim"))
    second = issue(signed_in("kim", first), "couple")
    partners = [signed_in("kim", first), signed_in("lee", second)]
    ids = [first.text_at("token_id"), second.text_at("id")]
    expect is_refused(partners[0].delete("/tokens/{ids[0]}"), 409, "token_in_use")

    statuses = simulate(
      only: [],
      () => tasks.map_index(2, i => partners[i].delete("/tokens/{ids[1 - i]}").status()),
    )
    expect statuses.has(204) and statuses.has(401)
  })
}

test "a token is shown once even if its request is repeated, and outlasts the one that issued it" {
  with_server(() => {
    Desk { couple, .. } = set_up_desk()
    issued = couple.post("/tokens", `{"role":"couple","label":"Planner"}`)
    planner = signed_in("planner", issued)
    (keyed, body) =
      (planner.with_header("idempotency-key", "spare"), `{"role":"couple","label":"Spare"}`)
    (spare, again) = (keyed.post("/tokens", body), keyed.post("/tokens", body))
    expect spare.status() == 201
    expect again.status() == 409 and not again.contains(spare.text_at("token"))
    expect couple.get("/tokens").body.count(`"label":"Spare"`) == 1

    expect couple.delete("/tokens/{issued.text_at("id")}").status() == 204
    expect planner.get("/wedding").status() == 401
    expect signed_in("spare", spare).get("/wedding").status() == 200
  })
}

test "removing a wedding removes its tokens, and leaves other weddings" {
  with_server(() => {
    (kim, max) = (start_wedding("kim"), start_wedding("max"))
    _ = issue(kim, "caterer")
    expect kim.delete("/wedding").status() == 204
    expect kim.get("/wedding").status() == 401 and max.get("/wedding").status() == 200
    expect stored_rows("weddings").size == 1 and stored_rows("tokens").size == 1
  })
}
