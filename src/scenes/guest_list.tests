// The parties that are invited, and their named places.
import server/scenarios
import ../main { with_server }
import ./helpers/requests {
  add_guest, invite, is_refused, issue, named, party_token, rename_guest, signed_in, start_wedding,
}

with scenarios

test "a couple keeps a guest list" {
  with_server(() => {
    kim = start_wedding("kim")
    expect kim.post("/parties", `{"name":"Nobody","guests":[]}`).status() == 400
    smiths = invite(kim, "Smiths", ["Ann", "Bob"])
    expect add_guest(kim, smiths.id, "Cy").status() == 201
    expect is_refused(add_guest(kim, "x", "Di"), 404, "no_such_party")
    expect kim.delete("/guests/{smiths.guests[0]}").status() == 204
    expect rename_guest(kim, smiths.guests[1], "Robert").status() == 204
    expect kim.patch("/parties/{smiths.id}", named("Smythes")).status() == 204
    expect kim.patch("/wedding", named("Kim and Lee")).status() == 204

    plan = kim.get("/wedding")
    expect plan.text_at("name") == "Kim and Lee" and plan.text_at("parties.0.name") == "Smythes"
    expect plan.int_at("parties.0.guests.size") == 2
    expect plan.text_at("parties.0.guests.0.name") == "Robert"
    expect plan.text_at("parties.0.guests.1.name") == "Cy"
  })
}

test "a party can't add itself a place, and loses its tokens when it's removed" {
  with_server(() => {
    kim = start_wedding("kim")
    (smiths, joneses) = (invite(kim, "Smiths", ["Ann"]), invite(kim, "Joneses", ["Di"]))
    for_smiths = party_token(smiths.id, "Ann")
    ann = signed_in("ann", kim.post("/tokens", for_smiths))
    expect is_refused(add_guest(ann, smiths.id, "Bob"), 403, "wrong_role")
    expect issue(kim, "party").status() == 400

    expect kim.delete("/parties/{smiths.id}").status() == 204
    expect ann.get("/wedding").status() == 401 and smiths.client.get("/wedding").status() == 401
    expect joneses.client.get("/wedding").status() == 403
    expect is_refused(kim.post("/tokens", for_smiths), 404, "no_such_party")
  })
}

test "an invitation that's over the quota adds nobody" {
  with_server(() => {
    kim = start_wedding("kim")
    _ = invite(kim, "Village", List.filled(1_999, "Guest"))
    expect is_refused(
      kim.post("/parties", `{"name":"Smiths","guests":["Ann","Bob"]}`),
      409,
      "over_quota",
    )
    expect kim.get("/wedding").int_at("parties.size") == 1
    expect kim.post("/parties", `{"name":"Smiths","guests":["Ann"]}`).status() == 201
  })
}
