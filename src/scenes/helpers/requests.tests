// The requests that scenes often send. One that returns a Reply may be sent by any caller, and may
// be refused. The others set a scene up, and have to succeed.
import json
import server/scenarios { Reply, TestClient, anonymous, as_user }

pub fn named(name: Str) -> Text { json.object().put("name", name).finish() }

pub fn is_refused(reply: Reply, status: Int, code: Str) -> Bool {
  reply.status() == status and reply.text_at("error") == code
}

// ## Weddings and tokens

pub fn signed_in(name: Str, reply: Reply) -> TestClient {
  as_user(name).with_header("authorization", "Bearer {reply.text_at("token")}")
}

pub fn start_wedding(name: Str) -> TestClient {
  signed_in(name, anonymous().post("/weddings", named(name)))
}

pub fn issue(caller: TestClient, role: Str) -> Reply {
  caller.post(
    "/tokens",
    json.object().put("role", role).put("label", "{caller.name} {role}").finish(),
  )
}

pub fn add_caterer(couple: TestClient) -> TestClient {
  signed_in("{couple.name}-cook", issue(couple, "caterer"))
}

pub fn party_token(party_id: Str, label: Str) -> Text {
  json.object().put("role", "party").put("party", party_id).put("label", label).finish()
}

// ## The guest list

pub data Party { id: Text, client: TestClient, guests: List<Text> }

pub fn invite(couple: TestClient, name: Str, guests: List<Text>) -> Party {
  reply = couple.post("/parties", json.object().put("name", name).put("guests", guests).finish())
  Party {
    id: reply.text_at("id"),
    client: signed_in(name, reply),
    guests: List.filled_by(guests.size, i => reply.text_at("guests.{i}.id")),
  }
}

pub fn add_guest(caller: TestClient, party_id: Str, name: Str) -> Reply {
  caller.post("/parties/{party_id}/guests", named(name))
}

pub fn rename_guest(caller: TestClient, guest: Str, name: Str) -> Reply {
  caller.patch("/guests/{guest}", named(name))
}

// ## Replies

pub data Says is json.Json {
  id: Text,
  attending: Bool,
  dish: Text? = none,
  allergies: List<Text>? = none,
  may_remove: List<Text>? = none,
}

pub fn accepts(
  id: Str,
  dish: Text? = none,
  allergies: List<Text>? = none,
  may_remove: List<Text>? = none,
) -> Says {
  Says { id, attending: true, dish, allergies, may_remove }
}

pub fn declines(id: Str) -> Says { Says { id, attending: false } }

pub fn reply_body(answers: List<Says>) -> Text { json.object().put("guests", answers).finish() }

pub fn Party.reply(self, answers: List<Says>) -> Reply {
  @client.post("/invitation/reply", reply_body(answers))
}

pub fn record_reply(caller: TestClient, party_id: Str, answers: List<Says>) -> Reply {
  caller.post("/parties/{party_id}/reply", reply_body(answers))
}

pub fn take_back(caller: TestClient, party_id: Str) -> Reply {
  caller.delete("/parties/{party_id}/reply")
}

// ## Seating

pub fn add_table(couple: TestClient, seats: Int) -> Text {
  couple.post(
    "/tables",
    json.object().put("name", "{couple.name} table").put("seats", seats).finish(),
  ).text_at("id")
}

pub fn resize_table(caller: TestClient, table: Str, seats: Int) -> Reply {
  caller.patch("/tables/{table}", json.object().put("seats", seats).finish())
}

pub fn seat(caller: TestClient, guest: Str, table: Str) -> Reply {
  caller.put("/guests/{guest}/seat", json.object().put("table", table).finish())
}

pub fn unseat(caller: TestClient, guest: Str) -> Reply { caller.delete("/guests/{guest}/seat") }

fn pair(first: Str, second: Str) -> Text {
  json.object().put("first", first).put("second", second).finish()
}

pub fn swap_guests(caller: TestClient, first: Str, second: Str) -> Reply {
  caller.post("/swaps", pair(first, second))
}

pub fn keep_apart(caller: TestClient, first: Str, second: Str) -> Reply {
  caller.post("/keep-apart", pair(first, second))
}

pub fn remove_rule(caller: TestClient, rule: Str) -> Reply { caller.delete("/keep-apart/{rule}") }

// Each move is a guest, the table that they leave and the one that they go to, with "-" for no
// table, as in "{guest} {table} -".
fn moves_json(moves: [Text]) -> Text {
  objects = moves.map(move => {
    ids = move.words().map(id => if id == "-" { "null" } else { json.quote(id) })
    [guest, from, to] = ids else panic("a move has 3 words")
    "\{\"guest\":{guest},\"from\":{from},\"to\":{to}}"
  })

  "[{objects.join(",")}]"
}

pub fn move_guests(caller: TestClient, moves: [Text]) -> Reply {
  caller.post("/seating/moves", "\{\"moves\":{moves_json(moves)}}")
}

pub fn suggest(caller: TestClient, body: Str) -> Reply { caller.post("/seating/suggest", body) }

// Each of `left_out` is a party and its reason.
pub fn expect_suggested(couple: TestClient, body: Str, moves: [Text], left_out: [(Text, Text)]) {
  reasons = left_out.map(((party, reason)) => {
    json.object().put("party", party).put("reason", reason).finish()
  })

  reply = suggest(couple, body)
  expect reply.status() == 200
  expect reply.body == "\{\"moves\":{moves_json(moves)},\"left_out\":[{reasons.join(",")}]}"
}

// ## Meals

pub fn add_dish(couple: TestClient, name: Str) -> Text {
  couple.post("/dishes", named(name)).text_at("id")
}

pub fn rename_dish(caller: TestClient, dish: Str, name: Str) -> Reply {
  caller.patch("/dishes/{dish}", named(name))
}

pub fn close_meals(caller: TestClient) -> Reply { caller.post("/meals/close", "") }

pub fn close_allowing(caller: TestClient, texts: List<Text>) -> Reply {
  caller.post("/meals/close", json.object().put("allow", texts).finish())
}

pub fn reopen_meals(caller: TestClient) -> Reply { caller.post("/meals/reopen", "") }

// The body of GET /meals/names.
pub fn held_report(dishes: List<Text>, guests: List<Text>, texts: List<Text>) -> Text {
  json.object().put("dishes", dishes).put("guests", guests).put("texts", texts).finish()
}
