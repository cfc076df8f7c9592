// The weddings that scenes start from. A Desk is for a scene about a few people, and a Hall for one
// that seats a room.
import json
import server/scenarios { Reply, TestClient }
import ./requests {
  Party, accepts, add_caterer, add_dish, add_guest, add_table, close_meals, invite, keep_apart,
  move_guests, record_reply, seat, start_wedding,
}

// ## The desk

// A small wedding that has a caterer and the dish Trout. The Smiths are Ann Smith and Bob Smith,
// and Di Jones is a party of one.
pub data Desk {
  couple: TestClient,
  cook: TestClient,
  trout: Text,
  smiths: Party,
  joneses: Party,
  ann: Text,
  bob: Text,
  di: Text,
  tables: List<Text> = [],
  rules: List<Text> = [],
}

// Nobody has replied, and there are no tables.
pub fn set_up_desk() -> Desk {
  couple = start_wedding("kim")
  (cook, trout) = (add_caterer(couple), add_dish(couple, "Trout"))
  smiths = invite(couple, "Smiths", ["Ann Smith", "Bob Smith"])
  joneses = invite(couple, "Joneses", ["Di Jones"])
  (ann, bob, di) = (smiths.guests[0], smiths.guests[1], joneses.guests[0])
  Desk { couple, cook, trout, smiths, joneses, ann, bob, di }
}

// Ann and Di must be kept apart. Of three tables, Ann and Bob sit at the first and Di at the
// second.
pub fn set_up_feud() -> Desk {
  desk = set_up_desk()
  Desk { couple, ann, bob, di, .. } = desk
  tables = List.filled_by(3, _ => add_table(couple, 8))
  for (guest, at) in [(ann, 0), (bob, 0), (di, 1)] {
    expect seat(couple, guest, tables[at]).status() == 204
  }

  Desk { ..desk, tables, rules: [keep_apart(couple, ann, di).text_at("id")] }
}

// Ann and Di have chosen Trout, and the couple has recorded that Bob chose a second dish, Beef. Cy
// has been added to the Joneses, and hasn't replied.
pub fn set_up_replies() -> Desk {
  var desk = set_up_desk()
  Desk { couple, trout, smiths, joneses, ann, bob, di, .. } = copy desk
  expect smiths.reply([accepts(ann, trout, ["nuts"])]).status() == 204
  expect record_reply(couple, smiths.id, [accepts(bob, add_dish(couple, "Beef"))]).status() == 204
  expect joneses.reply([accepts(di, trout, ["egg"])]).status() == 204
  desk.joneses.guests.push(add_guest(couple, joneses.id, "Cy Jones").text_at("id"))
  desk
}

// ## A hall

// A wedding whose guests, parties and tables are known by name. Everyone has accepted with a dish.
pub data Hall {
  couple: TestClient,
  ids: Map<Text, Text> = Map(),       // of the guests and the tables
  parties: Map<Text, Party> = Map(),  // by their first guest
}

pub fn set_up_hall(tables: [(Text, Int)], parties: [List<Text>]) -> Hall {
  var hall = Hall { couple: start_wedding("kim") }
  dish = add_dish(hall.couple, "Trout")
  for (name, seats) in tables { hall.ids[name] = add_table(hall.couple, seats) }
  for names in parties {
    party = invite(hall.couple, names[0], names)
    for at, name in names { hall.ids[name] = party.guests[at] }
    expect party.reply(party.guests.map(id => accepts(id, dish))).status() == 204
    hall.parties[names[0]] = party
  }

  hall
}

// Two tables of four, and eight guests who have no seat yet.
pub fn set_up_empty_hall() -> Hall {
  set_up_hall([("A", 4), ("B", 4)], [["Ann"], ["Bob", "Cy"], ["Di", "Ed", "Flo"], ["Gus", "Hal"]])
}

// Three full tables. Ann is kept from Bob, and Bob from Cy. Meals are closed.
pub fn set_up_full_hall() -> Hall {
  var hall = set_up_hall([("A", 1), ("B", 1), ("C", 1)], [["Ann"], ["Bob"], ["Cy"]])
  for (guest, table) in [("Ann", "A"), ("Bob", "B"), ("Cy", "C")] { hall.seat(guest, table) }
  hall.ids["Ann's rule"] = hall.keep_apart("Ann", "Bob")
  hall.ids["Cy's rule"] = hall.keep_apart("Bob", "Cy")
  expect close_meals(hall.couple).status() == 204
  hall
}

pub fn Hall.seat(self, guest: Str, table: Str) {
  expect seat(@couple, @ids[guest], @ids[table]).status() == 204
}

// Returns the rule's id.
pub fn Hall.keep_apart(self, first: Str, second: Str) -> Text {
  keep_apart(@couple, @ids[first], @ids[second]).text_at("id")
}

// Puts an id in place of each word that's the name of one of its guests or tables.
pub fn Hall.with_ids(self, moves: [Text]) -> List<Text> {
  moves.map(move => move.words().map(word => copy @ids.get(word) else word).join(" "))
}

pub fn Hall.move(self, moves: [Text]) -> Reply { move_guests(@couple, @with_ids(moves)) }

pub fn Hall.expect_seated(self, tables: [List<Text>]) {
  plan = @couple.get("/wedding")
  for at, names in tables {
    expect plan.json_at("tables.{at}.guests") == json.encode(names.map(name => copy @ids[name]))
  }
}
