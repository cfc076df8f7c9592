// What the couple's routes share: how they change the plan, and how they show it.
import json { Json }
import server/http { Created, Reply, Request, Response, SignedIn }
import ../refusal { Refusal }
import ../wedding { Allergies, Attendance, Guest, Name, Wedding }
import ../writes

pub data Named is Json { name: Name }

// Makes an edit to the caller's wedding, if they're its couple, and responds with 204.
pub fn change(
  caller: SignedIn<Text>,
  request: Request,
  make_edit: fn(edit Wedding) fails Refusal,
) -> Response {
  writes.save(caller, request, (state, tx) => {
    state.change_plan(tx, make_edit)
    http.empty(204)
  })
}

data Added is Json { id: Text }

// The same for an edit that adds something, which is given a new id. It responds with that id.
pub fn add(
  caller: SignedIn<Text>,
  request: Request,
  make_edit: fn(edit Wedding, Str) fails Refusal,
) -> Response {
  writes.save(caller, request, (state, tx) => {
    id = tx.new_id()
    state.change_plan(tx, wedding => make_edit(edit wedding, id))
    Created(Added { id }).respond()
  })
}

pub data GuestView {
  id: Text,
  name: Text,
  attendance: Attendance,
  dish: Text?,
  allergies: Allergies,
  table: Text?,
}

pub GuestView is Json { writes_null = true }

pub data PartyView is Json { id: Text, name: Text, guests: List<GuestView> }
pub data DishView is Json { id: Text, name: Text }

// Its guests are the ids of those who sit there, which leaves out any who have declined.
pub data TableView is Json { id: Text, name: Text, seats: Int, guests: List<Text> }

pub data RuleView is Json { id: Text, first: Text, second: Text }

pub data PlanView is Json {
  name: Text,
  meals_closed: Bool,
  menu: List<DishView>,
  parties: List<PartyView>,
  tables: List<TableView>,
  keep_apart: List<RuleView>,
}

fn guest_view(id: Str, guest: Guest) -> GuestView {
  GuestView {
    id,
    name: guest.name,
    attendance: guest.attendance,
    dish: guest.dish_id,
    allergies: guest.allergies,
    table: guest.table_id,
  }
}

pub fn menu_view(dishes: Map<Text, Name>) -> List<DishView> {
  dishes.map((id, name) => DishView { id, name })
}

pub fn view(wedding: Wedding) -> PlanView {
  var parties = Map<Text, PartyView>()
  for id, name in wedding.parties { parties[id] = PartyView { id, name, guests: [] } }
  for id, guest in wedding.guests { parties[guest.party_id].guests.push(guest_view(id, guest)) }

  var tables = Map<Text, TableView>()
  for id, table in wedding.tables {
    tables[id] = TableView { id, name: table.name, seats: table.seats, guests: [] }
  }

  for id, guest in wedding.guests {
    if guest.seat() is some(table_id) { tables[table_id].guests.push(id) }
  }

  PlanView {
    name: wedding.name,
    meals_closed: wedding.are_meals_closed,
    menu: menu_view(wedding.dishes),
    parties: parties.values(),
    tables: tables.values(),
    keep_apart: wedding.keep_apart.map((id, pair) => RuleView {
      id,
      first: pair.first,
      second: pair.second,
    }),
  }
}
