// Compares a Wedding with a plain model, in a world so small that random edits often collide.
// Guests 0 and 1 are one party, and 2 and 3 another. There are two dishes, and two tables that
// start with two seats. Any of them can be removed, and added again.

type GuestNumber = Int where 0 <= it <= 3
type ZeroOrOne = Int where 0 <= it <= 1
type FewSeats = Int where 1 <= it <= 3

type Avoids = nothing | nuts | egg_and_soy | soy_and_nuts

fn Avoids.allergies(self) -> Allergies {
  match self {
    :nothing => []
    :nuts => ["nuts"]
    :egg_and_soy => ["egg", "soy"]
    :soy_and_nuts => ["soy", "nuts", "soy"]
  }
}

data Said { is_coming: Bool, dish: ZeroOrOne? = none, avoids: Avoids? = none }

// One guest's part of a list of moves. A stale one is from a table that they aren't at.
data Listed { guest: GuestNumber, to: ZeroOrOne?, is_stale: Bool }

type Step =
  | move(GuestNumber, ZeroOrOne)
  | unseat(GuestNumber)
  | trade(GuestNumber, GuestNumber)
  | move_many(List<Listed>)              // A guest's last move replaces any others.
  | reply(ZeroOrOne, GuestNumber, Said)  // by a party, for a guest who may not be its own
  | reply_for_both(ZeroOrOne, Said, Said)
  | record(ZeroOrOne, GuestNumber, Said, Avoids)  // by the couple, with what they may remove
  | take_back_reply(ZeroOrOne)
  | add_rule(GuestNumber, GuestNumber)
  | remove_rule(GuestNumber, GuestNumber)
  | rename(GuestNumber)
  | add_guest(GuestNumber)
  | remove_guest(GuestNumber)
  | add_party(ZeroOrOne)
  | remove_party(ZeroOrOne)
  | add_dish(ZeroOrOne)
  | rename_dish(ZeroOrOne)
  | remove_dish(ZeroOrOne)
  | add_table(ZeroOrOne)
  | resize_table(ZeroOrOne, FewSeats)
  | remove_table(ZeroOrOne)
  | close
  | reopen

// ## The model

data Person {
  is_coming: Bool? = none,
  dish: Int? = none,
  avoids: Avoids = :nothing,
  table: Int? = none,
}

data Model {
  parties: Set<Int> = Set.of([0, 1]),
  people: Map<Int, Person> = Map.of([0, 1, 2, 3], n => (n, Person {})),
  dishes: Set<Int> = Set.of([0, 1]),
  seats: Map<Int, Int> = Map.of([0, 1], table => (table, 2)),
  rules: List<(Int, Int)> = [],
  is_closed: Bool = false,
  closings: Int = 0,
}

fn Model.is_sound(self) -> Bool {
  @people.all((n, person) => {
    @parties.has(n / 2)
      and (if person.dish is some(dish) { @dishes.has(dish) } else { true })
      and (if person.table is some(table) { @seats.has(table) } else { true })
  })
    and @rules.all(((a, b)) => @people.has(a) and @people.has(b))
    and @seats.all((table, seats) => {
      here = @people.filter((_, person) => person.table == table and person.is_coming != false)
      here.size <= seats and not @rules.any(((a, b)) => here.has(a) and here.has(b))
    })
}

fn Model.coming(self) -> List<Person> {
  @people.values().filter(person => person.is_coming == true)
}

// Returns false if the party may not say this.
fn Model.hear(edit self, party: Int, n: Int, said: Said) -> Bool {
  if @is_closed or n / 2 != party { return false }
  if said.dish is some(dish) and not @dishes.has(dish) { return false }
  edit person = @people.get(n) else return false
  person.is_coming = said.is_coming
  if said.dish is some(dish) { person.dish = dish }
  if not said.is_coming { person.dish = none }
  if said.avoids is some(avoids) { person.avoids = avoids }
  true
}

// Returns the model after the step, or none if the step should be refused.
fn Model.after(self, step: Step) -> Model? {
  var next = copy self
  match step {
    :move(n, table) => {
      if (try @people.get(n)).is_coming == false { return none }
      next.people[n].table = table
    }
    :unseat(n) => next.people[n] = Person { ..(try @people.get(n)), table: none }
    :trade(a, b) => {
      (first, second) = (try @people.get(a), try @people.get(b))
      if a == b or first.is_coming == false or second.is_coming == false { return none }
      next.people[a].table = second.table
      next.people[b].table = first.table
    }
    :move_many(moves) => for n, move in Map.of(moves, move => (move.guest, move)) {
      person = try @people.get(n)
      if move.is_stale or (person.is_coming == false and move.to is not none) { return none }
      next.people[n].table = move.to
    }
    :reply(party, n, said) => if not next.hear(party, n, said) { return none }
    :reply_for_both(party, first, second) => {
      if not next.hear(party, party * 2, first) { return none }
      if not next.hear(party, party * 2 + 1, second) { return none }
    }
    :record(party, n, said, may_remove) => {
      if not next.hear(party, n, said) { return none }
      accounted_for = next.people[n].avoids.allergies() + may_remove.allergies()
      if @people[n].avoids.allergies().any(had => not accounted_for.has(had)) { return none }
    }
    :take_back_reply(party) => {
      if @is_closed or not @parties.has(party) { return none }
      for n, person in @people {
        if n / 2 == party { next.people[n] = Person { table: person.table } }
      }
    }
    :add_rule(a, b) => {
      if a == b or @rules.has((a, b)) or @rules.has((b, a)) { return none }
      next.rules.push((a, b))
    }
    :remove_rule(a, b) => _ = next.rules.remove(try @rules.find((a, b)))
    :rename(n) => if not @people.has(n) { return none }
    :add_guest(n) => if not @people.has(n) { next.people[n] = Person {} }
    :remove_guest(n) => _ = try next.people.swap_remove(n)
    :add_party(party) => next.parties.add(party)
    :remove_party(party) => {
      if not next.parties.swap_remove(party) { return none }
      next.people.retain((n, _) => n / 2 != party)
    }
    :add_dish(dish) => next.dishes.add(dish)
    :rename_dish(dish) => if @is_closed or not @dishes.has(dish) { return none }
    :remove_dish(dish) => if not next.dishes.swap_remove(dish) { return none }
    :add_table(table) => if not @seats.has(table) { next.seats[table] = 2 }
    :resize_table(table, seats) => {
      if not @seats.has(table) { return none }
      next.seats[table] = seats
    }
    :remove_table(table) => {
      _ = try next.seats.swap_remove(table)
      for _, edit person in next.people {
        if person.table == table { person.table = none }
      }
    }
    :close => {
      if @coming().any(person => person.dish is none) { return none }
      if not @is_closed { next.closings += 1 }
      next.is_closed = true
    }
    :reopen => next.is_closed = false
  }

  if @is_closed and (next.dishes != @dishes or next.coming().size != @coming().size) { return none }
  if next.is_sound() { next } else { none }
}

// ## The same steps on a Wedding

fn small_wedding() -> Wedding {
  var wedding = Wedding("Kim and Lee")
  for n in 0..2 {
    wedding.add_party("{n}", "Party")
    wedding.add_dish("{n}", "Dish")
    wedding.add_table("{n}", Table { name: "Table", seats: 2 })
  }

  for n in 0..4 { wedding.add_guest("{n}", "{n / 2}", "Guest") }
  wedding
}

fn Said.answer(self) -> Answer {
  Answer {
    is_attending: @is_coming,
    dish_id: @dish.map(n => "{n}"),
    allergies: @avoids.map(avoids => avoids.allergies()),
  }
}

fn Listed.move(self, wedding: Wedding) -> Move {
  table_id = wedding.guests.get("{@guest}")?.table_id
  wrong: Text? = if table_id == "0" { none } else { "0" }
  Move { from: if @is_stale { wrong } else { table_id }, to: @to.map(table => "{table}") }
}

// The server never uses an id twice, so adding what's already there does nothing.
fn take_step(edit wedding: Wedding, step: Step, new_id: Str) {
  match step {
    :move(n, table) => wedding.move_guest("{n}", "{table}")
    :unseat(n) => wedding.move_guest("{n}", none)
    :trade(a, b) => wedding.swap_guests("{a}", "{b}")
    :move_many(listed) => {
      moves = Map.of(listed, one => ("{one.guest}", one.move(wedding)))
      wedding.move_guests(moves)
    }
    :reply(party, n, said) => wedding.reply("{party}", Map.of_pairs([("{n}", said.answer())]))
    :reply_for_both(party, first, second) => wedding.reply("{party}", Map.of_pairs([
      ("{party * 2}", first.answer()),
      ("{party * 2 + 1}", second.answer()),
    ]))
    :record(party, n, said, may_remove) => {
      listed: List<Text> = may_remove.allergies().map(allergy => "{allergy}")
      answers = Map.of_pairs([("{n}", said.answer())])
      wedding.record_reply("{party}", answers, Map.of_pairs([("{n}", listed)]))
    }
    :take_back_reply(party) => wedding.take_back_reply("{party}")
    :add_rule(a, b) => wedding.add_rule(new_id, Pair { first: "{a}", second: "{b}" })
    :remove_rule(a, b) => {
      ids = wedding.keep_apart
        .filter((_, pair) => pair.first == "{a}" and pair.second == "{b}")
        .keys()
      wedding.remove_rule(ids.first() else "missing")
    }
    :rename(n) => wedding.rename_guest("{n}", "Name {new_id}")
    :add_guest(n) => if not wedding.guests.has("{n}") {
      wedding.add_guest("{n}", "{n / 2}", "Guest")
    }
    :remove_guest(n) => wedding.remove_guest("{n}")
    :add_party(party) => if not wedding.parties.has("{party}") {
      wedding.add_party("{party}", "Party")
    }
    :remove_party(party) => wedding.remove_party("{party}")
    :add_dish(dish) => if not wedding.dishes.has("{dish}") { wedding.add_dish("{dish}", "Dish") }
    :rename_dish(dish) => wedding.rename_dish("{dish}", "Dish {new_id}")
    :remove_dish(dish) => wedding.remove_dish("{dish}")
    :add_table(table) => if not wedding.tables.has("{table}") {
      wedding.add_table("{table}", Table { name: "Table", seats: 2 })
    }
    :resize_table(table, seats) => wedding.change_table("{table}", none, seats)
    :remove_table(table) => wedding.remove_table("{table}")
    :close => wedding.close_meals(Set())
    :reopen => wedding.reopen_meals()
  }
}

fn is_accepted(edit wedding: Wedding, step: Step, new_id: Str) -> Bool {
  take_step(edit wedding, step, new_id) catch _ { return false }
  true
}

// ## Comparing them

fn expect_same_plan(wedding: Wedding, model: Model) {
  expect wedding.parties.keys().sorted() == model.parties.keys().map(n => "{n}").sorted()
  expect wedding.dishes.keys().sorted() == model.dishes.keys().map(n => "{n}").sorted()
  expect wedding.tables.map((id, table) => "{id}: {table.seats}").sorted()
    == model.seats.map((table, seats) => "{table}: {seats}").sorted()
  expect wedding.keep_apart.map((_, pair) => "{pair.first} {pair.second}")
    == model.rules.map(((a, b)) => "{a} {b}")

  expect wedding.guests.size == model.people.size
  for n, person in model.people {
    guest = wedding.guests["{n}"]
    expect guest.party_id == "{n / 2}"
    expect guest.table_id == person.table.map(table => "{table}")
    expect (guest.attendance is :attending) == (person.is_coming == true)
    expect (guest.attendance is :declined) == (person.is_coming == false)
    expect guest.dish_id == person.dish.map(dish => "{dish}")
    expect guest.allergies == person.avoids.allergies()
  }
}

fn expect_same_order(wedding: Wedding, model: Model) {
  expect (wedding.order() is not none) == model.is_closed
  order = wedding.order() else return
  expect order.revision == model.closings and order.lines.size == model.dishes.size
  for dish in model.dishes {
    eaters = model.coming().filter(person => person.dish == dish)
    allergic = eaters.filter(person => person.avoids is not :nothing)
    expect order.lines["{dish}"].total == eaters.size
    expect order.lines["{dish}"].allergies
      == allergic.map(person => person.avoids.allergies()).sorted()
  }
}

fn expect_same_as_model(steps: [Step]) {
  var wedding = small_wedding(), model = Model {}
  for at, step in steps {
    (before, expected) = (copy wedding, model.after(step))
    expect is_accepted(edit wedding, step, "{at}") == (expected is not none)
    if expected is some(next) { model = next } else { expect wedding == before }
    expect_same_plan(wedding, model)
    expect_same_order(wedding, model)
  }
}

test "a wedding accepts the same edits as a plain model, and ends up the same" (steps: List<Step>) {
  expect_same_as_model(steps)
}

// Random steps seldom get this far. Guest 0 has declined and given up a seat at the first table,
// which 1 and 2 now fill. Guests 0 and 1 are kept apart, and 2 and 3 have the same meal.
const busy_start: List<Step> = [
  :move(0, 0),
  :reply_for_both(
    0,
    Said { is_coming: false, avoids: :nuts },
    Said { is_coming: true, dish: 1, avoids: :egg_and_soy },
  ),
  :reply_for_both(
    1,
    Said { is_coming: true, dish: 1, avoids: :nuts },
    Said { is_coming: true, dish: 1, avoids: :nuts },
  ),
  :move(1, 0),
  :move(2, 0),
  :move(3, 1),
  :add_rule(0, 1),
]

test "every step of the busy start is accepted" {
  var wedding = small_wedding()
  for step in busy_start + [Step.close] { expect is_accepted(edit wedding, step, "rule") }
}

test "a busy wedding agrees with the plain model too" (steps: List<Step>, is_closed: Bool) {
  closing: List<Step> = if is_closed { [:close] } else { [] }
  expect_same_as_model(busy_start + closing + steps)
}

// ## Taking back a reply

test "a decline can't be taken back until the guest's table has room, and no rival" {
  var wedding = small_wedding()
  for step in busy_start { expect is_accepted(edit wedding, step, "rule") }

  before = copy wedding
  expect wedding.take_back_reply("0") fails :kept_apart  // The table is full too.
  expect wedding == before
  wedding.swap_guests("1", "3")
  expect wedding.take_back_reply("0") fails :table_full

  wedding.close_meals(Set())
  expect wedding.take_back_reply("0") fails :meals_closed
  wedding.reopen_meals()

  wedding.move_guest("3", none)
  wedding.take_back_reply("0")
  expect wedding.guests["0"] == Guest { party_id: "0", name: "Guest", table_id: "0" }
  expect wedding.guests["1"] == Guest { party_id: "0", name: "Guest", table_id: "1" }
}

test "two members who declined the same seat in turn can't both return to it" {
  var wedding = small_wedding()
  wedding.change_table("0", none, 1)
  for id in ["0", "1"] {
    wedding.move_guest(id, "0")
    wedding.reply("0", Map.of_pairs([(copy id, Answer { is_attending: false })]))
  }

  expect wedding.take_back_reply("0") fails :table_full
  wedding.change_table("0", none, 2)
  wedding.add_rule("rule", Pair { first: "0", second: "1" })
  expect wedding.take_back_reply("0") fails :kept_apart
}

// ## A list of moves

test "a list's refusal is the first kind that applies anywhere in it" {
  is_reversed = each(false, true)
  var wedding = small_wedding()
  for step in busy_start { expect is_accepted(edit wedding, step, "rule") }

  // Each is wrong in one way, and they're in the order of their refusals.
  faults: List<(Text, Move, Refusal)> = [
    ("9", Move { from: none, to: none }, :no_such_guest),
    ("1", Move { from: "0", to: "9" }, :no_such_table),
    ("0", Move { from: "0", to: "1" }, :guest_declined),
    ("2", Move { from: "9", to: "0" }, :seating_changed),
  ]
  overfilling: List<(Text, Move)> = [("3", Move { from: "1", to: "0" })]
  for at, (_, _, expected) in faults {
    var moves = faults[at..].map(((id, move, _)) => (copy id, copy move)) + overfilling
    if is_reversed { moves.reverse() }
    expect wedding.move_guests(Map.of_pairs(moves)) fails Refusal(given) and given == expected
  }

  expect wedding.move_guests(Map.of_pairs(overfilling)) fails Clash.tables(["0"])
}

test "a clash lists every rule or else every table, in the order that they were added" {
  var wedding = small_wedding()
  for id in ["0", "1"] { wedding.change_table(id, none, 1) }
  moves = Map.of([3, 2, 1, 0], n => ("{n}", Move { from: none, to: "{n / 2}" }))
  expect wedding.move_guests(moves) fails Clash.tables(["0", "1"])

  for (id, first, second) in [("z", "3", "2"), ("kept", "1", "2"), ("a", "0", "1")] {
    wedding.add_rule(id, Pair { first, second })
  }

  expect wedding.move_guests(moves) fails Clash.rules(["z", "a"])
}

// ## Suggestions

// These rooms have four parties, eight guests and three tables. Ids are numbers, but each kind is
// added from the highest down, so that nothing can rely on sorting them.
type PartyNumber = Int where 0 <= it <= 3
type PlaceNumber = Int where 0 <= it <= 7
type TableNumber = Int where 0 <= it <= 2
type TableSize = Int where 1 <= it <= 5

data Invitee { party: PartyNumber, is_coming: Bool? }

data Room {
  seats: [TableSize; 3],
  guests: [Invitee; 8],
  seated: [(PlaceNumber, TableNumber); 3],
  rules: List<(PlaceNumber, PlaceNumber)>,
}

// A seat or a rule that's refused is left out.
fn Room.wedding(self) -> Wedding {
  var wedding = Wedding("Kim and Lee")
  for n in reverse 0..4 { wedding.add_party("{n}", "Party") }
  for n, seats in reverse @seats { wedding.add_table("{n}", Table { name: "Table", seats }) }
  for n, guest in reverse @guests { wedding.add_guest("{n}", "{guest.party}", "Guest") }
  for (n, table) in @seated {
    wedding.move_guest("{n}", "{table}") catch _ {}
  }

  for n, guest in @guests {
    if guest.is_coming is some(is_attending) {
      wedding.reply("{guest.party}", Map.of_pairs([("{n}", Answer { is_attending })]))
    }
  }

  for at, (a, b) in @rules.first_items(8) {
    wedding.add_rule("{at}", Pair { first: "{a}", second: "{b}" }) catch _ {}
  }

  wedding
}

// This follows "Seating the whole room" in README.md. It tries each table by moving the guests one
// by one, and shares nothing with suggestion.stet.
fn plain_suggestion(wedding: Wedding, scope: Scope) -> Suggestion {
  offered = wedding.tables.keys().filter(id => scope.tables?.has(id) else true)
  parties = wedding.parties.keys().filter(id => scope.parties?.has(id) else true)
  groups = Map.of(
    parties,
    party => (
      copy party,
      wedding.guests
        .filter((_, guest) => {
          is_coming = guest.attendance is :attending
            or (scope.includes_awaited and guest.attendance is :awaited)
          guest.party_id == party and is_coming and guest.table_id is none
        })
        .keys(),
    ),
  )
  joined = Map.of(
    parties,
    party => (
      copy party,
      offered.filter(table => {
        sitting_at(wedding, table).any(guest => guest.party_id == party)
      }),
    ),
  )

  var after = copy wedding, reasons = Map<Text, LeftOut>()
  for is_joining in [true, false] {
    for size in reverse 1..=wedding.guests.size {
      for party, group in groups {
        if group.size != size or joined[party].is_empty() == is_joining { continue }
        usable = if is_joining { joined[party] } else { offered }
        roomy = usable.filter(table => plain_free_seats(after, table) >= size)
        fitting = roomy.filter(table => with_group_at(after, group, table) is not none)
        most = fitting.map(table => plain_free_seats(after, table)).max()
        if fitting.first_where(table => plain_free_seats(after, table) == most) is some(table) {
          after = with_group_at(after, group, table) else panic("it fits")
        } else {
          reasons[party] = if roomy.is_empty() { :no_room } else { :kept_apart }
        }
      }
    }
  }

  var suggestion = Suggestion { moves: Map(), left_out: Map() }
  for party, group in groups {
    if reasons.get(party) is some(reason) {
      suggestion.left_out[party] = reason
    } else {
      for id in group {
        suggestion.moves[id] = Move { from: none, to: after.guests[id].table_id }
      }
    }
  }

  suggestion
}

fn sitting_at(wedding: Wedding, table: Str) -> List<Guest> {
  wedding.guests.values().filter(guest => {
    guest.table_id == table and guest.attendance is not :declined
  })
}

fn plain_free_seats(wedding: Wedding, table: Str) -> Int {
  wedding.tables[table].seats - sitting_at(wedding, table).size
}

fn with_group_at(wedding: Wedding, group: [Text], table: Str) -> Wedding? {
  var after = copy wedding
  for id in group {
    after.move_guest(id, table) catch _ { return none }
  }

  after
}

test "a suggestion is that of a plain model, and its moves are accepted and leave nothing to add" (
  room: Room,
  parties: [PartyNumber; 4]?,
  tables: [TableNumber; 3]?,
  includes_awaited: Bool,
) {
  scope = Scope {
    parties: parties.map(numbers => Set.of(numbers.map(n => "{n}"))),
    tables: tables.map(numbers => Set.of(numbers.map(n => "{n}"))),
    includes_awaited,
  }

  var wedding = room.wedding()
  (suggestion, expected) = (wedding.suggest(scope), plain_suggestion(wedding, scope))
  expect suggestion.moves.entry_list() == expected.moves.entry_list()
  expect suggestion.left_out.entry_list() == expected.left_out.entry_list()

  wedding.move_guests(suggestion.moves)
  again = wedding.suggest(scope)
  expect again.moves.is_empty() and again.left_out.keys() == suggestion.left_out.keys()
}

test "2,000 guests in a chain of rules are dealt out to 500 tables, and can all move on at once" {
  var wedding = Wedding("Kim and Lee")
  for n in 0..500 { wedding.add_table("{n}", Table { name: "Table", seats: 4 }) }
  for n in 0..2_000 {
    wedding.add_party("{n}", "Party")
    wedding.add_guest("{n}", "{n}", "Guest")
    if n > 0 {
      wedding.add_rule("{n}", Pair { first: "{n - 1}", second: "{n}" })
    }
  }

  suggestion = wedding.suggest(Scope { parties: none, tables: none, includes_awaited: true })
  expect suggestion.left_out.is_empty()
  expect suggestion.moves.map((id, move) => (copy id, copy move))
    == List.filled_by(2_000, n => ("{n}", Move { from: none, to: "{n % 500}" }))
  wedding.move_guests(suggestion.moves)

  onward = List.filled_by(2_000, n => ("{n}", Move { from: "{n % 500}", to: "{(n + 1) % 500}" }))
  wedding.move_guests(Map.of_pairs(onward))
  expect onward.all(((id, move)) => wedding.guests[id].table_id == move.to)
}

// ## Quotas

test "a wedding takes 2,000 parties and 500 tables, and no more" {
  var wedding = Wedding("Kim and Lee")
  for n in 0..2_000 { wedding.add_party("{n}", "Party") }
  expect wedding.add_party("extra", "Party") fails :over_quota

  table = Table { name: "Table", seats: 2 }
  for n in 0..500 { wedding.add_table("{n}", table) }
  expect wedding.add_table("extra", table) fails :over_quota
}

// ## Held texts

// Any of these may be given to any guest, and written in any dish or allergy.
const full_names: List<Text> = ["Ann Smith", "Tom Brown", "Di Jones", "Zoë van Dyke"]

type NameStep =
  | call(GuestNumber, GuestNumber)  // a guest, and their new name
  | write_in_allergy(GuestNumber, GuestNumber)
  | write_in_dish(ZeroOrOne, GuestNumber)
  | other(Step)

fn take_name_step(edit wedding: Wedding, step: NameStep, new_id: Str) {
  match step {
    :call(n, name) => wedding.rename_guest("{n}", full_names[name])
    :write_in_allergy(n, name) => {
      allergies: Allergies = ["egg", "nuts ({full_names[name]})"]
      answer = Answer { is_attending: true, dish_id: "0", allergies }
      wedding.reply("{n / 2}", Map.of_pairs([("{n}", answer)]))
    }
    :write_in_dish(dish, name) => wedding.rename_dish("{dish}", "{full_names[name]}'s plate")
    :other(other) => take_step(edit wedding, other, new_id)
  }
}

// This is a plain search, so that it shares nothing with names.stet.
fn shows_a_name(wedding: Wedding) -> Bool {
  order = wedding.order() else return false
  wedding.guests.any((_, guest) => order.lines.any((_, line) => {
    line.dish.contains(guest.name)
      or line.allergies.any(plate => plate.any(allergy => allergy.contains(guest.name)))
  }))
}

test "however a name got into a dish or an allergy, meals don't close on it" (
  steps: List<NameStep>,
) {
  var wedding = small_wedding()
  for at, step in steps {
    wedding.reopen_meals()
    take_name_step(edit wedding, step, "{at}") catch _ {}
    wedding.reopen_meals()
    wedding.close_meals(Set()) catch _ {}
    expect not shows_a_name(wedding)
  }
}

test "another party's first name is held, but not in an allergy that isn't in the order" {
  var wedding = small_wedding()
  wedding.rename_guest("2", "Olive Brown")
  for (id, is_attending, allergy) in [("0", true, "olive oil"), ("1", false, "like Olive Brown")] {
    allergies: Allergies = [allergy]
    wedding.reply("0", Map.of_pairs([(copy id, Answer { is_attending, dish_id: "0", allergies })]))
  }

  expect wedding.close_meals(Set()) fails :name_in_order
  wedding.close_meals(Set.of(["olive oil"]))
  expect wedding.are_meals_closed
}

// Names, dishes and allergies are all made of these, so they often share a word.
table Word   | written: Str                | as_name: Text? {
  ann        | "Ann"                       | "ann"
  loud_ann   | "ANN"                       | "ann"
  pasted_ann | "\u{202a}A\u{ad}nn\u{202c}" | "ann"
  white      | "white"                     | "white"
  zoe        | "Zoë"                       | "zoe"
  zoe_too    | "Zoe\u{308}"                | "zoe"
  annatto    | "annatto"                   | "annatto"
  elan       | "Élan"                      | "elan"
  isik       | "Işık"                      | "isik"
  loud_isik  | "IŞIK"                      | "isik"
  lin        | "林"                        | "lin"
  initial    | "D"                         | none
  pasted_d   | "D\u{200e}"                 | none
  number     | "10"                        | none
  common     | "One"                       | none
}

type Gap = space | comma | apostrophe | emoji
data Phrase { first: Word, gap: Gap, second: Word? }

fn Phrase.text(self) -> Text {
  second = @second else return copy @first.written
  gap = match @gap {
    :space => " "
    :comma => ", "
    :apostrophe => "’"
    :emoji => "\u{26a0}\u{fe0f}"
  }

  "{@first.written}{gap}{second.written}"
}

fn Phrase.names(self) -> List<Text> {
  [@first, @second else @first].filter_map(word => word.as_name)
}

data Place { name: Phrase, is_coming: Bool?, allergies: [Phrase; 2] }

test "just the texts that share a word with a guest are held, and each has to be allowed" (
  places: [Place; 3],
  dishes: [Phrase; 2],
) {
  var wedding = small_wedding()
  for n, dish in dishes { wedding.rename_dish("{n}", dish.text()) }
  for n, place in places {
    if place.is_coming is some(is_attending) {
      allergies: Allergies = place.allergies.map(allergy => allergy.text())
      answer = Answer { is_attending, dish_id: "0", allergies }
      wedding.reply("{n / 2}", Map.of_pairs([("{n}", answer)]))
    }

    wedding.rename_guest("{n}", place.name.text())
  }

  // This is worked out from the table, so that it shares nothing with names.stet.
  taken = places.flat_map(place => place.name.names())
  var expected = NamesInOrder { dishes: [], guests: [], texts: [] }
  for n, dish in dishes {
    if dish.names().any(name => taken.has(name)) {
      expected.dishes.push("{n}")
      expected.texts.push_unique(dish.text())
    }
  }

  for n, place in places {
    for allergy in place.allergies {
      if place.is_coming == true and allergy.names().any(name => taken.has(name)) {
        expected.guests.push_unique("{n}")
        expected.texts.push_unique(allergy.text())
      }
    }
  }

  expected.texts.sort_by(text => copy text.bytes)
  expect wedding.names_in_order() == expected
  for left_out in expected.texts {
    others = Set.of(expected.texts.filter(text => text != left_out))
    expect wedding.close_meals(others) fails :name_in_order
  }

  wedding.close_meals(Set.of(expected.texts))
  expect wedding.are_meals_closed
}
