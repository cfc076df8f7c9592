// Compares a Wedding with a plain model, in a world so small that random edits often collide.
// Guests 0 and 1 are one party, and 2 and 3 another. There are two dishes, and two tables for two.

type GuestNumber = Int where 0 <= it <= 3
type ZeroOrOne = Int where 0 <= it <= 1

data Said { guest: GuestNumber, is_coming: Bool, dish: ZeroOrOne?, has_allergy: Bool? }

type Step =
  | move(GuestNumber, ZeroOrOne)
  | unseat(GuestNumber)
  | trade(GuestNumber, GuestNumber)
  | reply(ZeroOrOne, Said)
  | add_rule(GuestNumber, GuestNumber)
  | remove_rule(GuestNumber, GuestNumber)
  | rename(GuestNumber)
  | close
  | reopen

data Person {
  is_coming: Bool? = none,
  dish: Int? = none,
  has_allergy: Bool = false,
  table: Int? = none,
}

data Model {
  people: List<Person> = List.filled(4, Person {}),
  rules: List<(Int, Int)> = [],
  is_closed: Bool = false,
}

fn Model.sitting_at(self, table: Int) -> List<Int> {
  [0, 1, 2, 3].filter(n => @people[n].table == table and @people[n].is_coming != false)
}

fn Model.is_sound(self) -> Bool {
  [0, 1].all(table => {
    here = @sitting_at(table)
    here.size <= 2 and not @rules.any(((a, b)) => here.has(a) and here.has(b))
  })
}

// Returns the model after the step, or none if the step should be refused.
fn Model.after(self, step: Step) -> Model? {
  var next = copy self
  match step {
    :move(n, table) => {
      if @people[n].is_coming == false { return none }
      next.people[n].table = table
    }
    :unseat(n) => next.people[n].table = none
    :trade(a, b) => {
      if a == b or @people[a].is_coming == false or @people[b].is_coming == false { return none }
      next.people[a].table = @people[b].table
      next.people[b].table = @people[a].table
    }
    :reply(party, said) => {
      if @is_closed or said.guest / 2 != party { return none }
      edit person = next.people[said.guest]
      person.is_coming = said.is_coming
      if said.dish is some(dish) { person.dish = dish }
      if not said.is_coming { person.dish = none }
      if said.has_allergy is some(has_allergy) { person.has_allergy = has_allergy }
    }
    :add_rule(a, b) => {
      if a == b or @rules.has((a, b)) or @rules.has((b, a)) { return none }
      next.rules.push((a, b))
    }
    :remove_rule(a, b) => _ = next.rules.remove(try @rules.find((a, b)))
    :rename(_) => {}
    :close => {
      if @people.any(person => person.is_coming == true and person.dish is none) { return none }
      next.is_closed = true
    }
    :reopen => next.is_closed = false
  }

  if next.is_sound() { next } else { none }
}

fn small_wedding() -> Wedding {
  var wedding = Wedding("Kim and Lee")
  for n in 0..2 {
    wedding.add_party("{n}", "Party")
    wedding.add_dish("{n}", "Dish")
    wedding.add_table("{n}", Table { name: "Table", seats: 2 })
  }

  for n in 0..4 { wedding.add_guest("{n}", "{n / 2}", "Guest") }
  wedding
}

fn Said.answer(self) -> Answer {
  var answer = Answer { is_attending: @is_coming, dish_id: @dish.map(n => "{n}") }
  if @has_allergy is some(has_allergy) {
    answer.allergies = if has_allergy { some(["nuts"]) } else { some([]) }
  }

  answer
}

fn take_step(edit wedding: Wedding, step: Step, new_id: Str) {
  match step {
    :move(n, table) => wedding.move_guest("{n}", "{table}")
    :unseat(n) => wedding.move_guest("{n}", none)
    :trade(a, b) => wedding.swap_guests("{a}", "{b}")
    :reply(party, said) => wedding.reply("{party}", Map.of_pairs([("{said.guest}", said.answer())]))
    :add_rule(a, b) => wedding.add_rule(new_id, Pair { first: "{a}", second: "{b}" })
    :remove_rule(a, b) => {
      ids = wedding.keep_apart
        .filter((_, pair) => pair.first == "{a}" and pair.second == "{b}")
        .keys()
      wedding.remove_rule(ids.first() else "missing")
    }
    :rename(n) => wedding.rename_guest("{n}", "Name {new_id}")
    :close => wedding.close_meals()
    :reopen => wedding.reopen_meals()
  }
}

fn is_accepted(edit wedding: Wedding, step: Step, new_id: Str) -> Bool {
  take_step(edit wedding, step, new_id) catch _ { return false }
  true
}

test "a wedding accepts the same edits as a plain model, and ends up the same" (steps: List<Step>) {
  var wedding = small_wedding(), model = Model {}
  for at, step in steps {
    (before, expected) = (copy wedding, model.after(step))
    expect is_accepted(edit wedding, step, "{at}") == (expected is not none)
    if expected is some(next) { model = next } else { expect wedding == before }

    for n, person in model.people {
      guest = wedding.guests["{n}"]
      expect guest.table_id == person.table.map(table => "{table}")
      expect (guest.attendance is :declined) == (person.is_coming == false)
    }

    expect (wedding.order() is not none) == model.is_closed
    order = wedding.order() else continue
    for dish in 0..2 {
      eaters = model.people.filter(person => person.is_coming == true and person.dish == dish)
      expect order.lines["{dish}"].total == eaters.size
      expect order.lines["{dish}"].allergies.size == eaters.count(person => person.has_allergy)
    }
  }
}
