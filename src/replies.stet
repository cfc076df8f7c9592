// A party's reply, and what a party may see of the wedding.
part of wedding

// One guest's part of a reply. A dish or allergies that are left out stay as they were, so that
// changing a meal can't erase an allergy.
pub data Answer { is_attending: Bool, dish_id: Text? = none, allergies: Allergies? = none }

fn Guest.after(self, answer: Answer) -> Guest {
  claim result.attendance == if answer.is_attending { :attending } else { :declined }
  claim result.dish_id == if answer.is_attending { answer.dish_id else @dish_id } else { none }
  claim result.allergies == (answer.allergies else @allergies)

  Guest {
    ..self,
    attendance: if answer.is_attending { :attending } else { :declined },
    dish_id: if answer.is_attending { answer.dish_id else @dish_id } else { none },
    allergies: answer.allergies else copy @allergies,
  }
}

fn with_answers(guests: Map<Text, Guest>, answers: Map<Text, Answer>) -> Map<Text, Guest> {
  claim every id, _ in guests { result.has(id) }
  claim every id, now in result {
    guests.get(id) is some(was)
      and now == if answers.get(id) is some(answer) { was.after(answer) } else { was }
  }

  var answered = copy guests
  for id, edit guest in answered {
    if answers.get(id) is some(answer) { guest = guest.after(answer) }
  }

  answered
}

fn Wedding.names_in(self, party_id: Str) -> Names {
  var names = Names()
  for _, guest in @guests {
    if guest.party_id == party_id { names.add(guest.name) }
  }

  names
}

// Records the answers, which are keyed by guest. Members who aren't in it keep their last answer.
pub fn Wedding.reply(edit self, party_id: Str, answers: Map<Text, Answer>) {
  // Each answer is for one of the party's own named places, and a reply makes no new place.
  claim if succeeds {
    every id, _ in answers { (old @guests).get(id)?.party_id == party_id }
  }

  claim every id, _ in @guests { (old @guests).has(id) }
  claim if succeeds {
    every id, was in old @guests {
      @guests.get(id) == if answers.get(id) is some(answer) { was.after(answer) } else { was }
    }
  }

  if not @parties.has(party_id) { fail Refusal.no_such_party }
  @check_meals_are_open()
  names = @names_in(party_id)
  for id, answer in answers {
    if @guests.get(id)?.party_id != party_id { fail Refusal.not_in_party }
    if answer.dish_id is some(dish_id) and not @dishes.has(dish_id) { fail Refusal.not_on_menu }
    if answer.allergies is some(listed) and listed.any(allergy => names.appear_in(allergy)) {
      fail Refusal.name_in_allergy
    }
  }

  proposed = with_answers(@guests, answers)
  @check_seating(proposed)
  @guests = proposed
}

// Returns whether this is `was`, but for the attendance, dishes and allergies of one party.
pub fn Wedding.differs_only_in_replies_of(self, party_id: Str, was: Wedding) -> Bool {
  // A new field won't compile until it's listed here.
  Wedding { name, parties, guests, dishes, tables, keep_apart, are_meals_closed, order_revision } =
    self
  name == was.name
    and parties == was.parties
    and dishes == was.dishes
    and tables == was.tables
    and keep_apart == was.keep_apart
    and are_meals_closed == was.are_meals_closed
    and order_revision == was.order_revision
    and (every id, _ in guests { was.guests.has(id) })
    and (every id, before in was.guests {
      guests.get(id) is some(now)
        and (now == before or (before.party_id == party_id and now.is_same_place(before)))
    })
}

fn Guest.is_same_place(self, other: Guest) -> Bool {
  @party_id == other.party_id and @name == other.name and @table_id == other.table_id
}

// All that a party may see.
pub data Invitation {
  wedding_name: Name,
  party_name: Name,
  are_meals_closed: Bool,
  dishes: Map<Text, Name>,
  guests: Map<Text, Guest>,
}

pub fn Wedding.invitation(self, party_id: Str) -> Invitation? {
  claim (result is not none) == @parties.has(party_id)
  claim if result is some(invitation) {
    every _, guest in invitation.guests { guest.party_id == party_id }
  }

  Invitation {
    wedding_name: @name,
    party_name: try @parties.get(party_id),
    are_meals_closed: @are_meals_closed,
    dishes: @dishes,
    guests: @guests.filter((_, guest) => guest.party_id == party_id),
  }
}
