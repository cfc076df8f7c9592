// A party's reply, the couple's record of one, and taking it back.
part of wedding

// One guest's part of a reply. A dish or allergies that are left out stay as they were, so that
// changing a meal can't erase an allergy.
pub data Answer { is_attending: Bool, dish_id: Text? = none, allergies: Allergies? = none }

pub fn Guest.after(self, answer: Answer) -> Guest {
  claim result.attendance == if answer.is_attending { :attending } else { :declined }
  claim result.dish_id == if answer.is_attending { answer.dish_id else @dish_id } else { none }
  claim result.allergies == (answer.allergies else @allergies)

  Guest {
    ..self,
    attendance: if answer.is_attending { :attending } else { :declined },
    dish_id: if answer.is_attending { answer.dish_id else @dish_id } else { none },
    allergies: answer.allergies else copy @allergies,
  }
}

fn with_answers(guests: Map<Text, Guest>, answers: Map<Text, Answer>) -> Map<Text, Guest> {
  claim every id, _ in guests { result.has(id) }
  claim every id, now in result {
    guests.get(id) is some(was)
      and now == if answers.get(id) is some(answer) { was.after(answer) } else { was }
  }

  claim every table_id: Text {
    head_count(result, table_id)
      == guests.count((id, guest) => seat_after_reply(guest, answers.get(id)) == table_id)
  }

  var answered = copy guests
  for id, edit guest in answered {
    if answers.get(id) is some(answer) { guest = guest.after(answer) }
  }

  answered
}

// Says that nothing is wrong with a reply, unless it's where its guests would sit. It reads no name
// and no allergy, so neither can be a reason to refuse one.
pub spec fn is_valid_reply(wedding: Wedding, party_id: Str, answers: Map<Text, Answer>) -> Bool {
  wedding.parties.has(party_id) and not wedding.are_meals_closed and every id, answer in answers {
    wedding.guests.get(id)?.party_id == party_id
      and (if answer.dish_id is some(dish_id) { wedding.dishes.has(dish_id) })
  }
}

// The table where the guest would sit, given their part of a reply.
spec fn seat_after_reply(guest: Guest, answer: Answer?) -> Text? {
  is_seated = if answer is some(said) {
    said.is_attending
  } else {
    guest.attendance is not :declined
  }

  if is_seated { guest.table_id } else { none }
}

// Says that a reply would overfill no table, and seat no pair together.
pub spec fn seating_holds_after_reply(wedding: Wedding, answers: Map<Text, Answer>) -> Bool {
  (every table_id, table in wedding.tables {
    wedding.guests.count((id, guest) => seat_after_reply(guest, answers.get(id)) == table_id)
      <= table.seats
  })
    and (every _, pair in wedding.keep_apart {
      if wedding.guests.get(pair.first) is some(first)
          and wedding.guests.get(pair.second) is some(second)
          and seat_after_reply(first, answers.get(pair.first)) is some(table_id) {
        seat_after_reply(second, answers.get(pair.second)) != table_id
      }
    })
}

// Says that a guest who gave up a seat by declining now accepts after all.
pub spec fn reply_reclaims_a_seat(wedding: Wedding, answers: Map<Text, Answer>) -> Bool {
  any id, answer in answers {
    answer.is_attending
      and wedding.guests.get(id) is some(guest)
      and guest.attendance is :declined
      and guest.table_id is not none
  }
}

proof fn only_a_return_needs_a_seat(wedding: Wedding, answers: Map<Text, Answer>) {
  claim reply_reclaims_a_seat(wedding, answers) or seating_holds_after_reply(wedding, answers)

  if not reply_reclaims_a_seat(wedding, answers) {
    prove every id, guest in wedding.guests {
      if seat_after_reply(guest, answers.get(id)) is some(table_id) {
        guest.table_id == table_id and guest.attendance is not :declined
      }
    }
  }
}

// Records the answers, which are keyed by guest. Members who aren't in it keep their last answer.
pub fn Wedding.reply(edit self, party_id: Str, answers: Map<Text, Answer>) {
  // Each answer is for one of the party's own named places, and a reply makes no new place.
  claim if succeeds {
    every id, _ in answers { (old @guests).get(id)?.party_id == party_id }
  }

  claim every id, _ in @guests { (old @guests).has(id) }
  claim if succeeds {
    every id, was in old @guests {
      @guests.get(id) == if answers.get(id) is some(answer) { was.after(answer) } else { was }
    }
  }

  // A reply is refused only for good reason. The seating never stands in the way of a first reply,
  // a decline, a new dish or a new allergy.
  claim succeeds
    == (is_valid_reply(old self, party_id, answers)
      and seating_holds_after_reply(old self, answers))
  claim if not reply_reclaims_a_seat(old self, answers) {
    succeeds == is_valid_reply(old self, party_id, answers)
  }

  // Any refusal but the seating's comes from the invitation alone.
  claim match (old self).invitation(party_id) {
    none => fails :no_such_party
    some(invitation) => match invitation.refusal(answers) {
      some(reason) => fails Refusal(given) and given == reason
      none => succeeds
        or (reply_reclaims_a_seat(old self, answers) and (fails :kept_apart or fails :table_full))
    }
  }

  invitation = @invitation(party_id) else fail Refusal.no_such_party
  if invitation.refusal(answers) is some(reason) { fail reason }

  proof only_a_return_needs_a_seat(self, answers)
  proposed = with_answers(@guests, answers)

  // This ties the check below to `seating_holds_after_reply`.
  prove every id, guest in @guests {
    proposed.get(id)?.seat() == seat_after_reply(guest, answers.get(id))
  }

  prove seating_holds_after_reply(self, answers)
    == ((every id, table in @tables { head_count(proposed, id) <= table.seats })
      and (every _, pair in @keep_apart { not pair.sits_together(proposed) }))
  @check_seating(proposed)
  @guests = proposed
}

// Says that each allergy that the answers would replace is kept, or is in its guest's `may_remove`.
spec fn lists_what_it_removes(
  wedding: Wedding,
  answers: Map<Text, Answer>,
  may_remove: Map<Text, List<Text>>,
) -> Bool {
  every id, answer in answers {
    if wedding.guests.get(id) is some(guest) and answer.allergies is some(kept) {
      every allergy in guest.allergies {
        kept.has(allergy) or (may_remove.get(id) is some(listed) and listed.has(allergy))
      }
    }
  }
}

// A reply that the couple records. The party may have reported an allergy since they last looked,
// so it may remove only those in `may_remove`, which is keyed by guest.
pub fn Wedding.record_reply(
  edit self,
  party_id: Str,
  answers: Map<Text, Answer>,
  may_remove: Map<Text, List<Text>>,
) {
  // Nobody loses an allergy that isn't listed for them.
  claim every id, was in old @guests {
    @guests.get(id) is some(now) and every allergy in was.allergies {
      now.allergies.has(allergy) or (may_remove.get(id) is some(listed) and listed.has(allergy))
    }
  }

  // It's stored just as the party's own would be, so the list itself removes nothing.
  claim if succeeds {
    every id, was in old @guests {
      @guests.get(id) == if answers.get(id) is some(answer) { was.after(answer) } else { was }
    }
  }

  // That's the one reason to refuse it that the party's own reply lacks, and it comes last.
  spec would_accept_own_reply =
    is_valid_reply(old self, party_id, answers) and seating_holds_after_reply(old self, answers)
  claim succeeds
    == (would_accept_own_reply and lists_what_it_removes(old self, answers, may_remove))
  claim if fails { (fails :allergy_would_be_lost) == would_accept_own_reply }

  loses_one = answers.any((id, answer) => {
    @guests.get(id) is some(guest)
      and guest.would_lose_an_allergy(answer, may_remove.get(id) else [])
  })

  if loses_one {
    // Any other refusal comes first, so try the reply on a copy.
    var trial = copy self
    trial.reply(party_id, answers)
    fail Refusal.allergy_would_be_lost
  }

  @reply(party_id, answers)
}

fn Guest.would_lose_an_allergy(self, answer: Answer, may_remove: [Text]) -> Bool {
  kept = answer.allergies else return false
  @allergies.any(allergy => not kept.has(allergy) and not may_remove.has(allergy))
}

// The table where the guest would sit if all of this party were awaited.
spec fn seat_after_take_back(guest: Guest, party_id: Str) -> Text? {
  if guest.party_id == party_id or guest.attendance is not :declined {
    guest.table_id
  } else {
    none
  }
}

// Says that taking back a party's reply would overfill no table, and seat no pair together.
spec fn seating_holds_after_take_back(wedding: Wedding, party_id: Str) -> Bool {
  (every table_id, table in wedding.tables {
    wedding.guests.count((_, guest) => seat_after_take_back(guest, party_id) == table_id)
      <= table.seats
  })
    and (every _, pair in wedding.keep_apart {
      if wedding.guests.get(pair.first) is some(first)
          and wedding.guests.get(pair.second) is some(second)
          and seat_after_take_back(first, party_id) is some(table_id) {
        seat_after_take_back(second, party_id) != table_id
      }
    })
}

// Says that a member of the party gave up a seat by declining, and so would return to it.
spec fn take_back_reclaims_a_seat(wedding: Wedding, party_id: Str) -> Bool {
  any _, guest in wedding.guests {
    guest.party_id == party_id and guest.attendance is :declined and guest.table_id is not none
  }
}

// Makes every member of the party awaited again. One who had declined returns to their table, so
// the seating can stand in the way, as it can of a reply.
pub fn Wedding.take_back_reply(edit self, party_id: Str) {
  // Nothing is left of the party's answers.
  claim if succeeds {
    every _, guest in @guests {
      if guest.party_id == party_id {
        guest.attendance is :awaited and guest.dish_id is none and guest.allergies.is_empty()
      }
    }
  }

  // No other party's guest is touched. `Wedding` claims that nobody's place, name or table is.
  claim every id, was in old @guests { was.party_id == party_id or @guests.get(id) == was }
  claim identical(self, Wedding { ..old self, guests: @guests })

  // It's refused only for good reason, and for the seating only if a member gave up a seat.
  claim if not @parties.has(party_id) {
    fails :no_such_party
  } else if @are_meals_closed {
    fails :meals_closed
  } else if seating_holds_after_take_back(old self, party_id) {
    succeeds
  } else {
    take_back_reclaims_a_seat(old self, party_id) and (fails :kept_apart or fails :table_full)
  }

  if not @parties.has(party_id) { fail Refusal.no_such_party }
  @check_meals_are_open()

  var proposed = copy @guests
  for _, edit guest in proposed {
    if guest.party_id == party_id {
      guest = Guest { ..guest, attendance: :awaited, dish_id: none, allergies: [] }
    }
  }

  @check_seating(proposed)
  @guests = proposed
}

// Returns whether this is `was`, but for the attendance, dishes and allergies of one party.
pub fn Wedding.differs_only_in_replies_of(self, party_id: Str, was: Wedding) -> Bool {
  // A new field won't compile until it's listed here.
  Wedding { name, parties, guests, dishes, tables, keep_apart, are_meals_closed, order_revision } =
    self
  name == was.name
    and parties == was.parties
    and dishes == was.dishes
    and tables == was.tables
    and keep_apart == was.keep_apart
    and are_meals_closed == was.are_meals_closed
    and order_revision == was.order_revision
    and (every id, _ in guests { was.guests.has(id) })
    and (every id, before in was.guests {
      guests.get(id) is some(now)
        and (now == before or (before.party_id == party_id and now.is_same_place(before)))
    })
}

fn Guest.is_same_place(self, other: Guest) -> Bool {
  @party_id == other.party_id and @name == other.name and @table_id == other.table_id
}
