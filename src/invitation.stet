// What a party may see of the wedding.
part of wedding

// A guest as their own party sees them, which is without their table.
pub data Member {
  id: Text,
  name: Name,
  attendance: Attendance,
  dish_id: Text?,
  allergies: Allergies,
}

// All that a party may see.
pub data Invitation {
  wedding_name: Name,
  party_name: Name,
  are_meals_closed: Bool,
  dishes: Map<Text, Name>,
  members: List<Member>,
}

pub fn Wedding.invitation(self, party_id: Str) -> Invitation? {
  claim (result is not none) == @parties.has(party_id)
  claim if result is some(invitation) {
    invitation.wedding_name == @name
      and @parties.get(party_id) == invitation.party_name
      and invitation.are_meals_closed == @are_meals_closed
      and identical(invitation.dishes, @dishes)
      and identical(invitation.members, members_of(@guests, party_id))
  }

  // It has all of the party's own guests, and nobody else.
  claim if result is some(invitation) {
    (every member in invitation.members { @guests.get(member.id)?.party_id == party_id })
      and every id, guest in @guests {
        guest.party_id != party_id or any member in invitation.members { member.id == id }
      }
  }

  Invitation {
    wedding_name: @name,
    party_name: try @parties.get(party_id),
    are_meals_closed: @are_meals_closed,
    dishes: @dishes,
    members: @guests.filter((_, guest) => guest.party_id == party_id).map((id, guest) => Member {
      id,
      name: guest.name,
      attendance: guest.attendance,
      dish_id: guest.dish_id,
      allergies: guest.allergies,
    }),
  }
}

pub spec fn members_of(guests: Map<Text, Guest>, party_id: Str) -> [Member] {
  guests.entry_list().filter(entry => entry.value.party_id == party_id).map(entry => Member {
    id: entry.key,
    name: entry.value.name,
    attendance: entry.value.attendance,
    dish_id: entry.value.dish_id,
    allergies: entry.value.allergies,
  })
}

// Returns why a reply is refused, if it's for anything but the seating. It's given only what the
// party may see, so its answer can't tell them anything more.
pub fn Invitation.refusal(self, answers: Map<Text, Answer>) -> Refusal? {
  if @are_meals_closed { return :meals_closed }
  ids = Set.of(@members.map(member => copy member.id))
  for id, answer in answers {
    if not ids.has(id) { return :not_in_party }
    if answer.dish_id is some(dish_id) and not @dishes.has(dish_id) { return :not_on_menu }
  }

  none
}
