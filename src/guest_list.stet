// The parties that are invited, and their named places.
part of wedding

pub fn Wedding.add_party(edit self, id: Str, name: Name) {
  require not @parties.has(id)

  if @parties.size >= max_parties { fail Refusal.over_quota }
  @parties[id] = name
}

pub fn Wedding.rename_party(edit self, id: Str, name: Name) {
  if not @parties.has(id) { fail Refusal.no_such_party }
  @parties[id] = name
}

pub fn Wedding.remove_party(edit self, id: Str) {
  // Its own members go with it, and nobody else does.
  claim if succeeds {
    not @parties.has(id)
      and every guest_id, was in old @guests { @guests.has(guest_id) == (was.party_id != id) }
  }

  if not @parties.has(id) { fail Refusal.no_such_party }
  if @keep_apart.any(
    (_, pair) => @guests[pair.first].party_id == id or @guests[pair.second].party_id == id
  ) {
    fail Refusal.guest_has_rule
  }

  if @guests.any((_, guest) => guest.party_id == id and guest.attendance is :attending) {
    @check_meals_are_open()
  }

  @guests.retain((_, guest) => guest.party_id != id)
  @parties.retain((other, _) => other != id)
}

pub fn Wedding.add_guest(edit self, id: Str, party_id: Str, name: Name) {
  require not @guests.has(id)
  claim if succeeds { @guests.get(id) == Guest { party_id, name } }
  claim every other, guest in @guests { other == id or (old @guests).get(other) == guest }

  if not @parties.has(party_id) { fail Refusal.no_such_party }
  if @guests.size >= max_guests { fail Refusal.over_quota }
  @guests[id] = Guest { party_id, name }
}

pub fn Wedding.rename_guest(edit self, id: Str, name: Name) {
  claim if succeeds { @guests.get(id)?.name == name }
  claim every other, was in old @guests { other == id or @guests.get(other) == was }

  edit guest = @guests.get(id) else fail Refusal.no_such_guest
  guest.name = name
}

// A guest with a keep-apart rule can't be removed, or inviting them again would shed the rule.
pub fn Wedding.remove_guest(edit self, id: Str) {
  claim if succeeds {
    every other, _ in old @guests { @guests.has(other) == (other != id) }
  }

  guest = @guests.get(id) else fail Refusal.no_such_guest
  if @keep_apart.any((_, pair) => pair.has(id)) { fail Refusal.guest_has_rule }
  if guest.attendance is :attending { @check_meals_are_open() }
  @guests.retain((other, _) => other != id)
}
