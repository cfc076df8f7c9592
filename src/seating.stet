// The tables, and who sits at each.
//
// Claims describe the seating that an edit would leave by names such as `seat_after_reply` and
// `seating_holds_after_reply`. Those that end in `take_back`, `moves` and `placing` are the same
// ideas for taking back a reply, a list of moves and the groups that a suggestion has placed so
// far.
part of wedding

// The table where the guest sits. One who has declined sits nowhere.
pub fn Guest.seat(self) -> Str? {
  if @attendance is :declined { none } else { @table_id }
}

fn head_count(guests: Map<Text, Guest>, table_id: Str) -> Int {
  guests.count((_, guest) => guest.seat() == table_id)
}

// Refuses a proposed guest list if its seating breaks a rule. Judging the whole of an edit lets two
// guests trade the last seats, which neither could do alone.
fn Wedding.check_seating(self, proposed: Map<Text, Guest>) {
  claim succeeds
    == ((every id, table in @tables { head_count(proposed, id) <= table.seats })
      and (every _, pair in @keep_apart { not pair.sits_together(proposed) }))

  if @keep_apart.any((_, pair) => pair.sits_together(proposed)) { fail Refusal.kept_apart }
  if @tables.any((id, table) => head_count(proposed, id) > table.seats) { fail Refusal.table_full }
}

// ## Tables

pub fn Wedding.add_table(edit self, id: Str, table: Table) {
  require not @tables.has(id)

  if @tables.size >= max_tables { fail Refusal.over_quota }
  @tables[id] = table
}

pub fn Wedding.change_table(edit self, id: Str, name: Name?, seats: Seats?) {
  was = @tables.get(id) else fail Refusal.no_such_table
  table = Table { name: name else was.name, seats: seats else was.seats }
  if head_count(@guests, id) > table.seats { fail Refusal.table_full }
  @tables[id] = table
}

// Its guests are left without a table.
pub fn Wedding.remove_table(edit self, id: Str) {
  claim if succeeds {
    not @tables.has(id) and every guest_id, was in old @guests {
      @guests.get(guest_id) is some(now)
        and now.table_id == if was.table_id == id { none } else { was.table_id }
    }
  }

  if not @tables.has(id) { fail Refusal.no_such_table }
  for _, edit guest in @guests {
    if guest.table_id == id { guest.table_id = none }
  }

  @tables.retain((other, _) => other != id)
}

// ## Moves

// Says that someone who must be kept from this guest sits at the table.
spec fn has_rival_at(
  guests: Map<Text, Guest>,
  rules: Map<Text, Pair>,
  id: Str,
  table_id: Str,
) -> Bool {
  any _, pair in rules {
    (pair.first == id and guests.get(pair.second)?.seat() == table_id)
      or (pair.second == id and guests.get(pair.first)?.seat() == table_id)
  }
}

// Gives the guest a table, or with none takes theirs away.
pub fn Wedding.move_guest(edit self, id: Str, table_id: Text?) {
  claim if succeeds {
    @guests.get(id) is some(guest) and guest.seat() == table_id and guest.table_id == table_id
  }

  claim every other, was in old @guests { other == id or @guests.get(other) == was }

  // A move is refused only for good reason.
  claim if table_id is some(wanted)
      and @tables.get(wanted) is some(table)
      and (old @guests).get(id) is some(was) {
    if was.attendance is not :declined
        and head_count(old @guests, wanted) < table.seats
        and not has_rival_at(old @guests, @keep_apart, id, wanted) {
      succeeds
    }
  }

  guest = @guests.get(id) else fail Refusal.no_such_guest
  if table_id is some(wanted) {
    if not @tables.has(wanted) { fail Refusal.no_such_table }
    if guest.attendance is :declined { fail Refusal.guest_declined }
  }

  var proposed = copy @guests
  proposed[id] = Guest { ..guest, table_id }
  @check_seating(proposed)
  @guests = proposed
}

// Either guest may be without a table, and then the other ends up without one.
pub fn Wedding.swap_guests(edit self, first_id: Str, second_id: Str) {
  claim if succeeds {
    @guests.get(first_id)?.seat() == (old @guests).get(second_id)?.seat()
      and @guests.get(second_id)?.seat() == (old @guests).get(first_id)?.seat()
  }

  claim every id, was in old @guests { id == first_id or id == second_id or @guests.get(id) == was }

  // A swap is refused only for good reason, which a full table isn't.
  claim if (old @guests).get(first_id)?.seat() is some(first_table)
      and (old @guests).get(second_id)?.seat() is some(second_table) {
    if first_id != second_id
        and not has_rival_at(old @guests, @keep_apart, first_id, second_table)
        and not has_rival_at(old @guests, @keep_apart, second_id, first_table) {
      succeeds
    }
  }

  first = @guests.get(first_id) else fail Refusal.no_such_guest
  second = @guests.get(second_id) else fail Refusal.no_such_guest
  if first_id == second_id { fail Refusal.same_guest }
  if first.attendance is :declined or second.attendance is :declined { fail Refusal.guest_declined }

  var proposed = copy @guests
  proposed[first_id] = Guest { ..first, table_id: second.table_id }
  proposed[second_id] = Guest { ..second, table_id: first.table_id }
  prove every table_id: Text {
    head_count(proposed, table_id) == head_count(@guests, table_id)
  }

  @check_seating(proposed)
  @guests = proposed
}
