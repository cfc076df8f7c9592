// Many moves that are made at once, and judged only by the seating that they end in.
part of wedding

// One guest's part of a list of moves. Each side is a table's id, or none for no table.
pub data Move { from: Text?, to: Text? }

// The ids of every rule that a list would break, or else of every table that it would overfill.
pub type Clash = rules(List<Text>) | tables(List<Text>)

// The table where the guest would sit, given their part of a list.
spec fn seat_after_moves(guest: Guest, move: Move?) -> Text? {
  if guest.attendance is :declined { return none }
  if move is some(listed) { listed.to } else { guest.table_id }
}

spec fn head_count_after_moves(wedding: Wedding, moves: Map<Text, Move>, table_id: Str) -> Int {
  wedding.guests.count((id, guest) => seat_after_moves(guest, moves.get(id)) == table_id)
}

spec fn is_broken_after_moves(pair: Pair, wedding: Wedding, moves: Map<Text, Move>) -> Bool {
  wedding.guests.get(pair.first) is some(first)
    and wedding.guests.get(pair.second) is some(second)
    and seat_after_moves(first, moves.get(pair.first)) is some(table_id)
    and seat_after_moves(second, moves.get(pair.second)) == table_id
}

// Says that nothing is wrong with any move, unless it's the seating that they end in.
spec fn are_valid_moves(wedding: Wedding, moves: Map<Text, Move>) -> Bool {
  every id, move in moves {
    wedding.guests.get(id) is some(guest)
      and guest.table_id == move.from
      and (if move.to is some(to) { wedding.tables.has(to) and guest.attendance is not :declined })
  }
}

// Says that the moves would overfill no table, and seat no pair together.
spec fn seating_holds_after_moves(wedding: Wedding, moves: Map<Text, Move>) -> Bool {
  (every id, table in wedding.tables { head_count_after_moves(wedding, moves, id) <= table.seats })
    and (every _, pair in wedding.keep_apart { not is_broken_after_moves(pair, wedding, moves) })
}

fn with_moves(guests: Map<Text, Guest>, moves: Map<Text, Move>) -> Map<Text, Guest> {
  claim every id, _ in guests { result.has(id) }
  claim every id, now in result {
    guests.get(id) is some(was)
      and now == if moves.get(id) is some(move) { Guest { ..was, table_id: move.to } } else { was }
  }

  claim every table_id: Text {
    head_count(result, table_id)
      == guests.count((id, guest) => seat_after_moves(guest, moves.get(id)) == table_id)
  }

  var moved = copy guests
  for id, edit guest in moved {
    if moves.get(id) is some(move) { guest.table_id = move.to }
  }

  moved
}

// Makes all of the moves, which are keyed by guest, or none of them.
pub fn Wedding.move_guests(edit self, moves: Map<Text, Move>) {
  // Each listed guest goes from the table that they had to the one that's asked for. Nothing else
  // about them changes, and nothing at all about anyone else.
  claim if succeeds {
    every id, move in moves {
      (old @guests).get(id) is some(was)
        and was.table_id == move.from
        and @guests.get(id) == Guest { ..was, table_id: move.to }
    }
  }

  claim every id, was in old @guests { moves.has(id) or @guests.get(id) == was }
  claim identical(self, Wedding { ..old self, guests: @guests })

  // A list is refused only for good reason.
  claim succeeds
    == (are_valid_moves(old self, moves) and seating_holds_after_moves(old self, moves))

  // A clash names just the rules that would be broken, or just the tables that would overflow.
  claim if fails Clash.rules(ids) {
    every id: Text {
      ids.has(id)
        == (@keep_apart.get(id) is some(pair) and is_broken_after_moves(pair, old self, moves))
    }
  }

  claim if fails Clash.tables(ids) {
    every id: Text {
      ids.has(id)
        == (@tables.get(id) is some(table)
          and head_count_after_moves(old self, moves, id) > table.seats)
    }
  }

  // Each refusal is sought in the whole list before the next is.
  if moves.any((id, _) => not @guests.has(id)) { fail Refusal.no_such_guest }
  if moves.any((_, move) => move.to is some(table_id) and not @tables.has(table_id)) {
    fail Refusal.no_such_table
  }

  if moves.any((id, move) => move.to is not none and @guests[id].attendance is :declined) {
    fail Refusal.guest_declined
  }

  if moves.any((id, move) => move.from != @guests[id].table_id) { fail Refusal.seating_changed }

  proposed = with_moves(@guests, moves)
  broken = @keep_apart.filter((_, pair) => pair.sits_together(proposed))
  if not broken.is_empty() { fail Clash.rules(broken.keys()) }

  overfull = @tables.filter((id, table) => head_count(proposed, id) > table.seats)
  if not overfull.is_empty() { fail Clash.tables(overfull.keys()) }
  @guests = proposed
}
