// Proposing tables for the guests who have none. It's greedy: a group that's placed stays there.
part of wedding

// What a suggestion may use. A set that's none means all of them.
pub data Scope { parties: Set<Text>?, tables: Set<Text>?, includes_awaited: Bool }

fn Scope.has_party(self, id: Str) -> Bool {
  if @parties is some(ids) { ids.has(id) } else { true }
}

fn Scope.has_table(self, id: Str) -> Bool {
  if @tables is some(ids) { ids.has(id) } else { true }
}

// Returns whether the guest is in their party's group, which is placed whole or left out.
fn Guest.needs_seat(self, scope: Scope) -> Bool {
  claim result
    == (scope.has_party(@party_id) and @table_id is none and match @attendance {
      :attending => true
      :awaited => scope.includes_awaited
      :declined => false
    })

  @table_id is none
    and (@attendance is :attending or (@attendance is :awaited and scope.includes_awaited))
    and scope.has_party(@party_id)
}

pub type LeftOut = no_room | kept_apart
pub LeftOut is Json

// Moves are keyed by guest, and reasons by party. Both are in the order of parties and their
// guests.
pub data Suggestion { moves: Map<Text, Move>, left_out: Map<Text, LeftOut> }

// ## What the claims mean

spec fn is_in_group(wedding: Wedding, scope: Scope, party_id: Str, id: Str) -> Bool {
  wedding.guests.get(id) is some(guest) and guest.party_id == party_id and guest.needs_seat(scope)
}

spec fn group_size(wedding: Wedding, scope: Scope, party_id: Str) -> Int {
  wedding.guests.count((_, guest) => guest.party_id == party_id and guest.needs_seat(scope))
}

// Says that someone in the party's group must be kept from this guest.
spec fn is_rival(wedding: Wedding, scope: Scope, party_id: Str, id: Str) -> Bool {
  any _, pair in wedding.keep_apart {
    (pair.first == id and is_in_group(wedding, scope, party_id, pair.second))
      or (pair.second == id and is_in_group(wedding, scope, party_id, pair.first))
  }
}

// Says that the table is offered, and that some of the party already sit there.
spec fn is_joined(wedding: Wedding, scope: Scope, party_id: Str, table_id: Str) -> Bool {
  scope.has_table(table_id)
    and any _, guest in wedding.guests { guest.party_id == party_id and guest.seat() == table_id }
}

spec fn may_use(wedding: Wedding, scope: Scope, party_id: Str, table_id: Str) -> Bool {
  wedding.tables.has(table_id)
    and scope.has_table(table_id)
    and (is_joined(wedding, scope, party_id, table_id)
      or every other: Text { not is_joined(wedding, scope, party_id, other) })
}

// Says that the party's group could still go to the table, once the moves are made.
spec fn group_fits_after_moves(
  wedding: Wedding,
  scope: Scope,
  moves: Map<Text, Move>,
  party_id: Str,
  table_id: Str,
) -> Bool {
  wedding.tables.get(table_id) is some(table)
    and head_count_after_moves(wedding, moves, table_id) + group_size(wedding, scope, party_id)
      <= table.seats
    and every id, guest in wedding.guests {
      if is_rival(wedding, scope, party_id, id) {
        not is_in_group(wedding, scope, party_id, id)
          and seat_after_moves(guest, moves.get(id)) != table_id
      }
    }
}

// ## Suggesting

pub fn Wedding.suggest(self, scope: Scope) -> Suggestion {
  claim succeeds
    == ((if scope.parties is some(ids) {
      every id in ids { @parties.has(id) }
    })
      and (if scope.tables is some(ids) {
        every id in ids { @tables.has(id) }
      }))

  // `move_guests` accepts the moves.
  claim if succeeds {
    are_valid_moves(self, result.moves) and seating_holds_after_moves(self, result.moves)
  }

  // Only a guest who has no table is moved, and only to one that their group may use.
  claim if succeeds {
    every id, move in result.moves {
      @guests.get(id) is some(guest)
        and guest.table_id is none
        and guest.needs_seat(scope)
        and move.to is some(table_id)
        and may_use(self, scope, guest.party_id, table_id)
    }
  }

  // Each group goes whole to one table, or else is listed as left out.
  claim if succeeds {
    every id, guest in @guests {
      if guest.needs_seat(scope) {
        result.moves.has(id) != result.left_out.has(guest.party_id) and every other, _ in @guests {
          if is_in_group(self, scope, guest.party_id, other) {
            result.moves.get(other) == result.moves.get(id)
          }
        }
      }
    }
  }

  // A group is left out only if no table that it may use would fit it once the moves are made.
  claim if succeeds {
    every party_id, _ in result.left_out {
      group_size(self, scope, party_id) > 0 and every table_id, _ in @tables {
        not may_use(self, scope, party_id, table_id)
          or not group_fits_after_moves(self, scope, result.moves, party_id, table_id)
      }
    }
  }

  if scope.parties is some(ids) and ids.any(id => not @parties.has(id)) {
    fail Refusal.no_such_party
  }

  if scope.tables is some(ids) and ids.any(id => not @tables.has(id)) { fail Refusal.no_such_table }

  groups = @groups(scope)
  outcomes = @place_groups(scope, groups)
  suggestion = as_suggestion(groups, outcomes)
  prove every id, guest in @guests {
    suggestion.moves.get(id)
      == if guest.needs_seat(scope) and outcomes.get(guest.party_id) is some(:placed(to)) {
        some(Move { from: none, to })
      } else {
        none
      }
  }

  prove every id, guest in @guests {
    seat_after_moves(guest, suggestion.moves.get(id)) == guest.seat_after_placing(scope, outcomes)
  }

  prove every id: Text {
    head_count_after_moves(self, suggestion.moves, id)
      == head_count_after_placing(self, scope, outcomes, id)
  }

  suggestion
}

fn as_suggestion(groups: Map<Text, Group>, outcomes: Map<Text, Outcome>) -> Suggestion {
  claim every party_id: Text {
    result.left_out.has(party_id)
      == (groups.has(party_id) and outcomes.get(party_id) is some(:left_out(_)))
  }

  claim every party_id, group in groups {
    if outcomes.get(party_id) is some(:placed(_)) {
      every id in group.members { result.moves.has(id) }
    }
  }

  claim every id, move in result.moves {
    any party_id, group in groups {
      group.members.has(id)
        and outcomes.get(party_id) is some(:placed(to))
        and move == Move { from: none, to }
    }
  }

  var suggestion = Suggestion { moves: Map(), left_out: Map() }
  for party_id, group in groups {
    match outcomes[party_id] {
      :placed(table_id) => for id in group.members {
        suggestion.moves[id] = Move { from: none, to: table_id }
      }
      :left_out(reason) => suggestion.left_out[party_id] = reason
    }
  }

  suggestion
}
