// What holds between the turns of a suggestion, and lemmas that each turn keeps it so.
part of wedding

spec fn head_count_after_placing(
  wedding: Wedding,
  scope: Scope,
  outcomes: Map<Text, Outcome>,
  table_id: Str,
) -> Int {
  wedding.guests.count((_, guest) => guest.seat_after_placing(scope, outcomes) == table_id)
}

// This is `group_fits_after_moves`, partway through a suggestion.
spec fn group_fits_after_placing(
  wedding: Wedding,
  scope: Scope,
  outcomes: Map<Text, Outcome>,
  party_id: Str,
  table_id: Str,
) -> Bool {
  wedding.tables.get(table_id) is some(table)
    and head_count_after_placing(wedding, scope, outcomes, table_id)
        + group_size(wedding, scope, party_id)
      <= table.seats
    and every id, guest in wedding.guests {
      if is_rival(wedding, scope, party_id, id) {
        not is_in_group(wedding, scope, party_id, id)
          and guest.seat_after_placing(scope, outcomes) != table_id
      }
    }
}

// Says that the groups that are placed so far would overfill no table, and seat no pair together.
spec fn seating_holds_after_placing(
  wedding: Wedding,
  scope: Scope,
  outcomes: Map<Text, Outcome>,
) -> Bool {
  (every id, table in wedding.tables {
    head_count_after_placing(wedding, scope, outcomes, id) <= table.seats
  })
    and (every _, pair in wedding.keep_apart {
      if wedding.guests.get(pair.first) is some(first)
          and wedding.guests.get(pair.second) is some(second)
          and first.seat_after_placing(scope, outcomes) is some(table_id) {
        second.seat_after_placing(scope, outcomes) != table_id
      }
    })
}

// Says that the plan so far could be suggested as it stands.
spec fn is_sound_placing(wedding: Wedding, scope: Scope, outcomes: Map<Text, Outcome>) -> Bool {
  seating_holds_after_placing(wedding, scope, outcomes) and every party_id, outcome in outcomes {
    is_justified_outcome(wedding, scope, outcomes, party_id, outcome)
  }
}

// Says that the group is at a table that it may use, or else has nowhere to go.
spec fn is_justified_outcome(
  wedding: Wedding,
  scope: Scope,
  outcomes: Map<Text, Outcome>,
  party_id: Str,
  outcome: Outcome,
) -> Bool {
  match outcome {
    :placed(table_id) => may_use(wedding, scope, party_id, table_id)
    :left_out(_) => every table_id, _ in wedding.tables {
      not may_use(wedding, scope, party_id, table_id)
        or not group_fits_after_placing(wedding, scope, outcomes, party_id, table_id)
    }
  }
}

spec fn are_free_seats(
  free_seats: Map<Text, Int>,
  wedding: Wedding,
  scope: Scope,
  outcomes: Map<Text, Outcome>,
) -> Bool {
  (every id: Text {
    free_seats.has(id) == (wedding.tables.has(id) and scope.has_table(id))
  })
    and every id, free in free_seats {
      wedding.tables.get(id) is some(table)
        and free == table.seats - head_count_after_placing(wedding, scope, outcomes, id)
    }
}

// Says that `after` is `before` with one more group's outcome.
spec fn is_next(
  before: Map<Text, Outcome>,
  after: Map<Text, Outcome>,
  party_id: Str,
  outcome: Outcome,
) -> Bool {
  not before.has(party_id)
    and after.get(party_id) == outcome
    and every id: Text { id == party_id or after.get(id) == before.get(id) }
}

proof fn counts_grow(
  wedding: Wedding,
  scope: Scope,
  before: Map<Text, Outcome>,
  after: Map<Text, Outcome>,
  party_id: Text,
  outcome: Outcome,
) {
  require is_next(before, after, party_id, outcome)
  claim every id: Text {
    head_count_after_placing(wedding, scope, after, id)
      == head_count_after_placing(wedding, scope, before, id)
        + if outcome == :placed(id) { group_size(wedding, scope, party_id) } else { 0 }
  }
}

// Tables only fill up, so a group that had nowhere to go at its turn still has nowhere later.
proof fn stays_sound(
  wedding: Wedding,
  scope: Scope,
  before: Map<Text, Outcome>,
  after: Map<Text, Outcome>,
  party_id: Text,
  outcome: Outcome,
) {
  require is_next(before, after, party_id, outcome) and is_sound_placing(wedding, scope, before)
  require is_justified_outcome(wedding, scope, before, party_id, outcome)
  require if outcome is :placed(id) {
    group_fits_after_placing(wedding, scope, before, party_id, id)
  }

  claim is_sound_placing(wedding, scope, after)

  counts_grow(wedding, scope, before, after, party_id, outcome)
  prove every _, guest in wedding.guests {
    guest.seat_after_placing(scope, before) is none
      or guest.seat_after_placing(scope, after) == guest.seat_after_placing(scope, before)
  }

  prove every id: Text {
    head_count_after_placing(wedding, scope, before, id)
      <= head_count_after_placing(wedding, scope, after, id)
  }

  prove every other: Text {
    every id, _ in wedding.tables {
      if group_fits_after_placing(wedding, scope, after, other, id) {
        group_fits_after_placing(wedding, scope, before, other, id)
      }
    }
  }
}
