// Giving each group a table in turn, for a suggestion.
part of wedding

type Outcome = placed(Text) | left_out(LeftOut)

// The table where the guest would sit, counting the groups that have been placed so far.
fn Guest.seat_after_placing(self, scope: Scope, outcomes: Map<Text, Outcome>) -> Text? {
  if not @needs_seat(scope) { return @seat() }
  if outcomes.get(@party_id) is some(:placed(table_id)) { table_id } else { none }
}

// Returns each group's outcome, keyed by its party.
fn Wedding.place_groups(self, scope: Scope, groups: Map<Text, Group>) -> Map<Text, Outcome> {
  proved require every party_id, group in groups {
    group.members.size > 0 and is_group_of(group, self, scope, party_id)
  }

  claim is_sound_placing(self, scope, result)
  claim every party_id, _ in groups { result.has(party_id) }

  var free_seats = Map<Text, Int>(), outcomes = Map<Text, Outcome>()
  for id, table in @tables {
    invariant every done, free in free_seats {
      @tables.get(done) is some(its) and free == its.seats - head_count(@guests, done)
    }

    if scope.has_table(id) { free_seats[id] = table.seats - head_count(@guests, id) }
  }

  prove every id: Text {
    head_count_after_placing(self, scope, outcomes, id) == head_count(@guests, id)
  }

  // Joining groups go first, and then larger ones. The sort is stable.
  turns = groups.keys().sorted_by(id => (groups[id].joins.is_empty(), -groups[id].members.size))
  for at, party_id in turns {
    // After every turn, the plan so far could be suggested as it stands.
    invariant is_sound_placing(self, scope, outcomes)
      and are_free_seats(free_seats, self, scope, outcomes)
    invariant every i, id in turns { outcomes.has(id) == (i < at) }

    @place_group(scope, party_id, groups[party_id], edit free_seats, edit outcomes)
  }

  outcomes
}

// Takes one group's turn.
fn Wedding.place_group(
  self,
  scope: Scope,
  party_id: Str,
  group: Group,
  edit free_seats: Map<Text, Int>,
  edit outcomes: Map<Text, Outcome>,
) {
  proved require group.members.size > 0
    and is_group_of(group, self, scope, party_id)
    and not outcomes.has(party_id)
  proved require is_sound_placing(self, scope, outcomes)
    and are_free_seats(free_seats, self, scope, outcomes)
  claim is_sound_placing(self, scope, outcomes)
    and are_free_seats(free_seats, self, scope, outcomes)
  claim every id: Text {
    outcomes.has(id) == (id == party_id or (old outcomes).has(id))
  }

  barred = Set.of(group.rivals.filter_map(id => @guests[id].seat_after_placing(scope, outcomes)))
  prove every id: Text {
    barred.has(id) == any rival, guest in @guests {
      is_rival(self, scope, party_id, rival) and guest.seat_after_placing(scope, outcomes) == id
    }
  }

  prove every id in group.rivals { @guests.has(id) }
  prove group.joins.is_empty() or is_joined(self, scope, party_id, group.joins.keys()[0])
  prove every id, _ in free_seats {
    may_use(self, scope, party_id, id) == (group.joins.is_empty() or group.joins.has(id))
  }

  prove every id, free in free_seats {
    if group_fits_after_placing(self, scope, outcomes, party_id, id) {
      free >= group.members.size
        and not barred.has(id)
        and every rival in group.rivals { not group.members.has(rival) }
    }
  }

  prove every id, free in free_seats {
    group.can_go_to(id, free, barred)
      == (may_use(self, scope, party_id, id)
        and group_fits_after_placing(self, scope, outcomes, party_id, id))
  }

  outcome = group.choose_table(free_seats, barred)
  prove is_justified_outcome(self, scope, outcomes, party_id, outcome)
  spec before = outcomes
  if outcome is :placed(table_id) { free_seats[table_id] -= group.members.size }
  outcomes[party_id] = outcome
  proof counts_grow(self, scope, before, outcomes, party_id, outcomes[party_id])
  proof stays_sound(self, scope, before, outcomes, party_id, outcomes[party_id])
}

spec fn Group.can_go_to(self, table_id: Str, free: Int, barred: Set<Text>) -> Bool {
  free >= @members.size
    and (@joins.is_empty() or @joins.has(table_id))
    and not barred.has(table_id)
    and every id in @rivals { not @members.has(id) }
}

// Takes the fitting table with the most free seats, or the first of several. `barred` has the
// tables where its rivals sit.
fn Group.choose_table(self, free_seats: Map<Text, Int>, barred: Set<Text>) -> Outcome {
  proved require @members.size > 0
  claim match result {
    :placed(id) => free_seats.get(id) is some(free) and @can_go_to(id, free, barred)
    :left_out(_) => every id, free in free_seats { not @can_go_to(id, free, barred) }
  }

  is_divided = Set.of(@members).has_any(Set.of(@rivals))
  var outcome = Outcome.left_out(:no_room), most = 0
  for id, free in free_seats {
    invariant match outcome {
      :placed(best) => free_seats.get(best) == most and @can_go_to(best, most, barred)
      :left_out(_) => most == 0 and every done, seats in free_seats {
        _rest.has(done) or not @can_go_to(done, seats, barred)
      }
    }

    if free < @members.size or free <= most { continue }
    if not @joins.is_empty() and not @joins.has(id) { continue }

    if not is_divided and not barred.has(id) {
      (outcome, most) = (:placed(id), free)
    } else if outcome is :left_out(_) {
      outcome = :left_out(:kept_apart)
    }
  }

  outcome
}
