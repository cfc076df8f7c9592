// Proposing tables for the guests who have none. It's greedy: a group that's placed stays there.
part of wedding

// What a suggestion may use. A set that's none means all of them.
pub data Scope { parties: Set<Text>?, tables: Set<Text>?, includes_awaited: Bool }

fn Scope.has_party(self, id: Str) -> Bool {
  if @parties is some(ids) { ids.has(id) } else { true }
}

fn Scope.has_table(self, id: Str) -> Bool {
  if @tables is some(ids) { ids.has(id) } else { true }
}

// Returns whether the guest is in their party's group, which is placed whole or left out.
fn Guest.needs_seat(self, scope: Scope) -> Bool {
  @table_id is none
    and (@attendance is :attending or (@attendance is :awaited and scope.includes_awaited))
    and scope.has_party(@party_id)
}

pub type LeftOut = no_room | kept_apart
pub LeftOut is Json

// Moves are keyed by guest, and reasons by party. Both are in the order of parties and their
// guests.
pub data Suggestion { moves: Map<Text, Move>, left_out: Map<Text, LeftOut> }

pub fn Wedding.suggest(self, scope: Scope) -> Suggestion {
  if scope.parties is some(ids) and ids.any(id => not @parties.has(id)) {
    fail Refusal.no_such_party
  }

  if scope.tables is some(ids) and ids.any(id => not @tables.has(id)) { fail Refusal.no_such_table }

  groups = @groups(scope)
  outcomes = @place_groups(scope, groups)
  var suggestion = Suggestion { moves: Map(), left_out: Map() }
  for group in groups {
    match outcomes[group.party_id] {
      :placed(table_id) => for id in group.members {
        suggestion.moves[id] = Move { from: none, to: table_id }
      }
      :left_out(reason) => suggestion.left_out[group.party_id] = reason
    }
  }

  suggestion
}

// ## Groups

data Group {
  party_id: Text,
  members: List<Text> = [],
  rivals: List<Text> = [],   // the guests whom any member must be kept from
  joins: Set<Text> = Set(),  // the offered tables where the rest of the party sit
}

// Returns the groups that aren't empty, in the order that their parties were invited.
fn Wedding.groups(self, scope: Scope) -> List<Group> {
  var groups = Map<Text, Group>()
  for party_id, _ in @parties { groups[party_id] = Group { party_id } }
  for id, guest in @guests {
    if guest.needs_seat(scope) { groups[guest.party_id].members.push(id) }
    if guest.seat() is some(table_id) and scope.has_table(table_id) {
      groups[guest.party_id].joins.add(table_id)
    }
  }

  for _, pair in @keep_apart {
    (first, second) = (@guests[pair.first], @guests[pair.second])
    if first.needs_seat(scope) { groups[first.party_id].rivals.push(pair.second) }
    if second.needs_seat(scope) { groups[second.party_id].rivals.push(pair.first) }
  }

  groups.values().filter(group => not group.members.is_empty())
}

// ## Placing them

type Outcome = placed(Text) | left_out(LeftOut)

// Returns each group's outcome, keyed by its party.
fn Wedding.place_groups(self, scope: Scope, groups: List<Group>) -> Map<Text, Outcome> {
  var free_seats = Map<Text, Int>(), outcomes = Map<Text, Outcome>()
  for id, table in @tables {
    if scope.has_table(id) { free_seats[id] = table.seats - head_count(@guests, id) }
  }

  // Joining groups go first, and then larger ones. The sort is stable.
  for group in groups.sorted_by(group => (group.joins.is_empty(), -group.members.size)) {
    barred = Set.of(group.rivals.filter_map(id => @guests[id].seat_given(scope, outcomes)))
    outcome = group.choose_table(free_seats, barred)
    if outcome is :placed(table_id) { free_seats[table_id] -= group.members.size }
    outcomes[group.party_id] = outcome
  }

  outcomes
}

// The table where the guest would sit, counting the groups that have been placed so far.
fn Guest.seat_given(self, scope: Scope, outcomes: Map<Text, Outcome>) -> Text? {
  if not @needs_seat(scope) { return @seat() }
  if outcomes.get(@party_id) is some(:placed(table_id)) { table_id } else { none }
}

// Takes the fitting table with the most free seats, or the first of several. `barred` has the
// tables where its rivals sit.
fn Group.choose_table(self, free_seats: Map<Text, Int>, barred: Set<Text>) -> Outcome {
  is_divided = Set.of(@members).has_any(Set.of(@rivals))
  var outcome = Outcome.left_out(:no_room), most = 0
  for id, free in free_seats {
    if free < @members.size or free <= most { continue }
    if not @joins.is_empty() and not @joins.has(id) { continue }

    if not is_divided and not barred.has(id) {
      (outcome, most) = (:placed(id), free)
    } else if outcome is :left_out(_) {
      outcome = :left_out(:kept_apart)
    }
  }

  outcome
}
