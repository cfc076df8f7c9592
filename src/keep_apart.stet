// The pairs of guests who must be at different tables. A rule names its guests by id, so renaming
// one doesn't touch it.
part of wedding

fn Pair.has(self, guest_id: Str) -> Bool { @first == guest_id or @second == guest_id }

fn Pair.sits_together(self, guests: Map<Text, Guest>) -> Bool {
  guests.get(@first)?.seat() is some(table_id) and guests.get(@second)?.seat() == table_id
}

pub fn Wedding.add_rule(edit self, id: Str, pair: Pair) {
  require not @keep_apart.has(id)
  claim if succeeds { @keep_apart.get(id) == pair }

  // Nobody is moved to make way for a rule, so one that the seating breaks has to be refused.
  claim identical(@guests, old @guests)

  // A rule is refused only for good reason.
  claim if @guests.get(pair.first) is some(first) and @guests.get(pair.second) is some(second) {
    succeeds
      == (pair.first != pair.second
        and (first.seat() is none or first.seat() != second.seat())
        and (old @keep_apart).size < max_rules
        and (every _, other in old @keep_apart {
          other != pair and other != Pair { first: pair.second, second: pair.first }
        }))
  }

  if not @guests.has(pair.first) or not @guests.has(pair.second) { fail Refusal.no_such_guest }
  if pair.first == pair.second { fail Refusal.same_guest }
  if @keep_apart.any((_, other) => other.has(pair.first) and other.has(pair.second)) {
    fail Refusal.rule_exists
  }

  if pair.sits_together(@guests) { fail Refusal.kept_apart }
  if @keep_apart.size >= max_rules { fail Refusal.over_quota }
  @keep_apart[id] = pair
}

pub fn Wedding.remove_rule(edit self, id: Str) {
  claim succeeds == (old @keep_apart).has(id)
  claim not @keep_apart.has(id)
  claim every other, pair in old @keep_apart { other == id or @keep_apart.get(other) == pair }

  if not @keep_apart.has(id) { fail Refusal.no_such_rule }
  @keep_apart.retain((other, _) => other != id)
}

// Returns whether this has every rule that `was` did, or else differs only by one removed rule.
pub fn Wedding.keeps_rules_of(self, was: Wedding) -> Bool {
  // A new field won't compile until it's listed here.
  Wedding { name, parties, guests, dishes, tables, keep_apart, are_meals_closed, order_revision } =
    self
  lost = was.keep_apart.count((id, pair) => keep_apart.get(id) != pair)
  lost == 0
    or (lost == 1
      and keep_apart.size == was.keep_apart.size - 1
      and name == was.name
      and parties == was.parties
      and guests == was.guests
      and dishes == was.dishes
      and tables == was.tables
      and are_meals_closed == was.are_meals_closed
      and order_revision == was.order_revision)
}
