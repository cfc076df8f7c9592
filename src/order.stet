// The order that caterers see once meals are closed.
part of wedding

// `allergies` has an entry for each plate that has any, since a cook needs to know which go
// together.
pub data OrderLine { dish: Name, total: Int, allergies: List<Allergies> }

// All that a caterer may see. The lines are keyed by dish.
pub data Order { revision: Int, lines: Map<Text, OrderLine> }

pub fn Wedding.order(self) -> Order? {
  claim (result is not none) == @are_meals_closed

  // It has a line for each dish, in the menu's order, with the number of guests who chose it.
  claim if result is some(order) {
    order.revision == @order_revision
      and order.lines.keys() == @dishes.keys()
      and every id, line in order.lines {
        @dishes.get(id) == line.dish
          and line.total == @guests.count((_, guest) => guest.dish_id == id)
      }
  }

  // Nobody who's coming goes without a meal.
  claim if result is some(order) {
    every _, guest in @guests {
      if guest.attendance is :attending { guest.dish_id is some(id) and order.lines.has(id) }
    }
  }

  // Each guest who has allergies gets a plate of their own with all of them, even if another's are
  // the same. A dish has no other plates, and they're sorted.
  claim if result is some(order) {
    every id, line in order.lines {
      line.allergies.sorted((a, b) => a < b)
        and not line.allergies.has([])
        and every listed: Allergies {
          listed.is_empty()
            or line.allergies.count_of(listed)
              == @guests.count((_, guest) => guest.dish_id == id and guest.allergies == listed)
        }
    }
  }

  // This follows from the claim above. It's only a step towards `close_meals`'s claim about names.
  claim if result is some(order) {
    every id, line in order.lines {
      every listed in line.allergies {
        any _, guest in @guests { guest.dish_id == id and guest.allergies == listed }
      }
    }
  }

  if not @are_meals_closed { return none }
  var lines = Map<Text, OrderLine>()
  for id, name in @dishes { lines[id] = order_line(@guests, id, name) }

  Order { revision: @order_revision, lines }
}

fn order_line(guests: Map<Text, Guest>, dish_id: Str, dish: Name) -> OrderLine {
  // These are only a step towards `Wedding.order`'s claim about plates.
  claim result.allergies.sorted((a, b) => a < b) and not result.allergies.has([])
  claim every listed: Allergies {
    listed.is_empty()
      or result.allergies.count_of(listed)
        == guests.count((_, guest) => guest.dish_id == dish_id and guest.allergies == listed)
  }

  allergies = guests.filter_map((_, guest) => {
    if guest.dish_id == dish_id and not guest.allergies.is_empty() {
      some(copy guest.allergies)
    } else {
      none
    }
  })

  spec eaters = guests.entry_list()
    .filter(entry => entry.value.dish_id == dish_id and not entry.value.allergies.is_empty())
  prove identical(allergies, eaters.map(entry => entry.value.allergies))
  prove every listed: Allergies {
    listed.is_empty()
      or allergies.count_of(listed)
        == guests.count((_, guest) => guest.dish_id == dish_id and guest.allergies == listed)
  }

  prove is_permutation(allergies.sorted(), allergies)
  proof allergy_order.can_be_sorted(allergies)

  // They're sorted so that their order doesn't follow the guest list's.
  OrderLine {
    dish,
    total: guests.count((_, guest) => guest.dish_id == dish_id),
    allergies: allergies.sorted(),
  }
}
