// Closing meal selection, and the order that caterers then see.
part of wedding

// Says that the text is a dish's name, or an allergy of a guest who's coming.
spec fn is_for_caterers(text: Str, wedding: Wedding) -> Bool {
  (any _, name in wedding.dishes { name == text }) or any _, guest in wedding.guests {
    guest.attendance is :attending and any allergy in guest.allergies { allergy == text }
  }
}

spec fn names_a_guest(text: Str, guests: Map<Text, Guest>) -> Bool {
  any _, guest in guests { names.mentions(text, guest.name) }
}

// `allowed` has the texts that the couple says name nobody. Closing again changes nothing.
pub fn Wedding.close_meals(edit self, allowed: Set<Text>) {
  claim succeeds
    == ((every _, guest in @guests {
      guest.attendance is not :attending or guest.dish_id is not none
    }) and (old @are_meals_closed or allowed.has_all((old self).held_texts())))

  // The order has no word of any guest's name, except in a text that this very call allowed.
  claim if succeeds and not old @are_meals_closed and @order() is some(order) {
    every _, line in order.lines {
      (allowed.has(line.dish) or not names_a_guest(line.dish, @guests))
        and every plate in line.allergies {
          every allergy in plate { allowed.has(allergy) or not names_a_guest(allergy, @guests) }
        }
    }
  }

  claim if succeeds { @are_meals_closed }
  claim if succeeds and not old @are_meals_closed { @order_revision > old @order_revision }

  if @are_meals_closed { return }
  if @guests.any((_, guest) => guest.attendance is :attending and guest.dish_id is none) {
    fail Refusal.dish_missing
  }

  if not allowed.has_all(@held_texts()) { fail Refusal.name_in_order }
  @order_revision += 1
  @are_meals_closed = true
}

// The dishes' names and the allergies that meals can't close on, unless the couple allows them.
fn Wedding.held_texts(self) -> Set<Text> {
  claim every text: Text {
    result.has(text) == (is_for_caterers(text, self) and names_a_guest(text, @guests))
  }

  (everyone, texts) = (@guest_names(), @texts_for_caterers())
  var held = Set<Text>()
  for text in texts {
    invariant every done: Text {
      held.has(done) == (texts.has(done) and not _rest.has(done) and names_a_guest(done, @guests))
    }

    if everyone.appear_in(text) { held.add(text) }
  }

  held
}

fn Wedding.guest_names(self) -> Names {
  claim every text: Text { result.appear_in(text) == names_a_guest(text, @guests) }

  var everyone = Names()
  for _, guest in @guests {
    invariant every text: Text {
      everyone.appear_in(text)
        == any id, done in @guests { not _rest.has(id) and names.mentions(text, done.name) }
    }

    everyone.add(guest.name)
  }

  everyone
}

fn Wedding.texts_for_caterers(self) -> Set<Text> {
  claim every text: Text { result.has(text) == is_for_caterers(text, self) }

  var texts = Set<Text>()
  for _, name in @dishes { texts.add(name) }
  for _, guest in @guests {
    if guest.attendance is :attending { texts.extend(guest.allergies) }
  }

  texts
}

// The held texts, and the ids of the dishes and the guests that have one.
pub data NamesInOrder is Json { dishes: List<Text>, guests: List<Text>, texts: List<Text> }

pub fn Wedding.names_in_order(self) -> NamesInOrder {
  claim every text: Text {
    result.texts.has(text) == (is_for_caterers(text, self) and names_a_guest(text, @guests))
  }

  held = @held_texts()
  NamesInOrder {
    dishes: @dishes.filter((_, name) => held.has(name)).keys(),
    guests: @guests
      .filter((_, guest) => {
        guest.attendance is :attending and guest.allergies.any(allergy => held.has(allergy))
      })
      .keys(),
    texts: held.keys().sorted(),
  }
}

// This is the only way to change an order. Caterers see nothing until meals are closed again.
pub fn Wedding.reopen_meals(edit self) {
  claim identical(self, Wedding { ..old self, are_meals_closed: false })

  @are_meals_closed = false
}

fn Wedding.check_meals_are_open(self) {
  if @are_meals_closed { fail Refusal.meals_closed }
}

// `allergies` has an entry for each plate that has any, since a cook needs to know which go
// together.
pub data OrderLine { dish: Name, total: Int, allergies: List<Allergies> }

// All that a caterer may see. The lines are keyed by dish.
pub data Order { revision: Int, lines: Map<Text, OrderLine> }

pub fn Wedding.order(self) -> Order? {
  claim (result is not none) == @are_meals_closed

  // It holds nothing but dishes, their totals, and the allergies of those who chose them.
  claim if result is some(order) {
    every id, line in order.lines {
      @dishes.get(id) == line.dish
        and line.total == @guests.count((_, guest) => guest.dish_id == id)
        and every listed in line.allergies {
          any _, guest in @guests { guest.dish_id == id and guest.allergies == listed }
        }
    }
  }

  // Each guest who has allergies gets a plate of their own, even if another's are the same.
  claim if result is some(order) {
    every id, line in order.lines {
      line.allergies.size
          == @guests.count((_, guest) => guest.dish_id == id and not guest.allergies.is_empty())
        and every listed: Allergies {
          listed.is_empty()
            or line.allergies.count_of(listed)
              == @guests.count((_, guest) => guest.dish_id == id and guest.allergies == listed)
        }
    }
  }

  // Its dishes are in the menu's order, and its plates are sorted.
  claim if result is some(order) {
    order.revision == @order_revision
      and order.lines.keys() == @dishes.keys()
      and every _, line in order.lines {
        line.allergies.sorted((a, b) => a < b) and not line.allergies.has([])
      }
  }

  // Nobody who's coming goes without a meal, or has an allergy left off their dish.
  claim if result is some(order) {
    every _, guest in @guests {
      if guest.attendance is :attending {
        guest.dish_id is some(id)
          and order.lines.get(id) is some(line)
          and (guest.allergies.is_empty() or line.allergies.has(guest.allergies))
      }
    }
  }

  if not @are_meals_closed { return none }
  var lines = Map<Text, OrderLine>()
  for id, name in @dishes {
    invariant every dish_id, line in lines { has_every_allergy(line, @guests, dish_id) }

    lines[id] = order_line(@guests, id, name)
  }

  Order { revision: @order_revision, lines }
}

spec fn has_every_allergy(line: OrderLine, guests: Map<Text, Guest>, dish_id: Str) -> Bool {
  every _, guest in guests {
    guest.dish_id != dish_id or guest.allergies.is_empty() or line.allergies.has(guest.allergies)
  }
}

fn order_line(guests: Map<Text, Guest>, dish_id: Str, dish: Name) -> OrderLine {
  claim has_every_allergy(result, guests, dish_id)
  claim result.allergies.sorted((a, b) => a < b) and not result.allergies.has([])

  // Two guests with the same allergies get a plate each.
  claim result.allergies.size
    == guests.count((_, guest) => guest.dish_id == dish_id and not guest.allergies.is_empty())
  claim every listed: Allergies {
    listed.is_empty()
      or result.allergies.count_of(listed)
        == guests.count((_, guest) => guest.dish_id == dish_id and guest.allergies == listed)
  }

  allergies = guests.filter_map((_, guest) => {
    if guest.dish_id == dish_id and not guest.allergies.is_empty() {
      some(copy guest.allergies)
    } else {
      none
    }
  })

  spec eaters = guests.entry_list()
    .filter(entry => entry.value.dish_id == dish_id and not entry.value.allergies.is_empty())
  prove identical(allergies, eaters.map(entry => entry.value.allergies))
  prove every listed: Allergies {
    listed.is_empty()
      or allergies.count_of(listed)
        == guests.count((_, guest) => guest.dish_id == dish_id and guest.allergies == listed)
  }

  prove is_permutation(allergies.sorted(), allergies)
  proof allergy_order.can_be_sorted(allergies)

  // They're sorted so that their order doesn't follow the guest list's.
  OrderLine {
    dish,
    total: guests.count((_, guest) => guest.dish_id == dish_id),
    allergies: allergies.sorted(),
  }
}
