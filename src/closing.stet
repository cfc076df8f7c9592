// Closing meal selection, and reopening it.
part of wedding

// The other parts call this to refuse an edit that would change a closed order.
fn Wedding.check_meals_are_open(self) {
  if @are_meals_closed { fail Refusal.meals_closed }
}

// `allowed` has the texts that the couple says name nobody. Closing again changes nothing.
pub fn Wedding.close_meals(edit self, allowed: Set<Text>) {
  claim succeeds
    == ((every _, guest in @guests {
      guest.attendance is not :attending or guest.dish_id is not none
    }) and (old @are_meals_closed or allowed.has_all((old self).held_texts())))

  // The order has no word of any guest's name, except in a text that this very call allowed.
  claim if succeeds and not old @are_meals_closed and @order() is some(order) {
    every _, line in order.lines {
      (allowed.has(line.dish) or not names_a_guest(line.dish, @guests))
        and every plate in line.allergies {
          every allergy in plate { allowed.has(allergy) or not names_a_guest(allergy, @guests) }
        }
    }
  }

  claim if succeeds { @are_meals_closed }
  claim if succeeds and not old @are_meals_closed { @order_revision > old @order_revision }

  if @are_meals_closed { return }
  if @guests.any((_, guest) => guest.attendance is :attending and guest.dish_id is none) {
    fail Refusal.dish_missing
  }

  if not allowed.has_all(@held_texts()) { fail Refusal.name_in_order }
  @order_revision += 1
  @are_meals_closed = true
}

// This is the only way to change an order. Caterers see nothing until meals are closed again.
pub fn Wedding.reopen_meals(edit self) {
  claim identical(self, Wedding { ..old self, are_meals_closed: false })

  @are_meals_closed = false
}
