// The dishes that guests choose from.
part of wedding

pub fn Wedding.add_dish(edit self, id: Str, name: Name) {
  require not @dishes.has(id)

  @check_meals_are_open()
  if @dishes.size >= max_dishes { fail Refusal.over_quota }
  @dishes[id] = name
}

pub fn Wedding.rename_dish(edit self, id: Str, name: Name) {
  if not @dishes.has(id) { fail Refusal.no_such_dish }
  @check_meals_are_open()
  @dishes[id] = name
}

pub fn Wedding.remove_dish(edit self, id: Str) {
  if not @dishes.has(id) { fail Refusal.no_such_dish }
  @check_meals_are_open()
  if @guests.any((_, guest) => guest.dish_id == id) { fail Refusal.dish_is_chosen }
  @dishes.retain((other, _) => other != id)
}
