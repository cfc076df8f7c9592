fn family() -> Names {
  var names = Names()
  for name in ["Ann D. Smith", "Zoë O'Neil", "Ginger", "Bo"] { names.add(name) }
  names
}

test "a name is spotted whatever its case, punctuation or accents' encoding" {
  expect family().appear_in(
    each("Ann: nuts", "nuts (ann)", "MRS SMITH can't eat egg", "Bo’s EpiPen", "Zoe\u{308} - soy")
  )
}

test "a text of one word is no exception" {
  expect family().appear_in(each("ginger", "Ginger.", "Ann"))
}

test "an allergy that only resembles a name is let through" {
  expect not family().appear_in(each("", "annatto dye", "vitamin D", "bok choy"))
}

test "the words that describe a place aren't taken for a name, but the name in it is" {
  var names = Names()
  names.add(
    each(
      "Mr and Mrs Lee",
      "Lee, friend of the bride",
      "Lee's plus one",
      "Baby Lee",
      "Guest of Lee",
      "Lee's child (10)",
      "Carer for Lee",
      "Nanny with Lee",
      "Lee, aunt to the groom",
    )
  )

  expect names.appear_in("Lee: nuts")
  expect not names.appear_in(
    each(
      "nuts and eggs",
      "oil of peppermint",
      "all the nuts",
      "carries one EpiPen",
      "egg plus milk",
      "baby corn",
      "this guest is coeliac",
      "child dose, 10 mg",
      "watch for sesame",
      "anything with soy",
      "allergic to fish",
    )
  )
}

fn guest_list() -> Names {
  var names = Names()
  for name in ["Ann Marie Smith", "Jones, Di", "Olive D. Rice", "Ginger", "Plus one"] {
    names.add(name)
  }

  names
}

test "a full name is spotted in either order, with or without its middle" {
  expect guest_list().appear_in(
    each("for ann smith", "Ann Marie's pie", "Di Jones: soy", "(Olive D. Rice)", "Rice, Olive")
  )
}

test "food that shares a word with a name is spotted too, unless it's a common word" {
  expect guest_list()
    .appear_in(each("Ginger chicken", "Granny Smith apples", "Olive and rice salad"))
  expect not guest_list().appear_in("Soup plus one side")
}
