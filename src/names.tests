fn family() -> Names {
  var names = Names()
  for name in ["Ann D. Smith", "Zoë O'Neil", "Ginger", "Bo"] { names.add(name) }
  names
}

test "a name is spotted whatever its case, punctuation or accents' encoding" {
  expect family().appear_in(
    each("Ann: nuts", "nuts (ann)", "MRS SMITH can't eat egg", "Bo’s EpiPen", "Zoe\u{308} - soy")
  )
}

test "an allergy that only resembles a name is let through" {
  expect not family().appear_in(each("ginger", "Ginger.", "annatto dye", "vitamin D", "bok choy"))
}
