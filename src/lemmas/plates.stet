// Lemmas that relate a guest list to its plates.
part of privacy

proof fn same_total(a: Wedding, b: Wedding, dish_id: Text) {
  require is_permutation(plates(a.guests), plates(b.guests))
  claim a.guests.count((_, guest) => guest.dish_id == dish_id)
    == b.guests.count((_, guest) => guest.dish_id == dish_id)

  prove plates(a.guests).count(plate => plate.0 == dish_id)
    == plates(b.guests).count(plate => plate.0 == dish_id)
}

proof fn count_plates(wedding: Wedding, dish_id: Text, listed: Allergies) {
  claim wedding.guests.count((_, guest) => guest.dish_id == dish_id and guest.allergies == listed)
    == plates(wedding.guests).count(plate => plate.0 == dish_id and plate.1 == listed)
}

proof fn same_allergies(a: Wedding, b: Wedding, dish_id: Text, listed: Allergies) {
  require is_permutation(plates(a.guests), plates(b.guests))
  claim a.guests.count((_, guest) => guest.dish_id == dish_id and guest.allergies == listed)
    == b.guests.count((_, guest) => guest.dish_id == dish_id and guest.allergies == listed)

  // Each side is a count of plates, which doesn't depend on their order.
  count_plates(a, dish_id, listed)
  count_plates(b, dish_id, listed)
}

spec fn plates_by_id(guests: Map<Text, Guest>) -> [(Text, Text?, Allergies)] {
  guests.entry_list()
    .filter(entry => entry.value.dish_id is not none)
    .map(entry => (entry.key, entry.value.dish_id, entry.value.allergies))
}

proof fn count_by_id(guests: Map<Text, Guest>, plate: (Text, Text?, Allergies)) {
  claim plates_by_id(guests).count_of(plate)
    == if plate.1 is not none
        and guests.get(plate.0) is some(guest)
        and guest.dish_id == plate.1
        and guest.allergies == plate.2 {
          1
        } else {
          0
        }
}

proof fn same_plates(a: Map<Text, Guest>, b: Map<Text, Guest>) {
  require has_plates_of(a, b), has_plates_of(b, a)
  claim is_permutation(plates(a), plates(b))

  prove every plate in plates_by_id(a) + plates_by_id(b) {
    plates_by_id(a).count_of(plate) == plates_by_id(b).count_of(plate)
  } by {
    // With its guest's id, a plate is in each list at most once.
    count_by_id(a, plate)
    count_by_id(b, plate)
  }

  permutation_map(plates_by_id(a), plates_by_id(b), plate => (plate.1, plate.2))
  prove identical(plates(a), plates_by_id(a).map(plate => (plate.1, plate.2)))
  prove identical(plates(b), plates_by_id(b).map(plate => (plate.1, plate.2)))
}
