// Proves what can't be learned from what a caterer or a party is sent. Each proof compares two
// weddings that differ in everything that's hidden. Nothing calls this code.
part lemmas/plates

import ./lemmas/allergy_order
import ./routes/meals
import ./routes/replies
import ./wedding { Allergies, Guest, Wedding, has_plates_of, members_of }

// ## A caterer

// What each guest who has a dish will eat, with nothing to say who they are.
spec fn plates(guests: Map<Text, Guest>) -> [(Text?, Allergies)] {
  guests.entry_list()
    .filter(entry => entry.value.dish_id is not none)
    .map(entry => (entry.value.dish_id, entry.value.allergies))
}

// Weddings with the same menu and the same plates, in any order, send the same order. So it doesn't
// depend on names, ids, parties, seating, rules, those who aren't coming or the guest list's order.
pub proof fn order_shows_only_plates(a: Wedding, b: Wedding) {
  require a.are_meals_closed == b.are_meals_closed, a.order_revision == b.order_revision
  require identical(a.dishes, b.dishes), is_permutation(plates(a.guests), plates(b.guests))
  claim (a.order() is none) == (b.order() is none)
  claim if a.order() is some(first) and b.order() is some(second) {
    meals.view(first) == meals.view(second)
  }

  if a.order() is some(first) and b.order() is some(second) {
    prove every id, line in first.lines { second.lines.get(id) == line } by {
      same_total(a, b, id)
      prove second.lines.has(id)
      prove every listed in line.allergies + second.lines[id].allergies {
        line.allergies.count_of(listed) == second.lines[id].allergies.count_of(listed)
      } by {
        prove not listed.is_empty()
        same_allergies(a, b, id, listed)
      }

      allergy_order.sort_alike(line.allergies, second.lines[id].allergies)
    }

    prove first.lines.entry_list() == second.lines.entry_list()
  }
}

// So an edit to a wedding whose meals stay closed sends the very same order, since `Wedding` claims
// all of this of every edit.
pub proof fn closed_order_stays_the_same(was: Wedding, now: Wedding) {
  require was.are_meals_closed, now.are_meals_closed, was.order_revision == now.order_revision
  require identical(was.dishes, now.dishes)
  require has_plates_of(was.guests, now.guests), has_plates_of(now.guests, was.guests)
  claim was.order() is some(first)
    and now.order() is some(second)
    and meals.view(first) == meals.view(second)

  same_plates(was.guests, now.guests)
  order_shows_only_plates(was, now)
}

// ## A party

// Says that two weddings agree in what's the party's business. Their seating, their rules and all
// the other parties may differ.
spec fn look_alike_to(party_id: Str, a: Wedding, b: Wedding) -> Bool {
  a.name == b.name
    and a.parties.get(party_id) == b.parties.get(party_id)
    and a.are_meals_closed == b.are_meals_closed
    and identical(a.dishes, b.dishes)
    and identical(members_of(a.guests, party_id), members_of(b.guests, party_id))
}

pub proof fn invitation_shows_nothing_else(party_id: Str, a: Wedding, b: Wedding) {
  require look_alike_to(party_id, a, b)
  claim identical(a.invitation(party_id), b.invitation(party_id))
  claim if a.invitation(party_id) is some(first) and b.invitation(party_id) is some(second) {
    replies.view(first) == replies.view(second)
  }
}
