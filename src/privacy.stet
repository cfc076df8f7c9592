// Proves what can't be learned from what a caterer or a party is sent. Each proof compares two
// weddings that differ in everything that's hidden. Nothing calls this code.
part lemmas/plates

import ./lemmas/allergy_order
import ./refusal { Refusal }
import ./routes/meals
import ./routes/replies
import ./wedding {
  Allergies, Answer, Guest, Wedding, has_plates_of, members_of, reply_reclaims_a_seat,
}

// ## A caterer

// What each guest who has a dish will eat, with nothing to say who they are.
spec fn plates(guests: Map<Text, Guest>) -> [(Text?, Allergies)] {
  guests.entry_list()
    .filter(entry => entry.value.dish_id is not none)
    .map(entry => (entry.value.dish_id, entry.value.allergies))
}

// Weddings with the same menu and the same plates, in any order, send the same order. So it doesn't
// depend on names, ids, parties, seating, rules, those who aren't coming or the guest list's order.
pub proof fn order_shows_only_plates(a: Wedding, b: Wedding) {
  require a.are_meals_closed == b.are_meals_closed, a.order_revision == b.order_revision
  require identical(a.dishes, b.dishes), is_permutation(plates(a.guests), plates(b.guests))
  claim (a.order() is none) == (b.order() is none)
  claim if a.order() is some(first) and b.order() is some(second) {
    meals.view(first) == meals.view(second)
  }

  if a.order() is some(first) and b.order() is some(second) {
    prove every id, line in first.lines { second.lines.get(id) == line } by {
      same_total(a, b, id)
      prove second.lines.has(id)
      prove every listed in line.allergies + second.lines[id].allergies {
        line.allergies.count_of(listed) == second.lines[id].allergies.count_of(listed)
      } by {
        same_allergies(a, b, id, listed)
      }

      allergy_order.sort_alike(line.allergies, second.lines[id].allergies)
    }
  }
}

// So an edit to a wedding whose meals stay closed sends the very same order, since `Wedding` claims
// all of this of every edit.
pub proof fn closed_order_stays_the_same(was: Wedding, now: Wedding) {
  require was.are_meals_closed, now.are_meals_closed, was.order_revision == now.order_revision
  require identical(was.dishes, now.dishes)
  require has_plates_of(was.guests, now.guests), has_plates_of(now.guests, was.guests)
  claim was.order() is some(first)
    and now.order() is some(second)
    and meals.view(first) == meals.view(second)

  same_plates(was.guests, now.guests)
  order_shows_only_plates(was, now)
}

// ## A party

// Says that two weddings agree in what's the party's business. Their seating, their rules and all
// the other parties may differ.
spec fn look_alike_to(party_id: Str, a: Wedding, b: Wedding) -> Bool {
  a.name == b.name
    and a.parties.get(party_id) == b.parties.get(party_id)
    and a.are_meals_closed == b.are_meals_closed
    and identical(a.dishes, b.dishes)
    and identical(members_of(a.guests, party_id), members_of(b.guests, party_id))
}

pub proof fn invitation_shows_nothing_else(party_id: Str, a: Wedding, b: Wedding) {
  require look_alike_to(party_id, a, b)
  claim identical(a.invitation(party_id), b.invitation(party_id))
  claim if a.invitation(party_id) is some(first) and b.invitation(party_id) is some(second) {
    replies.view(first) == replies.view(second)
  }
}

// Says that a member of the party who had declined now accepts.
spec fn has_a_return(wedding: Wedding, party_id: Str, answers: Map<Text, Answer>) -> Bool {
  any member in members_of(wedding.guests, party_id) {
    member.attendance is :declined
      and answers.get(member.id) is some(answer)
      and answer.is_attending
  }
}

proof fn own_return(wedding: Wedding, party_id: Str, answers: Map<Text, Answer>) {
  claim if wedding.invitation(party_id) is some(invitation)
      and invitation.refusal(answers) is none
      and reply_reclaims_a_seat(wedding, answers) {
    has_a_return(wedding, party_id, answers)
  }

  if wedding.invitation(party_id) is some(invitation) and invitation.refusal(answers) is none {
    prove every id, _ in answers {
      any member in invitation.members { member.id == id }
    }

    prove every member in invitation.members {
      wedding.guests.get(member.id)?.attendance == member.attendance
    }
  }
}

// Makes a reply, and returns what the party is told if it's refused.
fn refusal_of(edit wedding: Wedding, party_id: Str, answers: Map<Text, Answer>) -> Refusal? {
  claim match (old wedding).invitation(party_id) {
    none => result == :no_such_party
    some(invitation) => match invitation.refusal(answers) {
      some(reason) => result == reason.for_party()
      none => result is none
        or (result == :ask_the_couple and has_a_return(old wedding, party_id, answers))
    }
  }

  proof own_return(wedding, party_id, answers)
  wedding.reply(party_id, answers) catch refusal { return refusal.for_party() }
  none
}

// A reply gets the same response from both weddings, with one exception. If a member who had
// declined now accepts, it may be accepted by one and get `ask_the_couple` from the other.
pub fn reply_tells_nothing_else(
  party_id: Str,
  answers: Map<Text, Answer>,
  edit a: Wedding,
  edit b: Wedding,
) -> ProofOnly<Bool> fails nothing {
  claim result

  spec are_alike = look_alike_to(party_id, a, b)
  spec is_a_return = has_a_return(a, party_id, answers)
  first = refusal_of(edit a, party_id, answers)
  second = refusal_of(edit b, party_id, answers)
  proof_only(
    not are_alike
      or first == second
      or (is_a_return
        and (first, second) is (none, some(:ask_the_couple)) | (some(:ask_the_couple), none))
  )
}
