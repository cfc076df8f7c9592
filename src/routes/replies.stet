// The routes by which a party sees its invitation and replies to it, and those by which the couple
// records a reply or takes one back.
import json { Json }
import server/http { Request, Response, SignedIn }
import server/verbs { Verbs }
import ../refusal { Refusal }
import ../state { database }
import ../wedding { Allergies, Answer, Attendance, Invitation }
import ../writes
import ./plan { DishView }

pub fn add_routes(edit router: http.Router<Text>) {
  router.read("GET /invitation", show)
  router.write("POST /invitation/reply", reply)
  router.write("POST /parties/:id/reply", record_reply)
  router.write("DELETE /parties/:id/reply", take_back_reply)
}

// This isn't the couple's view of a guest, so that what's added there stays hidden from parties.
pub data MemberView {
  id: Text,
  name: Text,
  attendance: Attendance,
  dish: Text?,
  allergies: Allergies,
}

pub MemberView is Json { writes_null = true }

pub data InvitationView is Json {
  wedding: Text,
  party: Text,
  meals_closed: Bool,
  menu: List<DishView>,
  guests: List<MemberView>,
}

fn show(caller: SignedIn<Text>, request: Request) -> InvitationView {
  view(database.read(request, state => state.invitation(caller)))
}

// privacy.stet proves what this can't depend on, so put anything new here and not in the handler.
pub fn view(invitation: Invitation) -> InvitationView {
  InvitationView {
    wedding: invitation.wedding_name,
    party: invitation.party_name,
    meals_closed: invitation.are_meals_closed,
    menu: plan.menu_view(invitation.dishes),
    guests: invitation.members.map(member => MemberView {
      id: member.id,
      name: member.name,
      attendance: member.attendance,
      dish: member.dish_id,
      allergies: member.allergies,
    }),
  }
}

// A reply has two bodies, because a party has to get 400 for `may_remove`, and does so as long as
// its body doesn't declare that field. Sharing the other fields by `format.Flat` is slower to read,
// and changes which of a body's faults is reported.
data OwnReply is Json { guests: List<OwnAnswer> }
data RecordedReply is Json { guests: List<RecordedAnswer> }

data OwnAnswer is Json {
  id: Text,
  attending: Bool,
  dish: Text? = none,
  allergies: Allergies? = none,
}

data RecordedAnswer is Json {
  id: Text,
  attending: Bool,
  dish: Text? = none,
  allergies: Allergies? = none,
  may_remove: List<Text>? = none,
}

fn add_answer(
  edit answers: Map<Text, Answer>,
  id: Str,
  is_attending: Bool,
  dish_id: Text?,
  allergies: Allergies?,
) {
  if answers.has(id) { fail Refusal.listed_twice.to_error() }
  answers[id] = Answer { is_attending, dish_id, allergies }
}

fn reply(caller: SignedIn<Text>, request: Request, new: OwnReply) -> Response {
  var answers = Map<Text, Answer>()
  for guest in new.guests {
    add_answer(edit answers, guest.id, guest.attending, guest.dish, guest.allergies)
  }

  writes.save(caller, request, (state, tx) => {
    state.reply(tx, answers)
    http.empty(204)
  })
}

// The couple records a reply that came by post or by phone, or rewords an allergy.
fn record_reply(caller: SignedIn<Text>, request: Request, id: Str, new: RecordedReply) -> Response {
  var answers = Map<Text, Answer>(), may_remove = Map<Text, List<Text>>()
  for guest in new.guests {
    add_answer(edit answers, guest.id, guest.attending, guest.dish, guest.allergies)
    may_remove[guest.id] = guest.may_remove else []
  }

  plan.change(caller, request, wedding => wedding.record_reply(id, answers, may_remove))
}

fn take_back_reply(caller: SignedIn<Text>, request: Request, id: Str) -> Response {
  plan.change(caller, request, wedding => wedding.take_back_reply(id))
}
