// The routes by which a party sees its invitation and replies to it, and those by which the couple
// records a reply or takes one back.
import json { Json }
import server/http { Request, Response, SignedIn }
import server/verbs { Verbs }
import ../refusal { Refusal }
import ../state { database }
import ../wedding { Allergies, Answer, Attendance, Invitation }
import ../writes
import ./plan { DishView }

pub fn add_routes(edit router: http.Router<Text>) {
  router.read("GET /invitation", show)
  router.write("POST /invitation/reply", reply)
  router.write("POST /parties/:id/reply", reply_for_party)
  router.write("DELETE /parties/:id/reply", take_back_reply)
}

// This isn't the couple's view of a guest, so that what's added there stays hidden from parties.
pub data MemberView {
  id: Text,
  name: Text,
  attendance: Attendance,
  dish: Text?,
  allergies: Allergies,
}

pub MemberView is Json { writes_null = true }

pub data InvitationView is Json {
  wedding: Text,
  party: Text,
  meals_closed: Bool,
  menu: List<DishView>,
  guests: List<MemberView>,
}

fn show(caller: SignedIn<Text>, request: Request) -> InvitationView {
  view(database.read(request, state => state.invitation(caller)))
}

// privacy.stet proves what this can't depend on, so put anything new here and not in the handler.
pub fn view(invitation: Invitation) -> InvitationView {
  InvitationView {
    wedding: invitation.wedding_name,
    party: invitation.party_name,
    meals_closed: invitation.are_meals_closed,
    menu: plan.menu_view(invitation.dishes),
    guests: invitation.members.map(member => MemberView {
      id: member.id,
      name: member.name,
      attendance: member.attendance,
      dish: member.dish_id,
      allergies: member.allergies,
    }),
  }
}

data NewAnswer is Json {
  id: Text,
  attending: Bool,
  dish: Text? = none,
  allergies: Allergies? = none,
}

data NewReply is Json { guests: List<NewAnswer> }

fn NewReply.answers(self) -> Map<Text, Answer> {
  var answers = Map<Text, Answer>()
  for guest in @guests {
    if answers.has(guest.id) { fail Refusal.listed_twice.to_error() }
    answers[guest.id] = Answer {
      is_attending: guest.attending,
      dish_id: guest.dish,
      allergies: guest.allergies,
    }
  }

  answers
}

fn reply(caller: SignedIn<Text>, request: Request, new: NewReply) -> Response {
  answers = new.answers()
  writes.save(caller, request, (state, tx) => {
    state.reply(tx, answers)
    http.empty(204)
  })
}

data RecordedAnswer is Json {
  id: Text,
  attending: Bool,
  dish: Text? = none,
  allergies: Allergies? = none,
  may_remove: List<Text>? = none,
}

data RecordedReply is Json { guests: List<RecordedAnswer> }

fn RecordedReply.answers(self) -> Map<Text, Answer> {
  guests = @guests.map(guest => NewAnswer {
    id: guest.id,
    attending: guest.attending,
    dish: guest.dish,
    allergies: guest.allergies,
  })

  NewReply { guests }.answers()
}

// The couple records a reply that came by post or by phone, or rewords an allergy.
fn reply_for_party(
  caller: SignedIn<Text>,
  request: Request,
  id: Str,
  new: RecordedReply,
) -> Response {
  answers = new.answers()
  may_remove = Map.of(new.guests, guest => (copy guest.id, copy guest.may_remove else []))
  plan.change(caller, request, wedding => wedding.record_reply(id, answers, may_remove))
}

fn take_back_reply(caller: SignedIn<Text>, request: Request, id: Str) -> Response {
  plan.change(caller, request, wedding => wedding.take_back_reply(id))
}
