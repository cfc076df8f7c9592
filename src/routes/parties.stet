// The couple's routes for the guest list.
import json { Json }
import server/auth
import server/http { Created, Reply, Request, Response, SignedIn }
import server/verbs { Verbs }
import ../wedding { Name }
import ../writes
import ./plan { Named }

pub fn add_routes(edit router: http.Router<Text>) {
  router.write("POST /parties", invite)
  router.write("PATCH /parties/:id", rename_party)
  router.write("DELETE /parties/:id", remove_party)
  router.write("POST /parties/:id/guests", add_guest)
  router.write("PATCH /guests/:id", rename_guest)
  router.write("DELETE /guests/:id", remove_guest)
}

type Places = List<Name> where not it.is_empty(), "must name at least one guest"
data NewParty is Json { name: Name, guests: Places }

data Place is Json { id: Text, name: Name }
data Invited is Json { id: Text, name: Text, guests: List<Place>, token_id: Text }

fn invite(caller: SignedIn<Text>, request: Request, new: NewParty) -> Response {
  token = auth.new_token()
  writes.save(caller, request, (state, tx) => {
    id = tx.new_id()
    guests = new.guests.map(name => Place { id: tx.new_id(), name })
    state.change_plan(tx, wedding => {
      wedding.add_party(id, new.name)
      for guest in guests { wedding.add_guest(guest.id, id, guest.name) }
    })

    token_id = state.issue_token(edit tx, :party(id), new.name, token.hash)
    Created(Invited { id, name: new.name, guests, token_id }).respond().with_token("token", token)
  })
}

fn rename_party(caller: SignedIn<Text>, request: Request, id: Str, new: Named) -> Response {
  plan.change(caller, request, wedding => wedding.rename_party(id, new.name))
}

fn remove_party(caller: SignedIn<Text>, request: Request, id: Str) -> Response {
  writes.save(caller, request, (state, tx) => {
    state.remove_party(tx, id)
    http.empty(204)
  })
}

fn add_guest(caller: SignedIn<Text>, request: Request, id: Str, new: Named) -> Response {
  plan.add(caller, request, (wedding, guest_id) => wedding.add_guest(guest_id, id, new.name))
}

fn rename_guest(caller: SignedIn<Text>, request: Request, id: Str, new: Named) -> Response {
  plan.change(caller, request, wedding => wedding.rename_guest(id, new.name))
}

fn remove_guest(caller: SignedIn<Text>, request: Request, id: Str) -> Response {
  plan.change(caller, request, wedding => wedding.remove_guest(id))
}
