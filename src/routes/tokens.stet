// The routes by which a couple lets others in. A token's text is shown once, when it's issued.
import error
import json { Json }
import server/auth
import server/http { Created, Reply, Request, Response, SignedIn }
import server/verbs { Verbs }
import ../state { database, Holder }
import ../wedding { Name }
import ../writes

pub fn add_routes(edit router: http.Router<Text>) {
  router.read("GET /tokens", list)
  router.write("POST /tokens", issue)
  router.write("DELETE /tokens/:id", revoke)
}

type Role = couple | party | caterer

data TokenView is Json { id: Text, role: Role, party: Text? = none, label: Text }
data Tokens is Json { tokens: List<TokenView> }

fn view(id: Str, holder: Holder, label: Str) -> TokenView {
  match holder {
    :couple => TokenView { id, role: :couple, label }
    :party(party) => TokenView { id, role: :party, party, label }
    :caterer => TokenView { id, role: :caterer, label }
  }
}

fn list(caller: SignedIn<Text>, request: Request) -> Tokens {
  database.read(request, state => {
    Tokens {
      tokens: state.tokens_of(caller).map(((id, token)) => view(id, token.holder, token.label)),
    }
  })
}

data NewToken is Json { role: Role, party: Text? = none, label: Name }

fn NewToken.holder(self) -> Holder {
  match (@role, @party) {
    (:couple, none) => :couple
    (:party, some(id)) => :party(id)
    (:caterer, none) => :caterer
    else => fail error.bad_request("A party's token needs a party, and no other may have one.")
  }
}

fn issue(caller: SignedIn<Text>, request: Request, new: NewToken) -> Response {
  holder = new.holder()
  token = auth.new_token()
  writes.save(caller, request, (state, tx) => {
    id = state.issue_token(edit tx, holder, new.label, token.hash)
    Created(view(id, holder, new.label)).respond().with_token("token", token)
  })
}

fn revoke(caller: SignedIn<Text>, request: Request, id: Str) -> Response {
  writes.save(caller, request, (state, tx) => {
    state.revoke_token(tx, id)
    http.empty(204)
  })
}
