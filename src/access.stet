// Who may see and do what. No request names a wedding: it's always the one that the token is for.
part of state

const max_tokens = 5_000

// ## Who is calling

pub fn State.identify(self, hash: [u8; 32]) -> auth.LookupResult<Text> {
  (id, _) = @tokens.find(it => it.hash, codec.hex(hash)) else return :unknown
  :found(id, 0)
}

fn revoked() -> error.Error {
  error.new(401, "This token was revoked.", code: "token_revoked")
}

fn wrong_role() -> error.Error {
  error.forbidden("This token can't do that.", code: "wrong_role")
}

pub fn State.token_of(self, caller: SignedIn<Text>) -> Token {
  @tokens.get(caller.id) else fail revoked()
}

// Returns the id of the caller's wedding, and refuses anyone but its couple.
fn State.admit_couple(self, caller_id: Str) -> Text {
  token = @tokens.get(caller_id) else fail revoked()
  if token.holder is not :couple { fail wrong_role() }
  token.wedding_id
}

// Returns the ids of the caller's wedding and party, and refuses anyone but a party.
fn State.admit_party(self, caller_id: Str) -> (Text, Text) {
  token = @tokens.get(caller_id) else fail revoked()
  :party(party_id) = token.holder else fail wrong_role()
  (token.wedding_id, party_id)
}

fn State.wedding(self, id: Str) -> Wedding {
  @weddings.get(id) else panic("a wedding's tokens are removed with it")
}

fn State.change_wedding<E>(edit self, id: Str, make_edit: fn(edit Wedding) fails Refusal | E) {
  var wedding = @wedding(id)
  make_edit(edit wedding) catch Refusal(refusal) { fail refusal.to_error() }
  @weddings.put(id, wedding)
}

// ## The couple

// Starts a wedding, and returns the id of the couple's first token.
pub fn State.start_wedding(edit self, edit tx: Tx, name: Name, hash: [u8; 32]) -> Text {
  (wedding_id, id) = (tx.new_id(), tx.new_id())
  @weddings.insert(wedding_id, Wedding(name))
  @tokens.insert(id, Token { wedding_id, holder: :couple, label: name, hash: codec.hex(hash) })
  id
}

pub fn State.plan(self, caller: SignedIn<Text>) -> Wedding {
  claim succeeds == (@tokens.row(caller.id)?.holder == :couple)
  claim if succeeds {
    @tokens.row(caller.id) is some(token)
      and token.holder is :couple
      and @weddings.row(token.wedding_id) is some(own)
      and identical(result, own)
  }

  @wedding(@admit_couple(caller.id))
}

pub fn State.change_plan<E>(edit self, tx: Tx, make_edit: fn(edit Wedding) fails Refusal | E) {
  @change_wedding(@admit_couple(tx.user_id), make_edit)
}

// A party's tokens go with it.
pub fn State.remove_party(edit self, tx: Tx, party_id: Str) {
  claim if succeeds and (old @tokens).row(tx.user_id) is some(own) {
    every id: Text {
      if (old @tokens).row(id) is some(token) {
        (@tokens.row(id) is none)
          == (token.wedding_id == own.wedding_id
            and token.holder is :party(its_party)
            and its_party == party_id)
      }
    }
  }

  wedding_id = @admit_couple(tx.user_id)
  @change_wedding(wedding_id, wedding => wedding.remove_party(party_id))
  for (id, token) in @tokens.all_with_key(it => it.wedding, wedding_id).to_list() {
    invariant every other: Text {
      if (old @tokens).row(other) is some(was) and @tokens.row(other) is none {
        was.wedding_id == wedding_id and was.holder is :party(its_party) and its_party == party_id
      }
    }

    if token.holder == :party(party_id) { @tokens.remove(id) }
  }
}

pub fn State.remove_wedding(edit self, tx: Tx) {
  claim if succeeds and (old @tokens).row(tx.user_id) is some(own) {
    @weddings.row(own.wedding_id) is none
      and every id: Text { @tokens.row(id)?.wedding_id != own.wedding_id }
  }

  wedding_id = @admit_couple(tx.user_id)
  @weddings.remove(wedding_id)
  for id in @tokens.all_with_key(it => it.wedding, wedding_id).keys() { @tokens.remove(id) }
}

// ## A party

pub fn State.invitation(self, caller: SignedIn<Text>) -> Invitation {
  claim succeeds == (@tokens.row(caller.id)?.holder is some(:party(_)))
  claim if succeeds {
    @tokens.row(caller.id) is some(token)
      and token.holder is :party(party_id)
      and @weddings.row(token.wedding_id) is some(own)
      and identical(own.invitation(party_id), some(result))
  }

  (wedding_id, party_id) = @admit_party(caller.id)
  @wedding(wedding_id).invitation(party_id) else panic("a party's tokens are removed with it")
}

pub fn State.reply(edit self, tx: Tx, answers: Map<Text, Answer>) {
  // A party is never told that a table is full, or that there's a keep-apart rule.
  claim before Refusal.to_error(refusal) { refusal is not :table_full | :kept_apart }

  // Nor is it told so in other words: any other refusal follows from its invitation alone.
  claim before Refusal.to_error(refusal) {
    (old @tokens).row(tx.user_id) is some(token)
      and token.holder is :party(party_id)
      and (old @weddings).row(token.wedding_id) is some(was)
      and match was.invitation(party_id) {
        none => refusal is :no_such_party
        some(invitation) =>
          refusal == (invitation.refusal(answers) else :ask_the_couple).for_party()
      }
  }

  // A party's fair reply is accepted, and each of its answers is stored.
  claim if (old @tokens).row(tx.user_id) is some(token)
      and token.holder is :party(party_id)
      and (old @weddings).row(token.wedding_id) is some(was) {
    succeeds == (is_valid_reply(was, party_id, answers) and seating_holds_after_reply(was, answers))
  }

  claim if succeeds {
    (old @tokens).row(tx.user_id) is some(token)
      and (old @weddings).row(token.wedding_id) is some(was)
      and @weddings.row(token.wedding_id) is some(now)
      and every id, answer in answers {
        was.guests.get(id) is some(guest) and now.guests.get(id) == guest.after(answer)
      }
  }

  (wedding_id, party_id) = @admit_party(tx.user_id)
  @change_wedding(wedding_id, wedding => {
    wedding.reply(party_id, answers) catch refusal { fail refusal.for_party() }
  })
}

// ## A caterer

// The couple may look too, to see what their caterers do.
pub fn State.order(self, caller: SignedIn<Text>) -> Order {
  claim if @tokens.row(caller.id) is some(token) and @weddings.row(token.wedding_id) is some(own) {
    succeeds == (own.are_meals_closed and token.holder is :couple | :caterer)
  }

  claim if succeeds {
    @tokens.row(caller.id) is some(token)
      and token.holder is not :party(_)
      and @weddings.row(token.wedding_id) is some(own)
      and own.are_meals_closed
      and identical(own.order(), some(result))
  }

  token = @tokens.get(caller.id) else fail revoked()
  match token.holder {
    :couple | :caterer => @wedding(token.wedding_id).order() else fail Refusal.meals_open.to_error()
    :party(_) => fail wrong_role()
  }
}

// ## Tokens

pub fn State.tokens_of(self, caller: SignedIn<Text>) -> List<(Text, Token)> {
  claim succeeds == (@tokens.row(caller.id)?.holder == :couple)
  claim if succeeds {
    every entry in result { @tokens.row(caller.id)?.wedding_id == entry.1.wedding_id }
  }

  @tokens.all_with_key(it => it.wedding, @admit_couple(caller.id)).to_list()
}

// Returns the new token's id.
pub fn State.issue_token(
  edit self,
  edit tx: Tx,
  holder: Holder,
  label: Name,
  hash: [u8; 32],
) -> Text {
  claim if succeeds { @tokens.row(result)?.holder == holder }

  wedding_id = @admit_couple(tx.user_id)
  if holder is :party(party_id) and not @wedding(wedding_id).parties.has(party_id) {
    fail Refusal.no_such_party.to_error()
  }

  if @tokens.count_by(it => it.wedding, wedding_id) >= max_tokens {
    fail error.conflict("A wedding has at most {max_tokens} tokens.", code: "over_quota")
  }

  id = tx.new_id()
  @tokens.insert(id, Token { wedding_id, holder, label, hash: codec.hex(hash) })
  id
}

pub fn State.revoke_token(edit self, tx: Tx, id: Str) {
  claim if succeeds {
    @tokens.row(id) is none and @tokens.row(tx.user_id)?.holder == :couple
  }

  wedding_id = @admit_couple(tx.user_id)
  token = error.found(@tokens.get(id))
  if token.wedding_id != wedding_id { fail error.not_found() }

  // This keeps a couple from locking themselves out.
  if id == tx.user_id {
    fail error.conflict("A token can't revoke itself.", code: "token_in_use")
  }

  @tokens.remove(id)
}
