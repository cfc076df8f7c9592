// The stored data, and the rules that every change to it follows. The tables are private, so a
// handler reaches them only through access.stet, which asks who is calling.
part access

import codec
import error
import server/auth
import server/http { SignedIn }
import server/saved_state { Tx }
import server/store
import ./refusal { Refusal }
import ./wedding {
  Answer, Invitation, Name, Order, Wedding, seating_holds_after_reply, is_valid_reply,
}

pub type Holder = couple | party(Text) | caterer

// A token is for one wedding. Only its hash is stored.
pub data Token { wedding_id: Text, holder: Holder, label: Name, hash: Text }

data TokenIndexes { hash: store.Index<Text>, wedding: store.Index<Text> }

TokenIndexes is store.Indexes<Text, Token> {
  fn add_keys(edit self, _id: Text, token: Token) {
    @hash.add_unique(token.hash)
    @wedding.add(token.wedding_id)
  }
}

// A wedding is one row, since its rules tie its guests, tables and menu together. A caller's id is
// the id of their token.
pub type State {
  weddings: store.Table<Text, Wedding> = store.Table(),
  tokens: store.Table<Text, Token, store.InMemory, TokenIndexes> = store.Table(),
}

pub State is store.Tables

pub const database = saved_state.Database<State>.new()

pub State is saved_state.Stored {
  fn rules(before: State, after: State, edit tx: Tx) {
    State { weddings, tokens } = after
    caller = before.tokens.get(tx.user_id)

    only_own_wedding = weddings.all_changes(before.weddings, (id, old_wedding, new_wedding) => {
      was = old_wedding else return true
      is_couple_of(caller, id) or (new_wedding is some(now) and is_own_reply(caller, id, was, now))
    })

    kept_own_wedding = tx.keeps_rule(
      "only the couple changes their plan, but for a party's own replies",
      only_own_wedding,
    )
    proved require kept_own_wedding

    // `Wedding`'s claims cover only its methods. This also stops code that replaces a whole plan.
    tx.guard_rule(
      "no other edit erases a keep-apart rule",
      weddings.all_changes(before.weddings, (_, old_wedding, new_wedding) => {
        was = old_wedding else return true
        now = new_wedding else return true
        now.keeps_rules_of(was)
      }),
    )

    // A wedding's first token is made along with the wedding, when nobody is signed in.
    only_own_tokens = tokens.all_old_rows(
      before.tokens,
      token => is_couple_of(caller, token.wedding_id),
    )
      and tokens.all_changes(before.tokens, (_, _, new_token) => {
        token = new_token else return true
        is_couple_of(caller, token.wedding_id) or not before.weddings.has(token.wedding_id)
      })

    kept_own_tokens = tx.keeps_rule("only the couple issues or revokes a token", only_own_tokens)
    proved require kept_own_tokens
  }

  // A token may be revoked while a request that used it is still running.
  fn check_caller(self, user: saved_state.AppUser, _now: Moment) {
    if not @tokens.has(user.id) { fail revoked() }
  }
}

fn is_couple_of(caller: Token?, wedding_id: Str) -> Bool {
  caller is some(token) and token.holder is :couple and token.wedding_id == wedding_id
}

fn is_own_reply(caller: Token?, wedding_id: Str, was: Wedding, now: Wedding) -> Bool {
  caller is some(token)
    and token.holder is :party(party_id)
    and token.wedding_id == wedding_id
    and now.differs_only_in_replies_of(party_id, was)
}
