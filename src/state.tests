// These tests break each rule in `State.rules` on purpose. The routes never do, so nothing else
// would notice if a rule were weakened.
import ./wedding { Pair, Table }

// Two weddings, "kim" and "max", each with the parties "smiths" (Ann) and "joneses" (Di), a table
// and a rule. Each token is named for its wedding and its holder.
fn two_weddings() -> State {
  var state = State {}
  for id in ["kim", "max"] {
    var wedding = Wedding(id)
    for (party, guest) in [("smiths", "ann"), ("joneses", "di")] {
      wedding.add_party(party, party)
      wedding.add_guest(guest, party, guest)
    }

    wedding.add_table("top", Table { name: "Top", seats: 2 })
    wedding.add_rule("feud", Pair { first: "ann", second: "di" })
    state.weddings.insert(id, wedding)
    add_token(edit state, "{id} couple", id, :couple)
    add_token(edit state, "{id} smiths", id, :party("smiths"))
    add_token(edit state, "{id} caterer", id, :caterer)
  }

  state
}

fn add_token(edit state: State, id: Str, wedding_id: Str, holder: Holder) {
  state.tokens.insert(id, Token { wedding_id, holder, label: id, hash: id })
}

// Returns the callers whom the rules let make this edit. Nobody is signed in as "".
fn allowed(make_edit: fn(edit State) fails error.Error) -> List<Text> {
  before = two_weddings()
  var after = copy before
  make_edit(edit after)
  (before.tokens.all().keys() + [""]).filter(caller_id => {
    var tx = saved_state.fake_tx(caller_id, Moment.epoch())
    saved_state.run_rules(before, after, edit tx)
    tx.broken_rule is none
  })
}

fn allowed_in_plan(make_edit: fn(edit Wedding) fails Refusal) -> List<Text> {
  allowed(state => state.change_wedding("kim", make_edit))
}

fn accepting(guest_id: Str) -> Map<Text, Answer> {
  Map.of_pairs([(copy guest_id, Answer { is_attending: true })])
}

test "only the couple changes their plan, but for a party's own replies" {
  expect allowed_in_plan(wedding => wedding.reply("smiths", accepting("ann")))
    == ["kim couple", "kim smiths"]
  expect allowed_in_plan(wedding => wedding.reply("joneses", accepting("di"))) == ["kim couple"]
  expect allowed_in_plan(wedding => wedding.add_guest("bob", "smiths", "Bob")) == ["kim couple"]
  expect allowed_in_plan(wedding => wedding.rename_guest("ann", "Bob")) == ["kim couple"]
  expect allowed_in_plan(wedding => wedding.close_meals(Set())) == ["kim couple"]
  expect allowed(state => state.weddings.remove("kim")) == ["kim couple"]
}

test "a party can't slip any other edit in with its own reply" {
  extra = each(0..7)
  expect allowed_in_plan(wedding => {
    wedding.reply("smiths", accepting("ann"))
    match extra {
      0 => wedding.move_guest("ann", "top")
      1 => wedding.change_table("top", none, 3)
      2 => wedding.remove_rule("feud")
      3 => wedding.add_dish("pie", "Pie")
      4 => wedding.rename_party("smiths", "Smythes")
      5 => wedding.rename("Ann and Kim")
      else => wedding.reply("joneses", accepting("di"))
    }
  }) == if extra == 2 { [] } else { ["kim couple"] }  // Nobody may remove a rule on the side.
}

test "a party can't remove a keep-apart rule" {
  expect allowed_in_plan(wedding => wedding.remove_rule("feud")) == ["kim couple"]
}

test "even the couple can't lose a keep-apart rule along with another edit" {
  expect allowed(state => state.weddings.put("kim", Wedding("kim"))) == []

  extra = each(0..6)
  expect allowed_in_plan(wedding => {
    wedding.remove_rule("feud")
    match extra {
      0 => wedding.rename_guest("ann", "Annie")
      1 => wedding.change_table("top", none, 3)
      2 => wedding.add_rule("feud", Pair { first: "di", second: "ann" })
      3 => wedding.add_dish("pie", "Pie")
      4 => wedding.rename_party("smiths", "Smythes")
      else => wedding.rename("Ann and Kim")
    }
  }) == []
}

test "only the couple issues or revokes a token" {
  expect allowed(state => add_token(edit state, "new", "kim", :couple)) == ["kim couple"]
  expect allowed(state => state.tokens.remove("kim caterer")) == ["kim couple"]
}
