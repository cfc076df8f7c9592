import ./state { Holder }

// Returns how many of its keys a token may use.
fn accepted(tries: Int, token_id: Str, wedding_id: Str, holder: Holder) -> Int {
  token = Token { wedding_id, holder, label: "Label", hash: token_id }
  for n in 0..tries {
    count_key(token_id, token) catch error.Error { status: 429, .. } { return n }
  }

  tries
}

test "a wedding's tokens share 30,000 keys a day, and a party can't use them all" {
  expect accepted(2_001, "ann", "kim", :party("smiths")) == 2_000
  expect accepted(20_000, "kim", "kim", :couple) == 20_000
  expect accepted(8_001, "lee", "kim", :couple) == 8_000
  expect accepted(1, "max", "max", :couple) == 1
}
