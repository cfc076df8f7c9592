# Wedding guest allocation desk

This is an HTTP service for planning a wedding. The couple invites parties, such as households, with
a named place for each person. Each party replies for its own members, and says who's coming, what
they'll eat and what they're allergic to. The couple seats everyone, and can keep two guests at
different tables. Once the couple closes meals, their caterer gets an order that has each dish's
total and the allergies to cook around, without the guest list.

## Running it

Build the server and start it:

    stet build
    tmp/main

It listens on `HOST`:`PORT` (127.0.0.1:8080), and saves each change in the folder `DATA` (data/)
before it responds. Tokens travel in a header, so put it behind TLS if others are to reach it.
Behind a proxy, set `STET_BEHIND_PROXY=https`, or all couples share one address's ten new weddings an
hour.

## From invitations to the order

Run these commands in order, in a second terminal. They need curl and jq, and each comment shows what
the command above it prints.

First the couple starts a wedding, puts a dish on the menu and invites two parties. The couple and
each party get a token to sign in with.

```sh
call() { curl -s -X "$2" "127.0.0.1:8080$3" -H "Authorization: Bearer $1" --json "$4"; }
field() { echo "$1" | jq -r "$2"; }

couple=$(curl -s 127.0.0.1:8080/weddings --json '{"name": "Kim and Lee"}' | jq -r .token)
trout=$(call $couple POST /dishes '{"name": "Trout"}' | jq -r .id)
smiths=$(call $couple POST /parties '{"name": "The Smiths", "guests": ["Ann Smith", "Bob Smith"]}')
whites=$(call $couple POST /parties '{"name": "The Whites", "guests": ["Cy White"]}')
ann=$(field "$smiths" '.guests[0].id')
bob=$(field "$smiths" '.guests[1].id')
cy=$(field "$whites" '.guests[0].id')
```

Each party replies with its own token. Allergies are free text.

```sh
call $(field "$smiths" .token) POST /invitation/reply '{"guests": [
  {"id": "'$ann'", "attending": true, "dish": "'$trout'", "allergies": ["nuts", "soy"]},
  {"id": "'$bob'", "attending": true, "dish": "'$trout'"}]}'
call $(field "$whites" .token) POST /invitation/reply '{"guests": [
  {"id": "'$cy'", "attending": true, "dish": "'$trout'"}]}'
```

The couple adds two tables, keeps Bob and Cy apart, and seats everyone as the desk suggests. A move
that would put those two together is then refused.

```sh
top=$(call $couple POST /tables '{"name": "Top", "seats": 8}' | jq -r .id)
side=$(call $couple POST /tables '{"name": "Side", "seats": 4}' | jq -r .id)
rule=$(call $couple POST /keep-apart '{"first": "'$bob'", "second": "'$cy'"}' | jq -r .id)
moves=$(call $couple POST /seating/suggest '{}' | jq '{moves}')
call $couple POST /seating/moves "$moves"
call $couple GET /wedding | jq -c '.tables | map({name, seated: (.guests | length)})'
# [{"name":"Top","seated":2},{"name":"Side","seated":1}]
call $couple PUT /guests/$cy/seat '{"table": "'$top'"}' | jq -r .error
# kept_apart
```

Last, the couple gives their caterer a token and closes meals, and the caterer reads the order.
Everyone who's coming needs a dish by then, so for a guest who won't eat, put "No meal" on the menu.

```sh
caterer=$(call $couple POST /tokens '{"role": "caterer", "label": "Fine Foods"}' | jq -r .token)
call $couple POST /meals/close
call $caterer GET /order | jq -c .
# {"revision":1,"dishes":[{"dish":"Trout","total":3,"allergies":[["nuts","soy"]]}]}
```

## The API

Bodies are JSON, and `?` marks a field that may be left out. The bearer token says which wedding a
request is about. A token is shown only once, so issue a spare for the couple. **An id shows when it
was made,** so a guest can work out from theirs when they were put on the list.

| Who | Request | Body | What it does |
|-|-|-|-|
| Anyone | `POST /weddings` | `name` | Starts a wedding, and returns the couple's `token` |
| Anyone | `GET /healthz` | | Says that the server is up |
| Couple | `GET /wedding` | | Shows the menu, parties, replies, tables and rules |
| Couple | `PATCH /wedding` | `name` | Renames the wedding |
| Couple | `DELETE /wedding` | none | Removes all of the wedding |
| Couple | `POST /tokens` | `role`, `label`, `party?` | Issues a token for a `couple`, a `party` or a `caterer` |
| Couple | `GET /tokens` | | Lists tokens |
| Couple | `DELETE /tokens/:id` | none | Revokes one |
| Couple | `POST /parties` | `name`, `guests` (names) | Invites a party, and returns its `token` and its guests' ids |
| Couple | `POST /parties/:id/guests` | `name` | Adds a named place |
| Couple | `POST /dishes` | `name` | Adds a dish |
| Couple | `PATCH` of `/parties/:id`, `/guests/:id` or `/dishes/:id` | `name` | Renames it |
| Couple | `DELETE` of `/parties/:id`, `/guests/:id` or `/dishes/:id` | none | Removes it |
| Couple | `POST /tables` | `name`, `seats` | Adds a table |
| Couple | `PATCH /tables/:id` | `name?`, `seats?` | Changes it |
| Couple | `DELETE /tables/:id` | none | Removes it |
| Couple | `PUT /guests/:id/seat` | `table` | Moves a guest |
| Couple | `DELETE /guests/:id/seat` | none | Takes their table away |
| Couple | `POST /swaps` | `first`, `second` | Has two guests trade tables |
| Couple | `POST /seating/suggest` | `parties?`, `tables?` (ids), `awaited?` | Proposes `moves`, lists the parties `left_out`, and changes nothing |
| Couple | `POST /seating/moves` | `moves`, each with `guest`, `from?`, `to?` | Makes every move, or none |
| Couple | `POST /keep-apart` | `first`, `second` | Keeps two guests at different tables |
| Couple | `DELETE /keep-apart/:id` | none | Removes that rule |
| Couple | `GET /meals/names` | | Lists the held `texts`, and the `dishes` and `guests` that have one |
| Couple | `POST /meals/close` | `allow?` (texts), or no body | Closes replies and the menu, if every held text is allowed |
| Couple | `POST /meals/reopen` | | Reopens them |
| Couple | `POST /parties/:id/reply` | as below, each guest also with `may_remove?` (texts) | Records a reply that came by post or phone, or rewords an allergy |
| Couple | `DELETE /parties/:id/reply` | none | Takes back all of that party's answers |
| Party | `GET /invitation` | | Shows the menu, and its own members and their answers |
| Party | `POST /invitation/reply` | `guests`, each with `id`, `attending`, `dish?`, `allergies?` | Replies for some or all of its members |
| Caterer, couple | `GET /order` | | Shows each dish's total, and a list of allergies for each plate that has any |

**No `DELETE` takes a body.** Unless its body is missing, empty or `{}`, it gets 400 and changes nothing.

Adding something gets 201 and its `id`, and any other write gets 204. A refusal changes nothing, and
looks like `{"error": "kept_apart", "message": "…"}`. src/refusal.stet lists the plan's refusals. To
retry a write safely, send an `Idempotency-Key` header. NOTES.md has the finer rules and the quotas.

## Recording a reply

A reply's `allergies` replace those that the guest has, and their party may have added one since the
couple last looked. So in `POST /parties/:id/reply`, **each allergy that a guest would lose has to be
in that guest's `may_remove`,** byte for byte:

```json
{"guests": [{"id": "…", "attending": true, "allergies": ["nuts"], "may_remove": ["Ann: nuts"]}]}
```

Otherwise the whole reply gets 409 `allergy_would_be_lost`, if nothing else is wrong with it. Read the
allergies again, and keep or list each. A missing or null list is empty. Its order, repeats and other
entries don't matter, and it removes nothing itself. A party's own reply, and taking one back, need
no list.

## Taking back a reply

`DELETE /parties/:id/reply` makes each of the party's members `awaited` again, with no dish and no
allergies, whoever sent the answers. They keep their ids, names and tables, and the party can reply
afresh with the same tokens. An unknown party gets 404 `no_such_party`, and any other gets 409
`meals_closed` while meals are closed.

An awaited guest takes a seat, so **a member who had declined returns to their table.** If someone
they're kept from would sit there, or it has no room, the request gets 409 `kept_apart` or
`table_full`. Move someone, or clear that guest's table with `DELETE /guests/:id/seat`, and try again.

## Seating the whole room

Ask for a suggestion, change what you like, and send its moves, as the example above does. Both work
while meals are closed. A suggestion looks like this:

```json
{"moves": [{"guest": "…", "from": null, "to": "…"}], "left_out": [{"party": "…", "reason": "no_room"}]}
```

`parties` and `tables` limit a suggestion to those. A missing list means all, and an empty one none.
- A party's **group** is its members who are coming and have no table. With `awaited`, those who
  haven't replied count as coming.
- A group goes whole to one table, or is left out. A table **fits** if it has free seats for them all
  and no rule would be broken. Someone who has declined takes no seat and blocks nobody.
- If any of the party already sit at offered tables, the group is **joining**, and may use only those.
- Joining groups are placed first, and then the others. Within each kind the largest goes first, and
  then the party that was invited first. Each takes the fitting table with the most free seats, and
  then the one that was added first.
- A group's `reason` for being left out is `no_room` if, at its turn, no table that it may use had
  enough free seats, and otherwise `kept_apart`.

A group that's placed is never moved to make room for another, so **a cleverer plan might seat more.**

In a move, `from` and `to` are each a table's id, or null or missing for no table. Only the final
seating is judged, so full tables can trade guests. The refusal is the first of these that applies
anywhere in the list. Ids, like a suggestion's lists, are in the order of `GET /wedding`.

| Refusal | When |
|-|-|
| 400 `listed_twice` | A guest has two moves |
| 404 `no_such_guest` | A `guest` is unknown |
| 404 `no_such_table` | A `to` is unknown |
| 409 `guest_declined` | A `to` gives a table to a guest who has declined |
| 409 `seating_changed` | A `from` isn't the guest's `table` in `GET /wedding`, as in a stale list |
| 409 `kept_apart` | Rules would be broken. The body's `rules` has all of their ids |
| 409 `table_full` | Tables would overflow. The body's `tables` has all of their ids |

## Names in the order

Caterers read dishes' names and allergies, and no program can tell a name from a food. So a reply is
never refused for its words, and the couple decides when they close meals.

A dish's name, or an allergy of a guest who's coming, is **held** if any word of it is a word of any
guest's name, in any party, coming or not. Initials, numbers and a few common words such as "and" or
"plus" don't count. `GET /meals/names` lists each held text once, sorted by its bytes. Closing gets
409 `name_in_order` until the couple has reworded each one, or allows it, byte for byte.

To go on with the example above, say that the couple reopens meals to record that Cy White can't eat
egg white:

```sh
call $couple POST /meals/reopen
call $couple POST /parties/$(field "$whites" .id)/reply '{"guests": [
  {"id": "'$cy'", "attending": true, "allergies": ["egg white"]}]}'
call $couple POST /meals/close | jq -r .error
# name_in_order
call $couple GET /meals/names | jq -c .texts
# ["egg white"]
call $couple POST /meals/close '{"allow": ["egg white"]}'
call $caterer GET /order | jq -c .
# {"revision":2,"dishes":[{"dish":"Trout","total":3,"allergies":[["egg white"],["nuts","soy"]]}]}
```

Words are found, in names and texts alike, as if invisible characters (those that Unicode calls
default ignorable) weren't there. Case doesn't count, and I, i, İ and ı are one letter. Other accents
do count. A single Han, kana or Hangul character is a word of a name, and any other single letter is
an initial.

An allowed text reaches the caterer as written. `allow` counts for that one request, so send it again
after reopening. Its other entries are ignored.

**These aren't caught,** so the couple should still read the allergies and the menu:
- Nicknames, misspellings, text without spaces and a name that's given after closing.
- A party's name, such as "The Smiths" for Ann Smith.
- A name that's a common word, such as "Mrs Child" for Julia Child.
- Other accents or letter forms, such as "Zoe" for Zoë, or the full-width "Ａｎｎ" for Ann.
- A name that's joined to another word, such as "花子さん" for 田中 花子. An invisible character
  doesn't separate two words.

## What's proved and what's tested

A proof covers every possible plan and edit, and a test only the cases that it tries. In short, it's
proved that:
- A party replies only for its own named places, and a reply that the couple records erases no
  allergy unless they list it.
- Two guests who must be kept apart never share a table, and no table has more guests than seats.
- There's no order until meals are closed. It then has the exact totals and the allergies of everyone
  who's coming, and stays the same until they're reopened.
- Only the couple is handed the plan. A party gets its own invitation, and a caterer gets an order
  that says nothing of who the guests are, unless someone typed that into an allergy or a dish's name.
- Meals don't close on a text that shares a word with a guest's name, unless the couple allows it.

How those words are found and compared is only tested, and misses some names. Reading requests,
signing in, saving, and coping with crashes and load are only tested too, as is which table a
suggestion picks.

`stet prove` checks the proofs, and `stet test --scripts` runs the tests, apart from those in slow/.
The rest of this page gives the details.

### Proved of replies and seating

- A reply is accepted only for the party's own named places, and never makes a new one. A party's
  token changes nothing but its members' answers, and a caterer's changes nothing in the plan.
- While meals are open, a party's reply for its own members, with dishes from the menu, is accepted
  and stored as written, whatever its allergies say and whatever anyone is called. The one exception
  is when a guest who had declined returns to a table that's full or has someone they're kept from.
- A reply that the couple records never erases an allergy that isn't in that guest's `may_remove`.
  Apart from that, it's accepted and stored just as the party's own would be, and it gets
  `allergy_would_be_lost` only if nothing else is wrong with it.
- Once a party's reply has been taken back, each of its members is awaited, with no dish and no
  allergies. Nothing else in the plan changes, for them or for any other party's guests.
- While meals are open, any party's reply can be taken back, unless a member who had declined would
  then overfill their table or sit with someone they're kept from.
- Two guests who must be kept apart never sit at one table, and no table has more guests than seats.
- No edit to a plan erases or alters a keep-apart rule, except removing that rule.
- A new rule for two different guests is accepted, unless they sit together, they have one already
  or the quota is used up.
- A guest who hasn't declined can be moved to any table that has a free seat and nobody they're kept
  from. Two seated guests can be swapped if neither's new table has someone they're kept from.
- A list of moves is made whole or not at all, and changes nothing but the listed guests' tables.
- A list that has no guest twice is accepted exactly when its guests and tables exist, each `from` is
  right, it seats nobody who has declined, and its final seating breaks no rule and overfills no
  table. A refusal's `rules` or `tables` are just those that are in the way.
- A suggestion's moves are accepted by the plan that it was made for. They move only guests who have
  no table, and only to one that their group may use. Each group goes whole to one table, or is
  listed as left out. Keeping to the `parties` and `tables` that were asked for is only tested.
- A group is left out only if no table that it may use would fit it once those moves are made.
- Only a reply, or taking one back, changes a guest's attendance, dish or allergies. Their table
  changes only if they're moved or swapped or it's removed, and they leave the list only if they or
  their party are removed.
- An edit to a plan that's refused changes nothing.

### Proved of the order

- Only closing closes meals, and only reopening opens them. Each is called by just one handler.
- Open meals can be closed exactly when everyone who's coming has a dish and every held text is
  allowed.
- The held texts are exactly the dishes' names, and the allergies of those who are coming, that share
  a word with a guest's name. When meals close, the order has no such text unless that closing
  allowed it.
- Invisible characters in a name or a text never change whether the two share a word. The rest of
  finding and comparing words is only tested, and **misses some names** (see "Names in the order").
- There's no order until meals are closed. It then has only dishes, their exact totals and the
  allergies of those who chose them. Everyone who's coming is counted, and each who has allergies
  gets exactly one plate, with all of them.
- No edit but reopening changes a closed order.

### Proved of who sees what

- A plan and a list of tokens are handed only to a token of their couple, an invitation only to its
  party, and an order only to that wedding's caterers and couple. None of those callers is refused,
  except for an order while meals are open.
- An order depends only on its revision, the menu, and the dishes and allergies of those who are
  coming. It shows nothing of guests' names, parties, seating or rules, or of who was invited first,
  unless someone typed that into an allergy or a dish's name.
- An invitation depends only on the wedding's name, the menu, whether meals are closed, and the
  party's own name, members and answers.
- The response to a party's reply shows nothing more, unless a member who had declined accepts. That
  may get `ask_the_couple`, and by trying other replies a party may work out that there's a keep-apart
  rule.
- Once a wedding has started, only its couple issues or revokes its tokens. Removing a party or a
  wedding removes all of its tokens. A token that's issued is stored with the role that it was given.

### Where the proofs stop

- They take the server library's store and sign-in on trust, and say nothing of a request that
  panics or of how long one takes.
- They begin after a request has been read, and end before its response is written as JSON. The
  proofs of what an order or an invitation depends on, in src/privacy.stet, cover the record that's
  sent. That an invitation's record copies each answer faithfully is only tested.
- "Accepted" means that the plan's rules allow it. A request can still be refused for its size, or with
  429 for too many writes (see NOTES.md).
- For the couple's edits, they say what becomes of the plan. That it's then saved is only tested.
- They know a name only by its words on the guest list when meals close. An order that an earlier
  version closed is kept as it is.
- The rules about edits cover each method of `Wedding`, including any that's added later. They
  wouldn't stop a plain function in its module from editing a plan, or a new route from overwriting
  one.

Two things are checked at run time, before each change is saved: who may change a plan or a token,
and that a keep-apart rule goes only in a change that does nothing else to the plan.

### Only tested

- Tests check that a token is found by its hash, that a request reaches the right handler and its
  fields the right edit, and that results are turned into the right JSON.
- Adding and removing each kind of thing, replies, taking them back, seating, resizing and closing
  are compared with a plain model. That's the only check that the other fair edits are accepted, such
  as a removal or a table's new size, and that they leave other dishes, tables and parties alone.
- Tests check whether taking back a reply gets `kept_apart` or `table_full`, when the seating is in
  the way.
- A suggestion is compared with a plain model for the order in which groups are placed, which fitting
  table each takes, the `reason` for one that's left out and the order of its lists.
- Tests check that a guest who's listed twice is refused, which refusal a list of moves gets, and the
  order of its ids.
- A plain model checks how a text is split into words, which of them count as names, and the ids and
  the sorting in `GET /meals/names`.
- The server is run with and without a secret, and what parties and caterers are sent is compared
  byte for byte. That checks that no other response tells a party about seating or rules, a caterer
  about names, or either of them what's held.
- `writes.save` checks on every call that a `DELETE` whose body says anything is refused and changes
  nothing, and each `DELETE` route is tried with generated bodies.
- Races, crashes and disk faults are tried in simulation, as is every route by every kind of caller.
- test/busy_wedding.py and slow/many_keys.py check that one wedding's turns and its quota of
  idempotency keys keep it from crowding out the rest, though many together can (see NOTES.md). The
  compiler checks that a signed-in route calls `database.write` only through `writes.save`.
- test/large_wedding.py runs the built server with 2,000 guests, and slow/full_wedding.sh fills the
  quotas for tables, parties and rules too. slow/whole_room.py seats 2,000 guests in two requests. A
  wedding is saved whole at each change, so a write to that largest one took up to about 200 ms.
  Closing it took up to about 600 ms with every allergy held and full of accents, a suggestion about
  25 ms, and 2,000 moves about 110 ms.
