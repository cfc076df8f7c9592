# Wedding guest allocation desk

An HTTP service where couples manage invitations, meals and seating, guests reply for their own
party, and caterers see only the final meal totals and allergies.

## Running it

    stet build
    tmp/main

It listens on `HOST`:`PORT` (127.0.0.1:8080), and saves each change in the folder `DATA` (data/)
before it responds. Tokens travel in a header, so put it behind TLS if others are to reach it.

This takes a wedding from its first invitation to its order, with curl and jq:

```sh
call() { curl -s -X "$2" "127.0.0.1:8080$3" -H "Authorization: Bearer $1" --json "$4"; }

couple=$(curl -s 127.0.0.1:8080/weddings --json '{"name": "Kim and Lee"}' | jq -r .token)
trout=$(call $couple POST /dishes '{"name": "Trout"}' | jq .id)
invited=$(call $couple POST /parties '{"name": "The Smiths", "guests": ["Ann", "Bob"]}')
smiths=$(echo "$invited" | jq -r .token)
ann=$(echo "$invited" | jq '.guests[0].id')

call $smiths POST /invitation/reply \
  '{"guests": [{"id": '$ann', "attending": true, "dish": '$trout', "allergies": ["nuts", "egg"]}]}'

caterer=$(call $couple POST /tokens '{"role": "caterer", "label": "Fine Foods"}' | jq -r .token)
call $couple POST /meals/close
call $caterer GET /order
# {"revision":1,"dishes":[{"dish":"Trout","total":1,"allergies":[["nuts","egg"]]}]}
```

## The API

Bodies are JSON, and `?` marks a field that may be left out. The bearer token says which wedding a
request is about. A token is shown only once, so issue a spare for the couple.

| Who | Request | Body | What it does |
|-|-|-|-|
| Anyone | `POST /weddings` | `name` | Starts a wedding, and returns the couple's `token` |
| Anyone | `GET /healthz` | | Says that the server is up |
| Couple | `GET /wedding` | | Shows the menu, parties, replies, tables and rules |
| Couple | `PATCH`, `DELETE /wedding` | `name` | Renames the wedding, or removes all of it |
| Couple | `POST /tokens` | `role`, `label`, `party?` | Issues a token for a `couple`, a `party` or a `caterer` |
| Couple | `GET /tokens`, `DELETE /tokens/:id` | | Lists tokens, or revokes one |
| Couple | `POST /parties` | `name`, `guests` (names) | Invites a party, and returns its `token` and its guests' ids |
| Couple | `POST /parties/:id/guests` | `name` | Adds a named place |
| Couple | `POST /dishes` | `name` | Adds a dish |
| Couple | `PATCH`, `DELETE` of `/parties/:id`, `/guests/:id` or `/dishes/:id` | `name` | Renames or removes it |
| Couple | `POST /tables` | `name`, `seats` | Adds a table |
| Couple | `PATCH`, `DELETE /tables/:id` | `name?`, `seats?` | Changes or removes it |
| Couple | `PUT`, `DELETE /guests/:id/seat` | `table` | Moves a guest, or takes their table away |
| Couple | `POST /swaps` | `first`, `second` | Has two guests trade tables |
| Couple | `POST /keep-apart` | `first`, `second` | Keeps two guests at different tables |
| Couple | `DELETE /keep-apart/:id` | | Removes that rule |
| Couple | `POST /meals/close`, `POST /meals/reopen` | | Closes or reopens replies and the menu |
| Couple | `POST /parties/:id/reply` | as below | Records a reply that came by post or phone |
| Party | `GET /invitation` | | Shows the menu, and its own members and their answers |
| Party | `POST /invitation/reply` | `guests`, each with `id`, `attending`, `dish?`, `allergies?` | Replies for some or all of its members |
| Caterer, couple | `GET /order` | | Shows each dish's total, and a list of allergies for each plate that has any |

Adding something gets 201 and its `id`, and any other write gets 204. A refusal changes nothing, and
looks like `{"error": "kept_apart", "message": "…"}`. src/refusal.stet lists the plan's refusals. To
retry a write safely, send an `Idempotency-Key` header. NOTES.md has the finer rules and the quotas.

## What's proved

- A reply is accepted only for the party's own named places, and never makes a new one. A party's
  token changes nothing but its members' answers, and a caterer's changes nothing in the plan.
- Two guests who must be kept apart never sit at one table, and no table has more guests than seats.
- No edit to a plan erases or alters a keep-apart rule, except removing that rule.
- A guest who hasn't declined can be moved to any table that has a free seat and nobody they're kept
  from. Two seated guests can be swapped if neither's new table has someone they're kept from.
- There's no order until meals are closed. It then has only dishes, their exact totals and the
  allergies of those who chose them. Everyone who's coming is counted, with all their allergies.
- While meals stay closed, the menu and everyone's dish and allergies in the order stay the same.
- A plan is handed only to a token of its couple, an invitation holds only the caller's own party,
  and an order goes only to that wedding's caterers and couple. Once a wedding has started, only its
  couple issues or revokes its tokens.

The proofs take the server library's store and sign-in on trust.

## What's only tested

- Finding a token by its hash, and turning requests and results to and from JSON. That includes
  leaving seating out of what a party is sent.
- That other fair edits are accepted. Replies, rules and seating are compared with a plain model.
- Spotting a name typed into an allergy, which is a best effort (see NOTES.md).
- Races, crashes, disk faults, and every route as every kind of caller, all in simulation.
- Size. test/large_wedding.py runs the built server with 2,000 guests, and slow/full_wedding.sh fills
  the quotas for tables, parties and rules too. A wedding is saved whole at each change, so a write
  to that largest one took up to about 160 ms.
