# Notes

## Open questions
None.

## Rules that must always hold
1. A party never accepts for more people than it has named places, and answers only for its own.
2. Two guests who must be kept apart never sit at the same table, and no table has more guests than
   seats.
3. A keep-apart rule lasts until the couple removes that very rule. No other edit erases it.
4. Only a reply, or taking one back, changes a guest's answer, and neither changes anything about
   another party's guests. No edit drops or reseats a guest whom it isn't about.
5. No reply is refused, and no allergy is altered or dropped, because of anyone's name.
6. A reply that the couple records never erases an allergy that it doesn't list in that guest's
   `may_remove`.
7. Once a party's reply has been taken back, each of its members is awaited, with no dish and no
   allergies.
8. A list of moves is made whole or not at all, and changes only the listed guests' tables.
9. A suggestion's moves, sent to an unchanged wedding, are always accepted. They never move a seated
   guest or split a group, and a group is left out only if no table that it may use would fit it once
   they're made.
10. The order has a meal for everyone who's coming, with every allergy, and doesn't change while
    meals are closed. Only closing closes them, and only reopening opens them.
11. A caterer sees nothing until meals are closed, and then only totals and allergies. When meals
    close, no word of a guest's name is in the order, except in a text that the couple allowed in
    that very request. Adding invisible characters to a name or a text never changes whether that
    text is held.
12. Only the couple sees or changes their plan, or learns what's held. A party sees just its own
    invitation. It learns nothing of who else is invited, and nothing of seating or rules but that it
    must ask the couple.
13. A `DELETE` whose body says anything changes nothing.

## Other rules

Guests and replies:
- A party is invited with at least one place. Names needn't be unique, and two dishes with one name
  are two lines of the order.
- Members, dishes and allergies that a reply leaves out stay as they were, and null counts as left
  out. `"allergies": []` clears them, subject to rule 6. A guest may accept before choosing a dish.
- A reply that lists a guest twice gets 400 `listed_twice`, before a wrong role or an unknown party.
- A party's own reply gets 400 for a `may_remove`, even a null one.
- A guest who declines loses their dish and keeps their allergies. A dish that's sent with a decline
  still has to be on the menu.

Seating:
- A guest who hasn't replied yet can be seated and takes up a seat, but isn't in the order. In a
  suggestion, one who's seated blocks a rival and can be joined, even without `awaited`.
- A guest who has declined gives up their seat, and can't be moved to a table, swapped or joined.
  The plan remembers their table, and they return to it if they accept after all.
- If that return would break a rule or overfill the table, the party gets `ask_the_couple` for
  either. The couple can then move someone or clear that guest's table.
- Taking back a reply that would both break a rule and overfill a table gets `kept_apart`.
- A guest with a keep-apart rule, or their party, can't be removed until the rule is.
- Removing a table leaves its guests without one. A table can't shrink below those who sit there.
- A swap with a guest who has no table gives them the other's seat.
- `POST /seating/suggest` needs a body, if only `{}`. A list that's `null` counts as missing.
- `POST /seating/moves` takes no field but `moves`, so a suggestion's `left_out` gets 400. A `from`
  that's no table's id gets `seating_changed`, and a move to the guest's own table is accepted.

Meals:
- A dish can't be removed while someone has chosen it. Renaming it keeps their choice.
- Words are split at spaces, punctuation and symbols, and a dot above an i isn't an accent. The common
  words that aren't names are: and, for, of, the, to, with, plus, one, baby, child and guest.
- `GET /meals/names` lists what's held now, even if meals are closed and it was allowed.
- Closing meals that are already closed changes nothing, whatever is held. A missing dish is
  reported before a held text. A body with any field but `allow` gets 400.
- While meals are closed, all replies and menu edits are refused, and so is removing a guest who's
  coming. Seating, rules, names and invitations can still change.
- For a late change, the couple reopens meals, which hides the order, and closes them again, which
  raises its `revision`. Caterers aren't notified.

Tokens and requests:
- Weddings and tokens don't expire. A token can't revoke itself, and revoking one doesn't revoke
  those that it issued.
- Lost tokens aren't recovered, so a couple who lose all of theirs can't get back in.
- Repeating an `Idempotency-Key` on a request that issued a token gets 409, and not the token again.
- A `DELETE`'s body is judged by its bytes, whatever its content type. Its `{}` may have spaces, but
  `null`, `[]` or spaces alone get 400. That comes after a 401 or a 413, and before a wrong role, an
  unknown id or any other refusal by the plan.
- What's removed, even a whole wedding, may stay in the data folder's files for up to a day.

Limits:
- Anyone who can reach the service may start a wedding, ten times an hour from one address.
- A wedding's writes are made one at a time, so that a busy one doesn't hold up other weddings. One
  that has waited 20 s gets 429 `wedding_busy`, and changes nothing.
- Nothing limits all weddings together, so many large ones can slow the others' writes by seconds,
  or fill the server's memory and make those writes fail.
- In a day, a wedding may send 30,000 writes that have an `Idempotency-Key`, and a party's or a
  caterer's token 2,000 of those. More get 429, but writes without a key still work.
- Refused writes count towards that quota, even those with the wrong role, so fifteen parties can use
  up their wedding's. Retries count too, and at the quota even that of a saved write gets 429.
- A wedding has at most 2,000 guests, 2,000 parties, 100 dishes, 500 tables, 5,000 rules and 5,000
  tokens. A name takes up to 200 bytes, and a guest has up to 20 allergies of 100 bytes.
- A request's body takes up to 256 KiB. That of `POST /seating/moves` may take 1 MiB, and that of
  `POST /meals/close` 8 MiB, which is twice the most text that can be held. A `\u` escape can triple
  a letter's size, so allowing that much accented text takes plain UTF-8.
