# Notes

## Open questions
None.

## Rules that must always hold
1. A party never accepts for more people than it has named places, and answers only for its own.
2. Two guests who must be kept apart never sit at the same table.
3. A keep-apart rule lasts until the couple removes that very rule. No other edit erases it.
4. No table has more guests than seats.
5. A caterer sees nothing until meals are closed, and then only totals and allergies. When meals
   close, no word of a guest's name is in the order, except in a text that the couple allowed in
   that very request.
6. The order has a meal for everyone who's coming, with every allergy, and doesn't change while
   meals are closed. Only closing closes them, and only reopening opens them.
7. Only the couple sees or changes their plan. A party sees just its own invitation, and learns
   nothing of seating or rules but that it must ask the couple.
8. Only a reply, or taking one back, changes a guest's answer, and no edit drops or reseats a guest
   whom it isn't about.
9. No reply is refused, and no allergy is altered or dropped, because of anyone's name.
10. Only the couple learns what's held. A party learns nothing of who else is invited.
11. A suggestion's moves, sent to an unchanged wedding, are always accepted. They never move a seated
    guest or split a group.
12. A group is left out only if no table that it may use would fit it once those moves are made.
13. A list of moves is made whole or not at all, changes only the listed guests' tables, and never
    overfills a table or seats a kept-apart pair together.
14. Once a party's reply has been taken back, each of its members is awaited, with no dish and no
    allergies.
15. Taking back a reply changes nothing about any other party's guests.
16. A reply that the couple records never erases an allergy that it doesn't list in that guest's
    `may_remove`.
17. Adding invisible characters to a name or a text never changes whether that text is held.
18. A `DELETE` whose body says anything changes nothing.

## Other rules
- A guest who declines gives up their seat, but the plan remembers their table, and they return to
  it if they accept after all. That reply is refused if someone they must be kept from sits there
  now, or if the table has filled up. The party is only told to ask the couple, who can then move
  someone or clear that guest's table.
- A guest who hasn't replied yet can be seated and takes up a seat, but isn't in the order.
- A guest who has declined can't be moved to a table or swapped. They lose their dish, and keep
  their allergies.
- A full table and a keep-apart rule both get `ask_the_couple`. A party may still get a hint of which
  it was, by trying again while its other members decline.
- A reply is accepted or refused whole. Members, dishes and allergies that it leaves out stay as
  they were, and `"allergies": []` clears them, subject to rule 16. It may accept before a dish is
  chosen. A party's own reply takes no `may_remove`, and gets 400 for one.
- Taking back a decline is refused when the guest's old seat is gone, with 409 `kept_apart` or
  `table_full`. No table is cleared silently.
- Taking back a reply is accepted or refused whole. If it would both break a rule and overfill a
  table, it gets `kept_apart`.
- Allergies are free text. Words are split at spaces, punctuation and symbols, and compared without
  regard to case. Accents count, except for a dot above an i. The common words that aren't names
  are: and, for, of, the, to, with, plus, one, baby, child and guest.
- `GET /meals/names` lists what's held now, even if meals are closed and it was allowed.
- Closing meals that are already closed changes nothing, whatever is held. A missing dish is
  reported before a held text. A body with any field but `allow` gets 400.
- Meals can't be closed while someone who's coming has no dish. For a guest who won't eat, put
  "No meal" on the menu.
- While meals are closed, all replies and menu edits are refused, and so is taking back a reply or
  removing a guest who's coming. Seating, rules, names and invitations can still change.
- For a late change, the couple reopens meals, which hides the order, and closes them again, which
  raises its `revision`. Caterers aren't notified.
- A guest with a keep-apart rule, or their party, can't be removed until the rule is. A pair has at
  most one rule.
- A dish can't be removed while someone has chosen it. Renaming it keeps their choice.
- Removing a table leaves its guests without one. A table can't shrink below those who sit there.
- A swap with a guest who has no table gives them the other's seat.
- In a suggestion, a seated guest who hasn't replied takes a seat, blocks a rival and can be joined,
  even without `awaited`. A guest who has declined is never joined.
- `POST /seating/suggest` needs a body, if only `{}`. A list that's `null` counts as missing.
- `POST /seating/moves` takes no field but `moves`, so a suggestion's `left_out` gets 400. A `from`
  that's no table's id gets `seating_changed`, and a move to the guest's own table is accepted.
- A `DELETE`'s body is judged by its bytes, whatever its content type. Its `{}` may have spaces, but
  `null`, `[]` or spaces alone get 400. That comes after a 401 or a 413, and before a wrong role, an
  unknown id or any other refusal by the plan.
- A party is invited with at least one place, and removing it revokes its tokens. Names needn't be
  unique.
- What's removed, even a whole wedding, may stay in the data folder's files for up to a day.
- Anyone who can reach the service may start a wedding, ten times an hour from one address. Weddings
  don't expire.
- Tokens don't expire, and a token can't revoke itself. Revoking one revokes only that one, and not
  those that it issued.
- Lost tokens aren't recovered, so a couple who lose all of theirs can't get back in.
- Repeating an `Idempotency-Key` on a request that issued a token gets 409, and not the token again.
- In a day, a wedding may send 30,000 writes that have an `Idempotency-Key`, and a party's or a
  caterer's token 2,000 of those. More get 429, but writes without a key still work.
- A wedding's writes are made one at a time, so that a busy one doesn't hold up other weddings. One
  that has waited 20 s gets 429 `wedding_busy`, and changes nothing.
- A wedding has at most 2,000 guests, 2,000 parties, 100 dishes, 500 tables, 5,000 rules and 5,000
  tokens. A name takes up to 200 bytes, a guest has up to 20 allergies of 100 bytes, and a request's
  body takes up to 256 KiB. The body of `POST /seating/moves` may take 1 MiB, and that of
  `POST /meals/close` 8 MiB, which is twice the most text that can be held. A `\u` escape can triple
  a letter's size, so allowing that much accented text takes plain UTF-8.
