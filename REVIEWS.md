# Reviews

Each is of the commit that it names. Fixed since: the three bugs about names, a rewording that erases
an allergy, and a `DELETE` that ignores its body. The owner has decided that the other gaps stay.

## 2027-01-06, of 399e94d

Tried on the built server:
- Every couple's route as a stranger, a party, a caterer and another wedding's couple.
- Malformed bodies, the limits on allergies and seats, and 27 ways of writing a name in an allergy.
- 6,000 random replies, take-backs, moves, swaps, rules and suggestions from 12 callers at once.
- Repeated idempotency keys across a restart, and both of their quotas.
- A kill during writes, a data folder behind a link, and a data file cut short, which it refuses.
- 2,000 guests with 20 long allergies each, all held, and a flood of 8 MB bodies from a party.

Only the check for names in the order went wrong.

### Bugs

In each, a caterer is sent a guest's name, and the couple isn't warned. To see one, add the dish
Trout, invite the guest, accept for them with Trout and the allergy, and close meals with no body.

**The right answer** is that `GET /meals/names` lists the allergy, and closing gets 409
`name_in_order`. SPEC.md has the order "without guest names", as does rule 5 of NOTES.md. None of these
is a nickname, a misspelling, text without spaces or a late name, which README.md lets off.

**What the program did:** `texts` was empty, closing got 204, and the caterer's `GET /order` had the
allergy as written.

1. **A name that touches an invisible character, or follows an emoji such as ⚠️, isn't held.** NOTES.md
   says that words are split at symbols, and `🥜Ann: nuts` is held. Pasted text often has such
   characters, and the couple can't see them. These are JSON strings:

   | Guest | Allergy | What the caterer reads |
   |-|-|-|
   | `"Ann Smith"` | `"\u26a0\ufe0fAnn: nuts"` | ⚠️Ann: nuts |
   | `"Ann Smith"` | `"@\u2068Ann Smith\u2069 nuts"` | @Ann Smith nuts |
   | `"Ann Smith"` | `"\u200eAnn: nuts"` or `"Ann\u200b: nuts"` | Ann: nuts |
   | `"\u202aAnn Smith\u202c"` | `"Ann Smith: nuts"` | Ann Smith: nuts |
   | `"\ufeffAnn Smith"` | `"Ann: nuts"` | Ann: nuts |

2. **A Turkish name in another case isn't held.** The guest is `Aylin Yılmaz`, and the allergy is
   `AYLİN YILMAZ: nuts`. It's the same for `Ayşe YILMAZ` with `Yılmaz: nuts`, and for `İpek` with
   `ipek: nuts`. NOTES.md says that words are compared without regard to case, and in Turkish these
   differ in nothing else.

3. **A full name whose words are one Chinese or Japanese character each isn't held.** The guest is
   `林 翼`, and the allergy is `林 翼 nuts`. It's the same for `李 明` with `李 明: nuts`. README.md lets off
   initials, but these are a whole surname and a whole given name, with spaces.

### For the owner to decide

These follow from what README.md or NOTES.md says, so they aren't counted as bugs. Each was seen, and
could hurt a user.

- **Revoking a helper's token may not shut them out.** A planner with a couple's token issued another,
  which still worked once theirs was revoked. It then revoked the couple's own, and nothing recovers that.
- **A party can find out that there's a keep-apart rule.** Ann declines, Cy takes her seat beside Bob,
  and her acceptance gets 409. Accepting for Ann while declining for Bob then gets 204 if the table was
  just full, and 409 if she's kept from Cy.
- **Other names reach the caterer unwarned:** `The Smiths: soy` from the party "The Smiths",
  `Annie: egg` for Ann, `Mrs Child: nuts` for Julia Child, `ΝΙΚΟΣ nuts` for Νίκος, `Annʼs EpiPen` with
  U+02BC as its apostrophe, and `Tom: nuts` when "Plus one" is renamed Tom after closing.
- **An allergy that's reported after closing is refused** with `meals_closed`. Only the party is told.
- **A mistaken decline can't always be taken back.** If the guest's old seat is gone, it gets 409
  `table_full` or `kept_apart`, where the ticket says 204. It works once their table is cleared. This is
  NOTES.md's open question.
- **Refused writes use up the quota of idempotency keys.** After 15 parties each sent 2,000 keyed
  writes to a couple's route, the couple's and another party's keyed writes got 429. At a quota, even
  the retry of a write that was saved gets 429. Writes without a key still work.
- **A removed wedding's names stay on disk for a while.** They were in the data folder as plain text
  just after `DELETE /wedding`.

## 2027-01-06, of 6e358bf

A second review of the same code, of what the first left out. Tried on the built server:
- 15,000 random edits to 60 weddings, with removals, renames, resizing, lists of moves and closing.
  After each, the plan, the order and a suggestion were compared with a separate model, and the plan
  and its invitations were again after a restart.
- README.md's commands, and a closed wedding of 2,000 guests that was saved by the build of 098d94e.
- Null and repeated fields, control characters, odd paths, chunked bodies, and idempotency keys that
  are very long or are reused for another request.
- Revoking a token, or removing a party or a wedding, while its writes wait. Two tokens that revoke
  each other at once, and inviting a party at the quota of tokens.
- 1,000 reads or writes at once to one large wedding, while timing another.
- The data folder replaced or removed while in use, a second server on it, a data file that can't
  grow, and full memory. The files' modes, and tokens, names or allergies in the log.
- Closing with 40,000 held allergies in Vietnamese, Greek or Korean.

### Bugs

None that's new. The code hasn't changed, so the three above are still open.

### For the owner to decide

Each was seen and could hurt a user, but an owner could fairly have accepted it. The worst is first.

- **Rewording a held allergy can erase one that was just reported.** Ann has `["Ann: nuts"]`, which the
  couple sees is held. Her party then sends `["Ann: nuts", "sesame"]`, and the couple, going by what
  they saw, records `["nuts"]`. Both get 204, meals close, and the order has no sesame. Nobody is told.
  The last reply wins, and a reply is the only way to reword. A stale list of moves, by contrast, is
  refused.
- **Meals close unwarned while a seated guest hasn't replied.** Ann accepts, and Bob is seated and
  awaited. Closing gets 204, and the order has one meal. NOTES.md gives this rule.
- **A stranger can slow or stop other weddings' writes,** since anyone may start ten weddings an hour.
  README.md's test of crowding out is about just one.
  - Nine weddings had 2,000 guests with 20 allergies each, of `Ann` and 32 letters such as `ᾂ`, and
    each kept trying to close meals. Another wedding's reply went from 30 ms to a median of 1.3 s, and
    at worst 5.8 s. Closing one of them took up to 900 ms, where README.md measured 350 ms.
  - With `STET_MEMORY=128M`, 19 weddings that were filled as far as they'd go made another party's
    reply get 500 `unsure`. The server was restarted after each nine, in place of waiting an hour.
- **More names reach the caterer unwarned,** in texts that do have spaces. Some languages join a
  particle or a title to the name: `김민수는 땅콩 알레르기` for 김민수, `花子さん: 卵` for 田中 花子, and
  `לדנה יש אלרגיה` for דנה כהן. Nor is the full-width `Ａｎｎ: nuts` held for Ann Smith, or
  `T.J.: nuts` for T.J. Smith.
- **A `DELETE` ignores its body, so it can remove more than was meant.** `DELETE /parties/:id/reply`
  with `{"guests": [{"id": BOB}]}` gets 204, and clears Ann's dish and allergies too. README.md's table
  has `name` beside `DELETE /wedding`, but the wedding is removed even if that's another's name.
- **A guest can work out when they were put on the list,** and so that they were a late choice. The
  first 14 hex digits of their id in `GET /invitation` are that time, in microseconds since 1970.
