# Reviews

## 2027-01-06, of 399e94d

Tried on the built server:
- Every couple's route as a stranger, a party, a caterer and another wedding's couple.
- Malformed bodies, the limits on allergies and seats, and 27 ways of writing a name in an allergy.
- 6,000 random replies, take-backs, moves, swaps, rules and suggestions from 12 callers at once.
- Repeated idempotency keys across a restart, and both of their quotas.
- A kill during writes, a data folder behind a link, and a data file cut short, which it refuses.
- 2,000 guests with 20 long allergies each, all held, and a flood of 8 MB bodies from a party.

Only the check for names in the order went wrong.

### Bugs

In each, a caterer is sent a guest's name, and the couple isn't warned. To see one, add the dish
Trout, invite the guest, accept for them with Trout and the allergy, and close meals with no body.

**The right answer** is that `GET /meals/names` lists the allergy, and closing gets 409
`name_in_order`. SPEC.md has the order "without guest names", as does rule 5 of NOTES.md. None of these
is a nickname, a misspelling, text without spaces or a late name, which README.md lets off.

**What the program did:** `texts` was empty, closing got 204, and the caterer's `GET /order` had the
allergy as written.

1. **A name that touches an invisible character, or follows an emoji such as ⚠️, isn't held.** NOTES.md
   says that words are split at symbols, and `🥜Ann: nuts` is held. Pasted text often has such
   characters, and the couple can't see them. These are JSON strings:

   | Guest | Allergy | What the caterer reads |
   |-|-|-|
   | `"Ann Smith"` | `"\u26a0\ufe0fAnn: nuts"` | ⚠️Ann: nuts |
   | `"Ann Smith"` | `"@\u2068Ann Smith\u2069 nuts"` | @Ann Smith nuts |
   | `"Ann Smith"` | `"\u200eAnn: nuts"` or `"Ann\u200b: nuts"` | Ann: nuts |
   | `"\u202aAnn Smith\u202c"` | `"Ann Smith: nuts"` | Ann Smith: nuts |
   | `"\ufeffAnn Smith"` | `"Ann: nuts"` | Ann: nuts |

2. **A Turkish name in another case isn't held.** The guest is `Aylin Yılmaz`, and the allergy is
   `AYLİN YILMAZ: nuts`. It's the same for `Ayşe YILMAZ` with `Yılmaz: nuts`, and for `İpek` with
   `ipek: nuts`. NOTES.md says that words are compared without regard to case, and in Turkish these
   differ in nothing else.

3. **A full name whose words are one Chinese or Japanese character each isn't held.** The guest is
   `林 翼`, and the allergy is `林 翼 nuts`. It's the same for `李 明` with `李 明: nuts`. README.md lets off
   initials, but these are a whole surname and a whole given name, with spaces.

### For the owner to decide

These follow from what README.md or NOTES.md says, so they aren't counted as bugs. Each was seen, and
could hurt a user.

- **Revoking a helper's token may not shut them out.** A planner with a couple's token issued another,
  which still worked once theirs was revoked. It then revoked the couple's own, and nothing recovers that.
- **A party can find out that there's a keep-apart rule.** Ann declines, Cy takes her seat beside Bob,
  and her acceptance gets 409. Accepting for Ann while declining for Bob then gets 204 if the table was
  just full, and 409 if she's kept from Cy.
- **Other names reach the caterer unwarned:** `The Smiths: soy` from the party "The Smiths",
  `Annie: egg` for Ann, `Mrs Child: nuts` for Julia Child, `ΝΙΚΟΣ nuts` for Νίκος, `Annʼs EpiPen` with
  U+02BC as its apostrophe, and `Tom: nuts` when "Plus one" is renamed Tom after closing.
- **An allergy that's reported after closing is refused** with `meals_closed`. Only the party is told.
- **A mistaken decline can't always be taken back.** If the guest's old seat is gone, it gets 409
  `table_full` or `kept_apart`, where the ticket says 204. It works once their table is cleared. This is
  NOTES.md's open question.
- **Refused writes use up the quota of idempotency keys.** After 15 parties each sent 2,000 keyed
  writes to a couple's route, the couple's and another party's keyed writes got 429. At a quota, even
  the retry of a write that was saved gets 429. Writes without a key still work.
- **A removed wedding's names stay on disk for a while.** They were in the data folder as plain text
  just after `DELETE /wedding`.
