# Notes

## Open questions
- **How can a changed reply seat a pair together?** A guest who declines gives up their seat, but
  the plan remembers their table, and they return to it if they accept after all. That reply is
  refused if someone they must be kept from sits there now, or if the table has filled up. The
  party is only told to ask the couple, who can then move someone or clear that guest's table.
- **What if someone types a name into an allergy?** Allergies are free text, since no fixed list has
  them all. One that names a member of the party is refused, unless it's a single word, because
  Ginger may be allergic to ginger. Other parties' names aren't looked for, since a refusal would
  give away the guest list. The couple should read allergies and dish names before they close.
- **Who may start a wedding?** Anyone who can reach the service, ten times an hour from one address.

## Rules that must always hold
1. A party never accepts for more people than it has named places, and answers only for its own.
2. Two guests who must be kept apart never sit at the same table.
3. A keep-apart rule lasts until the couple removes that very rule. No other edit erases it.
4. No table has more guests than seats.
5. A caterer sees nothing until meals are closed, and then only totals and allergies, with no names.
6. The order has a meal for everyone who's coming, with every allergy, and doesn't change while
   meals are closed.
7. Only the couple sees or changes their plan. A party sees just its own invitation.
