# Notes

## Open questions
SPEC.md leaves these open. Each has the answer that the package gives today.

- **What does a candidate rank?** Kinds of place, such as "sunny plot" or "Monday class". A place
  that's given no kind is a kind of its own, so single places can be ranked too.
- **Does declining or missing a deadline cost a candidate their position?** No. It only costs them
  that place, until they reconsider, someone has held it, or it has been closed and opened again.
- **Is a candidate skipped if they leave before the deadline?** No. They're skipped only if they
  can't be reached at the moment of the offer, and an absence doesn't extend a deadline.
- **Does a place wait for a candidate who's considering another offer?** No. They're skipped, even
  if they rank the new place higher.
- **Where does a holder wait for an upgrade?** At the position that they joined at.

## Rules that must always hold
1. A place has at most one holder or open offer, and never both.
2. A candidate has at most one open offer, and holds at most one place.
3. Nobody loses a held place by declining an upgrade, or by not answering.
4. A candidate who's skipped keeps their position.
5. A place is offered to the first eligible candidate, and everyone ahead of them gets a reason.
6. An offer can be accepted until its deadline, and never afterward. It stands, with that deadline,
   until it's answered, withdrawn or overdue. The next change that takes the time ends an overdue one.
7. No open place stands empty while someone is eligible for it, so an upgrade passes the old one on.
8. An open offer is of an open place that's a gain for its candidate.
9. Every choice is some place's kind, and a decline or a missed deadline only counts against the
   person who gave it, for that vacancy.

## Other rules
- The line includes holders, even those who have their first choice, so `position` counts them and
  they're listed as skipped. `waiting_for` has only those who'd gain by a kind of place.
- If several reasons apply to a skipped candidate, the first in README.md's list is given.
- Among vacant places of one kind, the one that was added first is offered first. Someone who
  declines it may be offered the next at once.
- A place that comes free with nobody eligible is reported as `unfilled` once, and not on later calls.
- A choice has to be the kind of some place, open or closed. A repeated choice counts where it first
  appears, and a candidate may have no choices.
- A held place whose kind isn't among its holder's choices ranks below all of them.
- New choices keep a candidate's position, and withdraw their offer only if it's no longer a gain.
- Someone who leaves and joins again starts at the back, with no declines or missed deadlines.
- `assign` is refused if the place has a holder or an offer, or the candidate has a place or an offer.
- A reply at or after the deadline is refused as `too_late`, or as `no_such_offer` once another call
  has ended the offer. The refusal doesn't pass the place on: the next change does.
- An overdue offer that `close`, `leave` or `set_choices` withdraws is reported as withdrawn, and
  doesn't count as a missed deadline.
- `reconsider` also covers a deadline that has passed with no call since. The old offer expires, and
  the candidate is eligible at once, since nobody else has been offered the place yet.
- An offer's reply time runs from the call that made it, however late that call was.
- The caller's time is taken as given. An earlier time than before revives no offer.
- An absence covers its start but not its end. Absences may overlap, and be in any order.
- Names and kinds are compared exactly, so "Ann" and "ann" are two people.
- A saved list that breaks rule 1, 2, 8 or 9 is refused whole, and isn't repaired.
