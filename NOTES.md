# Notes

## Open questions
SPEC.md leaves these open. Each has the answer that the package gives today.

- **Should someone who didn't answer be offered the other vacant places of that kind?** Today they
  are, one after another, and this can keep places empty for a long time. If 50 lockers are offered
  together to 50 people who never answer, those people swap the offers among themselves at each
  deadline. With a week to reply, the last lockers reach the rest of the line after 50 weeks, unless
  the caller takes those people off the list. The alternative is for a missed deadline to count for
  every place of that kind that's vacant or on offer at the time.
- **What does a candidate rank?** Kinds of place, such as "sunny plot" or "Monday class". A place
  that's given no kind is a kind of its own, so single places can be ranked too.
- **Does declining or missing a deadline cost a candidate their position?** No. It only costs them
  that place, until they reconsider, someone has held it, or it has been closed and opened again.
- **Does a place wait for a candidate who's considering another offer?** No. They're skipped, even
  if they rank the new place higher, and it opens only a second later. The alternative is to replace
  their offer with the better one.
- **Where does a holder wait for an upgrade?** At the position that they joined at.

## Rules that must always hold
1. A place has at most one holder or open offer, and never both.
2. A candidate has at most one open offer, and holds at most one place.
3. Nobody loses a held place by declining an upgrade, or by not answering.
4. A candidate who's skipped keeps their position.
5. A place is offered to the first eligible candidate, and everyone ahead of them gets a reason.
6. An offer can be accepted until its deadline, and never afterward. It stands, with that deadline,
   until it's answered, withdrawn or overdue. An offer that reaches its deadline unanswered is
   reported as expired, whichever change that takes the time comes next.
7. No open place stands empty while someone is eligible for it, so an upgrade passes the old one on.
8. An open offer is of an open place that's a gain for its candidate.
9. Every choice is some place's kind, and a decline or a missed deadline only counts against the
   person who gave it, for that vacancy.
10. A deadline that passes while someone is away costs them that offer and nothing else.

## Other rules
- The line includes holders, even those who have their first choice, so `position` counts them and
  they're listed as skipped. `waiting_for` has only those who'd gain by a kind of place.
- If several reasons apply to a skipped candidate, the first in README.md's list is given.
- Among vacant places of one kind, the one that was added first is offered first. Someone who
  declines it may be offered the next at once.
- A place that comes free with nobody eligible is reported as `unfilled` once, and not on later calls.
- A choice has to be the kind of some place, open or closed. A repeated choice counts where it first
  appears, and a candidate may have no choices.
- A held place whose kind isn't among its holder's choices ranks below all of them.
- New choices keep a candidate's position, and withdraw their offer only if it's no longer a gain.
- Someone who leaves and joins again starts at the back, with no declines or missed deadlines.
- A change that takes the time ends overdue offers first, then does its own work, and then makes new
  offers, once. Its events are in that order. A refused call ends no offer.
- The readers, `skip_reason` too, show an overdue offer as open until a change ends it.
- `reconsider` after an overdue offer may renew it ahead of the next in line, since it's the
  organiser's own decision.
- `assign` is refused if the place has a holder or the candidate has a place, or if either has an
  offer that isn't overdue.
- A reply at or after the deadline is refused as `too_late`, or as `no_such_offer` once another call
  has ended the offer. The refusal doesn't pass the place on: the next change does.
- An offer's reply time runs from the call that made it, however late that call was.
- The caller's time is taken as given. An earlier time than before revives no offer.
- A candidate is skipped as away only if they can't be reached at the moment of the offer. An absence
  moves no deadline, and coming back doesn't take back an offer that someone else has by then.
- Whether someone was away at their deadline is judged at that moment, by the absences that the list
  had then, however late the next call is.
- An absence covers its start but not its end. Absences may overlap, and be in any order.
- `Absence.days` uses one UTC offset for both ends, so it's an hour out if the clocks change between.
- Names and kinds are compared exactly, so "Ann" and "ann" are two people.
- A saved list that breaks rule 1, 2, 8 or 9 is refused whole, and isn't repaired.
