# Notes

## Rules that must always hold
1. A place has at most one holder or open offer, and never both.
2. A candidate has at most one open offer, and holds at most one place.
3. Only leaving costs someone their position. Only leaving, accepting another place or giving it up
   by name costs them the place that they hold. So being skipped, declining, not answering, being
   suspended and a change of kind cost them neither.
4. A place is offered to the first eligible candidate, and everyone ahead of them gets a reason. No
   open place stands empty while someone is eligible for it, so an upgrade passes the old one on.
5. An offer can be accepted until its deadline, and never afterward. It stands, with that deadline,
   until it's answered, withdrawn or overdue. An offer that reaches its deadline unanswered is
   reported as expired, whichever change that takes the time comes next.
6. An open offer is of an open place that's a gain for its candidate, who isn't suspended. So one
   that a new kind makes no gain is withdrawn. One that its candidate's new choices make no gain costs
   them just what declining it would.
7. Every choice is some place's kind. So the last place of a kind can't change while anyone has chosen
   that kind, even a holder or someone who's suspended. A closed place counts as a place of its kind.
8. A decline or a missed deadline only counts against the person who gave it. A decline counts for
   that one vacancy. A missed deadline counts for just the places that, when the offer expires, are
   open, have no holder and would be a gain for them, of any kind and even if they're on offer to
   someone else. Nobody is offered a place that either counts for. No missed deadline is kept for a
   suspended candidate, since coming back would forget it.
9. A deadline that passes while someone is away costs them that offer and nothing else.
10. Only the organiser or a limit suspends someone, and a declined upgrade never does.
11. A suspension's end, if it has one, is after its start.
12. Saving and loading a list changes no answer, and loses no decline or missed deadline.

## Other rules
### The line and choices
- Names and kinds are compared exactly, so "Ann" and "ann" are two people.
- Holders stay in the line, even with their first choice, so `position` counts them and they're listed
  as skipped. `waiting_for` has only those who'd gain by that kind, even if they're away or suspended.
- A repeated choice counts where it first appears, and a candidate may have no choices. A held place
  whose kind isn't among its holder's choices ranks below all of them.
- Someone who leaves and joins again has no declines, missed deadlines, counts or suspension.

### Places and offers
- Among vacant places of one kind, the one that was added first is offered first. Someone who
  declines it may be offered the next at once.
- A place is reported as `unfilled` only by the call that frees it.
- `assign` is refused if the place has a holder or the candidate has a place, or if either has an
  offer that isn't overdue.
- A change of kind reports `reclassified`, unless the place already has that kind, and then any
  `withdrawn`. One that would break rule 7 is refused as `last_of_kind`. The organiser can first change
  those people's choices, or add another place of that kind.

### Time
- A change that takes the time first ends overdue offers, under the choices, absences, kinds and limits
  that the list had before the call. It then reinstates those whose suspensions are over, in the line's
  order, does its own work, and makes new offers, once. Its events are in that order.
- The readers show an overdue offer as open, and a suspension that's over as current, until a change
  that isn't refused ends it.
- A reply at or after the deadline is refused as `too_late`, or as `no_such_offer` once another call
  has ended the offer.
- The caller's time is taken as given. An offer's reply time runs from the call that made it, however
  late that was, and an earlier time than before revives no offer or suspension.
- An absence covers its start but not its end. Absences may overlap, and be in any order. They only
  matter at the moment of an offer and at its deadline.
- `Absence.days` uses one UTC offset for both ends, so it's an hour out if the clocks change between.

### Declines, misses and suspensions
- A decline or a missed deadline stops counting for a place when the candidate reconsiders that place,
  someone holds it, or it's closed. Until then a declined place stays `declined`, even if they miss a
  deadline or are reinstated.
- If `reconsider` or `reinstate` finds its candidate's offer overdue, it may renew that offer ahead of
  the next in line, since it's the organiser's own decision.
- Each candidate has a count of misses and of declines, even with no limits. An expired offer adds one
  miss, however many places it counts for, unless rule 9 applies. A decline adds one decline unless
  they hold a place, and always resets their misses. Accepting or being reinstated resets both.
- A limit is only checked at a miss or a counted decline, and suspends if the count is then at or above
  it. The suspension starts at the time of the call, and its `suspended` event comes directly after the
  `expired` or `declined` one.
- `suspend` replaces any current suspension with its own cause, start and end, and reports `suspended`
  before any `withdrawn`. An end that isn't after the call's time is refused.
- While they're suspended, a candidate can still change their choices and absences, give up or be
  assigned a place, and reconsider.
- A suspension is over at the moment of its end. Its candidate is then reinstated just as by
  `reinstate`, whatever the cause was. `reinstated` is only reported if a suspension ended.

### Loading
- A saved list that breaks rule 1, 2, 6, 7, 8 or 11 is refused whole, and isn't repaired. Loading can't
  tell which places a miss should have counted for, so a list has just the misses that it recorded,
  even one from a version in which a miss counted for one place.
- A list that was saved before there were limits has no limits, no suspensions and zero counts,
  whatever declines and missed deadlines it recorded.
