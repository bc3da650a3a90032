# Notes

## Rules that must always hold
1. A place has at most one holder or open offer, and never both.
2. A candidate has at most one open offer, and holds at most one place.
3. Only leaving costs someone their position. Only leaving, accepting another place or giving it up
   by name costs them the place that they hold. So being skipped, declining, not answering, being
   suspended and a change of kind cost them neither.
4. A place is offered to the first eligible candidate, and everyone ahead of them gets a reason. No
   open place stands empty while someone is eligible for it, so an upgrade passes the old one on.
5. An offer can be accepted until its deadline, and never afterward. It stands, with that deadline,
   until it's answered, withdrawn or overdue. An offer that reaches its deadline unanswered is
   reported as expired, whichever change that takes the time comes next.
6. An open offer is of an open place that's a gain for its candidate, who isn't suspended. So one
   that a new kind makes no gain is withdrawn. One that its candidate's new choices make no gain costs
   them just what declining it would.
7. Every choice is some place's kind. So the last place of a kind can't change while anyone has chosen
   that kind, even a holder or someone who's suspended. A closed place counts as a place of its kind.
8. A decline or a missed deadline only counts against the person who gave it. A decline counts for
   that one vacancy. A missed deadline counts for just the places that, when the offer expires, are
   open, have no holder and would be a gain for them, of any kind and even if they're on offer to
   someone else. Nobody is offered a place that either counts for. No missed deadline is kept for a
   suspended candidate, since coming back would forget it.
9. A deadline that passes while someone is away costs them that offer and nothing else.
10. Only the organiser or a limit suspends someone, and a declined upgrade never does.
11. A suspension's end, if it has one, is after its start.
12. Saving and loading a list changes no answer, and loses no decline or missed deadline.

## Other rules
- Candidates rank kinds of place, such as "sunny plot" or "Monday class". A place that's given no kind
  is a kind of its own, so single places can be ranked too.
- A holder waits for an upgrade at the position that they joined at. Declining or missing an offer
  costs no position.
- Someone who's considering an offer is skipped for other places, even better ones.
- A place that someone declined stays `declined` if they then miss a deadline.
- A decline or a missed deadline is forgotten for each place on its own: when the candidate
  reconsiders that place, someone holds it, or it's closed.
- Each candidate has a count of misses and of declines, even with no limits. An expired offer adds one
  miss, however many places it counts for, or none if they were away at the deadline. A decline adds
  one decline unless they hold a place, and always resets their misses. Accepting resets both.
  Withdrawing, assigning and reconsidering change neither. Resetting a count by answering frees no
  place that was missed or declined.
- A miss that leaves the count at or above the miss limit suspends until reinstatement. A counted
  decline that does so for the decline limit suspends for that limit's length. Either starts at the
  time of the call, and its `suspended` event comes directly after the `expired` or `declined` one.
- Setting, changing or removing a limit suspends and frees nobody, and moves no suspension's end.
  Offers that are overdue at that call end under the old limits.
- `suspend` reports `suspended`, replaces any current suspension with its cause, start and end, and
  then withdraws any open offer. It changes neither count. An end that isn't after the call's time is
  refused.
- A suspended candidate is still in the line and in `waiting_for`. They can change their choices and
  absences, give up or be assigned a place, and reconsider, and none of that lifts the suspension.
- Reinstating ends any suspension, resets both counts and forgets all of the candidate's missed
  deadlines, even if they weren't suspended. Declined places stay declined, and open offers stand. It
  reports `reinstated` only if a suspension ended.
- A suspension with an end is over at that moment, which is a due moment. The first change from then
  on that takes the time reinstates its candidate, just as `reinstate` would, whatever the cause was.
- The line includes holders, even those who have their first choice, so `position` counts them and
  they're listed as skipped. `waiting_for` has only those who'd gain by a kind of place.
- If several reasons apply to a skipped candidate, the first in README.md's list is given.
- Among vacant places of one kind, the one that was added first is offered first. Someone who
  declines it may be offered the next at once.
- A place that comes free with nobody eligible is reported as `unfilled` once, and not on later calls.
- A choice has to be the kind of some place, open or closed. A repeated choice counts where it first
  appears, and a candidate may have no choices.
- A held place whose kind isn't among its holder's choices ranks below all of them.
- New choices keep a candidate's position, and decline their offer only if it's no longer a gain. An
  overdue offer expires first. New offers are then made once, under the new choices.
- A place whose kind is changed keeps its name, its order among the places, its holder, and the
  declines and missed deadlines that count for it, and stays open or closed. From then on it counts as
  its new kind everywhere, and nobody's choices are edited. The new kind may be one that no place has.
- Offers that are overdue at a change of kind end under the old kinds. It then reports `reclassified`,
  unless the place already has that kind, and then `withdrawn` if the offer of that place, or the offer
  to its holder, is no longer a gain. That adds to neither count. Every other offer stands.
- A change of kind that would break rule 7 is refused as `last_of_kind`. The organiser can first
  change those people's choices, or add another place of that kind.
- Someone who leaves and joins again starts at the back, with no declines, missed deadlines,
  counts or suspension.
- A change that takes the time ends overdue offers first, then reinstates those whose suspensions are
  over, in the line's order, then does its own work, and then makes new offers, once. Its events are
  in that order. A refused call ends no offer and no suspension.
- The readers, `skip_reason` too, show an overdue offer as open, and a suspension that's over as
  current, until a change ends it.
- `reconsider` after an overdue offer may renew it ahead of the next in line, since it's the
  organiser's own decision. So may `reinstate`.
- `assign` is refused if the place has a holder or the candidate has a place, or if either has an
  offer that isn't overdue.
- A reply at or after the deadline is refused as `too_late`, or as `no_such_offer` once another call
  has ended the offer. The refusal doesn't pass the place on: the next change does.
- An offer's reply time runs from the call that made it, however late that call was.
- The caller's time is taken as given. An earlier time than before revives no offer or suspension.
- A candidate is skipped as away only if they can't be reached at the moment of the offer. An absence
  moves no deadline, and coming back doesn't take back an offer that someone else has by then.
- Whether someone was away at their deadline is judged at that moment, by the absences that the list
  had then, however late the next call is.
- An absence covers its start but not its end. Absences may overlap, and be in any order.
- `Absence.days` uses one UTC offset for both ends, so it's an hour out if the clocks change between.
- Names and kinds are compared exactly, so "Ann" and "ann" are two people.
- A saved list that breaks rule 1, 2, 6, 7, 8 or 11 is refused whole, and isn't repaired. Loading can't
  tell which places a miss should have counted for, so a list has just the misses that it recorded,
  even one from a version in which a miss counted for one place.
- New lists, and those saved before there were limits, have no limits, no suspensions and zero counts,
  whatever declines and missed deadlines they recorded.
