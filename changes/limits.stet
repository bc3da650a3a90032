// Suspending and reinstating by hand, and setting the limits that suspend.

part of waitlist

// Suspends a candidate until that moment, or with none until they're reinstated, and withdraws
// their open offer. It replaces any suspension that they have. They keep their position and their
// place.
pub fn WaitingList.suspend(edit self, candidate: Str, until: Moment?, now: Moment) -> List<Event>
    fails Refusal {
  claim succeeds == ((old self).has_joined(candidate) and if until is some(end) { end > now })
  claim every other: Text {
    other == candidate or only_a_limit_suspends(old self, self, other)
  }

  spec ending = withdrawal_of((old self).offer_to(candidate), now)
  spec ruling = Ruling.suspend(Suspension { candidate, cause: :organiser, from: now, until })
  claim if succeeds { keeps_the_rules(old self, self, result, now, ending, ruling) }

  @check_candidate(candidate)
  if until is some(end) and end <= now { fail :ends_too_soon(end) }
  var change = @catch_up(now)
  change.ending = proof_only(ending)
  change.ruling = proof_only(ruling)
  suspension = Suspension { candidate, cause: :organiser, from: now, until }
  change.events.push(:suspended(suspension))
  @withdraw_offer(@offer_to(candidate), edit change.events)
  @begin_suspension(suspension)

  // This makes the call of `settle` much quicker to prove.
  prove is_withdrawal(change.caught_up, ending, change.caught_up.offer_to(candidate))
  prove drops_missed_places(change.caught_up, self, candidate)
  prove every name: Text {
    name == candidate or @suspension_of(name) == change.caught_up.suspension_of(name)
  }

  @settle(change, now)
}

// Ends any suspension, resets both counts and forgets the candidate's missed deadlines, so it also
// suits someone who's only been out of touch. Places that they declined stay declined.
pub fn WaitingList.reinstate(edit self, candidate: Str, now: Moment) -> List<Event> fails Refusal {
  claim succeeds == (old self).has_joined(candidate)

  spec ruling = Ruling.reinstate(candidate)
  claim if succeeds {
    keeps_the_rules(old self, self, result, now, ending: none, ruling)
  }

  @check_candidate(candidate)
  var change = @catch_up(now)
  change.ruling = proof_only(ruling)
  if @suspension_of(candidate) is not none { change.events.push(:reinstated(candidate)) }
  @start_afresh(candidate)
  @settle(change, now)
}

// Sets how many misses suspend a candidate until they're reinstated, or with none, removes the
// limit. It applies from each candidate's next miss, and offers that are overdue end under the old
// limit.
pub fn WaitingList.set_miss_limit(edit self, limit: Limit?, now: Moment) -> List<Event> {
  claim @miss_limit == limit
  claim keeps_the_rules(old self, self, result, now, ending: none, ruling: none)

  change = @catch_up(now)
  @miss_limit = limit
  @settle(change, now)
}

// Sets or removes the decline limit. It applies from each candidate's next decline, and moves the
// end of no suspension that has begun.
pub fn WaitingList.set_decline_limit(edit self, limit: DeclineLimit?, now: Moment) -> List<Event> {
  claim @decline_limit == limit
  claim keeps_the_rules(old self, self, result, now, ending: none, ruling: none)

  change = @catch_up(now)
  @decline_limit = limit
  @settle(change, now)
}
