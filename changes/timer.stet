// What the caller's timer needs: the change that only moves time on, and when to call it.

part of waitlist

// Ends the offers and suspensions whose time is up, and makes the offers that are due. A new offer
// gets the whole reply time from `now`, however late this is called.
pub fn WaitingList.advance(edit self, now: Moment) -> List<Event> {
  claim keeps_the_rules(old self, self, result, now, ending: none, ruling: none)
  claim silence_brings_no_offer(old self, self, now) and absence_costs_no_place(old self, self) by {
    expiring_does_no_harm(old self, self, result, now)
  }

  change = @catch_up(now)
  @settle(change, now)
}

// Returns the first moment, from `now` on, at which `advance` would do something. That's a
// deadline, the end of a suspension, or the return of someone who wants a vacant place. Ask again
// after each change.
pub fn WaitingList.next_due(self, now: Moment) -> Moment? {
  claim if result is some(first) { first >= now and @is_due(first) }
  claim every moment: Moment {
    if moment >= now and @is_due(moment) { result is some(first) and first <= moment }
  }

  var due = @open_offers().map(offer => max(offer.deadline, now))
  vacant = @vacant_by_kind()
  for name, candidate in @candidates {
    invariant every moment in due { moment >= now and @is_due(moment) }
    invariant every other: Text {
      every moment: Moment {
        if moment >= now and not _rest.has(other) and @is_due_back(other, moment) {
          any first in due { first <= moment }
        }
      }
    }

    invariant every other: Text {
      every moment: Moment {
        if moment >= now and not _rest.has(other) and not @has_nothing_for(other, moment) {
          any first in due { first <= moment }
        }
      }
    }

    if candidate.suspension is some(suspension) and suspension.until is some(end) {
      prove @is_due_back(name, max(end, now))
      due.push(max(end, now))
    }

    back = next_reachable(candidate.absences, now)
    if @best_place_for(name, vacant, back) is not none { due.push(back) }
  }

  due.min()
}
