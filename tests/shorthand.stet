// Short ways to write what a test expects. It isn't a .tests file, so that test/'s scripts can
// import it too.

import json
import waitlist {
  Absence, Event, Offer, Skip, SkipReason, Suspension, SuspensionCause, WaitingList,
}

pub fn day(number: Int) -> Moment { Moment.epoch() + 24h * number }
pub fn away(from: Int, until: Int) -> Absence { Absence { from: day(from), until: day(until) } }

pub fn offer(candidate: Str, place: Str, deadline: Int) -> Offer {
  Offer { candidate, place, deadline: day(deadline) }
}

pub fn skip(candidate: Str, reason: SkipReason) -> Skip { Skip { candidate, reason } }

pub fn suspension(
  candidate: Str,
  cause: SuspensionCause,
  from: Int,
  until: Int? = none,
) -> Suspension {
  Suspension { candidate, cause, from: day(from), until: until.map(number => day(number)) }
}

pub fn offers_in(events: [Event]) -> List<Offer> {
  events.filter_map(event => if event is :offered(made, _) { made } else { none })
}

// Returns a candidate's misses, and then their declines.
pub fn counts(list: WaitingList, candidate: Str) -> (Int, Int)? {
  (try list.misses_of(candidate), try list.declines_of(candidate))
}

// Loads a list as README.md shows.
pub fn load(saved: Str) -> WaitingList { json.decode_strict<WaitingList>(saved) }
