// What the example tests share.

import json
import waitlist {
  Absence, Event, Offer, Skip, SkipReason, Suspension, SuspensionCause, WaitingList,
}

pub fn day(number: Int) -> Moment { Moment.epoch() + 24h * number }
pub fn away(from: Int, until: Int) -> Absence { Absence { from: day(from), until: day(until) } }

// Has four closed plots and no candidates. An offer stays open for seven days.
pub fn garden() -> WaitingList {
  var list = WaitingList.new(24h * 7)
  list.add_place("S1", "sunny")
  list.add_place("S2", "sunny")
  list.add_place("H1", "shady")
  list.add_place("corner")
  list
}

// Like `garden`, but with these places, each given by its name and its kind.
pub fn list_of(places: [(Str, Str)]) -> WaitingList {
  var list = WaitingList.new(24h * 7)
  for (place, kind) in places { list.add_place(place, kind) }
  list
}

pub fn offer(candidate: Str, place: Str, deadline: Int) -> Offer {
  Offer { candidate, place, deadline: day(deadline) }
}

pub fn skip(candidate: Str, reason: SkipReason) -> Skip { Skip { candidate, reason } }

pub fn suspension(
  candidate: Str,
  cause: SuspensionCause,
  from: Int,
  until: Int? = none,
) -> Suspension {
  Suspension { candidate, cause, from: day(from), until: until.map(number => day(number)) }
}

pub fn offers_in(events: [Event]) -> List<Offer> {
  events.filter_map(event => if event is :offered(made, _) { made } else { none })
}

// Has a candidate join, and accept a place that nobody ahead of them is eligible for.
pub fn move_in(edit list: WaitingList, candidate: Str, choices: List<Text>, place: Str) {
  _ = list.join(candidate, choices, [], day(0))
  _ = list.open([place], day(0))
  _ = list.accept(candidate, place, day(0))
}

// Returns a candidate's misses, and then their declines.
pub fn counts(list: WaitingList, candidate: Str) -> (Int, Int)? {
  (try list.misses_of(candidate), try list.declines_of(candidate))
}

// Loads a list as README.md shows.
pub fn load(saved: Str) -> WaitingList { json.decode_strict<WaitingList>(saved) }
