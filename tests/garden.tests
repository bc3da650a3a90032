// The lists that the tests in this folder start from.

import waitlist { DeclineLimit, Limit, WaitingList }
import ./shorthand { day }

// Has these closed places, each given by its name and its kind, and no candidates. An offer stays
// open for seven days.
pub fn list_of(places: [(Str, Str)]) -> WaitingList {
  var list = WaitingList.new(24h * 7)
  for (place, kind) in places { list.add_place(place, kind) }
  list
}

// These places are all of the kind "plot".
pub fn plots(places: [Str]) -> WaitingList { list_of(places.map(place => (place, "plot"))) }

pub fn three_plots() -> WaitingList { list_of([("S1", "sunny"), ("S2", "sunny"), ("H1", "shady")]) }

// Adds a fourth, which is a kind of its own.
pub fn garden() -> WaitingList {
  var list = three_plots()
  list.add_place("corner")
  list
}

// Has a candidate join, and accept a place that nobody ahead of them is eligible for.
pub fn join_and_accept(edit list: WaitingList, candidate: Str, choices: List<Text>, place: Str) {
  _ = list.join(candidate, choices, [], day(0))
  _ = list.open([place], day(0))
  _ = list.accept(candidate, place, day(0))
}

// Ann holds H1 in the garden, and has until day 7 to take S1. Those behind her want a sunny plot.
pub fn ann_is_deciding(behind: [Str]) -> WaitingList {
  var list = garden()
  join_and_accept(edit list, "Ann", ["sunny", "shady"], "H1")
  for name in behind { _ = list.join(name, ["sunny"], [], day(0)) }
  _ = list.open(["S1"], day(0))
  list
}

// Has this many declines suspend someone for 30 days.
pub fn limit_declines(edit list: WaitingList, declines: Limit) {
  _ = list.set_decline_limit(DeclineLimit { declines, length: 24h * 30 }, day(0))
}
