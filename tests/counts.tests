// Each candidate's counts of misses and declines, which are kept even with no limits.

import json
import waitlist { WaitingList }
import ./garden { garden, join_and_accept }
import ./shorthand { away, counts, day, load, offer }

// Ann has declined S1 and missed S2, and has until day 15 to take H1.
fn one_of_each() -> WaitingList {
  var list = garden()
  _ = list.join("Ann", ["corner", "sunny", "shady"], [], day(0))
  _ = list.open(["S1", "S2"], day(0))
  _ = list.decline("Ann", "S1", day(1))
  _ = list.open(["H1"], day(8))
  expect counts(list, "Ann") == (1, 1) and list.offer_to("Ann") == offer("Ann", "H1", 15)
  list
}

test "an expired offer is one miss, however many places it counts for" {
  var list = garden()
  _ = list.join("Ann", ["sunny", "shady"], [], day(0))
  _ = list.open(["S1", "S2", "H1"], day(0))
  expect counts(list, "Ann") == (0, 0) and counts(list, "Bo") is none
  _ = list.advance(day(7))
  expect counts(list, "Ann") == (1, 0)
}

test "a deadline during an absence changes neither count" {
  var list = one_of_each()
  _ = list.set_absences("Ann", [away(15, 16)], day(9))
  _ = list.advance(day(20))
  expect counts(list, "Ann") == (1, 1)
}

test "a decline resets the misses, and accepting resets both counts" {
  var declining = one_of_each(), accepting = one_of_each()
  _ = declining.decline("Ann", "H1", day(9))
  expect counts(declining, "Ann") == (0, 2)
  expect declining.skip_reason("Ann", "S2", day(9)) == :missed_deadline
  _ = accepting.accept("Ann", "H1", day(9))
  expect counts(accepting, "Ann") == (0, 0)
}

test "a declined upgrade isn't counted, but still resets the misses" {
  var list = garden()
  join_and_accept(edit list, "Ann", ["sunny", "shady"], "H1")
  _ = list.open(["S1"], day(0))
  _ = list.open(["S2"], day(7))
  expect counts(list, "Ann") == (1, 0)
  _ = list.decline("Ann", "S2", day(8))
  expect counts(list, "Ann") == (0, 0)
}

test "withdrawing, assigning and reconsidering change neither count" {
  var list = one_of_each()
  _ = list.close("H1", day(9))
  _ = list.assign("Ann", "corner", day(9))
  _ = list.reconsider("Ann", each("S1", "S2"), day(9))
  expect counts(list, "Ann") == (1, 1)
}

test "counts are saved" {
  expect counts(load(json.encode(one_of_each())), "Ann") == (1, 1)
}
