// Which places a missed deadline counts for.

import waitlist { SkipReason, WaitingList }
import ./garden { garden, join_and_accept, list_of }
import ./shorthand { day, offer, offers_in, skip }

test "people who don't answer aren't offered each other's places" {
  var list = list_of([("L1", "locker"), ("L2", "locker")])
  for name in ["Ann", "Bo", "Cy", "Di"] { _ = list.join(name, ["locker"], [], day(0)) }
  _ = list.open(["L1", "L2"], day(0))

  silent = [skip("Ann", :missed_deadline), skip("Bo", :missed_deadline)]
  expect list.advance(day(7)) == [
    :expired(offer("Ann", "L1", 7)),
    :expired(offer("Bo", "L2", 7)),
    :offered(offer("Cy", "L1", 14), [silent[0], silent[1]]),
    :offered(offer("Di", "L2", 14), [silent[0], silent[1], skip("Cy", :has_open_offer)]),
  ]
}

test "50 lockers get past 50 pupils who never answer in one week" {
  var list = WaitingList.new(24h * 7)
  for number in 0..50 { list.add_place("locker {number}", "locker") }
  for number in 0..100 { _ = list.join("pupil {number}", ["locker"], [], day(0)) }
  lockers = list.place_names()
  _ = list.open(lockers.map(name => name[..]), day(0))
  expect offers_in(list.advance(day(7)))
    == List.filled_by(50, number => offer("pupil {50 + number}", "locker {number}", 14))
}

expect SkipReason.missed_deadline.explanation == "didn't answer an offer in time"

// Ann has let S1 go by while H1 was vacant too. S2 is closed.
fn ann_has_missed() -> WaitingList {
  var list = garden()
  _ = list.join("Ann", ["sunny", "shady"], [], day(0))
  _ = list.open(["S1", "H1"], day(0))
  expect list.advance(day(7))
    == [:expired(offer("Ann", "S1", 7)), :unfilled("S1", [skip("Ann", :missed_deadline)])]

  list
}

test "a miss counts for places of any kind, but not for one that's opened afterward" {
  var list = ann_has_missed()
  expect list.skip_reason("Ann", "S1", day(7)) == :missed_deadline
  expect list.skip_reason("Ann", "H1", day(7)) == :missed_deadline
  expect offers_in(list.open(["S2"], day(8))) == [offer("Ann", "S2", 15)]
}

test "reconsidering frees only the place that it names" {
  var list = ann_has_missed()
  expect list.reconsider("Ann", "H1", day(8)) == [:offered(offer("Ann", "H1", 15), [])]
  expect list.skip_reason("Ann", "S1", day(8)) == :missed_deadline
}

test "a miss leaves a decline as it is, and doesn't count for a place that wasn't wanted" {
  var list = list_of([("L1", "locker"), ("L2", "locker"), ("B1", "bed")])
  _ = list.join("Ann", ["locker"], [], day(0))
  _ = list.open(["L1", "L2", "B1"], day(0))
  expect offers_in(list.decline("Ann", "L1", day(1))) == [offer("Ann", "L2", 8)]
  _ = list.advance(day(8))
  expect list.skip_reason("Ann", "L1", day(8)) == :declined
  expect list.skip_reason("Ann", "L2", day(8)) == :missed_deadline
  expect offers_in(list.set_choices("Ann", ["locker", "bed"], day(9))) == [offer("Ann", "B1", 16)]
}

test "a miss counts for a place that's on offer to someone else" {
  var list = garden()
  for name in ["Ann", "Bo"] { _ = list.join(name, ["sunny"], [], day(0)) }
  _ = list.open(["S1"], day(0))
  _ = list.open(["S2"], day(3))
  _ = list.advance(day(7))
  expect offers_in(list.decline("Bo", "S2", day(8))) == [offer("Bo", "S1", 15)]
  expect list.skip_reason("Ann", "S2", day(8)) == :missed_deadline
}

test "a miss doesn't count for a place that's vacated afterward, even by the call that finds it" {
  var list = garden()
  join_and_accept(edit list, "Bo", ["sunny"], "S2")
  _ = list.join("Ann", ["sunny"], [], day(0))
  _ = list.open(["S1"], day(0))
  expect offers_in(list.leave("Bo", day(8))) == [offer("Ann", "S2", 15)]
}

test "a holder's miss doesn't count for a place that was no gain" {
  var list = garden()
  join_and_accept(edit list, "Ann", ["corner", "sunny", "shady"], "S1")
  _ = list.open(["corner", "H1"], day(0))
  _ = list.advance(day(7))
  expect offers_in(list.set_choices("Ann", ["corner", "shady"], day(8))) == [offer("Ann", "H1", 15)]
}
