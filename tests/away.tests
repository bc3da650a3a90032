// Candidates who can't be reached when a place comes free, or at their deadline.

import waitlist { WaitingList }
import ./garden { garden, plots, three_plots }
import ./shorthand { away, day, offer, offers_in, skip, suspension }

test "a candidate who was skipped while away is first when they're back" {
  var list = garden()
  _ = list.join("Ann", ["sunny"], [away(0, 3)], day(0))
  _ = list.join("Bo", ["sunny"], [], day(0))
  _ = list.join("Cy", ["sunny"], [], day(0))
  expect offers_in(list.open(["S1"], day(1))) == [offer("Bo", "S1", 8)]
  expect list.position("Ann") == 1
  expect offers_in(list.open(["S2"], day(3))) == [offer("Ann", "S2", 10)]
}

test "a vacant place is offered when a candidate comes back" {
  var list = garden()
  _ = list.join("Ann", ["sunny"], [away(4, 6), away(0, 4)], day(0))
  _ = list.join("Bo", ["shady"], [away(0, 2)], day(0))
  expect list.next_due(day(0)) is none
  expect offers_in(list.open(["S1"], day(1))) == []
  expect list.next_due(day(1)) == day(6)
  expect list.advance(day(6)) == [:offered(offer("Ann", "S1", 13), [])]
}

test "coming back early brings an offer, and going away again doesn't end it" {
  var list = garden()
  _ = list.join("Ann", ["sunny"], [away(0, 30)], day(0))
  _ = list.open(["S1"], day(0))
  expect offers_in(list.set_absences("Ann", [], day(1))) == [offer("Ann", "S1", 8)]
  expect list.set_absences("Ann", [away(2, 30)], day(2)) == []
  _ = list.accept("Ann", "S1", day(3))
  expect list.held_by("Ann") == "S1"
}

// Ann is offered P on day 0 until day 7, and is away from day 1 until she's back.
fn ann_goes_away(back: Int) -> WaitingList {
  var list = plots(["P"])
  _ = list.join("Ann", ["plot"], [away(1, back)], day(0))
  _ = list.open(["P"], day(0))
  list
}

test "an offer that expires during a holiday is made again afterward" {
  var list = ann_goes_away(back: 10)
  expect list.advance(day(7))
    == [:expired(offer("Ann", "P", 7)), :unfilled("P", [skip("Ann", :unreachable)])]

  expect list.next_due(day(7)) == day(10)
  expect list.advance(day(10)) == [:offered(offer("Ann", "P", 17), [])]
}

test "being away is judged at the deadline, however late the call is" {
  var list = ann_goes_away(back: 10)
  expect list.advance(day(12))
    == [:expired(offer("Ann", "P", 7)), :offered(offer("Ann", "P", 19), [])]
}

test "someone who's back at the deadline has missed it" {
  var list = ann_goes_away(back: 7)
  expect list.advance(day(7))
    == [:expired(offer("Ann", "P", 7)), :unfilled("P", [skip("Ann", :missed_deadline)])]
}

test "absences that are changed after the deadline don't change what it cost" {
  var excused = ann_goes_away(back: 10)
  expect excused.set_absences("Ann", [], day(8))
    == [:expired(offer("Ann", "P", 7)), :offered(offer("Ann", "P", 15), [])]

  var missed = ann_goes_away(back: 2)
  _ = missed.set_absences("Ann", [away(1, 10)], day(8))
  expect missed.skip_reason("Ann", "P", day(10)) == :missed_deadline
}

test "an offer that's made to someone else during the holiday stands" {
  var list = ann_goes_away(back: 10)
  _ = list.join("Bo", ["plot"], [], day(0))
  expect list.advance(day(7))
    == [:expired(offer("Ann", "P", 7)), :offered(offer("Bo", "P", 14), [skip("Ann", :unreachable)])]

  expect list.advance(day(10)) == []
  expect list.decline("Bo", "P", day(11))
    == [:declined(offer("Bo", "P", 14)), :offered(offer("Ann", "P", 18), [])]
}

test "people who are away at every deadline reach no limit, and have to be suspended by hand" {
  var list = three_plots()
  _ = list.set_miss_limit(1, day(0))
  _ = list.join("Ann", ["sunny"], [away(1, 8)], day(0))
  _ = list.join("Bo", ["sunny"], [away(8, 15)], day(0))
  _ = list.join("Cy", ["sunny"], [], day(0))
  _ = list.open(["S1"], day(0))
  expect offers_in(list.advance(day(7))) == [offer("Bo", "S1", 14)]
  expect offers_in(list.advance(day(14))) == [offer("Ann", "S1", 21)]
  expect list.line().all(name => list.misses_of(name) == 0)

  expect list.suspend("Ann", none, day(14)) == [
    :suspended(suspension("Ann", :organiser, 14)),
    :withdrawn(offer("Ann", "S1", 21)),
    :offered(offer("Cy", "S1", 21), [skip("Ann", :suspended), skip("Bo", :unreachable)]),
  ]
}
