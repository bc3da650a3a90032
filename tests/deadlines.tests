// When an offer can be answered, and what happens at its deadline.

import ./garden { ann_is_deciding }
import ./shorthand { day, offer, offers_in, skip }

test "an offer can be answered until just before its deadline" {
  var list = ann_is_deciding(behind: ["Bo", "Cy"])
  expect list.advance(day(7) - 1us) == []
  expect list.accept("Ann", "S1", day(7)) fails :too_late(_)
  expect list.decline("Ann", "S1", day(7)) fails :too_late(_)
  _ = list.accept("Ann", "S1", day(7) - 1us)
  expect list.held_by("Ann") == "S1"
}

test "at the deadline the place moves on, and the candidate loses nothing else" {
  var list = ann_is_deciding(behind: ["Bo", "Cy"])
  expect list.next_due(day(1)) == day(7)
  expect list.advance(day(7)) == [
    :expired(offer("Ann", "S1", 7)),
    :offered(offer("Bo", "S1", 14), [skip("Ann", :missed_deadline)]),
  ]

  expect list.held_by("Ann") == "H1" and list.position("Ann") == 1
}

test "after a long pause, nobody misses an offer that they were never told of" {
  var list = ann_is_deciding(behind: ["Bo", "Cy"])
  expect list.next_due(day(100)) == day(100)
  expect offers_in(list.advance(day(100))) == [offer("Bo", "S1", 107)]
}

test "a clock that goes back doesn't revive an offer" {
  var list = ann_is_deciding(behind: ["Bo", "Cy"])
  _ = list.advance(day(7))
  expect list.accept("Ann", "S1", day(6)) fails :no_such_offer("Ann", "S1")
}

test "a candidate who reconsiders is next, after the offer that's open" {
  var list = ann_is_deciding(behind: ["Bo", "Cy"])
  _ = list.advance(day(7))
  expect list.reconsider("Ann", "S1", day(8)) == []
  expect offers_in(list.decline("Bo", "S1", day(9))) == [offer("Ann", "S1", 16)]
}

test "reconsidering after a late reply counts, even if no call has ended the offer yet" {
  var list = ann_is_deciding(behind: ["Bo", "Cy"])
  expect list.accept("Ann", "S1", day(8)) fails :too_late(_)
  expect list.reconsider("Ann", "S1", day(8))
    == [:expired(offer("Ann", "S1", 7)), :offered(offer("Ann", "S1", 15), [])]
}

test "the readers show an overdue offer as open until a change ends it" {
  list = ann_is_deciding(behind: ["Bo", "Cy"])
  expect list.skip_reason("Ann", "S2", day(8)) == :has_open_offer
  expect list.open_offers() == [offer("Ann", "S1", 7)]
  expect list.offer_to("Ann") == offer("Ann", "S1", 7)
  expect list.offer_of("S1") == offer("Ann", "S1", 7)
}
