// Giving up a place, while staying in the line.

import ./garden { garden, join_and_accept, limit_declines, three_plots }
import ./shorthand { day, offer, offers_in, skip, suspension }

test "someone who gives up a place waits only for a better one" {
  var list = garden()
  join_and_accept(edit list, "Ann", ["corner", "sunny", "shady"], "S1")
  _ = list.join("Bo", ["sunny"], [], day(0))
  expect offers_in(list.give_up_place("Ann", "S1", day(1))) == [offer("Bo", "S1", 8)]
  expect list.choices_of("Ann") == ["corner"] and list.position("Ann") == 1
  expect list.give_up_place("Ann", "S1", day(1)) fails :does_not_hold("Ann", "S1")
}

test "a repeated request doesn't give up the place that was accepted since" {
  var list = three_plots()
  _ = list.join("Ann", ["sunny", "shady"], [], day(0))
  _ = list.assign("Ann", "H1", day(0))
  _ = list.join("Bo", ["sunny"], [], day(0))
  expect list.open(["S1"], day(0)).has(:offered(offer("Ann", "S1", 7), []))
  _ = list.give_up_place("Ann", "H1", day(1))
  _ = list.accept("Ann", "S1", day(2))

  expect list.give_up_place("Ann", "H1", day(3)) fails :does_not_hold("Ann", "H1")
  expect list.give_up_place("Ann", "X", day(3)) fails :unknown_place("X")
  expect list.give_up_place("Bo", "S1", day(3)) fails :does_not_hold("Bo", "S1")
  expect list.held_by("Ann") == "S1" and list.choices_of("Ann") == ["sunny"]

  expect list.give_up_place("Ann", "S1", day(4))
    == [:vacated("Ann", "S1"), :offered(offer("Bo", "S1", 11), [skip("Ann", :not_chosen)])]
}

test "an offer stands when the held place is given up, and declining it then counts" {
  var list = three_plots()
  limit_declines(edit list, 1)
  _ = list.join("Ann", ["sunny", "shady"], [], day(0))
  _ = list.assign("Ann", "H1", day(0))
  expect offers_in(list.open(["S1"], day(0))) == [offer("Ann", "S1", 7)]
  _ = list.give_up_place("Ann", "H1", day(1))
  expect list.offer_to("Ann") == offer("Ann", "S1", 7)

  expect list.decline("Ann", "S1", day(2)) == [
    :declined(offer("Ann", "S1", 7)),
    :suspended(suspension("Ann", :declines, 2, until: 32)),
    :unfilled("S1", [skip("Ann", :suspended)]),
  ]
}
