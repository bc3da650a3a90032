// Giving up a place frees only the place that's named.

import ./garden { day, list_of, offer, skip }

test "a repeated request doesn't give up the place that was accepted since" {
  var list = list_of([("S1", "sunny"), ("S2", "sunny"), ("H1", "shady")])
  _ = list.join("Ann", ["sunny", "shady"], [], day(0))
  _ = list.assign("Ann", "H1", day(0))
  _ = list.join("Bo", ["sunny"], [], day(0))
  expect list.open(["S1"], day(0)).has(:offered(offer("Ann", "S1", 7), []))
  _ = list.give_up_place("Ann", "H1", day(1))
  _ = list.accept("Ann", "S1", day(2))

  expect list.give_up_place("Ann", "H1", day(3)) fails :does_not_hold("Ann", "H1")
  expect list.give_up_place("Ann", "X", day(3)) fails :unknown_place("X")
  expect list.give_up_place("Bo", "S1", day(3)) fails :does_not_hold("Bo", "S1")
  expect list.held_by("Ann") == "S1" and list.choices_of("Ann") == ["sunny"]

  expect list.give_up_place("Ann", "S1", day(4))
    == [:vacated("Ann", "S1"), :offered(offer("Bo", "S1", 11), [skip("Ann", :not_chosen)])]
}
