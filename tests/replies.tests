// Accepting and declining an offer.

import ./garden { garden, join_and_accept }
import ./shorthand { day, offer, offers_in, skip }

test "accepting an upgrade starts a chain of offers" {
  var list = garden()
  join_and_accept(edit list, "Ann", ["corner", "sunny"], "S1")
  join_and_accept(edit list, "Bo", ["sunny", "shady"], "H1")
  _ = list.join("Cy", ["shady"], [], day(0))
  _ = list.open(["corner"], day(1))
  expect list.held_by("Ann") == "S1" and list.offer_of("corner") == offer("Ann", "corner", 8)

  expect list.accept("Ann", "corner", day(2)) == [
    :accepted(offer("Ann", "corner", 8)),
    :vacated("Ann", "S1"),
    :offered(offer("Bo", "S1", 9), [skip("Ann", :holds_as_good)]),
  ]

  expect offers_in(list.accept("Bo", "S1", day(3))) == [offer("Cy", "H1", 10)]
  expect list.accept("Cy", "H1", day(4)) == [:accepted(offer("Cy", "H1", 10))]
  expect list.place_names().map(place => list.holder_of(place)) == ["Bo", none, "Cy", "Ann"]
}

test "declining an upgrade keeps the held place and the position" {
  var list = garden()
  join_and_accept(edit list, "Ann", ["sunny", "shady"], "H1")
  _ = list.join("Bo", ["sunny"], [], day(0))
  _ = list.open(["S1"], day(1))
  expect list.decline("Ann", "S1", day(2))
    == [:declined(offer("Ann", "S1", 8)), :offered(offer("Bo", "S1", 9), [skip("Ann", :declined)])]

  expect list.held_by("Ann") == "H1" and list.waiting_for("sunny") == ["Ann", "Bo"]
  expect offers_in(list.open(["S2"], day(3))) == [offer("Ann", "S2", 10)]
}

test "a holder isn't offered a place of the same kind, or a worse one" {
  var list = garden()
  join_and_accept(edit list, "Ann", ["sunny", "shady", "sunny"], "S1")
  expect offers_in(list.open(["S2", "H1"], day(1))) == []
  expect list.waiting_for("sunny") == [] and list.waiting_for("shady") == []
}

test "a declined place is offered again after someone else has held it" {
  var list = garden()
  _ = list.join("Ann", ["shady"], [], day(0))
  _ = list.join("Bo", ["sunny", "shady"], [], day(0))
  _ = list.open(["H1"], day(0))
  _ = list.decline("Ann", "H1", day(1))
  _ = list.accept("Bo", "H1", day(2))
  _ = list.open(["S1"], day(3))
  expect offers_in(list.accept("Bo", "S1", day(4))) == [offer("Ann", "H1", 11)]
}

test "a repeated reply doesn't answer the next offer" {
  var list = garden()
  _ = list.join("Ann", ["sunny"], [], day(0))
  _ = list.open(["S1", "S2"], day(0))
  expect offers_in(list.decline("Ann", "S1", day(1))) == [offer("Ann", "S2", 8)]
  expect list.decline("Ann", "S1", day(1)) fails :no_such_offer("Ann", "S1")
  expect list.accept("Bo", "S2", day(1)) fails :no_such_offer("Bo", "S2")
  expect list.offer_to("Ann") == offer("Ann", "S2", 8)
}
