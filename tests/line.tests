// Joining and leaving the line.

import ./garden { garden, join_and_accept }
import ./shorthand { away, day, offer, offers_in, skip }

test "candidates line up in the order that they joined" {
  var list = garden()
  _ = list.join("Zoe", ["sunny", "corner"], [away(1, 3)], day(0))
  _ = list.join("Ann", ["shady"], [], day(0))
  expect list.line() == ["Zoe", "Ann"]
  expect list.position("Ann") == 2 and list.position("Bo") is none
  expect list.choices_of("Zoe") == ["sunny", "corner"] and list.absences_of("Zoe") == [away(1, 3)]
}

test "a name can't be used twice, and a choice has to exist" {
  var list = garden()
  _ = list.join("Ann", ["shady"], [], day(0))
  expect list.add_place("S1", "shady") fails :place_exists("S1")
  expect list.join("Ann", ["sunny"], [], day(0)) fails :already_joined("Ann")
  expect list.join("Bo", ["shady", "suny"], [], day(0)) fails :unknown_kind("suny")
  expect list.line() == ["Ann"] and list.kind_of("S1") == "sunny"
}

test "leaving frees both the held place and the offered one, and keeps the line in order" {
  var list = garden()
  join_and_accept(edit list, "Ann", ["sunny", "shady"], "H1")
  for name in ["Bo", "Cy", "Di"] { _ = list.join(name, ["sunny", "shady"], [], day(0)) }
  _ = list.open(["S1"], day(0))
  expect list.leave("Ann", day(1)) == [
    :withdrawn(offer("Ann", "S1", 7)),
    :vacated("Ann", "H1"),
    :offered(offer("Bo", "S1", 8), []),
    :offered(offer("Cy", "H1", 8), [skip("Bo", :has_open_offer)]),
  ]

  expect list.line() == ["Bo", "Cy", "Di"]
  expect list.leave("Ann", day(1)) fails :unknown_candidate("Ann")
}

test "someone who joins again starts afresh" {
  var list = garden()
  _ = list.join("Ann", ["sunny"], [], day(0))
  _ = list.open(["S1"], day(0))
  _ = list.decline("Ann", "S1", day(1))
  _ = list.leave("Ann", day(2))
  expect offers_in(list.join("Ann", ["sunny"], [], day(3))) == [offer("Ann", "S1", 10)]
}
