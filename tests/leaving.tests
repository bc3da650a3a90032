import ./garden { day, garden, move_in, offer, offers_in, skip }

test "leaving frees both the held place and the offered one, and keeps the line in order" {
  var list = garden()
  move_in(edit list, "Ann", ["sunny", "shady"], "H1")
  for name in ["Bo", "Cy", "Di"] { _ = list.join(name, ["sunny", "shady"], [], day(0)) }
  _ = list.open(["S1"], day(0))
  expect list.leave("Ann", day(1)) == [
    :withdrawn(offer("Ann", "S1", 7)),
    :vacated("Ann", "H1"),
    :offered(offer("Bo", "S1", 8), []),
    :offered(offer("Cy", "H1", 8), [skip("Bo", :has_open_offer)]),
  ]

  expect list.line() == ["Bo", "Cy", "Di"]
  expect list.leave("Ann", day(1)) fails :unknown_candidate("Ann")
}

test "someone who joins again starts afresh" {
  var list = garden()
  _ = list.join("Ann", ["sunny"], [], day(0))
  _ = list.open(["S1"], day(0))
  _ = list.decline("Ann", "S1", day(1))
  _ = list.leave("Ann", day(2))
  expect offers_in(list.join("Ann", ["sunny"], [], day(3))) == [offer("Ann", "S1", 10)]
}

test "someone who gives up a place waits only for a better one" {
  var list = garden()
  move_in(edit list, "Ann", ["corner", "sunny", "shady"], "S1")
  _ = list.join("Bo", ["sunny"], [], day(0))
  expect offers_in(list.give_up_place("Ann", "S1", day(1))) == [offer("Bo", "S1", 8)]
  expect list.choices_of("Ann") == ["corner"] and list.position("Ann") == 1
  expect list.give_up_place("Ann", "S1", day(1)) fails :does_not_hold("Ann", "S1")
}

test "closing a place withdraws its offer, which frees the candidate for another" {
  var list = garden()
  _ = list.join("Ann", ["sunny"], [], day(0))
  _ = list.open(["S1", "S2"], day(0))
  expect list.close("S1", day(1))
    == [:closed("S1"), :withdrawn(offer("Ann", "S1", 7)), :offered(offer("Ann", "S2", 8), [])]
}

test "a closed place stays with its holder, and isn't offered after them" {
  var list = garden()
  move_in(edit list, "Ann", ["sunny"], "S1")
  _ = list.join("Bo", ["sunny"], [], day(0))
  _ = list.close("S1", day(1))
  expect list.holder_of("S1") == "Ann"
  expect list.leave("Ann", day(2)) == [:vacated("Ann", "S1")]
}

test "closing and opening a place starts again from the front" {
  var list = garden()
  _ = list.join("Ann", ["sunny"], [], day(0))
  _ = list.open(["S1"], day(0))
  _ = list.decline("Ann", "S1", day(1))
  _ = list.close("S1", day(2))
  expect offers_in(list.open(["S1"], day(3))) == [offer("Ann", "S1", 10)]
}
