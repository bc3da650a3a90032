// Adding, opening and closing places.

import ./garden { garden, join_and_accept }
import ./shorthand { day, offer, offers_in }

test "a place with no kind is a kind of its own" {
  list = garden()
  expect list.place_names() == ["S1", "S2", "H1", "corner"]
  expect list.kind_of("S1") == "sunny" and list.kind_of("corner") == "corner"
  expect list.kind_of("S9") is none
}

test "one unknown place keeps all of them closed" {
  var list = garden()
  expect list.open(["S1", "S9"], day(0)) fails :unknown_place("S9")
  expect list.join("Ann", ["sunny"], [], day(0)) == []
}

test "closing a place withdraws its offer, which frees the candidate for another" {
  var list = garden()
  _ = list.join("Ann", ["sunny"], [], day(0))
  _ = list.open(["S1", "S2"], day(0))
  expect list.close("S1", day(1))
    == [:closed("S1"), :withdrawn(offer("Ann", "S1", 7)), :offered(offer("Ann", "S2", 8), [])]
}

test "a closed place stays with its holder, and isn't offered after them" {
  var list = garden()
  join_and_accept(edit list, "Ann", ["sunny"], "S1")
  _ = list.join("Bo", ["sunny"], [], day(0))
  _ = list.close("S1", day(1))
  expect list.holder_of("S1") == "Ann"
  expect list.leave("Ann", day(2)) == [:vacated("Ann", "S1")]
}

test "closing and opening a place starts again from the front" {
  var list = garden()
  _ = list.join("Ann", ["sunny"], [], day(0))
  _ = list.open(["S1"], day(0))
  _ = list.decline("Ann", "S1", day(1))
  _ = list.close("S1", day(2))
  expect offers_in(list.open(["S1"], day(3))) == [offer("Ann", "S1", 10)]
}
