import ./garden { away, day, garden }

test "a place with no kind is a kind of its own" {
  list = garden()
  expect list.place_names() == ["S1", "S2", "H1", "corner"]
  expect list.kind_of("S1") == "sunny" and list.kind_of("corner") == "corner"
  expect list.kind_of("S9") is none
}

test "candidates line up in the order that they joined" {
  var list = garden()
  _ = list.join("Zoe", ["sunny", "corner"], [away(1, 3)], day(0))
  _ = list.join("Ann", ["shady"], [], day(0))
  expect list.line() == ["Zoe", "Ann"]
  expect list.position("Ann") == 2 and list.position("Bo") is none
  expect list.choices_of("Zoe") == ["sunny", "corner"] and list.absences_of("Zoe") == [away(1, 3)]
}

test "a name can't be used twice, and a choice has to exist" {
  var list = garden()
  _ = list.join("Ann", ["shady"], [], day(0))
  expect list.add_place("S1", "shady") fails :place_exists("S1")
  expect list.join("Ann", ["sunny"], [], day(0)) fails :already_joined("Ann")
  expect list.join("Bo", ["shady", "suny"], [], day(0)) fails :unknown_kind("suny")
  expect list.line() == ["Ann"] and list.kind_of("S1") == "sunny"
}
