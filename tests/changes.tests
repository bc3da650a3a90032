import ./garden { away, day, garden, move_in, offer, offers_in }

test "new choices keep the position, and decline an offer only if it's no longer a gain" {
  var list = garden()
  move_in(edit list, "Ann", ["sunny", "shady"], "H1")
  _ = list.join("Bo", ["sunny"], [], day(0))
  _ = list.open(["S1"], day(0))
  expect list.set_choices("Ann", ["corner", "sunny"], day(1)) == []
  expect list.set_choices("Ann", ["suny"], day(1)) fails :unknown_kind("suny")

  events = list.set_choices("Ann", ["shady", "sunny"], day(2))
  expect events[0] == :declined(offer("Ann", "S1", 7))
  expect offers_in(events) == [offer("Bo", "S1", 9)]
  expect list.held_by("Ann") == "H1" and list.position("Ann") == 1
}

test "coming back early brings an offer, and going away again doesn't end it" {
  var list = garden()
  _ = list.join("Ann", ["sunny"], [away(0, 30)], day(0))
  _ = list.open(["S1"], day(0))
  expect offers_in(list.set_absences("Ann", [], day(1))) == [offer("Ann", "S1", 8)]
  expect list.set_absences("Ann", [away(2, 30)], day(2)) == []
  _ = list.accept("Ann", "S1", day(3))
  expect list.held_by("Ann") == "S1"
}

test "an existing holder can be recorded, and their place is offered when they leave" {
  var list = garden()
  _ = list.join("Ann", ["sunny"], [], day(0))
  _ = list.join("Bo", [], [], day(0))
  expect list.assign("Bo", "S1", day(0)) == [:assigned("Bo", "S1")]
  expect offers_in(list.leave("Bo", day(1))) == [offer("Ann", "S1", 8)]
}

test "assigning takes nothing from anyone" {
  var list = garden()
  move_in(edit list, "Ann", ["shady"], "H1")
  for name in ["Bo", "Cy"] { _ = list.join(name, ["sunny"], [], day(0)) }
  _ = list.open(["S1"], day(0))
  expect list.assign("Cy", "H1", day(0)) fails :place_in_use("H1")
  expect list.assign("Cy", "S1", day(0)) fails :place_in_use("S1")
  expect list.assign("Ann", "S2", day(0)) fails :has_place_or_offer("Ann")
  expect list.assign("Bo", "S2", day(0)) fails :has_place_or_offer("Bo")
}
