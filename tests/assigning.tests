// The organiser makes someone a holder, with no offer.

import ./garden { garden, join_and_accept }
import ./shorthand { day, offer, offers_in }

test "an existing holder can be recorded, and their place is offered when they leave" {
  var list = garden()
  _ = list.join("Ann", ["sunny"], [], day(0))
  _ = list.join("Bo", [], [], day(0))
  expect list.assign("Bo", "S1", day(0)) == [:assigned("Bo", "S1")]
  expect offers_in(list.leave("Bo", day(1))) == [offer("Ann", "S1", 8)]
}

test "assigning takes nothing from anyone" {
  var list = garden()
  join_and_accept(edit list, "Ann", ["shady"], "H1")
  for name in ["Bo", "Cy"] { _ = list.join(name, ["sunny"], [], day(0)) }
  _ = list.open(["S1"], day(0))
  expect list.assign("Cy", "H1", day(0)) fails :place_in_use("H1")
  expect list.assign("Cy", "S1", day(0)) fails :place_in_use("S1")
  expect list.assign("Ann", "S2", day(0)) fails :has_place_or_offer("Ann")
  expect list.assign("Bo", "S2", day(0)) fails :has_place_or_offer("Bo")
}
