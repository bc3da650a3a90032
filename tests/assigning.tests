// The organiser makes someone a holder, with no offer.

import ./garden { garden, join_and_accept, three_plots }
import ./shorthand { day, offer, offers_in, suspension }

test "an existing holder can be recorded, and their place is offered when they leave" {
  var list = garden()
  _ = list.join("Ann", ["sunny"], [], day(0))
  _ = list.join("Bo", [], [], day(0))
  expect list.assign("Bo", "S1", day(0)) == [:assigned("Bo", "S1")]
  expect offers_in(list.leave("Bo", day(1))) == [offer("Ann", "S1", 8)]
}

test "assigning takes nothing from anyone" {
  var list = garden()
  join_and_accept(edit list, "Ann", ["shady"], "H1")
  for name in ["Bo", "Cy"] { _ = list.join(name, ["sunny"], [], day(0)) }
  _ = list.open(["S1"], day(0))
  expect list.assign("Cy", "H1", day(0)) fails :place_in_use("H1")
  expect list.assign("Cy", "S1", day(0)) fails :place_in_use("S1")
  expect list.assign("Ann", "S2", day(0)) fails :has_place_or_offer("Ann")
  expect list.assign("Bo", "S2", day(0)) fails :has_place_or_offer("Bo")
}

test "two holders can be swapped once both places are closed" {
  var list = three_plots()
  _ = list.join("Ann", ["shady"], [], day(0))
  _ = list.join("Bo", ["sunny"], [], day(0))
  _ = list.join("Cy", ["sunny", "shady"], [], day(0))
  _ = list.assign("Ann", "S1", day(0))
  _ = list.assign("Bo", "H1", day(0))

  expect list.close("S1", day(1)) == [:closed("S1")]
  expect list.close("H1", day(1)) == [:closed("H1")]
  expect list.give_up_place("Ann", "S1", day(1)) == [:vacated("Ann", "S1")]
  expect list.give_up_place("Bo", "H1", day(1)) == [:vacated("Bo", "H1")]
  expect list.assign("Ann", "H1", day(1)) == [:assigned("Ann", "H1")]
  expect list.assign("Bo", "S1", day(1)) == [:assigned("Bo", "S1")]

  expect list.is_open("S1") == true and list.is_open("H1") == true
  expect list.offer_to("Cy") is none and list.line() == ["Ann", "Bo", "Cy"]
}

test "a late reply is honoured by assigning the place and reinstating the candidate" {
  var list = three_plots()
  _ = list.set_miss_limit(1, day(0))
  _ = list.join("Ann", ["sunny", "shady"], [], day(0))
  _ = list.join("Bo", ["sunny"], [], day(0))
  _ = list.open(["H1"], day(0))
  expect list.accept("Ann", "H1", day(8)) fails :too_late(offer("Ann", "H1", 7))

  expect list.assign("Ann", "H1", day(8)) == [
    :expired(offer("Ann", "H1", 7)),
    :suspended(suspension("Ann", :misses, 8)),
    :assigned("Ann", "H1"),
  ]

  expect list.reinstate("Ann", day(8)) == [:reinstated("Ann")]
  expect list.held_by("Ann") == "H1" and list.misses_of("Ann") == 0
  expect offers_in(list.open(["S1"], day(30))) == [offer("Ann", "S1", 37)]
}
