// When a change is refused is proved. These check which refusal it gives, and how that reads.

import waitlist { Refusal }
import ./garden { garden }
import ./shorthand { day, offer }

test "each change says which name it doesn't know" {
  var list = garden()
  _ = list.join("Ann", ["sunny"], [], day(0))
  expect list.set_choices("ann", [], day(0)) fails :unknown_candidate("ann")
  expect list.set_absences("Bo", [], day(0)) fails :unknown_candidate("Bo")
  expect list.give_up_place("Bo", "S1", day(0)) fails :unknown_candidate("Bo")
  expect list.assign("Bo", "S1", day(0)) fails :unknown_candidate("Bo")
  expect list.reconsider("Bo", "S1", day(0)) fails :unknown_candidate("Bo")
  expect list.suspend("Bo", none, day(0)) fails :unknown_candidate("Bo")
  expect list.reinstate("Bo", day(0)) fails :unknown_candidate("Bo")
  expect list.close("s1", day(0)) fails :unknown_place("s1")
  expect list.assign("Ann", "sunny", day(0)) fails :unknown_place("sunny")
  expect list.reconsider("Ann", "S9", day(0)) fails :unknown_place("S9")
  expect list.reclassify("sunny", "shady", day(0)) fails :unknown_place("sunny")
}

test "a late reply is told which offer it missed" {
  var list = garden()
  _ = list.join("Ann", ["sunny"], [], day(0))
  _ = list.open(["S1"], day(0))
  expect list.accept("Ann", "S1", day(9)) fails :too_late(offer("Ann", "S1", 7))
  expect list.accept("Ann", "S2", day(9)) fails :no_such_offer("Ann", "S2")
}

fn wording(refusal: Refusal) -> Text { "{refusal}" }

test wording {
  :place_exists("S1")              => "there's already a place called S1"
  :already_joined("Ann")           => "Ann is already on the list"
  :unknown_kind("suny")            => "no place is of the kind suny"
  :unknown_place("S9")             => "there's no place called S9"
  :unknown_candidate("Bo")         => "Bo isn't on the list"
  :no_such_offer("Ann", "S2")      => "Ann has no open offer of S2"
  :too_late(offer("Ann", "S1", 7)) => "the offer of S1 to Ann ended at 1970-01-08T00:00:00.000Z"
  :does_not_hold("Ann", "H1")      => "Ann doesn't hold H1"
  :place_in_use("S1")              => "S1 has a holder or an open offer"
  :has_place_or_offer("Ann")       => "Ann already has a place or an open offer"
  :ends_too_soon(day(2))           => "a suspension until 1970-01-03T00:00:00.000Z would already be over"
  :last_of_kind("H1", "shady")     => "H1 is the only place of the kind shady, which someone has chosen"
}
