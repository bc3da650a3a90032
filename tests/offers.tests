// Who is offered which place, and the reasons for those who are skipped.

import ./garden { garden }
import ./shorthand { away, day, offer, offers_in, skip }

test "a place goes to the first eligible candidate, and those ahead get a reason" {
  var list = garden()
  _ = list.join("Ann", ["shady"], [], day(0))
  _ = list.join("Bo", ["sunny"], [away(1, 9)], day(0))
  _ = list.join("Cy", ["corner", "sunny"], [], day(0))
  _ = list.join("Di", ["sunny"], [], day(0))
  _ = list.join("Ed", ["sunny"], [], day(0))
  _ = list.open(["corner"], day(1))

  skipped = [skip("Ann", :not_chosen), skip("Bo", :unreachable), skip("Cy", :has_open_offer)]
  expect list.open(["S1"], day(2)) == [:opened("S1"), :offered(offer("Di", "S1", 9), skipped)]
  expect list.offer_to("Di") == offer("Di", "S1", 9) and list.offer_to("Ed") is none
}

test "among places that open together, the longest wait gets the best choice" {
  var list = garden()
  _ = list.join("Ann", ["sunny", "shady"], [], day(0))
  _ = list.join("Bo", ["sunny", "shady"], [], day(0))
  expect offers_in(list.open(["H1", "S2"], day(0))) == [offer("Ann", "S2", 7), offer("Bo", "H1", 7)]
}

test "a place that nobody can take is reported once, and goes to the next who can" {
  var list = garden()
  _ = list.join("Ann", ["shady"], [], day(0))
  skipped = [skip("Ann", :not_chosen)]
  expect list.open(["S1", "S1"], day(0)) == [:opened("S1"), :unfilled("S1", skipped)]
  expect list.open(["S1"], day(1)) == []
  expect list.join("Bo", ["sunny"], [], day(2)) == [:offered(offer("Bo", "S1", 9), skipped)]
}

test "a reason can be asked for at any time" {
  var list = garden()
  _ = list.join("Ann", ["sunny"], [away(1, 3)], day(0))
  expect list.skip_reason("Ann", "S1", day(0)) is none
  expect list.skip_reason("Ann", "S1", day(1)) == :unreachable
  expect list.skip_reason("Bo", "S1", day(0)) fails :unknown_candidate("Bo")
  expect list.skip_reason("Ann", "S9", day(0)) fails :unknown_place("S9")
}
