// A decline limit suspends, for a while, those who keep turning places down.

import waitlist { DeclineLimit, WaitingList }
import ./garden { limit_declines, plots, three_plots }
import ./shorthand { counts, day, offer, offers_in, skip, suspension }

// Ann has declined P1 and P2, and is suspended until day 32.
fn declined_twice() -> WaitingList {
  var list = plots(["P1", "P2", "P3"])
  limit = DeclineLimit { declines: 2, length: 24h * 30 }
  expect list.set_decline_limit(limit, day(0)) == [] and list.decline_limit == limit
  _ = list.join("Ann", ["plot"], [], day(0))
  _ = list.open(["P1", "P2", "P3"], day(0))
  _ = list.decline("Ann", "P1", day(1))
  expect list.decline("Ann", "P2", day(2)) == [
    :declined(offer("Ann", "P2", 8)),
    :suspended(suspension("Ann", :declines, 2, until: 32)),
    :unfilled("P2", [skip("Ann", :suspended)]),
  ]

  list
}

test "a suspension for declines ends after the set length" {
  var list = declined_twice()
  expect list.next_due(day(2)) == day(32) and list.advance(day(31)) == []
  expect list.advance(day(32)) == [:reinstated("Ann"), :offered(offer("Ann", "P3", 39), [])]
  expect counts(list, "Ann") == (0, 0)
}

test "with no call at its end, the next change ends it" {
  var list = declined_twice()
  expect list.skip_reason("Ann", "P3", day(40)) == :suspended
  expect list.join("Bo", ["plot"], [], day(40)) == [
    :reinstated("Ann"),
    :offered(offer("Ann", "P3", 47), []),
    :offered(offer("Bo", "P1", 47), [skip("Ann", :declined)]),
  ]
}

test "changing or removing the limit frees nobody" {
  var list = declined_twice()
  limit = each(none, DeclineLimit { declines: 9, length: 1h })
  expect list.set_decline_limit(limit, day(3)) == [] and list.decline_limit == limit
  expect list.suspensions() == [suspension("Ann", :declines, 2, until: 32)]
}

test "a declined upgrade doesn't suspend, and a missed one costs no held place" {
  var list = three_plots()
  _ = list.set_miss_limit(1, day(0))
  limit_declines(edit list, 1)
  _ = list.join("Ann", ["sunny", "shady"], [], day(0))
  _ = list.assign("Ann", "H1", day(0))
  _ = list.open(["S1"], day(0))
  _ = list.decline("Ann", "S1", day(1))
  expect counts(list, "Ann") == (0, 0) and list.suspensions() == []

  _ = list.open(["S2"], day(2))
  expect list.advance(day(9)).has(:suspended(suspension("Ann", :misses, 9)))
  expect list.held_by("Ann") == "H1"
}

test "someone who's already over a new limit is suspended only by a decline that's counted" {
  var list = three_plots()
  _ = list.join("Ann", ["sunny", "shady"], [], day(0))
  _ = list.open(["S1"], day(0))
  _ = list.decline("Ann", "S1", day(1))
  expect list.set_decline_limit(DeclineLimit { declines: 1, length: 24h }, day(2)) == []

  is_holder = each(true, false)
  if is_holder { _ = list.assign("Ann", "H1", day(2)) }
  expect offers_in(list.open(["S2"], day(3))) == [offer("Ann", "S2", 10)]
  _ = list.decline("Ann", "S2", day(4))
  expect list.suspension_of("Ann")
    == if is_holder { none } else { suspension("Ann", :declines, 4, until: 5) }
}

test "declining a place again after it's reopened counts again" {
  var list = three_plots()
  limit_declines(edit list, 2)
  _ = list.join("Ann", ["sunny"], [], day(0))
  _ = list.open(["S1"], day(0))
  _ = list.decline("Ann", "S1", day(1))
  _ = list.close("S1", day(2))
  expect offers_in(list.open(["S1"], day(3))) == [offer("Ann", "S1", 10)]
  _ = list.decline("Ann", "S1", day(4))
  expect list.suspension_of("Ann") == suspension("Ann", :declines, 4, until: 34)

  expect list.advance(day(34)) == [:reinstated("Ann")]
  expect list.declines_of("Ann") == 0 and list.skip_reason("Ann", "S1", day(34)) == :declined
  expect list.next_due(day(34)) is none
}
