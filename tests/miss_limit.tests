// A miss limit suspends those who keep letting their offers expire.

import json
import waitlist { Limit, WaitingList }
import ./garden { plots }
import ./shorthand { away, counts, day, load, offer, offers_in, skip, suspension }

// These people want any of these places, which are all closed.
fn limited(limit: Limit?, names: [Str], places: [Str]) -> WaitingList {
  var list = plots(places)
  expect list.set_miss_limit(limit, day(0)) == [] and list.miss_limit == limit
  for name in names { _ = list.join(name, ["plot"], [], day(0)) }
  list
}

test "someone who keeps missing offers no longer holds up the line, and keeps their position" {
  var list = limited(2, ["Ann", "Bo", "Cy", "Di"], ["P1", "P2", "P3"])
  _ = list.open(["P1"], day(0))
  expect offers_in(list.advance(day(7))) == [offer("Bo", "P1", 14)]
  _ = list.accept("Bo", "P1", day(8))
  expect offers_in(list.open(["P2"], day(10))) == [offer("Ann", "P2", 17)]
  expect list.advance(day(17)) == [
    :expired(offer("Ann", "P2", 17)),
    :suspended(suspension("Ann", :misses, 17)),
    :offered(offer("Cy", "P2", 24), [skip("Ann", :suspended), skip("Bo", :holds_as_good)]),
  ]

  expect offers_in(list.open(["P3"], day(18))) == [offer("Di", "P3", 25)]
  expect list.position("Ann") == 1
}

test "only reinstating ends a suspension for misses" {
  var list = limited(1, ["Ann"], ["L1", "L2"])
  _ = list.open(["L1", "L2"], day(0))
  expect offers_in(list.decline("Ann", "L1", day(1))) == [offer("Ann", "L2", 8)]
  expect list.advance(day(8)) == [
    :expired(offer("Ann", "L2", 8)),
    :suspended(suspension("Ann", :misses, 8)),
    :unfilled("L2", [skip("Ann", :suspended)]),
  ]

  expect list.skip_reason("Ann", each("L1", "L2"), day(8)) == :suspended
  expect list.next_due(day(8)) is none
  expect list.reconsider("Ann", "L2", day(9)) == []
  expect list.set_miss_limit(each(none, 5), day(9)) == []
  expect list.reinstate("Ann", day(10))
    == [:reinstated("Ann"), :offered(offer("Ann", "L2", 17), [])]
  expect list.skip_reason("Ann", "L1", day(10)) == :declined and counts(list, "Ann") == (0, 0)
}

test "a deadline during an absence doesn't suspend, and a late call's suspension starts with it" {
  var list = limited(1, [], ["P"])
  _ = list.join("Ann", ["plot"], [away(1, 10)], day(0))
  _ = list.open(["P"], day(0))
  expect list.advance(day(7))
    == [:expired(offer("Ann", "P", 7)), :unfilled("P", [skip("Ann", :unreachable)])]

  expect counts(list, "Ann") == (0, 0)
  expect list.advance(day(10)) == [:offered(offer("Ann", "P", 17), [])]
  expect list.reconsider("Ann", "P", day(20)) == [
    :expired(offer("Ann", "P", 17)),
    :suspended(suspension("Ann", :misses, 20)),
    :unfilled("P", [skip("Ann", :suspended)]),
  ]

  expect list.suspensions() == [suspension("Ann", :misses, 20)]
}

test "a new limit suspends nobody until their next miss" {
  var list = limited(none, ["Ann"], ["L1", "L2", "L3"])
  _ = list.open(["L1", "L2"], day(0))
  expect list.set_miss_limit(1, day(8))
    == [:expired(offer("Ann", "L1", 7)), :unfilled("L1", [skip("Ann", :missed_deadline)])]

  expect counts(list, "Ann") == (1, 0) and list.suspensions() == []

  var in_touch = copy list
  expect in_touch.reinstate("Ann", day(9)) == [:offered(offer("Ann", "L1", 16), [])]
  expect in_touch.skip_reason("Ann", "L2", day(9)) == :has_open_offer

  expect offers_in(list.open(["L3"], day(9))) == [offer("Ann", "L3", 16)]
  expect list.advance(day(16)).has(:suspended(suspension("Ann", :misses, 16)))
  expect counts(list, "Ann") == (2, 0)
}

test "overdue offers end under the old limit, each followed by its suspension" {
  var list = limited(1, ["Ann", "Bo", "Cy", "Di"], ["P1", "P2"])
  _ = list.open(["P1", "P2"], day(0))
  expect list.set_miss_limit(none, day(8))[..4] == [
    :expired(offer("Ann", "P1", 7)),
    :suspended(suspension("Ann", :misses, 8)),
    :expired(offer("Bo", "P2", 7)),
    :suspended(suspension("Bo", :misses, 8)),
  ]
}

test "a decline starts the misses again, the limit is saved, and joining again starts afresh" {
  var list = limited(2, ["Ann"], ["P1", "P2", "P3", "P4"])
  _ = list.open(["P1"], day(0))
  _ = list.open(["P2"], day(8))
  _ = list.decline("Ann", "P2", day(9))
  _ = list.open(["P3"], day(10))
  _ = list.advance(day(17))
  expect counts(list, "Ann") == (1, 1) and list.suspensions() == []

  list = load(json.encode(list))
  _ = list.open(["P4"], day(18))
  expect list.advance(day(25)).has(:suspended(suspension("Ann", :misses, 25)))

  _ = list.leave("Ann", day(26))
  expect list.join("Ann", ["plot"], [], day(26)) == [:offered(offer("Ann", "P1", 33), [])]
  expect counts(list, "Ann") == (0, 0)
}
