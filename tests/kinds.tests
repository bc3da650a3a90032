// The organiser changes a place's kind.

import json
import waitlist { WaitingList }
import ./garden { garden, join_and_accept, three_plots }
import ./shorthand { counts, day, load, offer, offers_in, skip }

// Neither kind is down to its last place, so any one place can change.
fn two_of_each_kind() -> WaitingList {
  var list = three_plots()
  list.add_place("H2", "shady")
  list
}

test "a vacant place is offered to those who want its new kind" {
  var list = two_of_each_kind()
  _ = list.join("Ann", ["shady"], [], day(0))
  expect list.open(["S1"], day(0)) == [:opened("S1"), :unfilled("S1", [skip("Ann", :not_chosen)])]
  expect list.reclassify("S1", "shady", day(1))
    == [:reclassified("S1", "sunny", "shady"), :offered(offer("Ann", "S1", 8), [])]
}

test "a holder keeps their place, and ranks it as its new kind" {
  var list = two_of_each_kind()
  _ = list.join("Ann", ["sunny", "shady"], [], day(0))
  _ = list.assign("Ann", "S1", day(0))
  _ = list.join("Bo", ["shady"], [], day(0))
  expect list.open(["S2"], day(0))
    == [:opened("S2"), :unfilled("S2", [skip("Ann", :holds_as_good), skip("Bo", :not_chosen)])]

  expect list.reclassify("S1", "shady", day(3))
    == [:reclassified("S1", "sunny", "shady"), :offered(offer("Ann", "S2", 10), [])]
  expect list.held_by("Ann") == "S1" and list.waiting_for("sunny") == ["Ann"]
  expect list.accept("Ann", "S2", day(4)) == [
    :accepted(offer("Ann", "S2", 10)),
    :vacated("Ann", "S1"),
    :offered(offer("Bo", "S1", 11), [skip("Ann", :holds_as_good)]),
  ]
}

test "an offer that's still a gain stands, with its deadline" {
  var list = two_of_each_kind()
  _ = list.join("Ann", ["sunny", "shady"], [], day(0))
  _ = list.join("Bo", ["shady"], [], day(0))
  _ = list.open(["S1"], day(0))
  expect list.reclassify("S1", "shady", day(2)) == [:reclassified("S1", "sunny", "shady")]
  expect list.offer_to("Ann") == offer("Ann", "S1", 7)
  expect offers_in(list.decline("Ann", "S1", day(3))) == [offer("Bo", "S1", 10)]
}

test "a declined place stays declined, and isn't reported as unfilled again" {
  var list = two_of_each_kind()
  _ = list.join("Ann", ["sunny", "shady"], [], day(0))
  _ = list.open(["S1"], day(0))
  _ = list.decline("Ann", "S1", day(1))
  expect list.reclassify("S1", "shady", day(2)) == [:reclassified("S1", "sunny", "shady")]
  expect list.skip_reason("Ann", "S1", day(2)) == :declined and list.declines_of("Ann") == 1
}

test "an overdue offer expires first" {
  var list = two_of_each_kind()
  _ = list.join("Ann", ["sunny"], [], day(0))
  _ = list.join("Bo", ["shady"], [], day(0))
  _ = list.open(["S1"], day(0))
  expect list.reclassify("S1", "shady", day(8)) == [
    :expired(offer("Ann", "S1", 7)),
    :reclassified("S1", "sunny", "shady"),
    :offered(offer("Bo", "S1", 15), [skip("Ann", :not_chosen)]),
  ]

  expect list.misses_of("Ann") == 1
}

test "a new kind can be chosen, and is saved" {
  var list = two_of_each_kind()
  expect list.reclassify("H2", "raised bed", day(1)) == [:reclassified("H2", "shady", "raised bed")]
  expect list.is_open("H2") == false
  expect list.reclassify("H2", "raised bed", day(1)) == []
  expect list.reclassify("X", "raised bed", day(1)) fails :unknown_place("X")

  _ = list.join("Ann", ["raised bed"], [], day(1))
  list = load(json.encode(list))
  expect offers_in(list.open(["H2"], day(2))) == [offer("Ann", "H2", 9)]
}

test "a place keeps its order among the places" {
  var list = two_of_each_kind()
  _ = list.join("Ann", ["shady"], [], day(0))
  _ = list.reclassify("S2", "shady", day(0))
  expect list.place_names() == ["S1", "S2", "H1", "H2"]
  expect list.open(["H1", "S2"], day(1)) == [
    :opened("H1"),
    :opened("S2"),
    :offered(offer("Ann", "S2", 8), []),
    :unfilled("H1", [skip("Ann", :has_open_offer)]),
  ]
}

test "a deadline that the call finds missed counts for the places under their old kinds" {
  var list = two_of_each_kind()
  _ = list.join("Ann", ["sunny"], [], day(0))
  _ = list.open(["S1", "H1"], day(0))
  expect offers_in(list.reclassify("H1", "sunny", day(7))) == [offer("Ann", "H1", 14)]

  _ = list.reclassify("S1", "shady", day(8))
  _ = list.reclassify("S1", "sunny", day(8))
  expect list.skip_reason("Ann", "S1", day(8)) == :missed_deadline
}

test "the kind that a place already has still ends overdue offers" {
  var list = garden()
  _ = list.join("Ann", ["shady"], [], day(0))
  _ = list.open(["H1"], day(0))
  expect list.reclassify("H1", "shady", day(7))
    == [:expired(offer("Ann", "H1", 7)), :unfilled("H1", [skip("Ann", :missed_deadline)])]
}

test "an offer is withdrawn if its candidate didn't choose the new kind, and costs them nothing" {
  var list = two_of_each_kind()
  _ = list.join("Ann", ["sunny"], [], day(0))
  _ = list.join("Bo", ["shady"], [], day(0))
  _ = list.open(["S1", "S2"], day(0))
  expect list.reclassify("S1", "shady", day(2)) == [
    :reclassified("S1", "sunny", "shady"),
    :withdrawn(offer("Ann", "S1", 7)),
    :offered(offer("Ann", "S2", 9), []),
    :offered(offer("Bo", "S1", 9), [skip("Ann", :not_chosen)]),
  ]

  expect counts(list, "Ann") == (0, 0) and list.line() == ["Ann", "Bo"]
}

test "an upgrade is withdrawn if either place's new kind makes it no better" {
  (place, old_kind, new_kind) = each(("S1", "sunny", "shady"), ("H1", "shady", "sunny"))
  var list = two_of_each_kind()
  join_and_accept(edit list, "Ann", ["sunny", "shady"], "H1")
  _ = list.open(["S1"], day(0))
  expect list.reclassify(place, new_kind, day(2)) == [
    :reclassified(place, old_kind, new_kind),
    :withdrawn(offer("Ann", "S1", 7)),
    :unfilled("S1", [skip("Ann", :holds_as_good)]),
  ]

  expect load(json.encode(list)).held_by("Ann") == "H1"
}

test "an upgrade stands if the held place becomes a kind that its holder didn't choose" {
  var list = two_of_each_kind()
  join_and_accept(edit list, "Ann", ["sunny", "shady"], "H1")
  _ = list.open(["S1"], day(0))
  expect list.reclassify("H1", "bog", day(2)) == [:reclassified("H1", "shady", "bog")]
  expect list.offer_to("Ann") == offer("Ann", "S1", 7) and list.held_by("Ann") == "H1"
}

test "the last place of a kind that someone chose is refused, and nothing changes" {
  var list = garden()
  _ = list.join("Ann", ["sunny", "shady"], [], day(0))
  _ = list.open(["S1"], day(0))
  before = json.encode(list)
  expect list.reclassify("H1", "sunny", day(8)) fails :last_of_kind("H1", "shady")
  expect json.encode(list) == before

  // Even a closed place keeps the kind in being.
  list.add_place("H2", "shady")
  expect list.reclassify("H1", "sunny", day(1)) == [:reclassified("H1", "shady", "sunny")]
}

test "the last place of a kind can change once nobody chooses it, and then the kind is gone" {
  var list = garden()
  join_and_accept(edit list, "Ann", ["corner"], "corner")
  expect list.reclassify("corner", "sunny", day(1)) fails :last_of_kind("corner", "corner")

  _ = list.set_choices("Ann", ["sunny"], day(1))
  expect list.reclassify("corner", "sunny", day(1)) == [:reclassified("corner", "corner", "sunny")]
  expect list.join("Bo", ["corner"], [], day(1)) fails :unknown_kind("corner")
}
