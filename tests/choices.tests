// A candidate changes their choices. Those that make their own offer no gain decline it.

import waitlist { WaitingList }
import ./garden { ann_is_deciding, limit_declines, three_plots }
import ./shorthand { counts, day, offer, offers_in, skip, suspension }

// Ann has until day 7 to take S1, and Bo is next.
fn one_decline_suspends() -> WaitingList {
  var list = three_plots()
  limit_declines(edit list, 1)
  for name in ["Ann", "Bo"] { _ = list.join(name, ["sunny"], [], day(0)) }
  _ = list.open(["S1"], day(0))
  list
}

test "new choices keep the position, and decline an offer only if it's no longer a gain" {
  var list = ann_is_deciding(behind: ["Bo"])
  expect list.set_choices("Ann", ["corner", "sunny"], day(1)) == []
  expect list.set_choices("Ann", ["suny"], day(1)) fails :unknown_kind("suny")

  events = list.set_choices("Ann", ["shady", "sunny"], day(2))
  expect events[0] == :declined(offer("Ann", "S1", 7))
  expect offers_in(events) == [offer("Bo", "S1", 9)]
  expect list.held_by("Ann") == "H1" and list.position("Ann") == 1
}

test "clearing choices and putting them back doesn't dodge the decline limit" {
  var list = one_decline_suspends()
  expect list.set_choices("Ann", [], day(6)) == [
    :declined(offer("Ann", "S1", 7)),
    :suspended(suspension("Ann", :declines, 6, until: 36)),
    :offered(offer("Bo", "S1", 13), [skip("Ann", :not_chosen)]),
  ]

  expect list.set_choices("Ann", ["sunny"], day(6)) == []
  expect list.skip_reason("Ann", "S1", day(6)) == :suspended
}

test "an overdue offer expires first, and isn't declined" {
  var list = one_decline_suspends()
  expect list.set_choices("Ann", [], day(7)) == [
    :expired(offer("Ann", "S1", 7)),
    :offered(offer("Bo", "S1", 14), [skip("Ann", :not_chosen)]),
  ]

  expect counts(list, "Ann") == (1, 0)
}

test "the place stays declined, and new offers are made once, under the new choices" {
  var list = three_plots()
  _ = list.join("Ann", ["sunny"], [], day(0))
  _ = list.open(["S1", "S2", "H1"], day(0))
  expect list.set_choices("Ann", ["shady"], day(2)) == [
    :declined(offer("Ann", "S1", 7)),
    :offered(offer("Ann", "H1", 9), []),
    :unfilled("S1", [skip("Ann", :not_chosen)]),
  ]

  expect list.set_choices("Ann", ["sunny", "shady"], day(3)) == []
  expect list.skip_reason("Ann", "S1", day(3)) == :declined and counts(list, "Ann") == (0, 1)
}

test "an upgrade that new choices decline isn't counted" {
  var list = three_plots()
  limit_declines(edit list, 1)
  _ = list.join("Ann", ["sunny", "shady"], [], day(0))
  _ = list.assign("Ann", "H1", day(0))
  _ = list.open(["S1"], day(0))
  expect list.set_choices("Ann", ["shady", "sunny"], day(1))
    == [:declined(offer("Ann", "S1", 7)), :unfilled("S1", [skip("Ann", :holds_as_good)])]

  expect counts(list, "Ann") == (0, 0) and list.suspensions() == []
  expect list.held_by("Ann") == "H1"
}

test "a decline by new choices resets the misses, and frees no place that was missed" {
  var list = three_plots()
  _ = list.set_miss_limit(2, day(0))
  _ = list.join("Ann", ["sunny"], [], day(0))
  _ = list.open(["S1"], day(0))
  _ = list.advance(day(7))
  expect list.misses_of("Ann") == 1
  expect offers_in(list.open(["S2"], day(8))) == [offer("Ann", "S2", 15)]

  expect list.set_choices("Ann", [], day(9))
    == [:declined(offer("Ann", "S2", 15)), :unfilled("S2", [skip("Ann", :not_chosen)])]

  expect counts(list, "Ann") == (0, 1)
  expect list.set_choices("Ann", ["sunny"], day(9)) == []
  expect list.skip_reason("Ann", "S1", day(9)) == :missed_deadline
  expect list.skip_reason("Ann", "S2", day(9)) == :declined
}
