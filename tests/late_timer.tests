// In these, nobody calls `advance` at the deadline, so another change finds the offer overdue.

import json
import waitlist { WaitingList }
import ./garden { list_of }
import ./shorthand { day, offer, skip }

// These people want a plot, and the first has until day 7 to take P. P2 and Q are closed.
fn plot_on_offer(names: [Str]) -> WaitingList {
  var list = list_of([("P", "plot"), ("P2", "plot"), ("Q", "bed")])
  for name in names { _ = list.join(name, ["plot"], [], day(0)) }
  _ = list.open(["P"], day(0))
  list
}

test "dropping a choice and putting it back doesn't undo a missed deadline" {
  var list = plot_on_offer(["Ann"])
  expect list.set_choices("Ann", ["bed"], day(8))
    == [:expired(offer("Ann", "P", 7)), :unfilled("P", [skip("Ann", :not_chosen)])]

  expect list.set_choices("Ann", ["plot"], day(8)) == []
  expect list.skip_reason("Ann", "P", day(8)) == :missed_deadline
}

test "a change ends overdue offers, then does its own work, and then makes offers" {
  var list = plot_on_offer(["Ann", "Bo"])
  expect list.open(["P2"], day(8)) == [
    :expired(offer("Ann", "P", 7)),
    :opened("P2"),
    :offered(offer("Ann", "P2", 15), []),
    :offered(offer("Bo", "P", 15), [skip("Ann", :missed_deadline)]),
  ]
}

test "an overdue offer doesn't keep its place or its candidate from being assigned" {
  var list = plot_on_offer(["Ann", "Bo"])
  expect list.accept("Ann", "P", day(8)) fails :too_late(_)
  holder = each("Bo", "Ann")
  expect list.assign(holder, "P", day(8))
    == [:expired(offer("Ann", "P", 7)), :assigned(holder, "P")]
}

test "closing a place or leaving doesn't withdraw an overdue offer" {
  var list = plot_on_offer(["Ann", "Bo"])
  var other = copy list
  expect list.close("P", day(8)) == [:expired(offer("Ann", "P", 7)), :closed("P")]
  expect other.leave("Ann", day(8))
    == [:expired(offer("Ann", "P", 7)), :offered(offer("Bo", "P", 15), [])]
}

test "a refused call leaves an overdue offer for the next change to report" {
  var list = plot_on_offer(["Ann", "Bo"])
  saved = json.encode(list)
  expect list.decline("Ann", "P", day(8)) fails :too_late(_)
  expect list.give_up_place("Ann", "P", day(8)) fails :does_not_hold("Ann", "P")
  expect list.set_choices("Ann", ["plto"], day(8)) fails :unknown_kind("plto")
  expect list.assign("Cy", "P", day(8)) fails :unknown_candidate("Cy")
  expect json.encode(list) == saved
}
