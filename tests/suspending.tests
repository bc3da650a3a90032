// The organiser suspends and reinstates people.

import json
import waitlist { SkipReason, WaitingList }
import ./garden { ann_is_deciding, garden, plots }
import ./shorthand { away, counts, day, load, offer, offers_in, skip, suspension }

expect SkipReason.suspended.explanation == "is suspended from offers"

// Ann has declined S1, and missed S2 and H1.
fn out_of_touch() -> WaitingList {
  var list = garden()
  _ = list.join("Ann", ["sunny", "shady"], [], day(0))
  _ = list.open(["S1", "S2", "H1"], day(0))
  _ = list.decline("Ann", "S1", day(1))
  _ = list.advance(day(8))
  list
}

test "suspending withdraws an open offer, and costs no position or place" {
  var list = ann_is_deciding(behind: ["Bo"])
  expect list.suspend("Ann", none, day(2)) == [
    :suspended(suspension("Ann", :organiser, 2)),
    :withdrawn(offer("Ann", "S1", 7)),
    :offered(offer("Bo", "S1", 9), [skip("Ann", :suspended)]),
  ]

  expect list.position("Ann") == 1 and list.held_by("Ann") == "H1"
  expect list.waiting_for("sunny") == ["Ann", "Bo"] and counts(list, "Ann") == (0, 0)
  expect list.skip_reason("Ann", "H1", day(2)) == :holds_as_good

  // Bo's offer stands.
  expect list.reinstate("Ann", day(3)) == [:reinstated("Ann")]
}

test "reinstating forgets missed deadlines but not declines, whether or not it ends a suspension" {
  var list = out_of_touch()
  is_suspended = each(true, false)
  if is_suspended {
    _ = list.suspend("Ann", none, day(9))
    expect list.skip_reason("Ann", "S1", day(9)) == :suspended and counts(list, "Ann") == (1, 1)
  }

  events = list.reinstate("Ann", day(10))
  expect offers_in(events) == [offer("Ann", "S2", 17)]
  expect events.has(:reinstated("Ann")) == is_suspended
  expect counts(list, "Ann") == (0, 0) and list.suspensions() == []
  expect list.skip_reason("Ann", "S1", day(10)) == :declined
  expect list.skip_reason("Ann", "H1", day(10)) == :has_open_offer
}

test "nothing that a suspended candidate does lifts it, short of leaving" {
  var list = out_of_touch()
  _ = list.suspend("Ann", none, day(9))
  expect list.set_choices("Ann", ["sunny", "corner"], day(10)) == []
  expect list.set_absences("Ann", [away(20, 30)], day(10)) == []
  expect list.reconsider("Ann", "S1", day(10)) == []
  expect list.assign("Ann", "corner", day(10)) == [:assigned("Ann", "corner")]
  expect offers_in(list.give_up_place("Ann", "corner", day(10))) == []
  expect list.suspensions() == [suspension("Ann", :organiser, 9)]
  expect list.next_due(day(10)) is none

  _ = list.leave("Ann", day(11))
  expect offers_in(list.join("Ann", ["sunny"], [], day(11))) == [offer("Ann", "S1", 18)]
  expect counts(list, "Ann") == (0, 0) and list.suspensions() == []
}

test "suspensions are listed in the line's order, and saved" {
  var list = out_of_touch()
  _ = list.join("Bo", [], [], day(9))
  _ = list.suspend("Bo", day(20), day(9))
  _ = list.suspend("Ann", none, day(10))
  expect load(json.encode(list)).suspensions()
    == [suspension("Ann", :organiser, 10), suspension("Bo", :organiser, 9, until: 20)]
}

test "a suspension with an end withdraws an offer, and is over at that moment" {
  var list = plots(["P"])
  for name in ["Ann", "Bo"] { _ = list.join(name, ["plot"], [], day(0)) }
  _ = list.open(["P"], day(0))
  expect list.suspend("Ann", day(2), day(2)) fails :ends_too_soon(day(2))
  expect list.suspend("Ann", day(5), day(2)) == [
    :suspended(suspension("Ann", :organiser, 2, until: 5)),
    :withdrawn(offer("Ann", "P", 7)),
    :offered(offer("Bo", "P", 9), [skip("Ann", :suspended)]),
  ]

  expect list.next_due(day(2)) == day(5) and list.advance(day(5) - 1us) == []
  expect list.advance(day(5)) == [:reinstated("Ann")]
  expect offers_in(list.decline("Bo", "P", day(6))) == [offer("Ann", "P", 13)]
}

test "a new suspension replaces the old, and its end reinstates in full" {
  var list = out_of_touch()
  _ = list.suspend("Ann", each(none, day(11), day(50)), day(9))
  expect list.suspend("Ann", day(20), day(10))
    == [:suspended(suspension("Ann", :organiser, 10, until: 20))]

  expect list.next_due(day(10)) == day(20)
  expect list.advance(day(20)) == [:reinstated("Ann"), :offered(offer("Ann", "S2", 27), [])]
  expect counts(list, "Ann") == (0, 0)
}

// By day 7, Bo's suspension and then Ann's are over, and Cy's offer is overdue.
fn all_due() -> WaitingList {
  var list = garden()
  for name in ["Ann", "Bo", "Cy"] { _ = list.join(name, ["sunny"], [], day(0)) }
  _ = list.suspend("Ann", day(4), day(0))
  _ = list.suspend("Bo", day(3), day(0))
  _ = list.open(["S1"], day(0))
  list
}

test "suspensions end after overdue offers, before the change's own work, and in the line's order" {
  var list = all_due()
  expect list.suspend("Ann", none, day(8)) == [
    :expired(offer("Cy", "S1", 7)),
    :reinstated("Ann"),
    :reinstated("Bo"),
    :suspended(suspension("Ann", :organiser, 8)),
    :offered(offer("Bo", "S1", 15), [skip("Ann", :suspended)]),
  ]
}

test "a refused call ends no suspension, and the readers still show it" {
  var list = all_due()
  saved = json.encode(list)
  expect list.suspend("Cy", day(7), day(8)) fails :ends_too_soon(day(7))
  expect list.reinstate("Di", day(8)) fails :unknown_candidate("Di")
  expect json.encode(list) == saved
  expect list.suspensions().size == 2 and list.skip_reason("Bo", "S1", day(8)) == :suspended
  expect list.next_due(day(5)) == day(5)
  expect list.reinstate("Bo", day(5)) == [:reinstated("Ann"), :reinstated("Bo")]
}
