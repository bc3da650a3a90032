// A call should take time in step with the list and the events that it returns, whatever is in the
// list. A caller saves both after each change, so this compares each call with writing them as
// JSON, which holds on a machine of any speed.

import json { Json }
import waitlist { Absence, Event, SkipReason, WaitingList }
import ./school { add_pupils, open, with_lockers }

// How many times longer than saving a call may take.
const allowance = 10

const start = Moment.epoch()

// The places are all of one kind, or each is a kind of its own and candidates rank every one.
type Layout = one_kind | all_ranked

type Call = advance | next_due | join | leave | suspend | reinstate | open(List<Text>)

data Outbox is Json { events: List<Event> }

fn place_names(prefix: Str, count: Int) -> List<Text> {
  List.filled_by(count, number => "{prefix} {number}")
}

// Adds some closed places, and returns the choices of someone who wants any of them.
fn add_places(edit list: WaitingList, names: [Text], layout: Layout) -> List<Text> {
  for name in names {
    list.add_place(name, if layout is :one_kind { "locker" } else { name[..] })
  }

  if layout is :one_kind { ["locker"] } else { copy names }
}

// Returns a list in which `size` places stand vacant, and as many candidates are skipped for each
// of them for this reason.
fn stalled(reason: SkipReason, layout: Layout, size: Int) -> (WaitingList, Moment) {
  var list = WaitingList.new(24h), now = start
  taken = place_names("taken", if reason is :has_open_offer | :holds_as_good { size } else { 0 })
  vacant = place_names("vacant", size)
  choices = add_places(edit list, taken + vacant, layout)
  list.add_place("spare")
  for number in 0..size {
    _ = list.join(
      "pupil {number}",
      if reason is :not_chosen { ["spare"] } else { choices },
      if reason is :unreachable { [Absence { from: now, until: now + 24h }] } else { [] },
      now,
    )
  }

  _ = open(edit list, taken + vacant, now)
  match reason {
    :not_chosen | :unreachable | :has_open_offer => {}
    :suspended => for name in list.line() { _ = list.suspend(name, now + 24h, now) }
    :holds_as_good => for offer in list.open_offers() {
      _ = list.accept(offer.candidate, offer.place, now)
    }
    :declined => while list.open_offers().first() is some(offer) {
      _ = list.decline(offer.candidate, offer.place, now)
    }
    :missed_deadline => while list.next_due(now) is some(due) {
      now = due
      _ = list.advance(now)
    }
  }

  if list.skip_reason("pupil 0", "vacant 0", now) != reason { panic("the list isn't stalled") }
  (list, now)
}

fn perform(edit list: WaitingList, call: Call, now: Moment) -> List<Event> {
  match call {
    :advance => list.advance(now)
    :next_due => {
      if list.next_due(now) == now { panic("nothing should be due yet") }
      []
    }
    :join => list.join("newcomer", ["spare"], [], now)
    :leave => list.leave("pupil 0", now)
    :suspend => list.suspend("pupil 0", none, now)
    :reinstate => list.reinstate("pupil 0", now)
    :open(names) => open(edit list, names, now)
  }
}

// Each time is the best of several, since a busy machine can hold up any one of them.
fn keeps_pace(title: Str, list: WaitingList, call: Call, now: Moment) -> Bool {
  var calling = 1h, saving = 1h
  for _ in 0..5 {
    var changed = copy list
    began = Clock.monotonic()
    outbox = Outbox { events: perform(edit changed, call, now) }
    called = Clock.monotonic()
    if json.encode(changed).is_empty() or json.encode(outbox).is_empty() { panic("nothing saved") }
    calling = min(calling, called - began)
    saving = min(saving, Clock.monotonic() - called)
  }

  if calling <= saving * allowance { return true }
  Console.print("{title}: took {calling}, and saving took {saving}")
  false
}

fn main() -> u8 {
  calls: List<Call> = [:advance, :next_due, :join, :leave, :suspend, :reinstate, :open(["spare"])]
  var is_fast = true
  for reason in SkipReason.all {
    for layout in Layout.all {
      // It takes a call for each candidate and place to decline them all, so that list is smaller.
      size = if reason is :declined { 50 } else { 300 }
      (list, now) = stalled(reason, layout, size)
      for call in calls {
        if not keeps_pace("{call}, {layout}, {reason}", list, call, now) { is_fast = false }
      }
    }
  }

  // Here the places run out during the call, with most of the line still to go.
  var list = with_lockers(rows: 1, count: 400)
  add_pupils(edit list, rows: 1, count: 20_000)
  names = list.place_names()
  if not keeps_pace("open, for a long line", list, :open(names), start) { is_fast = false }

  // Here every offer expires in the call, and each miss counts for every place.
  for layout in Layout.all {
    (silent, now) = stalled(:has_open_offer, layout, 200)
    if not keeps_pace("expiring, {layout}", silent, :advance, now + 24h) { is_fast = false }
  }

  // Here every suspension ends in the call.
  for layout in Layout.all {
    (suspended, now) = stalled(:suspended, layout, 200)
    if not keeps_pace("coming back, {layout}", suspended, :advance, now + 24h) { is_fast = false }
  }

  if is_fast { 0 } else { 1 }
}
