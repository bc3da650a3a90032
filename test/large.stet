// Runs a list the size of a large school's lockers, through a chain of upgrades as long as it has
// rows, and prints how long each part took.

import json
import waitlist { Event, Offer, WaitingList }

const rows = 200
const lockers_per_row = 10
const candidates = 10_000

fn offers_in(events: [Event]) -> List<Offer> {
  events.filter_map(event => if event is :offered(offer, _) { offer } else { none })
}

fn report(part: Str, edit since: MonotonicTime) {
  Console.print("{part}: {(Clock.monotonic() - since).ms()} ms")
  since = Clock.monotonic()
}

fn main() {
  var list = WaitingList.new(24h), since = Clock.monotonic(), now = Moment.epoch()
  for locker in 0..rows * lockers_per_row {
    list.add_place("locker {locker}", "row {locker / lockers_per_row}")
  }

  // Everyone would like the row before their own. Nobody wants the spare, so every call has a
  // vacant place to think about.
  list.add_place("spare")
  _ = list.open(["spare"], now)
  for number in 0..candidates {
    row = min(number / lockers_per_row, rows - 1)
    _ = list.join("pupil {number}", ["row {max(row - 1, 0)}", "row {row}"], [], now)
  }

  report("joining", edit since)
  names = list.place_names()
  offers = offers_in(list.open(names.map(name => name[..]), now))
  if offers.size != rows * lockers_per_row { panic("a locker wasn't offered") }
  report("opening every locker", edit since)
  for offer in offers { _ = list.accept(offer.candidate, offer.place, now) }
  report("accepting", edit since)

  list = json.decode_strict<WaitingList>(json.encode(list))
  report("saving and loading", edit since)

  var chain = 0, next = offers_in(list.leave("pupil 0", now))
  while next is [offer] {
    chain += 1
    next = offers_in(list.accept(offer.candidate, offer.place, now))
  }

  if chain != rows { panic("the chain had {chain} moves") }
  report("the chain", edit since)

  // Nobody answers, so the last row's locker passes down the line until it runs out.
  var expired = 0
  _ = list.leave("pupil {rows * lockers_per_row - 1}", now)
  while list.next_due(now) is some(due) {
    now = due
    expired += list.advance(now).count(event => event is :expired(_))
  }

  if expired != candidates - rows * lockers_per_row - 1 { panic("{expired} offers expired") }
  report("expiring", edit since)
}
