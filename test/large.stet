// Runs a list the size of a large school's lockers, through a chain of upgrades as long as it has
// rows, and prints how long each part took.

import json
import ../tests/shorthand { day, load, offers_in }
import ./school { check, lockers, open_all, pupils, with_lockers }

const rows = 200
const lockers_per_row = lockers / rows

fn report(part: Str, edit since: MonotonicTime) {
  Console.print("{part}: {(Clock.monotonic() - since).ms()} ms")
  since = Clock.monotonic()
}

fn main() {
  var list = with_lockers(rows), since = Clock.monotonic(), now = day(0)

  // Everyone would like the row before their own. Nobody wants the spare, so every call has a
  // vacant place to think about.
  list.add_place("spare")
  _ = list.open(["spare"], now)
  for number in 1..=pupils {
    row = min((number - 1) / lockers_per_row, rows - 1)
    _ = list.join("pupil {number}", ["row {max(row - 1, 0)}", "row {row}"], [], now)
  }

  report("joining", edit since)
  offers = offers_in(open_all(edit list))
  check(offers.size == lockers, "a locker wasn't offered")
  report("opening every locker", edit since)
  for offer in offers { _ = list.accept(offer.candidate, offer.place, now) }
  report("accepting", edit since)

  list = load(json.encode(list))
  report("saving and loading", edit since)

  var chain = 0, next = offers_in(list.leave("pupil 1", now))
  while next is [offer] {
    chain += 1
    next = offers_in(list.accept(offer.candidate, offer.place, now))
  }

  check(chain == rows, "the chain had {chain} moves")
  report("the chain", edit since)

  // Nobody answers, so the last row's locker passes down the line until it runs out.
  var expired = 0
  _ = list.leave("pupil {lockers}", now)
  while list.next_due(now) is some(due) {
    now = due
    expired += list.advance(now).count(event => event is :expired(_))
  }

  check(expired == pupils - lockers - 1, "{expired} offers expired")
  report("expiring", edit since)
}
