// Changes the kind of every place on a list of 10,000, while each is on offer, and prints how long
// a change took.

import json
import waitlist { WaitingList }

const rows = 200
const lockers = 2_000
const pupils = 10_000

fn main() {
  var list = WaitingList.new(24h), now = Moment.epoch()
  for locker in 0..lockers { list.add_place("locker {locker}", "row {locker % rows}") }
  for number in 0..pupils {
    _ = list.join("pupil {number}", ["row {number % rows}", "row {(number + 1) % rows}"], [], now)
  }

  names = list.place_names()
  _ = list.open(names.map(name => name[..]), now)

  // Nobody chose the new kind, so each offer is withdrawn, and each row has to keep one locker.
  var withdrawn = 0, refused = 0
  began = Clock.monotonic()
  for name in names {
    events = list.reclassify(name, "broken", now) catch :last_of_kind(_, _) {
      refused += 1
      continue
    }

    withdrawn += events.count(event => event is :withdrawn(_))
  }

  Console.print("a change of kind: {(Clock.monotonic() - began) / lockers}")
  if refused != rows or withdrawn != lockers - rows {
    panic("{refused} changes were refused, and {withdrawn} offers withdrawn")
  }

  if json.decode_strict<WaitingList>(json.encode(list)).open_offers().size != rows {
    panic("the list didn't load with an offer for each row")
  }
}
