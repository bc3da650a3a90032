// Changes the kind of every place on a list of 10,000, while each is on offer, and prints how long
// a change took.

import ../tests/shorthand { day }
import ./school { all_on_offer, check, lockers, save_and_load }

const rows = 200

fn main() {
  var list = all_on_offer(rows)

  // Nobody chose the new kind, so each offer is withdrawn, and each row has to keep one locker.
  var withdrawn = 0, refused = 0
  began = Clock.monotonic()
  for name in list.place_names() {
    events = list.reclassify(name, "broken", day(0)) catch :last_of_kind(_, _) {
      refused += 1
      continue
    }

    withdrawn += events.count(event => event is :withdrawn(_))
  }

  Console.print("a change of kind: {(Clock.monotonic() - began) / lockers}")
  check(
    refused == rows and withdrawn == lockers - rows,
    "{refused} changes were refused, and {withdrawn} offers withdrawn",
  )

  save_and_load(edit list)
  check(list.open_offers().size == rows, "the list didn't load with an offer for each row")
}
