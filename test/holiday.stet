// A school opens its lockers while every pupil is on holiday. README.md says that a change to a
// list of this size takes a millisecond or two, and the limit here leaves room for a slow, busy
// machine.

import ../tests/shorthand { away, day }
import ./school { check, lockers, open_all, pupils, with_lockers }

const limit = 50ms

fn main() {
  var list = with_lockers(rows: 1)
  _ = open_all(edit list)

  holiday = away(0, 40)
  var since = Clock.monotonic()
  for joined in 1..=pupils {
    _ = list.join("pupil {joined}", ["locker"], [holiday], day(0))
    if joined % 100 != 0 { continue }
    average = (Clock.monotonic() - since) / 100
    check(average <= limit, "with {joined} pupils, joining takes {average}")
    since = Clock.monotonic()
  }

  check(list.advance(holiday.until).size == lockers, "a locker wasn't offered")
}
