// A school opens its lockers while every pupil is on holiday. README.md says that a change to a
// list of this size takes a millisecond or two, and the limit here leaves room for a slow, busy
// machine.

import waitlist { Absence, WaitingList }

const lockers = 2_000
const pupils = 10_000
const limit = 50ms

fn main() {
  var list = WaitingList.new(24h), now = Moment.epoch()
  for locker in 0..lockers { list.add_place("locker {locker}", "locker") }
  names = list.place_names()
  _ = list.open(names.map(name => name[..]), now)

  holiday = Absence { from: now, until: now + 24h * 40 }
  var since = Clock.monotonic()
  for joined in 1..=pupils {
    _ = list.join("pupil {joined}", ["locker"], [holiday], now)
    if joined % 100 != 0 { continue }
    average = (Clock.monotonic() - since) / 100
    if average > limit { panic("with {joined} pupils, joining takes {average}") }
    since = Clock.monotonic()
  }

  if list.advance(holiday.until).size != lockers { panic("a locker wasn't offered") }
}
