// Nobody answers, so 2,000 offers expire together on a list of 10,000. This prints the times and
// the saved sizes that README.md gives.

import json
import waitlist { Limit, WaitingList }

const lockers = 2_000
const pupils = 10_000

// Each row is a kind of locker, and each pupil would take one in their own row or the next. Returns
// the saved size afterward.
fn expire_all(rows: Int, miss_limit: Limit?) -> Int {
  require 1 <= rows <= lockers

  var list = WaitingList.new(24h), now = Moment.epoch()
  _ = list.set_miss_limit(miss_limit, now)
  for locker in 0..lockers { list.add_place("locker {locker}", "row {locker % rows}") }
  for number in 0..pupils {
    _ = list.join("pupil {number}", ["row {number % rows}", "row {(number + 1) % rows}"], [], now)
  }

  names = list.place_names()
  _ = list.open(names.map(name => name[..]), now)
  size_before = json.encode(list).size

  began = Clock.monotonic()
  expired = list.advance(now + 24h).count(event => event is :expired(_))
  took = Clock.monotonic() - began
  if expired != lockers { panic("{expired} offers expired") }
  if list.open_offers().map(offer => copy offer.candidate) != list.line()[lockers..2 * lockers] {
    panic("the lockers didn't go to the next in line")
  }

  saved = json.encode(list)
  if json.decode_strict<WaitingList>(saved).open_offers() != list.open_offers() {
    panic("the list didn't load")
  }

  title = "{rows} rows, {list.suspensions().size} suspended"
  Console.print("{title}: {took.ms()} ms, and {size_before} bytes saved grow to {saved.size}")
  saved.size
}

fn main() {
  _ = expire_all(rows: 200, miss_limit: none)
  _ = expire_all(rows: 1, miss_limit: none)
  if expire_all(rows: 1, miss_limit: 1) >= 3_000_000 { panic("the list doesn't save in 3 MB") }
}
