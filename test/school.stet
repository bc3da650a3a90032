// The list that this folder's scripts start from: a large school's lockers.
//
// The scripts here are built as programs, so they can use the real clock and the largest sizes.
// `stet test --scripts` runs them. The ordinary tests, of what a list answers, are in tests/.

import json
import waitlist { Event, WaitingList }
import ../tests/shorthand { day, load }

pub const lockers = 2_000
pub const pupils = 10_000

// Lockers and pupils are numbered from 1, and take the rows in turn. Each row is a kind of locker.
fn row_of(number: Int, rows: Int) -> Text {
  if rows == 1 { "locker" } else { "row {(number - 1) % rows}" }
}

// The lockers are closed, and nobody has joined. An offer stays open for seven days.
pub fn with_lockers(rows: Int, count: Int = lockers) -> WaitingList {
  var list = WaitingList.new(24h * 7)
  for number in 1..=count { list.add_place("locker {number}", row_of(number, rows)) }
  list
}

// Each pupil would take a locker in their own row, or else in the next.
pub fn add_pupils(edit list: WaitingList, rows: Int, count: Int = pupils) {
  for number in 1..=count {
    var choices: List<Text> = [row_of(number, rows)]
    choices.push_unique(row_of(number + 1, rows))
    _ = list.join("pupil {number}", choices, [], day(0))
  }
}

pub fn open(edit list: WaitingList, names: [Text], now: Moment) -> List<Event> {
  list.open(names.map(name => name[..]), now)
}

pub fn open_all(edit list: WaitingList) -> List<Event> {
  names = list.place_names()
  open(edit list, names, day(0))
}

// Every locker is on offer until day 7.
pub fn all_on_offer(rows: Int) -> WaitingList {
  var list = with_lockers(rows)
  add_pupils(edit list, rows)
  _ = open_all(edit list)
  list
}

pub fn check(holds: Bool, problem: Str) {
  if not holds { panic("{problem}") }
}

// Prints how long a change took, and returns its events.
pub fn timed<E>(title: Str, change: fn() -> List<Event> fails E) -> ignorable List<Event> {
  began = Clock.monotonic()
  events = change()
  Console.print("{title}: {events.size} events in {(Clock.monotonic() - began).ms()} ms")
  events
}

// Prints the saved size and the time, and checks that the size is under the limit.
pub fn save_and_load(edit list: WaitingList, size_limit: Int = 10_000_000) {
  offers = list.open_offers()
  began = Clock.monotonic()
  saved = json.encode(list)
  check(saved.size < size_limit, "the list saves as {saved.size} bytes")
  list = load(saved)
  Console.print("  saved as {saved.size} bytes and loaded in {(Clock.monotonic() - began).ms()} ms")
  check(list.open_offers() == offers, "the list didn't load with its offers")
}

// Lets the offers of `all_on_offer` expire together.
pub fn expire_first_round(edit list: WaitingList, title: Str) {
  expired = timed(title, () => list.advance(day(7))).count(event => event is :expired(_))
  check(expired == lockers, "{expired} offers expired")
  check(
    list.open_offers().map(offer => copy offer.candidate) == list.line()[lockers..2 * lockers],
    "the lockers didn't go to the next in line",
  )
}
