# waitlist
A Stet package that hands out garden plots, lockers or class places from a waiting list. It offers
each freed place to the first eligible candidate, waits for a reply or a deadline, and gives a
reason for everyone it skips. Someone who accepts a better place frees their old one, which starts
the next offer.

Add it with `stet add DIR local/waitlist`, where DIR is this folder.

```stet
import json
import local/waitlist { WaitingList }

fn main() {
  var list = WaitingList.new(24h * 7)  // An offer stays open for a week.
  list.add_place("plot 1", "sunny")
  list.add_place("plot 2", "shady")

  now = Clock.now()
  var events = list.join("Ann", ["sunny", "shady"], [], now)
  events += list.join("Bo", ["shady"], [], now)
  events += list.open(["plot 2"], now)
  events += list.accept("Ann", "plot 2", now)
  events += list.open(["plot 1"], now)  // Ann ranks this higher, so it's an upgrade.
  events += list.accept("Ann", "plot 1", now)  // That frees plot 2 for Bo.

  for event in events {
    :offered(offer, skipped) = event else continue
    Console.print("{offer.place} is offered to {offer.candidate}")
    for skip in skipped { Console.print("  {skip.candidate} {skip.reason.explanation}") }
  }

  saved = json.encode(list)
  Console.print(json.decode<WaitingList>(saved).holder_of("plot 1") else "nobody")
}
```
```text
plot 2 is offered to Ann
plot 1 is offered to Ann
plot 2 is offered to Bo
  Ann already holds a place that they rank at least as high
Ann
```
demo/main.stet is a longer program, with a holiday, a decline and a missed deadline.

## Using it
A list is a plain value, which reads no clock, sends nothing and stores nothing. Each change takes
the time and returns events (events.stet). After each one, save the list with its events, tell the
people concerned, and set a timer to call `advance` at `next_due(now)`. Any change but `add_place`
also catches up on deadlines, so its events may be about other people. A change that isn't allowed
fails with a `Refusal`.

| Change | What it does |
|-|-|
| `add_place(place, kind)` | Adds a closed place. With no kind, its name is its kind. |
| `open(places, now)` | Starts offering places. Pass together those that come free together, so that each candidate gets their best choice. |
| `close(place, now)` | Stops offering a place, and withdraws its offer. A holder stays. |
| `join(candidate, choices, absences, now)` | Joins the back of the line. Choices are kinds, best first. Make an absence with `Absence.days(first, last, utc_offset)` or `Absence.between(from, until)`. |
| `accept(candidate, place, now)`, `decline(…)` | Answers an offer. |
| `advance(now)` | Ends overdue offers, and makes those that are due. |
| `set_choices(candidate, choices, now)`, `set_absences(…)` | Changes what a candidate wants, or when they're away. |
| `reconsider(candidate, place, now)` | Makes a candidate eligible again for a place that they declined or missed. |
| `give_up_place(candidate, now)` | Frees a place. Its holder goes on waiting for better ones. |
| `leave(candidate, now)` | Leaves the list, and frees any place or offer. |
| `assign(candidate, place, now)` | Records an existing holder with no offer, and opens the place for later. |

To read a list, use `line`, `position`, `waiting_for`, `held_by`, `holder_of`, `offer_to`,
`offer_of`, `open_offers`, `skip_reason`, `choices_of`, `absences_of`, `place_names`, `kind_of` and
`is_open`.

A candidate is eligible for a place unless they didn't choose its kind, hold one that they rank at
least as high, declined it or missed its deadline, can't be reached, or have an open offer.
NOTES.md has the finer points.

With 10,000 candidates and 2,000 places, a change takes a millisecond or two. Every offer lists
everyone who was skipped, so opening all of those places in one call takes about 100 MB.

## What's proved
- A place has at most one holder or open offer, and a candidate has at most one open offer and one
  place. That includes a list that was loaded, since loading checks it.
- Nobody loses a held place except by their own `accept`, `give_up_place` or `leave`. Accepting
  gives them the place that was offered.
- Only joining at the back and leaving change the line, so a skipped candidate keeps their position.
- An open offer can be accepted or declined before its deadline, and not from then on.
- The one function that makes offers picks the first eligible candidate, gives them the whole reply
  time, and lists everyone ahead of them with a true reason.
- After each change that takes the time, no open place is empty while someone is eligible for it.
- A change that's refused changes nothing.

## What's only tested
These are tested by examples, and against a plain model in tests/model.tests:
- which of several vacant places a candidate is offered, and which reason is given if several apply
- that overdue offers expire, and when a decline or a missed deadline is recorded and forgotten
- that the events report all that happened, and what `next_due` and `waiting_for` return
- what `open`, `close`, `set_choices` and the other changes do beyond the rules above
- that a saved list loads as it was

Turning dates into absences is tested by examples alone. Two internal lookups are checked at run
time, and would panic if the package had a bug.
