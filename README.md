# waitlist
This Stet package runs a waiting list for garden plots, lockers, class places and the like. When a
place comes free, the list offers it to the first eligible candidate, and gives a reason for everyone
that it skips. If that candidate declines or doesn't answer in time, the place passes down the line.
Someone who accepts a better place frees their old one, which starts another offer.

## An example
Add the package with `stet add DIR local/waitlist`, where DIR is this folder. Then save this as
garden.stet, and run it with `stet run garden.stet`.

```stet
import json
import local/waitlist { Event, WaitingList }

fn announce(events: [Event]) {
  for event in events {
    if event is :expired(offer) { Console.print("{offer.candidate}'s offer has expired") }
    if event is :offered(offer, skipped) {
      Console.print("{offer.place} is offered to {offer.candidate}")
      for skip in skipped { Console.print("  {skip.candidate} {skip.reason.explanation}") }
    }
  }
}

fn main() {
  var list = WaitingList.new(24h * 7)  // An offer stays open for a week.
  list.add_place("plot 1", "sunny")
  list.add_place("plot 2", "shady")

  // Each candidate gives their choices, best first, and any times when they're away.
  now = Clock.now()
  announce(list.join("Ann", ["sunny"], [], now))
  announce(list.join("Bo", ["sunny", "shady"], [], now))
  announce(list.join("Cy", ["shady"], [], now))
  announce(list.open(["plot 1", "plot 2"], now))
  announce(list.accept("Bo", "plot 2", now))

  // Ann doesn't answer. A real program would wait until her deadline.
  later = list.next_due(now) else return
  announce(list.advance(later))
  announce(list.accept("Bo", "plot 1", later))  // Bo's upgrade frees plot 2.

  saved = json.encode(list)
  loaded = json.decode_strict<WaitingList>(saved) catch error {
    Console.print("can't load the list: {error.public_message()}")
    return
  }

  Console.print("plot 1 is held by {loaded.holder_of("plot 1") else "nobody"}")
}
```
```text
plot 1 is offered to Ann
plot 2 is offered to Bo
  Ann didn't ask for this kind of place
Ann's offer has expired
plot 1 is offered to Bo
  Ann didn't answer an offer in time
plot 2 is offered to Cy
  Ann didn't ask for this kind of place
  Bo already holds a place that they rank at least as high
plot 1 is held by Bo
```
For a longer story, with a holiday and a decline, run `stet run demo/main.stet` in this folder.

## Running a list
A list is a plain value. It reads no clock, sends nothing and stores nothing. You pass the time to
each change, and it returns events that say what happened (events.stet). Your program should then:
1. Save the list, together with those events.
2. Tell the people that the events name.
3. Set a timer to call `advance` at `next_due(now)`, since nothing happens between calls.

Every change but `add_place` first ends the offers and suspensions whose time is up, so its events
may be about other people. A change that isn't allowed fails with a `Refusal` (refusals.stet).

| Call | What it does |
|-|-|
| `add_place(place, kind)` | Adds a closed place. If you give no kind, its name is its kind. |
| `open(places, now)` | Starts offering places. Open together those that come free together, so that each candidate gets their best choice. |
| `close(place, now)` | Stops offering a place, and withdraws its offer. A holder stays. |
| `reclassify(place, kind, now)` | Changes a place's kind, even to one that's new. |
| `join(candidate, choices, absences, now)` | Puts someone at the back of the line. Make an absence with `Absence.days` or `Absence.between`. |
| `set_choices(candidate, choices, now)`, `set_absences(…)` | Changes what someone wants, or when they're away. |
| `leave(candidate, now)` | Takes someone off the list, and frees their place and their offer. |
| `accept(candidate, place, now)`, `decline(…)` | Answers an offer. |
| `advance(now)` | Ends what's overdue, and makes the offers that are due. |
| `reconsider(candidate, place, now)` | Forgets that someone declined or missed this one place. |
| `assign(candidate, place, now)` | Makes someone a place's holder with no offer, and opens the place. |
| `give_up_place(candidate, place, now)` | Frees a place, if they hold it. They stay in the line with only the choices that they ranked above it, which may be none. |
| `set_miss_limit(limit, now)` | Sets how many missed offers suspend someone until they're reinstated. |
| `set_decline_limit(limit, now)` | Sets how many declines suspend someone, and for how long, as in `DeclineLimit { declines: 2, length: 24h * 30 }`. |
| `suspend(candidate, until, now)` | Suspends someone, and withdraws their offer. With `none`, it lasts until they're reinstated. |
| `reinstate(candidate, now)` | Ends any suspension, resets their counts of misses and declines, and forgets their missed deadlines. |

A list starts with no limits, and passing `none` removes one. A limit has to be at least 1, and a
length has to be positive, so check what a user types with `Limit.of` and `SuspensionLength.of`.

To ask about a list, use the methods in readers.stet, such as `position`, `offer_to`, `holder_of` and
`skip_reason`.

### Who is offered a place
Candidates choose kinds of place, such as "sunny". A place is a *gain* for someone if they chose its
kind, and rank it above any place that they hold. The list goes down the line, and skips a candidate
for the first of these reasons that applies:
1. They didn't choose that kind of place.
2. They hold a place that they rank at least as high.
3. They're suspended.
4. They declined that place.
5. They missed a deadline. A miss counts for every open place that then had no holder and was a gain
   for them, unless they were away at the deadline.
6. They're away at the moment.
7. They already have an open offer, even of a worse place.

NOTES.md has the finer rules.

### When the organiser has to step in
- **To swap two holders, close both places first.** Then call `give_up_place` for each holder, and
  `assign` each their new place. A place that was still open would be offered to the line as soon as
  it was given up.
- **To honour a late reply, `assign` the place and `reinstate` the candidate,** since the miss may
  have suspended them. `assign` is refused if the place has passed to someone else, or if the
  candidate has another place or offer. To withdraw someone else's offer, `close` the place first.
- **Someone whose deadlines always fall in their absences reaches no limit,** and can keep a place
  from the line. So `suspend` them by hand.

## Saving and loading
A list is saved as JSON. To save its events too, put both in a record of your own that `is Json`.

- **Load with `json.decode_strict`,** which refuses an unknown field. The error's `public_message()`
  names the field, though its plain text may not.
- **`json.decode` and `json.try_decode` drop a misspelled field without warning.** So does a
  `json.AsText<WaitingList>`, which holds a list in a type that's saved as `Bytes`. If anything but
  this package may write the JSON, keep it there as a `Text`, and load that strictly.
- **If you edit a saved list, add places only at the end,** and don't remove or reorder any. Someone
  with many declines or missed deadlines has them saved as bits, one for each place in order.
- **Don't go back to an earlier version of the package,** which may drop those bits. Lists that
  earlier versions saved still load. If your saved/ folder records one from before there were bits,
  `stet check` asks you to accept `WaitingList:same` and `Place=SavedPlace`, and both are true.

## Large lists
With 10,000 candidates who each have a few choices, and 2,000 places, a change usually takes a
millisecond or two, and the list saves as 1 MB. With names of about ten letters, it stays under 10 MB
however many offers are declined or missed.

It costs much more to free many places in one call. If nobody on that list answers, all 2,000 offers
expire together, which takes 0.3 s and 340 MB of memory. If the places are of one kind, that grows to
1.1 s and 1.3 GB by the fifth round, when the line runs out. Each later call then takes about 25 ms.
Opening them all at once takes from 100 MB up to the same 1.3 GB, if nobody can take them.

So a large list can outgrow a server's limits:
- **Raise the limits on CPU time and memory for every route or job that changes the list.** Stet's
  server gives a request 250 ms and 256 MiB by default. Any change ends the overdue offers first, so
  until one gets through, none does.
- **Save the events without their `skipped`,** and ask `skip_reason` when you need a reason. Each
  `offered` or `unfilled` event lists everyone who was skipped, so those rounds' events take from
  320 MB to 1.1 GB as JSON. Stet's store takes 64 MiB in a change.
- **A much larger list may not fit in the store itself.** If 50,000 candidates miss 8,000 places, it
  exceeds 64 MiB.
- **A list from before there were bits can be huge until it's saved again.** One of 247 MB takes
  0.4 s and 830 MB to load.

## What's proved
`stet prove` shows that these rules hold for every input. They're about the list as each call leaves
it, at the time that you pass in, so calling `advance` on time is up to you.

**Places and positions**
- A place has at most one holder or open offer. A candidate has at most one place and one open offer.
- Nobody loses their place except by accepting another, giving it up or leaving. Accepting gives them
  the place that was offered.
- Only joining at the back and leaving change the line, so a skipped candidate keeps their position.
- Every choice is the kind of some place.
- Choices, absences, limits, kinds and which places are open change only as the table above says.
- A change is refused just when it isn't allowed, as with an unknown name, and then changes nothing.

**Offers**
- An open offer is of an open place that's a gain for its candidate, who isn't suspended.
- A new offer goes to the first eligible candidate, with the whole reply time. It's reported, with a
  true reason for skipping each person ahead.
- When someone gets an offer, no place that they rank higher and could have had is left empty, or
  offered by the same call to someone behind them.
- No open place is left empty while someone is eligible for it. If a place comes free and nobody can
  take it, it's reported as `unfilled`, with a true reason for everyone.
- An offer can be answered before its deadline, and not from then on. It stands until it's answered,
  withdrawn or overdue, and its end is reported as just what it was.
- An offer is only withdrawn when its place is closed, its candidate leaves or is suspended by hand,
  or a change of kind makes it no gain. New choices that make it no gain count as declining it.

**Declines, misses and suspensions**
- A decline counts only for its own place, and a missed deadline for just the places described above.
  Each is forgotten just when the rules here and in NOTES.md say.
- Each candidate's counts and suspension follow those rules too. A suspension is reported when it
  begins, and when it runs out or `reinstate` ends it.
- Only `suspend` or reaching a limit suspends someone. A deadline during an absence never does, and
  nor does a declined upgrade.

**Reading and saving**
- `next_due` gives the first moment at which an offer is overdue, a suspension is over or an offer
  could be made.
- `skip_reason` gives a true reason, or none just if the candidate is eligible. That doesn't mean
  that the place is free. `open_offers` and `suspensions` list every one, and no others.
- Saving and loading give back the same list, apart from the step through JSON text, which is only
  tested. Loading refuses a list whose places, choices, offers and suspensions disagree.

## What's only tested
Examples, and a comparison with a plain model in tests/model.tests, check these:
- The right place is offered when several of one kind are vacant, and the right reason is given when
  several apply.
- Events come in the right order, and none is repeated. The `opened`, `closed`, `assigned` and
  `vacated` events are right, and `unfilled` and `reclassified` aren't reported at other times.
- `position` and `waiting_for` give the right answers, and the other readers list things in order.
- A list reads back from its JSON text.

Other tests check which refusal a change gives and its words, turning dates into absences, loading
older lists and refusing unknown fields. Speed and saved sizes are tested too, and memory was measured
by hand.

Three internal lookups are checked at run time, and would panic if the package had a bug. Adding to a
count would also panic if a saved list had been edited to make it 2^56.

## Working on the package
Start at waitlist.stet, which has the types and their claims, and names the other parts. The changes
are in changes/, and change.stet gives the shape that they share. A new change has to claim
`keeps_the_rules` (rules.stet) for itself. The ordinary tests are in tests/, while test/ has scripts
that time the largest lists. To check everything, run `stet prove --thorough` and then
`stet test --thorough --scripts`.
