# waitlist
A Stet package that hands out garden plots, lockers or class places from a waiting list. It offers
each freed place to the first eligible candidate, waits for a reply or a deadline, and gives a
reason for everyone it skips. Someone who accepts a better place frees their old one, which starts
the next offer.

Add it with `stet add DIR local/waitlist`, where DIR is this folder.

```stet
import json
import local/waitlist { WaitingList }

fn main() {
  var list = WaitingList.new(24h * 7)  // An offer stays open for a week.
  list.add_place("plot 1", "sunny")
  list.add_place("plot 2", "shady")

  now = Clock.now()
  var events = list.join("Ann", ["sunny", "shady"], [], now)
  events += list.join("Bo", ["shady"], [], now)
  events += list.open(["plot 2"], now)
  events += list.accept("Ann", "plot 2", now)
  events += list.open(["plot 1"], now)  // Ann ranks this higher, so it's an upgrade.
  events += list.accept("Ann", "plot 1", now)  // That frees plot 2 for Bo.

  for event in events {
    :offered(offer, skipped) = event else continue
    Console.print("{offer.place} is offered to {offer.candidate}")
    for skip in skipped { Console.print("  {skip.candidate} {skip.reason.explanation}") }
  }

  saved = json.encode(list)
  loaded = json.decode_strict<WaitingList>(saved) catch error {
    Console.print("can't load the list: {error.public_message()}")
    return
  }

  Console.print(loaded.holder_of("plot 1") else "nobody")
}
```
```text
plot 2 is offered to Ann
plot 1 is offered to Ann
plot 2 is offered to Bo
  Ann already holds a place that they rank at least as high
Ann
```
demo/main.stet is a longer program, with a holiday, a decline and a missed deadline.

## Using it
A list is a plain value, which reads no clock, sends nothing and stores nothing. Each change takes
the time and returns events (events.stet). After each one, save the list with its events, tell the
people concerned, and set a timer to call `advance` at `next_due(now)`. Any change but `add_place`
first ends overdue offers, and then suspensions that are over, so its events may be about other
people. A change that isn't allowed fails with a `Refusal`.

| Change | What it does |
|-|-|
| `add_place(place, kind)` | Adds a closed place. With no kind, its name is its kind. |
| `open(places, now)` | Starts offering places. Pass together those that come free together, so that each candidate gets their best choice. |
| `close(place, now)` | Stops offering a place, and withdraws its offer. A holder stays. |
| `reclassify(place, kind, now)` | Changes a place's kind, even to one that's new. It keeps its holder, its order and its declines and missed deadlines. An offer of it, or to its holder, is withdrawn if that's no longer a gain. It's refused for the last place of a kind that someone has chosen. |
| `join(candidate, choices, absences, now)` | Joins the back of the line. Choices are kinds, best first. Make an absence with `Absence.days(first, last, utc_offset)` or `Absence.between(from, until)`. |
| `accept(candidate, place, now)`, `decline(…)` | Answers an offer. |
| `advance(now)` | Ends overdue offers and suspensions that are over, and makes the offers that are due. |
| `set_choices(candidate, choices, now)`, `set_absences(…)` | Changes what a candidate wants, or when they're away. New choices that make their open offer no gain decline it, just as `decline` would. |
| `reconsider(candidate, place, now)` | Makes a candidate eligible again for one place that they declined or missed. |
| `give_up_place(candidate, place, now)` | Frees that place, and is refused unless the candidate holds it. They keep their position, but only the choices that they ranked above it, which may be none. |
| `leave(candidate, now)` | Leaves the list, and frees any place or offer. |
| `assign(candidate, place, now)` | Records an existing holder with no offer, and opens the place for later. |
| `set_miss_limit(limit, now)` | Suspends people whose misses reach `limit`, until they're reinstated. `none` removes the limit. |
| `set_decline_limit(limit, now)` | Suspends people for a while when their declines reach a limit, such as `DeclineLimit { declines: 2, length: 24h * 30 }`. `none` removes it. |
| `suspend(candidate, until, now)` | Suspends someone until that moment, or with `none` until they're reinstated, and withdraws their offer. |
| `reinstate(candidate, now)` | Ends any suspension, resets both counts and forgets the candidate's missed deadlines. |

To read a list, use `line`, `position`, `waiting_for`, `held_by`, `holder_of`, `offer_to`,
`offer_of`, `open_offers`, `skip_reason`, `choices_of`, `absences_of`, `place_names`, `kind_of`,
`is_open`, `misses_of`, `declines_of`, `suspension_of` and `suspensions`, and the fields `miss_limit`
and `decline_limit`.

A candidate is eligible for a place unless they didn't choose its kind, hold one that they rank at
least as high, are suspended, declined it, missed a deadline that counts for it, can't be reached, or
have an open offer. A missed deadline counts for every place that's then open, has no holder and
would be a gain for them, or for none if they're away at the deadline.

Each candidate has a count of misses, which any answer resets, and of declines, which accepting
resets. A deadline during an absence and a declined upgrade aren't counted. A list starts with no
limits. A `Limit` is 1 or more and a `SuspensionLength` is positive, so check what a user types with
`Limit.of` and `SuspensionLength.of`. A suspended candidate keeps their position and any place that
they hold. NOTES.md has the finer points.

## Saving
A list is saved as JSON. To save its events too, put both in a record of your own that `is Json`.
Load either with `json.decode_strict`, which refuses an unknown field at any depth. The error's
`public_message()` names the field, which its plain text, meant for a log, may not.

`json.decode` and `json.try_decode` can't refuse an unknown field, so **they drop a misspelled one
without warning.** So does a `json.AsText<WaitingList>`, which holds a list in a type that's saved as
`Bytes`. If anything but this package may write the JSON, keep it there as a `Text`, and load that
with `json.decode_strict`.

Someone with many declines or missed deadlines has them saved as bits, one for each place in order.
So when you edit a saved list, add places only at the end, and don't remove or reorder them. Lists
that earlier versions saved still load, but an earlier version would drop those bits.

If your program's saved/ folder records a list from before there were bits, `stet check` asks you to
accept `WaitingList:same` and `Place=SavedPlace`. Both are true.

## Time, size and memory
With 10,000 candidates who each have a few choices, and 2,000 places, a change takes a millisecond
or two, and the list saves as 1 MB. Declines and missed deadlines add at most 700 bytes for each
candidate, however they fall, so with names of about ten letters it stays under 10 MB. Saving and
loading it takes about 10 ms.

This is what happens when nobody on that list answers, and 2,000 offers expire together
(test/silence.stet and test/rounds.stet):

| The places | Time for the call | Saved size afterward, without the events | Peak memory |
|-|-|-|-|
| 200 kinds, and each candidate chose two | 0.3 s | 2.2 MB | 340 MB |
| All of one kind, with a miss limit of 1 | 0.3 s | 1.2 MB | 340 MB |
| All of one kind, with no limit, round 1 | 0.3 s | 1.6 MB | 340 MB |
| Round 2 | 0.6 s | 2.3 MB | 650 MB |
| Round 3 | 0.8 s | 3.0 MB | 720 MB |
| Round 4 | 0.9 s | 3.8 MB | 1.2 GB |
| Round 5, when the line runs out | 1.1 s | 4.3 MB | 1.3 GB |

The places then stand vacant, and every change and `next_due` takes about 25 ms, in about 25 MB. If
everyone had declined half of them too, the list would save as 7.8 MB.

These can still outgrow a server's limits:
- **The events of a call that frees many places.** Every `offered` or `unfilled` event lists everyone
  who was skipped, which is nearly all of the time and memory above. As JSON, the events take 320 MB
  in round 1 and 1.1 GB in round 5, and Stet's store takes 64 MiB in a change. So on a large list,
  save the events without their `skipped`, and ask `skip_reason` when you need a reason.
- **That call's CPU time and memory.** Stet's server gives a request 250 ms and 256 MiB by default,
  which every row above exceeds. Raise both for each route or job that changes the list, since any
  change ends the overdue offers first, and until one gets through, none does. Opening all of the
  places in one call also takes about 100 MB if the front of the line can take them, and over a second
  and 1.3 GB if nobody can, as during a holiday.
- **A much larger list.** Misses that count for every place take a sixth of a byte for each candidate
  and place, and declines as much again. So 50,000 candidates who miss 8,000 places exceed 64 MiB.
- **A large list that an earlier version saved,** until it's saved again. One of 247 MB loads in
  0.4 s and 830 MB.

## What's proved
A place is a *gain* for a candidate if they chose its kind, and rank it above any place that they
hold. The rules are about the list as each call leaves it, at the time that you pass in. Nothing
happens between calls, so calling `advance` at `next_due` is up to you.

Of every list, including one that was loaded, since loading checks these and refuses it otherwise:
- A place has at most one holder or open offer, and a candidate has at most one open offer and one
  place.
- An open offer is of an open place that's a gain for its candidate.
- Every choice is the kind of some place.
- A decline or a missed deadline is only kept for someone in the line, and for an open place that
  nobody holds and that isn't on offer to them.
- A suspended candidate has no open offer, and no missed deadline is kept for them.
- A suspension's end, if it has one, is after its start.

Of every change:
- Nobody loses a held place except by their own `accept`, `give_up_place` or `leave`. Accepting
  gives them the place that was offered, and giving up frees only the place that's named.
- Only joining at the back and leaving change the line, so a skipped or suspended candidate keeps
  their position.
- Choices, absences, limits, each place's kind and which places are open change only as the table
  of changes says. That includes `give_up_place`, which drops choices, and `assign`, which opens its
  place.
- Nobody is suspended except by `suspend`, or on reaching a limit that the list had before the call.
  A deadline during an absence, or a declined upgrade, never does it.
- A change is refused just when it isn't allowed, as with an unknown name, and then changes nothing.
- An open offer can be accepted or declined before its deadline, and not from then on. An overdue
  one doesn't block `assign`.

Of every change that takes the time and isn't refused, and the events that it returns:
- Every overdue offer is reported as expired. Any other stands, with its deadline, unless the call
  answers or withdraws it.
- An offer is only withdrawn when its place is closed, its candidate leaves or is suspended by
  `suspend`, or a new kind makes it no gain.
- New choices decline their candidate's offer just if it has time left and they make it no gain. That
  does all that `decline` would to the place, the counts and the limit.
- Each offer that ends is reported as ending the way that it did, and no other is reported as ended.
- A new offer goes to the first eligible candidate, with the whole reply time, and is reported. Every
  `offered` event is of an open offer, and gives a true reason for skipping each person ahead.
- If someone gets an offer, no place that they rank higher and could have had is left empty, or
  offered by the same call to someone behind them.
- No open place is left empty while someone is eligible for it. One that the call freed and nobody
  can take is reported as `unfilled`, with a true reason for the whole line.
- A decline counts only for the place that was declined.
- A missed deadline counts for just the places that, before the call, were open, had no holder and
  were a gain. It counts for none if the candidate was away at the deadline, and replaces no decline.
- A decline or a missed deadline stops counting for a place just when the candidate reconsiders it or
  leaves, or the place is closed or gets a holder. A missed deadline also stops counting when its
  candidate is suspended or reinstated.
- Each candidate's counts, and their suspension's cause, start and end, follow the rules in NOTES.md.
  A miss or a counted decline that reaches its limit suspends them.
- A suspension ends only when it's over or replaced, or its candidate is reinstated or leaves. The
  call ends each one that's over, and resets both of that candidate's counts.
- `suspended` is reported for just the suspensions that the call began. `reinstated` is reported for
  just those that were over, or that `reinstate` ended.

Of `advance`:
- When it ends an overdue offer, it makes that candidate no new one, unless they were away at the
  deadline. If they were, they can still have every place that they could before. Another change,
  such as `open`, may end someone's overdue offer and offer them a place in the same call.

Of `reclassify`:
- It gives the place its new kind, changes no other place's, and costs nobody their position or the
  place that they hold.
- It's refused just if the place is unknown, or someone's choice would no longer be any place's kind.
- It reports `reclassified`, with the place and both kinds, just if they differ.
- Every offer that has time left and is still a gain stands.

Of reading and saving:
- `next_due(now)` is the first moment, from `now` on, at which an offer is overdue, a suspension is
  over or an offer could be made.
- `skip_reason` gives a true reason, or none just if the candidate is eligible. None doesn't mean
  that the place is free: it may be closed, held or on offer to someone else. An overdue offer, or a
  suspension that's over, is still a reason until a change ends it.
- `open_offers` and `suspensions` list every one, and no others.
- Loading's checks pass every list that the package saves, and give back the same limits, places and
  candidates in the same order, with every decline and missed deadline. The JSON text in between is only tested.

The claims are on `WaitingList` and its methods, in the terms of rules.stet, and in proved.stet and
saving.stet. Those about events are written on each change, so a new change needs its own.
stages.stet has the lemmas that prove them.

## What's only tested
These are tested by examples, and against a plain model in tests/model.tests:
- which of several vacant places of one kind is offered, and which reason is given if several apply
- the `opened`, `closed`, `assigned` and `vacated` events, the order of events (with `expired`
  first, and a limit's `suspended` directly after its cause), and that `unfilled` is only reported
  when a place comes free
- that no event is repeated in a call, and that a second call at the same moment doesn't report an
  offer again
- that no change but `reclassify` reports `reclassified`
- what `position` and `waiting_for` return, and the order of `place_names`, `open_offers` and
  `suspensions`
- that a list reads back from its JSON text, which is also tried on generated names and times

Turning dates into absences is tested by examples and on generated dates. Which `Refusal` a change
gives, its wording, that older saved lists load and that an unknown field is refused, are tested by examples. Three internal lookups are
checked at run time, and would panic if the package had a bug. So would adding to a count that had
been edited to 2^56 in a saved list. The saved size is tested on generated declines and
missed deadlines, and speed and the largest sizes by the scripts in test/. Memory was measured by hand.
