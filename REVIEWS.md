# Reviews

## 2027-01-07, of 47a2a47
**No bug found.**

### What was tried
- README.md's example, from a program that added the package with `stet add`, and the demo.
- A reply just before the deadline, at it and twice. A place named twice in `open`. A late timer, a
  clock that jumps, reply times of 1 µs and for ever, and an absence until the year 9999.
- 400,000 random calls of every change that takes the time, with names such as "", "null", NUL and
  quotes. After each, the events alone rebuilt the holders, offers and suspensions, none was
  repeated, and the list read back from JSON, even with its keys sorted. Refusals changed nothing.
- Saved lists cut short at every byte, which were all refused, and 49,643 lists saved by five earlier
  versions, which all loaded unchanged.
- 10,000 candidates with 20 choices or 365 absences each, and 2,000 who each rank 1,000 places. The
  slowest call took 4 s, when 1,000 offers expired together. For a line that never answers, see 8.

### For the owner to decide
Each of these follows README.md or NOTES.md, and was seen, but could hurt someone. Offers last 7
days. S1 and S2 are sunny, and H1 and H2 are shady.

1. **A change of kind can withdraw an offer,** though the ticket says that open offers stand (the
   first open question in NOTES.md). Ann wants sunny, and is offered S1 on day 0. It's made shady on
   day 2, and her acceptance on day 3 is refused. Or she wants sunny, then shady, holds H1 and is
   offered S1. Making H1 sunny withdraws that offer.
2. **The last place of a chosen kind can't be corrected** (the second open question). After S1 is
   made shady, making S2 shady is refused, since Ann wants sunny, and it's then offered to her as
   sunny. That's the ticket's own complaint. A place that was added with no kind is refused even when
   only its holder has chosen it. The ways round are to edit people's choices, or to add a false
   place, which can never be removed.
3. **Two people who never answer can keep a place from the line, even with a miss limit of 1.** Ann
   is away every other week, Bo in the weeks between, and Cy never. S1 opens on day 1. Each deadline
   falls in an absence, so it costs nothing, and the offer goes back and forth between Ann and Bo.
   With a year of those absences, Cy is first offered S1 on day 372.
4. **Someone who's away for nearly all of the reply time can be suspended.** The miss limit is 1. Ann
   is offered S1 on day 0, and is away from a minute later until day 7. She's back at the moment of
   the deadline, so it's a miss, and she's suspended until she's reinstated.
5. **`give_up_place` erases choices, and no event says so.** Ann wants sunny, then shady, and gives
   up S1. She stays in the line with no choices, and when H1 opens she's skipped as `not_chosen`.
   README.md only said that she goes on waiting for better places.
6. **One miss can leave places empty for good.** Ann wants sunny, then shady, and is alone in the
   line. S1, S2 and H1 open, and she misses her offer of S1. All three stand empty, and `next_due` is
   none. Setting her choices to shady on day 300 brings no offer. The organiser has to step in.
7. **Changing choices gets round the decline limit.** The limit is 1. Ann, who's offered S1, clears
   her choices on day 6 and puts them back. S1 goes to Bo, and she has no decline and keeps her
   position. This matters if candidates can edit their own choices.
8. **A long line that never answers makes a huge list.** With 2,000 lockers of one kind, 10,000
   candidates named by e-mail address and no miss limit, the five rounds of expiry take from 3 s to
   13 s each. The list then saves as 1.2 GB, a `join` takes 3.5 s, and the run peaks at 6 GB of
   memory. It still loads. README.md's sizes are for names of about ten letters.
9. **A late timer changes who gets a place.** Ann is ahead of Bo, has S1 on offer until day 7, and is
   away for just that day. `advance` on day 7 offers S1 to Bo, but on day 8 offers it to Ann again.
10. **One wrong clock reading can't be undone.** An `advance` that's ten years ahead expires Ann's
    offer as a miss, and gives Bo ten years to answer. Going back to the right time changes neither.

## 2027-01-07, of 52ebcca
**No bug found.** The code is the same as in the review above, so this one looked elsewhere.

### What was tried
- A separate model in Python, of the rules in the tickets and NOTES.md, with up to 30 candidates and
  10 places. On 800,000 random calls, of which 320,000 were allowed, it agreed on every event and its
  order, each refusal's words, each skip reason, `position`, `waiting_for` and `next_due`. The clock
  sometimes ran backward, and the list was reloaded after a fifth of the calls.
- 40,000 such calls each on a caller made by `stet release`, and on one built as JavaScript.
- A server that keeps a list in Stet's store as a `json.AsText`. With 12 callers accepting and
  declining at once, each of 20 offers took just one answer, and the list survived a restart.
- Saved text that's doubled, nested, indented, or has a byte-order mark, a repeated key or local
  times, and a saved list used as a name in another. Each loaded unchanged or was refused, but see 16.
- On a list of 10,000, a chain of 2,000 upgrades took 1.2 s in all, and 10,000 declines of one place
  took 10 s.

### For the owner to decide
These were seen, and break no rule in README.md or NOTES.md, but could hurt someone. They're numbered
on from the review above, and use the same places and reply time.

11. **A large list can get stuck in Stet's store.** README.md's list of 2,000 lockers of one kind, with
    no miss limit, saves as 0.9 MB until its offers expire together, and then as 123 MB. The store
    refuses a change of over 64 MiB, so the offers stay overdue. Each later change ends them first,
    and is refused too: `advance`, `join`, `leave`, `close` and even `set_miss_limit`. Setting a miss
    limit of 1 with a false time, from before the deadline, got it going again. That was with the
    server's limits on CPU and memory raised. With its defaults, `advance` was stopped even for 1,000
    lockers and 3,000 candidates. README.md gives the sizes, but not that they can stop a list.
12. **A repeated `give_up_place` can give up a different place,** since it names none, unlike `accept`
    and `decline`. Ann wants sunny, then shady, holds H1 and is offered S1. She gives up H1 and accepts
    S1. If her first request is then delivered again, S1 is offered to Bo, and she's left with no
    place and no choices.
13. **Honouring a late reply suspends the person who gave it.** The miss limit is 1. Ann wants sunny,
    then shady, and her acceptance of H1 is refused as `too_late`. The organiser assigns her H1, and
    that call reports `expired`, `suspended` with no end, and `assigned`. Unless they also reinstate
    her, S1 goes to Bo, who's behind her, when it opens on day 30.
14. **Swapping two holders can leave one with nothing.** Ann holds S1 and wants shady, Bo holds H1 and
    wants sunny, and Cy is waiting for either. `assign` refuses a holder, so both give up their places.
    S1 is at once offered to Cy, and assigning it to Bo is refused. Closing both places first works,
    but README.md doesn't say so.
15. **One kind of suspension lifts another.** Ann is suspended for misses, with no end. Suspending her
    on day 8 until day 10 replaces that, so on day 10 she's back with no misses, though she never got in
    touch. And `reinstate`, the one call for someone who's back in touch, also ends a suspension by the
    organiser, such as one for unpaid fees.
16. **A misspelled field in a saved list is dropped without warning.** With `suspension` edited to
    `suspention`, or `miss_limit` to `missLimit`, `json.decode` loads the list without it. This matters
    if lists are edited by hand, or written by another program.
17. **Declining one plot can count twice.** The decline limit is 2. Ann declines S1, which stays empty,
    and is closed for a day and opened again. She's offered it again, declines again and is suspended.
18. **Entering a very long line is slow,** since each `join` goes through the whole line. With one
    place standing vacant, 10,000 joins take 2 s in all, and 50,000 take 75 s. With none vacant,
    50,000 take 13 s.
