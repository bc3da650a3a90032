# Reviews

## 2027-01-07, of 47a2a47
**No bug found.**

### What was tried
- README.md's example, from a program that added the package with `stet add`, and the demo.
- A reply just before the deadline, at it and twice. A place named twice in `open`. A late timer, a
  clock that jumps, reply times of 1 µs and for ever, and an absence until the year 9999.
- 400,000 random calls of every change that takes the time, with names such as "", "null", NUL and
  quotes. After each, the events alone rebuilt the holders, offers and suspensions, none was
  repeated, and the list read back from JSON, even with its keys sorted. Refusals changed nothing.
- Saved lists cut short at every byte, which were all refused, and 49,643 lists saved by five earlier
  versions, which all loaded unchanged.
- 10,000 candidates with 20 choices or 365 absences each, and 2,000 who each rank 1,000 places. The
  slowest call took 4 s, when 1,000 offers expired together. For a line that never answers, see 8.

### For the owner to decide
Each of these follows README.md or NOTES.md, and was seen, but could hurt someone. Offers last 7
days. S1 and S2 are sunny, and H1 and H2 are shady.

1. **A change of kind can withdraw an offer,** though the ticket says that open offers stand (the
   first open question in NOTES.md). Ann wants sunny, and is offered S1 on day 0. It's made shady on
   day 2, and her acceptance on day 3 is refused. Or she wants sunny, then shady, holds H1 and is
   offered S1. Making H1 sunny withdraws that offer.
2. **The last place of a chosen kind can't be corrected** (the second open question). After S1 is
   made shady, making S2 shady is refused, since Ann wants sunny, and it's then offered to her as
   sunny. That's the ticket's own complaint. A place that was added with no kind is refused even when
   only its holder has chosen it. The ways round are to edit people's choices, or to add a false
   place, which can never be removed.
3. **Two people who never answer can keep a place from the line, even with a miss limit of 1.** Ann
   is away every other week, Bo in the weeks between, and Cy never. S1 opens on day 1. Each deadline
   falls in an absence, so it costs nothing, and the offer goes back and forth between Ann and Bo.
   With a year of those absences, Cy is first offered S1 on day 372.
4. **Someone who's away for nearly all of the reply time can be suspended.** The miss limit is 1. Ann
   is offered S1 on day 0, and is away from a minute later until day 7. She's back at the moment of
   the deadline, so it's a miss, and she's suspended until she's reinstated.
5. **`give_up_place` erases choices, and no event says so.** Ann wants sunny, then shady, and gives
   up S1. She stays in the line with no choices, and when H1 opens she's skipped as `not_chosen`.
   README.md only said that she goes on waiting for better places.
6. **One miss can leave places empty for good.** Ann wants sunny, then shady, and is alone in the
   line. S1, S2 and H1 open, and she misses her offer of S1. All three stand empty, and `next_due` is
   none. Setting her choices to shady on day 300 brings no offer. The organiser has to step in.
7. **Changing choices gets round the decline limit.** The limit is 1. Ann, who's offered S1, clears
   her choices on day 6 and puts them back. S1 goes to Bo, and she has no decline and keeps her
   position. This matters if candidates can edit their own choices.
8. **A long line that never answers makes a huge list.** With 2,000 lockers of one kind, 10,000
   candidates named by e-mail address and no miss limit, the five rounds of expiry take from 3 s to
   13 s each. The list then saves as 1.2 GB, a `join` takes 3.5 s, and the run peaks at 6 GB of
   memory. It still loads. README.md's sizes are for names of about ten letters.
9. **A late timer changes who gets a place.** Ann is ahead of Bo, has S1 on offer until day 7, and is
   away for just that day. `advance` on day 7 offers S1 to Bo, but on day 8 offers it to Ann again.
10. **One wrong clock reading can't be undone.** An `advance` that's ten years ahead expires Ann's
    offer as a miss, and gives Bo ten years to answer. Going back to the right time changes neither.
