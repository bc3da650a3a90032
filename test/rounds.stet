// Nobody on a list of 10,000 answers, so 2,000 lockers of one kind pass down the whole line, and
// every miss counts for all of them. This prints the times and the saved sizes that README.md
// gives.

import codec
import json
import waitlist { WaitingList }
import ../tests/shorthand { day, load, offer }
import ./school { all_on_offer, check, expire_first_round, lockers, save_and_load, timed }

fn after_one_round() -> WaitingList {
  var list = all_on_offer(rows: 1)
  expire_first_round(edit list, "day 7")
  save_and_load(edit list)
  check(
    list.offer_of("locker 1") == offer("pupil 2001", "locker 1", 14),
    "the second round didn't begin",
  )

  list
}

fn run_out_the_line(take list: WaitingList) {
  for today in 14..=35 by 7 {
    timed("day {today}", () => list.advance(day(today)))
    save_and_load(edit list)
    if today == 28 {
      check(
        list.offer_of("locker 1") == offer("pupil 8001", "locker 1", 35),
        "the last round didn't begin",
      )
    }
  }

  check(list.open_offers() == [] and list.next_due(day(35)) is none, "something is still due")
  check(list.line().all(name => list.misses_of(name) == 1), "a pupil doesn't have one miss")
  decline_every_other_locker(list)

  timed("reconsidering", () => list.reconsider("pupil 5000", "locker 7", day(36)))
  check(
    list.open_offers() == [offer("pupil 5000", "locker 7", 43)],
    "the reconsidered locker wasn't offered",
  )
  check(list.skip_reason("pupil 5000", "locker 8", day(36)) == :missed_deadline, "a miss was lost")
}

// No declines and misses take more room than when each pupil has both, up to the last lockers. It
// would take ten million calls to get there, so this edits the saved list.
fn decline_every_other_locker(list: WaitingList) {
  odd_lockers = codec.base64(List.filled(lockers / 8, u8(0x55)))
  saved = json.encode(list).replace(`"missed":`, `"declined":"` + odd_lockers + `","missed":`)
  var declined = load(saved)
  Console.print("with every other locker declined:")
  save_and_load(edit declined)
  reasons = ["locker 1999", "locker 2000"].map(
    locker => declined.skip_reason("pupil 10000", locker, day(36))
  )
  check(reasons == [:declined, :missed_deadline], "a decline or a miss was lost")
}

// Afterward no two lockers have been missed by the same pupils.
fn reconsider_one_each(take list: WaitingList) {
  began = Clock.monotonic()
  for number in 1..=lockers {
    events = list.reconsider("pupil {number}", "locker {number}", day(8))
    check(events == [], "reconsidering reported something")
  }

  Console.print("reconsidering on day 8: {(Clock.monotonic() - began) / lockers} each")
  save_and_load(edit list)
  check(list.skip_reason("pupil 1", "locker 2", day(8)) == :missed_deadline, "a miss was lost")
  timed("day 14", () => list.advance(day(14)))
  save_and_load(edit list)
  check(
    list.open_offers()
      == List.filled_by(lockers, at => offer("pupil {at + 1}", "locker {at + 1}", 21)),
    "a pupil wasn't offered the locker with their number",
  )
}

fn main() {
  list = after_one_round()
  run_out_the_line(list)
  reconsider_one_each(list)
}
