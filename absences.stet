// The times when a candidate can't be reached.

import time { Date }

// A candidate can't be reached at `from`, and can be again at `until`.
pub data Absence { from: Moment, until: Moment } where from < until

// Returns none unless `from` is before `until`.
pub fn Absence.between(from: Moment, until: Moment) -> Absence? {
  if from < until { Absence { from, until } } else { none }
}

// Covers whole days, including both the first and the last, on a clock that's `utc_offset` ahead of
// UTC. Returns none if the last day is before the first.
pub fn Absence.days(first: Date, last: Date, utc_offset: Duration = 0s) -> Absence? {
  Absence.between(first.start_of_day() - utc_offset, last.start_of_day() + 24h - utc_offset)
}

fn Absence.covers(self, moment: Moment) -> Bool { @from <= moment < @until }

pub fn is_away(absences: [Absence], moment: Moment) -> Bool {
  claim result == any absence in absences { absence.from <= moment < absence.until }

  absences.any(absence => absence.covers(moment))
}

// Returns the first moment, from `now` on, that no absence covers. They may overlap or be unsorted.
pub fn next_reachable(absences: [Absence], now: Moment) -> Moment {
  claim result >= now and not is_away(absences, result)
  claim every moment: Moment {
    if now <= moment < result { is_away(absences, moment) }
  }

  var back = now
  while absences.first_where(absence => absence.covers(back)) is some(absence) {
    decreases (1 << 59) - back.micros()

    back = absence.until
  }

  back
}
