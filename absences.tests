fn at(text: Str) -> Moment { time.parse(text) else panic("not a time") }
fn july(day: time.Day) -> Date { Date { year: 2027, month: 7, day } }

fn days(first: time.Day, last: time.Day) -> Absence {
  Absence.days(july(first), july(last)) else panic("the days are out of order")
}

test "whole days include the first and the last" {
  away = [days(3, 5)]
  expect not is_away(away, at("2027-07-03T00:00:00Z") - 1us)
  expect is_away(away, at("2027-07-03T00:00:00Z"))
  expect is_away(away, at("2027-07-06T00:00:00Z") - 1us)
  expect not is_away(away, at("2027-07-06T00:00:00Z"))
}

test "days can be on a local clock" {
  expect Absence.days(july(3), july(3), 2h)
    == Absence { from: at("2027-07-02T22:00:00Z"), until: at("2027-07-03T22:00:00Z") }
}

test "an absence can't end before it begins" {
  expect Absence.days(july(4), july(3)) is none
  expect Absence.between(Moment.epoch(), Moment.epoch()) is none
}

test "a candidate is back after absences that touch or overlap, in any order" {
  away = [days(20, 21), days(8, 10), days(3, 5), days(4, 7)]
  expect next_reachable(away, at("2027-07-03T12:00:00Z")) == at("2027-07-11T00:00:00Z")
  expect next_reachable(away, at("2027-07-12T12:00:00Z")) == at("2027-07-12T12:00:00Z")
  expect next_reachable([], Moment.epoch()) == Moment.epoch()
}

type UtcOffset = Duration where -14h <= it <= 14h

test "any days run from the local midnight before the first to the one after the last" (
  first: Date,
  last: Date,
  offset: UtcOffset,
) {
  expect (Absence.days(first, last, offset) is none) == (last < first)
  absence = Absence.days(first, last, offset) else return
  start = absence.from + offset
  end = absence.until + offset
  expect time.date(start) == first and time.date(end - 1us) == last
  expect (start - Moment.epoch()) % 24h == 0s and (end - Moment.epoch()) % 24h == 0s
}
