// A list reads back from its saved text, and so do those that earlier versions saved.

import bytes { Bytes }
import json { Json }
import waitlist { Absence, DeclineLimit, Event, Limit, ReplyTime, WaitingList }
import ./garden { garden, join_and_accept }
import ./saved_lists { saved_garden, saved_with_bits }
import ./shorthand { away, counts, day, load, offer, offers_in, suspension }

fn busy_garden() -> WaitingList {
  var list = garden()
  join_and_accept(edit list, "Zoe", ["sunny", "shady"], "H1")
  _ = list.join("Ann", ["sunny"], [away(3, 5)], day(0))
  _ = list.open(["S1"], day(0))
  _ = list.decline("Zoe", "S1", day(1))
  list
}

test "a saved list carries on where it left off" {
  expect json.encode(busy_garden()) == saved_garden
  var list = load(saved_garden)
  expect list.line() == ["Zoe", "Ann"] and list.next_due(day(2)) == day(8)
  expect offers_in(list.open(["S2"], day(2))) == [offer("Zoe", "S2", 9)]
}

// A miss used to count only for the place that was offered, so Ann went on to get S2.
const saved_with_one_miss = [
  `{"reply_seconds":604800,"places":[`,
  `["S1",{"kind":"sunny","is_open":true,"use":"empty","passes":{"Ann":"missed_deadline"}}],`,
  `["S2",{"kind":"sunny","is_open":true,"use":{"offered":"Ann"},"passes":{}}],`,
  `["S3",{"kind":"sunny","is_open":true,"use":"empty","passes":{}}]],"line":[`,
  `["Ann",{"choices":["sunny"],"absences":[],`,
  `"offer":{"candidate":"Ann","place":"S2","deadline":"1970-01-15T00:00:00.000Z"}}]]}`,
].join("")

test "an older list loads with just the misses that it recorded" {
  var list = load(saved_with_one_miss)
  expect json.encode(list) == saved_with_one_miss
  expect counts(list, "Ann") == (0, 0) and list.suspensions() == []
  expect list.miss_limit is none and list.decline_limit is none
  expect list.skip_reason("Ann", "S1", day(8)) == :missed_deadline
  expect offers_in(list.decline("Ann", "S2", day(8))) == [offer("Ann", "S3", 15)]
}

// Later versions have to go on reading this too.
const saved_with_limits = [
  `{"reply_seconds":604800,"miss_limit":1,"decline_limit":{"declines":1,"length":86400},"places":[`,
  `["P",{"kind":"P","is_open":true,"use":"empty","passes":{"Bo":"declined"}}]],"line":[`,
  `["Ann",{"choices":["P"],"absences":[],"misses":1,"suspension":{"candidate":"Ann",`,
  `"cause":"misses","from":"1970-01-08T00:00:00.000Z"}}],`,
  `["Bo",{"choices":["P"],"absences":[],"declines":1,"suspension":{"candidate":"Bo",`,
  `"cause":"declines","from":"1970-01-09T00:00:00.000Z","until":"1970-01-10T00:00:00.000Z"}}]]}`,
].join("")

test "limits, counts and suspensions are saved" {
  var list = load(saved_with_limits)
  expect json.encode(list) == saved_with_limits
  expect list.miss_limit == 1 and list.decline_limit == DeclineLimit { declines: 1, length: 24h }
  expect counts(list, "Ann") == (1, 0) and counts(list, "Bo") == (0, 1)
  expect list.suspensions()
    == [suspension("Ann", :misses, 7), suspension("Bo", :declines, 8, until: 9)]

  expect list.advance(day(9)) == [:reinstated("Bo")]
}

test "someone's many declines and missed deadlines are saved as bits" {
  var list = load(saved_with_bits())
  expect json.encode(list) == saved_with_bits()
  expect list.skip_reason("Ann", "L0", day(8)) == :declined
  expect list.skip_reason("Ann", "L11", day(8)) == :missed_deadline
  expect offers_in(list.advance(day(8))) == [offer("Ann", "L9", 15)]
}

data Outbox is Json { list: WaitingList, unsent: List<Event> }
data Row is Bytes { outbox: json.AsText<Outbox> }

test "a list and its events can be saved in the caller's own types" {
  var list = busy_garden()
  unsent = list.advance(day(8))
  row = bytes.encode(Row { outbox: json.AsText(Outbox { list, unsent }) })
  loaded = (bytes.try_decode<Row>(row) else panic("the row wasn't read")).outbox.value
  expect json.encode(loaded.list) == json.encode(list)
  expect loaded.unsent == unsent and unsent.size == 2
}

test "times are saved to the microsecond" {
  var list = WaitingList.new(24h * 400 + 1us)
  list.add_place("S1")
  _ = list.join("Ann", ["S1"], [], day(0))
  _ = list.open(["S1"], day(20_000) + 2us)
  loaded = load(json.encode(list))
  expect loaded.reply_time == list.reply_time and loaded.open_offers() == list.open_offers()
}

test "an absence with no real beginning or end can be saved" {
  var list = garden()
  always = Absence { from: day(-99_999_999), until: day(99_999_999) }
  _ = list.join("Ann", ["sunny"], [always], day(0))
  expect load(json.encode(list)).absences_of("Ann") == [always]
}

test "any names and times read back from JSON" (
  who: Text,
  place: Text,
  reply_time: ReplyTime,
  now: Moment,
  absences: List<Absence>,
) {
  var list = WaitingList.new(reply_time)
  list.add_place(place)
  _ = list.join(who, [place], [], now)
  _ = list.join("{who} junior", [place], [], now)
  _ = list.open([place], now)
  _ = list.set_absences(who, absences, now + reply_time)

  loaded = load(json.encode(list))
  expect loaded.reply_time == reply_time and loaded.line() == [who, "{who} junior"]
  expect loaded.absences_of(who) == absences and loaded.open_offers() == list.open_offers()
  expect loaded.skip_reason(who, place, now) == :missed_deadline
}

test "any limits, and a suspension that they begin at any time, read back from JSON" (
  miss_limit: Limit?,
  limit: DeclineLimit,
  now: Moment,
) {
  var list = busy_garden()
  _ = list.set_miss_limit(miss_limit, day(1))
  _ = list.set_decline_limit(limit, day(1))
  expect load(json.encode(list)).decline_limit == limit

  _ = list.set_decline_limit(DeclineLimit { ..limit, declines: 1 }, day(1))
  _ = list.decline("Ann", "S1", min(now, day(7)))
  _ = list.suspend("Zoe", none, now)
  loaded = load(json.encode(list))
  expect loaded.miss_limit == miss_limit and loaded.suspensions() == list.suspensions()
}
