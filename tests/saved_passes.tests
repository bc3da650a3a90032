// However the declines and missed deadlines fall, saving keeps them all, and in little room.

import json
import random
import waitlist { SkipReason, WaitingList }
import ./garden { list_of }
import ./shorthand { day, load, offer, offers_in, skip }

type Lockers = Int where 1 <= it <= 300
type Pattern = List<List<SkipReason?>>

const pupils = 6
const percentages = [0, 1, 5, 50, 100]

// For each pupil, this says which lockers they've declined or missed. Some have few, and some many.
fn draw_pattern(lockers: Int, edit rng: random.Rng) -> Pattern {
  List.filled_by(pupils, _ => {
    (declined, missed) = (percentages[rng.below(5)], percentages[rng.below(5)])
    List.filled_by(lockers, _ => draw_reason(declined, missed, edit rng))
  })
}

fn draw_reason(declined: Int, missed: Int, edit rng: random.Rng) -> SkipReason? {
  if rng.below(100) < declined { return :declined }
  if rng.below(100) < missed { :missed_deadline } else { none }
}

// Writes the list as earlier versions did, with every pupil's name under each locker.
fn saved_by_name(lockers: Int, pattern: Pattern) -> Text {
  places = List.filled_by(lockers, locker => {
    var passes = Map<Text, Text>()
    for pupil, reasons in pattern {
      if reasons[locker] is some(reason) { passes["pupil {pupil}"] = reason.name }
    }

    `["locker N",{"kind":"locker","is_open":true,"use":"empty","passes":PASSES}]`
      .replace("N", "{locker}")
      .replace("PASSES", json.encode(passes))
  })

  line = List.filled_by(pupils, pupil => {
    `["pupil N",{"choices":["locker"],"absences":[]}]`.replace("N", "{pupil}")
  })

  `{"reply_seconds":604800,"places":[` + places.join(",") + `],"line":[` + line.join(",") + "]}"
}

fn pattern_of(list: WaitingList) -> Pattern {
  list.line().map(name => list.place_names().map(place => list.skip_reason(name, place, day(0))))
}

test "any declines and missed deadlines are kept, in about two bits each" (
  lockers: Lockers,
  seed: u32,
) {
  var rng = random.new(seed)
  pattern = draw_pattern(lockers, edit rng)
  list = load(saved_by_name(lockers, pattern))
  saved = json.encode(list)
  expect pattern_of(list) == pattern and pattern_of(load(saved)) == pattern

  // At this rate, 10,000 pupils' declines and misses of 2,000 lockers can't reach 9 MB.
  expect saved.size <= saved_by_name(lockers, []).size + pupils * (lockers / 3 + 200)
}

test "a few of them take no more room than they did, however many places there are" {
  pattern: Pattern = List.filled_by(pupils, _ => List.filled(2_999, none) + [:declined])
  saved = saved_by_name(3_000, pattern)
  expect json.encode(load(saved)) == saved
}

test "misses that are saved as bits stay with their places, as others are added and reopened" {
  var list = list_of([])
  for number in 1..=12 { list.add_place("L{number}", "locker") }
  _ = list.join("Ann", ["locker"], [], day(0))
  lockers = list.place_names()
  _ = list.open(lockers.map(name => name[..]), day(0))
  _ = list.advance(day(7))
  list = load(json.encode(list))

  list.add_place("L13", "locker")
  expect offers_in(list.open(["L13"], day(8))) == [offer("Ann", "L13", 15)]
  _ = list.close("L9", day(9))
  _ = list.open(["L9"], day(9))
  list = load(json.encode(list))
  expect list.skip_reason("Ann", "L9", day(9)) == :has_open_offer
  expect list.skip_reason("Ann", each("L8", "L10"), day(9)) == :missed_deadline

  expect list.decline("Ann", "L13", day(10)) == [
    :declined(offer("Ann", "L13", 15)),
    :offered(offer("Ann", "L9", 17), []),
    :unfilled("L13", [skip("Ann", :declined)]),
  ]
}
