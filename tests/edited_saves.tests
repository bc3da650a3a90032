// Saved lists that someone has edited by hand.

import json
import waitlist { DeclineLimit }
import ./garden { away, day, garden, load, move_in, suspension }

// Ann is suspended from day 1 until day 20.
fn saved_suspension() -> Text {
  var list = garden()
  _ = list.set_miss_limit(1, day(0))
  _ = list.join("Ann", ["sunny"], [], day(0))
  _ = list.suspend("Ann", day(20), day(1))
  json.encode(list)
}

// Returns what the refusal says, or none if the list loads.
fn refusal_of(saved: Str) -> Text? {
  _ = load(saved) catch error { return error.public_message() }
  none
}

test "a misspelled field is refused by its name" {
  expect load(saved_suspension()).suspensions() == [suspension("Ann", :organiser, 1, until: 20)]
  (right, wrong) =
    each(("until", "untill"), ("suspension", "suspention"), ("miss_limit", "missLimit"))
  expect refusal_of(saved_suspension().replace(right, wrong)) is some(message)
    and message.contains(wrong)
}

test "an unknown field is refused by its name, in every kind of record" {
  var list = garden()
  _ = list.set_decline_limit(DeclineLimit { declines: 1, length: 24h }, day(0))
  move_in(edit list, "Ann", ["sunny", "shady"], "H1")
  _ = list.join("Bo", ["sunny"], [away(3, 5)], day(0))
  _ = list.suspend("Bo", day(20), day(0))
  _ = list.open(["S1"], day(0))
  saved = json.encode(list)

  first = each("reply_seconds", "declines", "kind", "choices", "from", "deadline", "cause")
  expect refusal_of(saved.replace("\"{first}\":", "\"zebra\":1,\"{first}\":")) is some(message)
    and message.contains("zebra")
}

fn ending_on(end: Int) -> Text { saved_suspension().replace("{day(20)}", "{day(end)}") }

test "a suspension has to end after it starts" {
  expect load(ending_on(each(0, 1))) fails json.Error { .. }
  expect load(ending_on(2)).suspensions() == [suspension("Ann", :organiser, 1, until: 2)]
}
