// What loading refuses. Each of these is a saved list that someone has edited.

import json
import waitlist { DeclineLimit }
import ./garden { garden, join_and_accept }
import ./saved_lists { saved_garden, saved_with_bits }
import ./shorthand { away, day, load, offer, suspension }

// Ann is suspended from day 1 until day 20.
fn saved_suspension() -> Text {
  var list = garden()
  _ = list.set_miss_limit(1, day(0))
  _ = list.join("Ann", ["sunny"], [], day(0))
  _ = list.suspend("Ann", day(20), day(1))
  json.encode(list)
}

// Returns what the refusal says, or none if the list loads.
fn refusal_of(saved: Str) -> Text? {
  _ = load(saved) catch error { return error.public_message() }
  none
}

test "a misspelled field is refused by its name" {
  expect load(saved_suspension()).suspensions() == [suspension("Ann", :organiser, 1, until: 20)]
  (right, wrong) =
    each(("until", "untill"), ("suspension", "suspention"), ("miss_limit", "missLimit"))
  expect refusal_of(saved_suspension().replace(right, wrong)) is some(message)
    and message.contains(wrong)
}

test "an unknown field is refused by its name, in every kind of record" {
  var list = garden()
  _ = list.set_decline_limit(DeclineLimit { declines: 1, length: 24h }, day(0))
  join_and_accept(edit list, "Ann", ["sunny", "shady"], "H1")
  _ = list.join("Bo", ["sunny"], [away(3, 5)], day(0))
  _ = list.suspend("Bo", day(20), day(0))
  _ = list.open(["S1"], day(0))
  saved = json.encode(list)

  first = each("reply_seconds", "declines", "kind", "choices", "from", "deadline", "cause")
  expect refusal_of(saved.replace("\"{first}\":", "\"zebra\":1,\"{first}\":")) is some(message)
    and message.contains("zebra")
}

fn ending_on(end: Int) -> Text { saved_suspension().replace("{day(20)}", "{day(end)}") }

test "a suspension has to end after it starts" {
  expect load(ending_on(each(0, 1))) fails json.Error { .. }
  expect load(ending_on(2)).suspensions() == [suspension("Ann", :organiser, 1, until: 2)]
}

test "a saved list that breaks a rule is refused" {
  (right, wrong) = each(
    (`604800`, `0`),
    (`604800`, `604800,"decline_limit":{"declines":0,"length":60}`),
    (`604800`, `604800,"decline_limit":{"declines":1,"length":0}`),
    (`604800`, `604800,"miss_limit":0`),
    (`["S2",`, `["corner",`),
    (`"line":[`, `"line":[["Zoe",{"choices":[],"absences":[]}],`),
    (`"use":"empty"`, `"use":{"held":"Zoe"}`),
    (`"use":"empty"`, `"use":{"offered":"Ann"}`),
    (`"absences":[],"held":"H1"`, `"absences":[]`),
    (`"choices":["sunny"],`, `"choices":["sunny"],"held":"H1",`),
    (`"place":"S1"`, `"place":"S9"`),
    (`1970-01-06`, `1970-01-02`),
  )

  expect load(saved_garden.replace(right, wrong)) fails json.Error { .. }
}

test "a saved offer has to be of an open place that's a gain for its candidate" {
  (right, wrong) = each(
    (`"is_open":true,"use":{"offered"`, `"is_open":false,"use":{"offered"`),
    (`"choices":["sunny"]`, `"choices":["shady"]`),
    (`"choices":["sunny"]`, `"choices":[]`),
  )

  expect load(saved_garden.replace(right, wrong)) fails json.Error { .. }
}

test "a saved offer to a holder has to be an upgrade" {
  var list = garden()
  join_and_accept(edit list, "Zoe", ["sunny", "shady"], "H1")
  _ = list.open(["S1"], day(0))
  upgrade = json.encode(list)
  expect load(upgrade).offer_to("Zoe") == offer("Zoe", "S1", 7)

  worse = upgrade.replace(`["sunny","shady"]`, `["shady","sunny"]`)
  expect load(worse) fails json.Error { .. }
  same_kind = upgrade.replace(`"kind":"shady"`, `"kind":"sunny"`).replace(`,"shady"]`, `]`)
  expect load(same_kind) fails json.Error { .. }

  // A held place that isn't among the choices ranks last.
  unranked = upgrade.replace(`["sunny","shady"]`, `["sunny"]`)
  expect load(unranked).offer_to("Zoe") == offer("Zoe", "S1", 7)
}

test "a saved choice has to be the kind of some place, even a closed one" {
  choosing = saved_garden.replace(`"choices":["sunny"]`, `"choices":["sunny","corner"]`)
  expect load(choosing).choices_of("Ann") == ["sunny", "corner"]

  // S2 is a place's name, and not its kind.
  wrong = each(`"choices":["sunny","suny"]`, `"choices":["sunny","S2"]`)
  misspelled = saved_garden.replace(`"choices":["sunny"]`, wrong)
  expect load(misspelled) fails json.Error { .. }
}

test "a decline or a missed deadline that couldn't have happened is refused" {
  pass = each(`"declined"`, `"missed_deadline"`)
  (right, wrong) = each(
    // Bo isn't in the line, so this would count against whoever joined under that name.
    (`"passes":{"Zoe":"declined"}`, `"passes":{"Bo":PASS}`),
    // Ann's offer of the place is still open.
    (`"passes":{"Zoe":"declined"}`, `"passes":{"Ann":PASS}`),
    // These are forgotten when a place is closed, and when someone moves in.
    (`"use":"empty","passes":{}`, `"use":"empty","passes":{"Ann":PASS}`),
    (`{"held":"Zoe"},"passes":{}`, `{"held":"Zoe"},"passes":{"Ann":PASS}`),
  )

  damaged = saved_garden.replace(right, wrong.replace("PASS", pass))
  expect load(damaged) fails json.Error { .. }
}

test "bits that couldn't have been set are refused" {
  (right, wrong) = each(
    // There's no thirteenth place.
    (`"/w0="`, `"/x0="`),
    (`"AQ=="`, `"ARA="`),
    (`"L0",{"kind":"locker","is_open":true`, `"L0",{"kind":"locker","is_open":false`),
    (`"L11",{"kind":"locker","is_open":true`, `"L11",{"kind":"locker","is_open":false`),
    (
      `"misses":1`,
      `"suspension":{"candidate":"Ann","cause":"misses","from":"1970-01-03T00:00:00Z"}`,
    ),
  )

  expect load(saved_with_bits().replace(right, wrong)) fails json.Error { .. }
}

test "a saved suspension has to be its candidate's, who can have no offer or missed deadline" {
  held = `"held":"H1"`
  suspension = `"suspension":{"candidate":"Zoe","cause":"organiser","from":"1970-01-03T00:00:00Z"}`
  suspended = saved_garden.replace(held, "{held},{suspension}")
  expect load(suspended).skip_reason("Zoe", "S1", day(2)) == :suspended

  (right, wrong) = each(
    (`"offer":{`, suspension.replace("Zoe", "Ann") + `,"offer":{`),
    (`"candidate":"Zoe"`, `"candidate":"Ann"`),
    (`"Zoe":"declined"`, `"Zoe":"missed_deadline"`),
  )

  expect load(suspended.replace(right, wrong)) fails json.Error { .. }
}

test "a count can't be negative" {
  (right, wrong) = each((`"misses":1`, `"misses":-1`), (`"declines":1`, `"declines":-1`))
  expect load(saved_with_bits().replace(right, wrong)) fails json.Error { .. }
}
