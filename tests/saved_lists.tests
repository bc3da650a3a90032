// Saved lists that saving.tests loads, and that refused_saves.tests damages.

// Zoe holds H1 and has declined S1, which is on offer to Ann. Callers keep lists for years, so
// later versions have to go on reading this.
pub const saved_garden = [
  `{"reply_seconds":604800,"places":[`,
  `["S1",{"kind":"sunny","is_open":true,"use":{"offered":"Ann"},"passes":{"Zoe":"declined"}}],`,
  `["S2",{"kind":"sunny","is_open":false,"use":"empty","passes":{}}],`,
  `["H1",{"kind":"shady","is_open":true,"use":{"held":"Zoe"},"passes":{}}],`,
  `["corner",{"kind":"corner","is_open":false,"use":"empty","passes":{}}]],"line":[`,
  `["Zoe",{"choices":["sunny","shady"],"absences":[],"held":"H1"}],`,
  `["Ann",{"choices":["sunny"],`,
  `"absences":[{"from":"1970-01-04T00:00:00.000Z","until":"1970-01-06T00:00:00.000Z"}],`,
  `"offer":{"candidate":"Ann","place":"S1","deadline":"1970-01-09T00:00:00.000Z"}}]]}`,
].join("")

// Ann has declined L0 and missed every other locker but L9. Later versions have to go on reading
// this too.
const ann_in_bits = `["Ann",{"choices":["locker"],"absences":[],"misses":1,"declines":1,"declined":"AQ==","missed":"/w0="}]`

pub fn saved_with_bits() -> Text {
  places = List.filled_by(
    12,
    number => `["LN",{"kind":"locker","is_open":true,"use":"empty","passes":{}}]`.replace(
      "N",
      "{number}",
    ),
  )
  `{"reply_seconds":604800,"places":[` + places.join(",") + `],"line":[` + ann_in_bits + "]}"
}
