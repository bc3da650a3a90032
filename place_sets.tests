import json { Json }

type Position = Int where 0 <= it <= 40
type Edit = add(Position) | remove(Position)

fn edited(edits: [Edit]) -> (PlaceSet, Set<Int>) {
  var set = PlaceSet.new(), plain = Set<Int>()
  for change in edits {
    match change {
      :add(position) => {
        set.add(position)
        plain.add(position)
      }
      :remove(position) => {
        set.remove(position)
        plain.swap_remove(position)
      }
    }
  }

  (set, plain)
}

test "it agrees with a plain Set" (edits: List<Edit>, other_edits: List<Edit>) {
  (set, plain) = edited(edits)
  for position in -9..50 { expect set.has(position) == plain.has(position) }
  expect set.positions().map(position => Int(position)) == plain.keys().sorted()
    and set.count() == plain.size

  (other, other_plain) = edited(other_edits)
  expect set.has_all(other) == plain.has_all(other_plain)
}

data Holder is Json { set: PlaceSet }

// Saved lists depend on this.
expect json.encode(Holder { set: edited([:add(0), :add(9), :add(23)]).0 }) == `{"set":"AQKA"}`
