import json { Json }

type Index = Int where 0 <= it <= 40
type Edit = add(Index) | remove(Index)

fn edited(edits: [Edit]) -> (PlaceSet, Set<Int>) {
  var set = PlaceSet.new(), plain = Set<Int>()
  for change in edits {
    match change {
      :add(index) => {
        set.add(index)
        plain.add(index)
      }
      :remove(index) => {
        set.remove(index)
        plain.swap_remove(index)
      }
    }
  }

  (set, plain)
}

test "it agrees with a plain Set" (edits: List<Edit>, other_edits: List<Edit>) {
  (set, plain) = edited(edits)
  for index in -9..50 { expect set.has(index) == plain.has(index) }
  expect set.indexes().map(index => Int(index)) == plain.keys().sorted()
    and set.count() == plain.size

  (other, other_plain) = edited(other_edits)
  expect set.has_all(other) == plain.has_all(other_plain)
}

data Holder is Json { set: PlaceSet }

// Saved lists depend on this.
expect json.encode(Holder { set: edited([:add(0), :add(9), :add(23)]).0 }) == `{"set":"AQKA"}`
