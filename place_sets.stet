// A set of places, which takes one bit for each. A place is known by its index in its list, from 0.

// Index i is bit i % 8 of byte i / 8. Unlike lib's BitSet, it's saved as just these bytes.
pub type PlaceSet = distinct List<u8>

pub fn PlaceSet.new() -> PlaceSet {
  claim every index: Int { not result.has(index) }

  PlaceSet([])
}

pub fn PlaceSet.has(self, index: Int) -> Bool {
  index >= 0 and @value.get(index / 8) is some(byte) and (byte & bit_for(index)) != 0
}

fn bit_for(index: Int) -> u8 {
  require index >= 0

  u8(1) << (index % 8)
}

pub fn PlaceSet.add(edit self, index: Size) {
  claim every other: Int { @has(other) == (other == index or (old self).has(other)) }

  if @value.size <= index / 8 { @value.grow_to(index / 8 + 1, 0) }
  @value[index / 8] |= bit_for(index)
}

pub fn PlaceSet.remove(edit self, index: Size) {
  claim every other: Int { @has(other) == (other != index and (old self).has(other)) }

  if index / 8 < @value.size { @value[index / 8] &= ~bit_for(index) }
}

pub fn PlaceSet.has_all(self, other: PlaceSet) -> Bool {
  claim result == every index: Int {
    if other.has(index) { @has(index) }
  }

  for at, byte in other.value {
    if (byte & ~(@value.get(at) else 0)) != 0 { return false }
  }

  true
}

pub fn PlaceSet.count(self) -> Int { @value.sum(byte => byte.count_ones()) }

pub fn PlaceSet.indexes(self) -> List<Size> {
  claim every index in result { @has(index) }
  claim every index: Size {
    if @has(index) { result.has(index) }
  }

  var indexes = List<Size>()
  for at, byte in @value {
    if byte == 0 { continue }
    for index in at * 8..at * 8 + 8 {
      if @has(index) { indexes.push(index) }
    }
  }

  indexes
}
