// A set of places, which takes one bit for each. A place is known by its position in its list.

// Position p is bit p % 8 of byte p / 8. Unlike lib's BitSet, it's saved as just these bytes.
pub type PlaceSet = distinct List<u8>

pub fn PlaceSet.new() -> PlaceSet {
  claim every position: Int { not result.has(position) }

  PlaceSet([])
}

pub fn PlaceSet.has(self, position: Int) -> Bool {
  position >= 0 and @value.get(position / 8) is some(byte) and (byte & bit_for(position)) != 0
}

fn bit_for(position: Int) -> u8 {
  require position >= 0

  u8(1) << (position % 8)
}

pub fn PlaceSet.add(edit self, position: Size) {
  claim every other: Int { @has(other) == (other == position or (old self).has(other)) }

  if @value.size <= position / 8 { @value.grow_to(position / 8 + 1, 0) }
  @value[position / 8] |= bit_for(position)
}

pub fn PlaceSet.remove(edit self, position: Size) {
  claim every other: Int { @has(other) == (other != position and (old self).has(other)) }

  if position / 8 < @value.size { @value[position / 8] &= ~bit_for(position) }
}

pub fn PlaceSet.has_all(self, other: PlaceSet) -> Bool {
  claim result == every position: Int {
    if other.has(position) { @has(position) }
  }

  for at, byte in other.value {
    if (byte & ~(@value.get(at) else 0)) != 0 { return false }
  }

  true
}

pub fn PlaceSet.count(self) -> Int { @value.sum(byte => byte.count_ones()) }

pub fn PlaceSet.positions(self) -> List<Size> {
  claim every position in result { @has(position) }
  claim every position: Size {
    if @has(position) { result.has(position) }
  }

  var positions = List<Size>()
  for at, byte in @value {
    if byte == 0 { continue }
    for position in at * 8..at * 8 + 8 {
      if @has(position) { positions.push(position) }
    }
  }

  positions
}
