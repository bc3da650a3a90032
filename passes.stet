// A pass is a decline or a missed deadline that still counts against someone for a place. One miss
// can count for every place, so each candidate keeps theirs as bits, by the places' positions.
// A place is never removed, so its position never changes.

part of waitlist

type Pass = declined | missed_deadline

// A place that was declined stays declined, even if a deadline is then missed.
fn Candidate.pass(self, position: Int) -> Pass? {
  if @declined.has(position) { return :declined }
  if @missed.has(position) { :missed_deadline } else { none }
}

fn Candidate.add_pass(edit self, position: Size, pass: Pass) {
  claim differ_only_in_passes(old self, self)
  claim every other: Int {
    @pass(other)
      == if other == position {
        stronger((old self).pass(other), pass)
      } else {
        (old self).pass(other)
      }
  }

  match pass {
    :declined => @declined.add(position)
    :missed_deadline => @missed.add(position)
  }
}

fn Candidate.remove_pass(edit self, position: Size) {
  claim differ_only_in_passes(old self, self)
  claim every other: Int {
    @pass(other) == if other == position { none } else { (old self).pass(other) }
  }

  @declined.remove(position)
  @missed.remove(position)
}

fn WaitingList.place_position(self, place: Str) -> Size {
  require @places.has(place)

  @places.position(place) else panic("the place was just looked up")
}

// Forgets everyone's passes of this place.
fn WaitingList.forget_passes(edit self, place: Str) {
  require @places.has(place)
  claim changes_only(old self, self, [:passes])
  claim identical(@places, old @places)
  claim drops_passes_of(old self, self, place)

  position = @place_position(place)
  for _, edit candidate in @candidates { candidate.remove_pass(position) }
}

fn WaitingList.forget_misses(edit self, name: Str) {
  require @candidates.has(name)
  claim changes_only(old self, self, [:passes])
  claim drops_misses(old self, self, name)

  @candidates[name].missed = PlaceSet.new()
}

spec fn differ_only_in_passes(one: Candidate, other: Candidate) -> Bool {
  identical(one, Candidate { ..other, declined: one.declined, missed: one.missed })
}

// Returns the pass that counts when a candidate has both.
spec fn stronger(one: Pass?, other: Pass?) -> Pass? {
  if one is none or other == :declined { other } else { one }
}
