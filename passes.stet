// A pass is a decline or a missed deadline that still counts against someone for a place. A
// candidate's `declined` and `missed` are those places. Their `declines` and `misses` are counts of
// offers, which suspensions.stet keeps.
//
// One miss can count for every place, so passes are kept as bits, by each place's index. That's its
// order among the places, from 0, and never changes, since a place is never removed.

part of waitlist

type Pass = declined | missed_deadline

// A place that was declined stays declined, even if a deadline is then missed.
fn Candidate.pass(self, index: Int) -> Pass? {
  if @declined.has(index) { return :declined }
  if @missed.has(index) { :missed_deadline } else { none }
}

fn Candidate.add_pass(edit self, index: Size, pass: Pass) {
  claim differ_only_in_passes(old self, self)
  claim every other: Int {
    @pass(other)
      == if other == index {
        stronger((old self).pass(other), pass)
      } else {
        (old self).pass(other)
      }
  }

  match pass {
    :declined => @declined.add(index)
    :missed_deadline => @missed.add(index)
  }
}

fn Candidate.remove_pass(edit self, index: Size) {
  claim differ_only_in_passes(old self, self)
  claim every other: Int {
    @pass(other) == if other == index { none } else { (old self).pass(other) }
  }

  @declined.remove(index)
  @missed.remove(index)
}

fn WaitingList.place_index(self, place: Str) -> Size {
  require @places.has(place)

  @places.position(place) else panic("the place was just looked up")
}

// A pass only counts for such a place, which may be on offer to someone else.
fn Place.is_open_and_unheld(self) -> Bool { @is_open and @use is not :held(_) }

fn WaitingList.mark_place_declined(edit self, name: Str, place: Str) {
  require @candidates.has(name) and @places.has(place)
  proved require @keeps_passes(name, place) and @offer_to(name) is none

  @candidates[name].add_pass(@place_index(place), :declined)
}

// A miss counts for every place that the candidate could be offered next. If it counted for just
// one, people who never answer would swap their offers at each deadline, and hold up the line.
fn WaitingList.mark_places_missed(edit self, name: Str) {
  require @candidates.has(name) and @candidates[name].offer is none
  proved require @suspension_of(name) is none
  claim changes_only(old self, self, [:passes])
  claim every other: Text {
    every place: Text {
      @pass(other, place)
        == if other == name and (old self).is_at_stake(name, place) {
          (old self).pass(name, place) else :missed_deadline
        } else {
          (old self).pass(other, place)
        }
    }
  }

  wanted = Set.of(copy @wanted_by(name))
  prove every kind: Text {
    wanted.has(kind) == is_gain(@candidates[name].choices, @held_by(name), kind, @places)
  }

  prove every key, place in @places {
    @is_at_stake(name, key) == (place.is_open_and_unheld() and wanted.has(place.kind))
  }

  var missed = @candidates[name].missed
  for index in 0..@places.size {
    invariant every other: Int {
      missed.has(other)
        == (@candidates[name].missed.has(other)
          or (0 <= other < index and @is_at_stake(name, @places.key_at(other))))
    }

    place = @places.value_at(index)
    if place.is_open_and_unheld() and wanted.has(place.kind) { missed.add(index) }
  }

  @candidates[name].missed = missed
}

fn WaitingList.forget_pass(edit self, name: Str, place: Str) {
  require @candidates.has(name) and @places.has(place)

  @candidates[name].remove_pass(@place_index(place))
}

// Forgets everyone's passes of this place.
fn WaitingList.forget_passes_of(edit self, place: Str) {
  require @places.has(place)
  claim changes_only(old self, self, [:passes])
  claim identical(@places, old @places)
  claim drops_passes_of(old self, self, place)

  index = @place_index(place)
  for _, edit candidate in @candidates { candidate.remove_pass(index) }
}

// Forgets which places this candidate has missed. It leaves their count of misses alone.
fn WaitingList.forget_missed_places(edit self, name: Str) {
  require @candidates.has(name)
  claim changes_only(old self, self, [:passes])
  claim drops_missed_places(old self, self, name)

  @candidates[name].missed = PlaceSet.new()
}

spec fn differ_only_in_passes(one: Candidate, other: Candidate) -> Bool {
  identical(one, Candidate { ..other, declined: one.declined, missed: one.missed })
}

// Returns the pass that counts when a candidate has both.
spec fn stronger(one: Pass?, other: Pass?) -> Pass? {
  if one is none or other == :declined { other } else { one }
}
