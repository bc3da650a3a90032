// Getting a place with no offer, and giving one up.

part of waitlist

// Makes a candidate a place's holder with no offer, ahead of the line. It's for recording who held
// what before this list was kept. The place is opened too, so that it's offered when they move on.
pub fn WaitingList.assign(edit self, candidate: Str, place: Str, now: Moment) -> List<Event>
    fails Refusal {
  claim succeeds == (old self).can_assign(candidate, place, now)
  claim if succeeds { @is_open(place) == true }
  claim other_places_stay(old self, self, place)
  claim if succeeds {
    (old self).held_by(candidate) is none and @held_by(candidate) == place
  }

  claim others_keep_their_places(old self, self, candidate)
  claim if succeeds {
    keeps_the_rules(old self, self, result, now, ending: none, ruling: none)
  }

  @check_candidate(candidate)
  @check_place(place)
  if @holder_of(place) is not none or is_answerable(@offer_of(place), now) {
    fail :place_in_use(place)
  }

  if @held_by(candidate) is not none or is_answerable(@offer_to(candidate), now) {
    fail :has_place_or_offer(candidate)
  }

  var change = @catch_up(now)
  prove @held_by(candidate) is none and @offer_to(candidate) is none
  prove @holder_of(place) is none and @offer_of(place) is none
  @begin_holding(candidate, place)
  @places[place].is_open = true
  change.events.push(:assigned(candidate, place))

  // This makes the call of `settle` much quicker to prove.
  prove every name: Text {
    @offer_to(name) == change.caught_up.offer_to(name)
      and @suspension_of(name) == change.caught_up.suspension_of(name)
  }

  @settle(change, now)
}

// Frees a candidate's place. They keep their position, and wait only for the choices that they
// ranked above it, since they'd otherwise be offered the same place straight back. The call names
// the place, so that a late or repeated one can't cost them a place that they've moved to since.
pub fn WaitingList.give_up_place(edit self, candidate: Str, place: Str, now: Moment) -> List<Event>
    fails Refusal {
  claim succeeds == ((old self).held_by(candidate) == place)
  claim if succeeds {
    @choices_of(candidate) == (old self).choices_above_own(candidate)
  }

  claim others_keep_their_wishes(old self, self, candidate)
  claim if succeeds { @held_by(candidate) is none }
  claim every other: Text {
    other == place or @holder_of(other) == (old self).holder_of(other)
  } by {
    only_their_place_changes_hands(old self, self, candidate)
  }

  claim others_keep_their_places(old self, self, candidate)
  claim if succeeds {
    keeps_the_rules(old self, self, result, now, ending: none, ruling: none)
  }

  @check_candidate(candidate)
  @check_place(place)
  if @held_by(candidate) != place { fail :does_not_hold(candidate, place) }
  var change = @catch_up(now)
  @replace_choices(candidate, copy @wanted_by(candidate))
  _ = @end_holding(candidate)
  change.events.push(:vacated(candidate, place))
  @settle(change, now)
}
