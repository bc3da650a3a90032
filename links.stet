// The links between places and candidates. Only these functions change one, and each changes both
// of its ends.

part of waitlist

fn place_is_linked(name: Str, place: Place, candidates: Map<Text, Candidate>) -> Bool {
  match place.use {
    :empty => true
    :offered(to) => candidates.has(to) and candidates[to].offer?.place == name
    :held(holder) => candidates.has(holder) and candidates[holder].held == name
  }
}

fn candidate_is_linked(name: Str, candidate: Candidate, places: Map<Text, Place>) -> Bool {
  if candidate.held is some(held) and places.get(held)?.use != :held(name) { return false }
  offer = candidate.offer else return true
  offer.candidate == name and places.get(offer.place)?.use == :offered(name)
}

fn WaitingList.begin_offer(edit self, offer: Offer) {
  require @candidates.has(offer.candidate) and @candidates[offer.candidate].offer is none
  require @places.has(offer.place) and @places[offer.place].is_vacant()
  proved require is_gain(
    @candidates[offer.candidate].choices,
    @held_by(offer.candidate),
    @places[offer.place].kind,
    @places,
  )
  proved require @pass(offer.candidate, offer.place) is none
  proved require @suspension_of(offer.candidate) is none

  @candidates[offer.candidate].offer = offer
  @places[offer.place].use = :offered(offer.candidate)
}

// Returns the offer that the candidate had, if any.
fn WaitingList.end_offer(edit self, candidate: Str) -> ignorable Offer? {
  require @candidates.has(candidate)
  claim result == (old self).offer_to(candidate)
  claim changes_only(old self, self, [:offers])
  claim every name: Text {
    @offer_to(name) == if name == candidate { none } else { (old self).offer_to(name) }
  }

  claim every place: Text {
    @stands_empty(place) == ((old self).stands_empty(place) or result?.place == place)
  }

  offer = try @candidates[candidate].offer.take()
  @places[offer.place].use = :empty
  offer
}

fn WaitingList.begin_holding(edit self, candidate: Str, place: Str) {
  require @candidates.has(candidate) and @candidates[candidate].held is none
  require @candidates[candidate].offer is none
  require @places.has(place) and @places[place].use is :empty
  claim changes_only(old self, self, [:holders, :passes])
  claim @held_by(candidate) == place and others_keep_their_places(old self, self, candidate)
  claim every other: Text {
    @holder_of(other) == (if other == place { candidate } else { (old self).holder_of(other) })
  }

  claim ends_vacancy(old self, self, place) and drops_passes_of(old self, self, place)

  @forget_passes_of(place)
  @candidates[candidate].held = place
  @places[place].use = :held(candidate)
}

// Returns the place that the candidate held, if any.
fn WaitingList.end_holding(edit self, candidate: Str) -> Text? {
  require @candidates.has(candidate)
  claim result == (old self).held_by(candidate) and @held_by(candidate) is none
  claim others_keep_their_places(old self, self, candidate)
  claim changes_only(old self, self, [:holders])
  claim every place: Text {
    @holder_of(place) == (if result == place { none } else { (old self).holder_of(place) })
      and @stands_empty(place)
        == if result == place { @is_open(place) == true } else { (old self).stands_empty(place) }
  }

  place = try @candidates[candidate].held.take()
  @places[place].use = :empty
  place
}

// Leaves no trace of the name, so whoever joins under it next starts afresh.
fn WaitingList.drop_from_line(edit self, candidate: Str) {
  require @candidates.has(candidate)
  require @candidates[candidate].held is none and @candidates[candidate].offer is none
  claim @line() == (old self).line().filter(name => name != candidate)
  claim changes_only(old self, self, [:line, :choices, :absences, :passes, :standings])
  claim others_keep_their_wishes(old self, self, candidate)
  claim every name: Text {
    name == candidate
      or (@standing(name) == (old self).standing(name)
        and every place: Text { @pass(name, place) == (old self).pass(name, place) })
  }

  // swap_remove would move the last candidate up the line.
  @candidates.retain((name, _) => name != candidate)
}
