// What a caller can ask of a list. None of these changes it.

part of waitlist

// Returns everyone on the list, in the order that they joined.
pub fn WaitingList.line(self) -> List<Text> { @candidates.keys() }

// Returns a candidate's position in `line`, counting from 1.
pub fn WaitingList.position(self, candidate: Str) -> Int? {
  (try @candidates.position(candidate)) + 1
}

pub fn WaitingList.place_names(self) -> List<Text> { @places.keys() }
pub fn WaitingList.kind_of(self, place: Str) -> Text? { @places.get(place)?.kind }
pub fn WaitingList.is_open(self, place: Str) -> Bool? { @places.get(place)?.is_open }

pub fn WaitingList.choices_of(self, candidate: Str) -> List<Text>? {
  @candidates.get(candidate)?.choices
}

pub fn WaitingList.absences_of(self, candidate: Str) -> List<Absence>? {
  @candidates.get(candidate)?.absences
}

// Returns how many offers a candidate has let expire since they last answered or were reinstated.
pub fn WaitingList.misses_of(self, candidate: Str) -> Size? { @candidates.get(candidate)?.misses }

// Returns how many offers a candidate has declined while holding no place, since they last accepted
// or were reinstated.
pub fn WaitingList.declines_of(self, candidate: Str) -> Size? {
  @candidates.get(candidate)?.declines
}

pub fn WaitingList.suspension_of(self, candidate: Str) -> Suspension? {
  (try @candidates.get(candidate)).suspension
}

// Returns the suspensions, in the line's order. One that's over is here until a call ends it.
pub fn WaitingList.suspensions(self) -> List<Suspension> {
  claim every suspension in result { @suspension_of(suspension.candidate) == suspension }
  claim every name: Text {
    if @suspension_of(name) is some(suspension) { result.has(suspension) }
  }

  @candidates.filter_map((_, candidate) => candidate.suspension)
}

// Returns the open offers, in the line's order. An overdue one is here until a call ends it.
pub fn WaitingList.open_offers(self) -> List<Offer> {
  claim every offer in result { @has_offer(offer) }
  claim every name: Text {
    if @offer_to(name) is some(offer) { result.has(offer) }
  }

  @candidates.filter_map((_, candidate) => candidate.offer)
}

// Returns a candidate's open offer.
pub fn WaitingList.offer_to(self, candidate: Str) -> Offer? {
  (try @candidates.get(candidate)).offer
}

// Returns the open offer of a place.
pub fn WaitingList.offer_of(self, place: Str) -> Offer? {
  if (try @places.get(place)).use is :offered(candidate) { @offer_to(candidate) } else { none }
}

pub fn WaitingList.held_by(self, candidate: Str) -> Text? { (try @candidates.get(candidate)).held }

pub fn WaitingList.holder_of(self, place: Str) -> Text? {
  if (try @places.get(place)).use is :held(candidate) { candidate } else { none }
}

// Returns those who'd gain by a place of this kind, in order, even if they're away or suspended.
pub fn WaitingList.waiting_for(self, kind: Str) -> List<Text> {
  @line().filter(name => @wanted_by(name).has(kind))
}

// Says why a candidate would be skipped if this place were vacant, or none if they're eligible.
pub fn WaitingList.skip_reason(self, candidate: Str, place: Str, now: Moment) -> SkipReason?
    fails Refusal {
  claim succeeds == (@has_joined(candidate) and @kind_of(place) is not none)
  claim if succeeds { (result is none) == @is_eligible(candidate, place, now) }
  claim if succeeds and result is some(reason) { @applies(reason, candidate, place, now) }

  @check_candidate(candidate)
  @check_place(place)
  @reason_to_skip(candidate, place, now)
}
