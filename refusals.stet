// Why a call can be refused, and the checks that a change makes before it edits anything.

part of waitlist

// Why a call was refused. A call that's refused changes nothing.
pub type Refusal =
  | place_exists(Text)
  | already_joined(Text)
  | unknown_kind(Text)
  | unknown_place(Text)
  | unknown_candidate(Text)
  | no_such_offer(candidate: Text, place: Text)
  | too_late(Offer)
  | does_not_hold(candidate: Text, place: Text)
  | place_in_use(Text)
  | has_place_or_offer(candidate: Text)
  | ends_too_soon(until: Moment)
  | last_of_kind(place: Text, kind: Text)

Refusal is Shown {
  fn text(self) -> Text {
    match self {
      :place_exists(place) => "there's already a place called {place}"
      :already_joined(candidate) => "{candidate} is already on the list"
      :unknown_kind(kind) => "no place is of the kind {kind}"
      :unknown_place(place) => "there's no place called {place}"
      :unknown_candidate(candidate) => "{candidate} isn't on the list"
      :no_such_offer(candidate, place) => "{candidate} has no open offer of {place}"
      :too_late(offer) =>
        "the offer of {offer.place} to {offer.candidate} ended at {offer.deadline}"
      :does_not_hold(candidate, place) => "{candidate} doesn't hold {place}"
      :place_in_use(place) => "{place} has a holder or an open offer"
      :has_place_or_offer(candidate) => "{candidate} already has a place or an open offer"
      :ends_too_soon(until) => "a suspension until {until} would already be over"
      :last_of_kind(place, kind) =>
        "{place} is the only place of the kind {kind}, which someone has chosen"
    }
  }
}

fn WaitingList.check_place(self, place: Str) fails Refusal {
  if not @places.has(place) { fail :unknown_place(place) }
}

fn WaitingList.check_candidate(self, candidate: Str) fails Refusal {
  if not @candidates.has(candidate) { fail :unknown_candidate(candidate) }
}

// A misspelled kind would otherwise leave a candidate waiting forever, with no sign of it.
fn WaitingList.check_choices(self, choices: [Text]) fails Refusal {
  claim succeeds == @has_kinds(choices)

  for kind in choices {
    if not @places.any((_, place) => place.kind == kind) { fail :unknown_kind(kind) }
  }
}

// The last place of a kind can't change while someone has chosen that kind, or they'd wait forever.
fn WaitingList.check_new_kind(self, place: Str, kind: Str) fails Refusal {
  require @places.has(place)
  claim succeeds == @can_reclassify(place, kind)

  prove every name: Text {
    if @choices_of(name) is some(choices) {
      every choice in choices {
        any other: Text { @kind_of(other) == choice }
      }
    }
  }

  old_kind = @places[place].kind
  if kind == old_kind { return }
  if @places.any((name, other) => name != place and other.kind == old_kind) { return }
  if @candidates.any((_, candidate) => candidate.choices.has(old_kind)) {
    fail :last_of_kind(place, old_kind)
  }
}

// A reply names its place, so that a late or repeated one isn't taken to answer a different offer.
fn WaitingList.answerable_offer(self, candidate: Str, place: Str, now: Moment) -> Offer
    fails Refusal {
  offer = @offer_to(candidate) else fail :no_such_offer(candidate, place)
  if offer.place != place { fail :no_such_offer(candidate, place) }
  if offer.is_overdue(now) { fail :too_late(offer) }
  offer
}

fn is_answerable(offer: Offer?, now: Moment) -> Bool {
  offer is some(open) and not open.is_overdue(now)
}
