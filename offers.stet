// Who is offered which place. Every change to the list ends by calling `settle`.

part of waitlist

fn Place.is_vacant(self) -> Bool { @is_open and @use is :empty }

// Returns the choices that would be a gain: all of them, or those ranked above the place that's
// held. A held place whose kind isn't among the choices ranks last.
fn WaitingList.wanted_by(self, candidate: Candidate) -> [Text] {
  held = candidate.held else return candidate.choices
  rank = candidate.choices.find(@places[held].kind) else return candidate.choices
  candidate.choices[..rank]
}

// Returns none if the candidate is eligible for the place.
fn WaitingList.reason_to_skip(self, name: Str, place: Str, now: Moment) -> SkipReason? {
  require @candidates.has(name) and @places.has(place)

  candidate = @candidates[name]
  kind = @places[place].kind
  if not candidate.choices.has(kind) { return :not_chosen }
  if not @wanted_by(candidate).has(kind) { return :holds_as_good }
  match @places[place].passes.get(name) {
    some(:declined) => return :declined
    some(:missed_deadline) => return :missed_deadline
    none => {}
  }

  if is_away(candidate.absences, now) { return :unreachable }
  if candidate.offer is not none { return :has_open_offer }
  none
}

spec fn only_offers_changed(before: WaitingList, after: WaitingList) -> Bool {
  after.line() == before.line() and every name: Text { after.held_by(name) == before.held_by(name) }
}

// Ends the overdue offers and makes the new ones. Their events follow those of the change itself.
fn WaitingList.settle(edit self, take events: List<Event>, now: Moment) -> List<Event> {
  claim only_offers_changed(old self, self)

  events.append(@expire_offers(now))
  freed = events.filter_map(event => event.freed_place().map(place => copy place))
  events.append(@offer_vacant_places(now))

  // Nobody is eligible for what's still vacant, so this only gathers the reasons.
  for place in freed {
    if @places[place].is_vacant() { events.push(@offer_to_first_eligible(place, now)) }
  }

  events
}

fn WaitingList.expire_offers(edit self, now: Moment) -> List<Event> {
  claim only_offers_changed(old self, self)

  var events = List<Event>()
  for offer in @open_offers() {
    if not offer.is_overdue(now) { continue }
    @end_offer(offer.candidate)
    @places[offer.place].passes[offer.candidate] = :missed_deadline
    events.push(:expired(offer))
  }

  events
}

// Goes by candidate and not by place, so that when several places are vacant, the longest wait gets
// the best choice.
fn WaitingList.offer_vacant_places(edit self, now: Moment) -> List<Event> {
  claim only_offers_changed(old self, self)

  var events = List<Event>()
  vacant = @vacant_by_kind()
  if vacant.is_empty() { return events }
  for name in @line() {
    if @best_place_for(name, vacant, now) is some(place) {
      events.push(@offer_to_first_eligible(place, now))
    }
  }

  events
}

fn WaitingList.vacant_by_kind(self) -> Map<Text, List<Text>> {
  var vacant = Map<Text, List<Text>>()
  for name, place in @places {
    if place.is_vacant() { vacant.get_or_insert(place.kind, []).push(name) }
  }

  vacant
}

// Some of the places in `vacant` may have been offered since it was made.
fn WaitingList.best_place_for(
  self,
  name: Str,
  vacant: Map<Text, List<Text>>,
  now: Moment,
) -> Text? {
  claim if result is some(place) { @places.has(place) and @places[place].is_vacant() }

  for kind in @wanted_by(@candidates[name]) {
    places = vacant.get(kind) else continue
    for place in places {
      if @places[place].is_vacant() and @reason_to_skip(name, place, now) is none { return place }
    }
  }

  none
}

// This is the only function that makes an offer.
fn WaitingList.offer_to_first_eligible(edit self, place: Str, now: Moment) -> Event {
  require @places.has(place) and @places[place].is_vacant()
  claim only_offers_changed(old self, self)

  skipped = @skip_to_first_eligible(place, now)
  if skipped.size == @candidates.size { return :unfilled(place, skipped) }
  name = copy @candidates.key_at(skipped.size)
  offer = Offer { candidate: name, place, deadline: now + @reply_time }
  @begin_offer(offer)
  :offered(offer, skipped)
}

// Returns a reason for each candidate ahead of the first who's eligible.
fn WaitingList.skip_to_first_eligible(self, place: Str, now: Moment) -> List<Skip> {
  require @places.has(place)

  var skipped = List<Skip>()
  for name, _ in @candidates {
    reason = @reason_to_skip(name, place, now) else break
    skipped.push(Skip { candidate: name, reason })
  }

  skipped
}
