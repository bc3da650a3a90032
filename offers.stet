// Who is offered which place, and what happens to an offer at its deadline.

part of waitlist

fn Place.is_vacant(self) -> Bool { @is_open and @use is :empty }

// Looks up a name that this list gave out earlier, in an event.
fn WaitingList.known_place(self, name: Str) -> read Place {
  @places.get(name) else panic("a place is never removed")
}

// Returns the choices that would be a gain: all of them, or those ranked above the place that's
// held. A held place whose kind isn't among the choices ranks last.
fn gains(choices: [Text], held: Text?, places: Map<Text, Place>) -> [Text] {
  require if held is some(name) { places.has(name) } else { true }

  own = held else return choices
  ranked_above(choices, places[own].kind)
}

fn ranked_above(choices: [Text], kind: Str) -> [Text] {
  rank = choices.find(kind) else return choices
  choices[..rank]
}

fn WaitingList.wanted_by(self, name: Str) -> [Text] {
  require @candidates.has(name)

  candidate = @candidates[name]
  gains(candidate.choices, candidate.held, @places)
}

// Returns none if the candidate is eligible for the place.
fn WaitingList.reason_to_skip(self, name: Str, place: Str, now: Moment) -> SkipReason? {
  require @candidates.has(name) and @places.has(place)
  claim (result is none) == @is_eligible(name, place, now)
  claim if result is some(reason) { @applies(reason, name, place, now) }

  candidate = @candidates[name]
  index = @place_index(place)
  kind = @places.value_at(index).kind
  if not candidate.choices.has(kind) { return :not_chosen }
  if not @wanted_by(name).has(kind) { return :holds_as_good }
  if candidate.suspension is not none { return :suspended }
  match candidate.pass(index) {
    some(:declined) => return :declined
    some(:missed_deadline) => return :missed_deadline
    none => {}
  }

  if is_away(candidate.absences, now) { return :unreachable }
  if candidate.offer is not none { return :has_open_offer }
  none
}

// Makes the new offers, and then reports each place that the change freed and nobody can take.
// Those events follow the change's so far.
fn WaitingList.make_offers(edit self, take events: List<Event>, now: Moment) -> List<Event> {
  proved require every name: Text {
    if @offer_to(name) is some(offer) { now < offer.deadline }
  }

  claim changes_only(old self, self, [:offers])
  claim @wastes_no_place(now)
  claim makes_offers(old self, self, old events, result, now)

  freed = events.filter_map(event => event.freed_place().map(place => copy place))
  events.append(@offer_vacant_places(now))

  // Nobody is eligible for what's still vacant, so the whole line is skipped.
  spec so_far = events
  for at, place in freed {
    invariant every event in events {
      so_far.has(event) or (event is :unfilled(_, _) and @bears_out(event, now))
    }

    invariant every i in 0..at {
      if @stands_empty(freed[i]) { reports_unfilled(events, freed[i]) }
    }

    if @known_place(place).is_vacant() {
      events.push(:unfilled(place, @skip_to_first_eligible(place, now)))
    }
  }

  events
}

// This comes before a change's own work, so the list is still as it was at each deadline.
fn WaitingList.expire_offers(edit self, now: Moment) -> List<Event> {
  claim changes_only(old self, self, [:offers, :passes, :standings])
  claim ends_overdue_offers(old self, self, result, now)
  claim every name: Text {
    @standing(name) == (old self).standing_after_deadline(name, now)
  }

  claim every suspension: Suspension {
    result.has(:suspended(suspension))
      == ((old self).suspension_for_misses(suspension.candidate, now) == suspension)
  }

  claim every event in result { event is not :reinstated(_) }

  var events = List<Event>()
  overdue = @overdue_offers(now)
  for at, due in overdue {
    invariant changes_only(old self, self, [:offers, :passes, :standings])
    invariant every name: Text {
      @offer_to(name) is none or @offer_to(name) == (old self).offer_to(name)
    }

    invariant every name: Text {
      if (old self).offer_to(name) is some(offer) and now < offer.deadline {
        @offer_to(name) == offer
      }
    }

    invariant every name: Text {
      every place: Text {
        @pass(name, place)
          == if @offer_to(name) is none {
            (old self).pass_by(name, place, now)
          } else {
            (old self).pass(name, place)
          }
      }
    }

    invariant every name: Text {
      @standing(name)
        == if @offer_to(name) is none {
          (old self).standing_after_deadline(name, now)
        } else {
          (old self).standing(name)
        }
    }

    invariant every suspension: Suspension {
      events.has(:suspended(suspension))
        == (@offer_to(suspension.candidate) is none
          and (old self).suspension_for_misses(suspension.candidate, now) == suspension)
    }

    invariant every i in 0..at {
      @offer_to(overdue[i].candidate) is none and events.has(:expired(overdue[i]))
    }

    offer = @end_offer(due.candidate) else panic("an open offer is listed once")
    events.push(:expired(offer))
    prove offer == due
    proof offers_change_no_stakes(old self, self)
    prove (old self).has_missed_offer(due.candidate, now)
      == not is_away(@candidates[offer.candidate].absences, offer.deadline)
    prove every place: Text {
      @pass(due.candidate, place) == (old self).pass(due.candidate, place)
    }

    if is_away(@candidates[offer.candidate].absences, offer.deadline) { continue }
    if @count_miss(offer.candidate, now) is some(suspension) {
      events.push(:suspended(suspension))
    } else {
      @mark_places_missed(offer.candidate)
    }

    // Stating this for the one candidate makes the invariant about passes much quicker to prove.
    prove every place: Text {
      @pass(due.candidate, place) == (old self).pass_by(due.candidate, place, now)
    }
  }

  events
}

fn WaitingList.overdue_offers(self, now: Moment) -> List<Offer> {
  claim every offer in result { @has_offer(offer) and now >= offer.deadline }
  claim every name: Text {
    if @offer_to(name) is some(offer) and now >= offer.deadline { result.has(offer) }
  }

  @open_offers().filter(offer => offer.is_overdue(now))
}

// Goes by candidate and not by place, so that when several places are vacant, the longest wait gets
// the best choice.
fn WaitingList.offer_vacant_places(edit self, now: Moment) -> List<Event> {
  claim changes_only(old self, self, [:offers])
  claim @wastes_no_place(now)
  claim only_adds_offers(old self, self, now)
  claim opens_nothing_up(old self, self, now)
  claim nobody_is_overtaken(old self, self, now)
  claim every event in result { event is :offered(_, _) and @bears_out(event, now) }
  claim every name: Text {
    if @offer_to(name) is some(offer) { (old self).has_offer(offer) or announces(result, offer) }
  }

  var events = List<Event>()
  var vacant = @vacant_by_kind()
  if vacant.is_empty() { return events }
  line = @line()
  for at, name in line {
    invariant changes_only(old self, self, [:offers])

    // Each place is struck from `vacant` as it's offered, so nobody further down looks at it again.
    invariant @lists_every_vacancy(vacant) and @lists_only_vacancies(vacant)
    invariant every i in 0..at { @has_nothing_for(line[i], now) }
    invariant only_adds_offers(old self, self, now)
    invariant every other: Text {
      @offer_to(other) == (old self).offer_to(other) or @is_among_first(other, at)
    }

    // The lemma after each offer carries this on to the next candidate.
    invariant nobody_is_overtaken(old self, self, now)

    if @best_place_for(name, vacant, now) is some(place) {
      // There's nothing for those ahead, so the first who's eligible is this candidate.
      spec earlier = self
      prove @candidates.position(name) == at
      event = @offer_to_first_eligible(place, now)
      prove event is :offered(offer, skipped) and skipped.size == at and offer.candidate == name
      proof an_offer_in_turn_overtakes_nobody(old self, earlier, self, name, place, at, now)
      events.push(event)
      spec listed = vacant
      index = @place_index(place)
      vacant[@places[place].kind].retain(other => other != index)
      proof an_offer_fills_one_vacancy(earlier, self, name, place, listed, vacant)
    }
  }

  events
}

// Returns the indexes of the vacant places.
fn WaitingList.vacant_by_kind(self) -> Map<Text, List<Size>> {
  claim @lists_every_vacancy(result) and @lists_only_vacancies(result)

  var vacant = Map<Text, List<Size>>()
  for index in 0..@places.size {
    place = @places.value_at(index)
    if place.is_vacant() { vacant.get_or_insert(place.kind, []).push(index) }
  }

  vacant
}

// Every change asks this about the whole line, so it mustn't look at every vacancy. It only passes
// over those that the candidate has declined or missed.
fn WaitingList.best_place_for(
  self,
  name: Str,
  vacant: Map<Text, List<Size>>,
  now: Moment,
) -> Text? {
  require @candidates.has(name)
  proved require @lists_every_vacancy(vacant) and @lists_only_vacancies(vacant)
  claim if result is some(place) { @stands_empty(place) and @is_eligible(name, place, now) }
  claim if result is none { @has_nothing_for(name, now) }
  claim if result is some(place) { @has_nothing_better_for(name, place, now) }

  candidate = @candidates[name]
  if candidate.offer is not none or candidate.suspension is not none { return none }
  if is_away(candidate.absences, now) { return none }
  wanted = gains(candidate.choices, candidate.held, @places)
  for at, kind in wanted {
    invariant every i in 0..at {
      if vacant.get(wanted[i]) is some(tried) { @has_none_among(tried, name, now) }
    }

    indexes = vacant.get(kind) else continue
    for tried, index in indexes {
      invariant @has_none_among(indexes[..tried], name, now)

      if candidate.pass(index) is none { return @places.key_at(index) }
    }
  }

  none
}

// This is the only function that makes an offer.
fn WaitingList.offer_to_first_eligible(edit self, place: Str, now: Moment) -> Event {
  require @places.has(place) and @places[place].is_vacant()
  proved require any name: Text { @is_eligible(name, place, now) }
  claim changes_only(old self, self, [:offers])
  claim result is :offered(offer, skipped)
    and (old self).explains(skipped, place, now)
    and skipped.size < @candidates.size
    and offer.candidate == @candidates.key_at(skipped.size)
    and (old self).is_eligible(offer.candidate, place, now)
    and offer.place == place
    and offer.deadline == now + @reply_time
    and @offer_to(offer.candidate) == offer
    and adds_one_offer(old self, self, offer.candidate, place)

  claim opens_nothing_up(old self, self, now)
  claim only_adds_offers(old self, self, now)
  claim @bears_out(result, now)
  claim every name: Text {
    if @offer_to(name) is some(offer) {
      (old self).has_offer(offer) or (result is :offered(made, _) and made == offer)
    }
  }

  // A later offer makes no earlier one's reasons untrue.
  claim every earlier: Event {
    if earlier is :offered(_, _) and (old self).bears_out(earlier, now) { @bears_out(earlier, now) }
  }

  skipped = @skip_to_first_eligible(place, now)
  name = copy @candidates.key_at(skipped.size)
  offer = Offer { candidate: name, place, deadline: now + @reply_time }
  @begin_offer(offer)
  :offered(offer, skipped)
}

// Returns a reason for each candidate ahead of the first who's eligible, or for all if nobody is.
fn WaitingList.skip_to_first_eligible(self, place: Str, now: Moment) -> List<Skip> {
  require @places.has(place)
  claim @explains(result, place, now)
  claim result.size == @candidates.size or @is_eligible(@candidates.key_at(result.size), place, now)

  var skipped = List<Skip>()
  for name, _ in @candidates {
    reason = @reason_to_skip(name, place, now) else break
    skipped.push(Skip { candidate: name, reason })
  }

  skipped
}

// Withdraws this offer, if there is one, which costs its candidate nothing.
fn WaitingList.withdraw_offer(edit self, offer: Offer?, edit events: List<Event>) {
  proved require if offer is some(open) { @has_offer(open) }
  claim changes_only(old self, self, [:offers])
  claim every name: Text {
    @offer_to(name) == if offer?.candidate == name { none } else { (old self).offer_to(name) }
  }

  claim every place: Text {
    @stands_empty(place) == ((old self).stands_empty(place) or offer?.place == place)
  }

  claim every event in old events { events.has(event) }
  claim if offer is some(open) { events.has(:withdrawn(open)) }
  claim every event in events {
    (old events).has(event) or (offer is some(open) and event == :withdrawn(open))
  }

  open = offer else return
  @end_offer(open.candidate)
  events.push(:withdrawn(open))
}

// Declines an offer, and counts that against its candidate's limit.
fn WaitingList.decline_offer(edit self, offer: Offer, edit events: List<Event>, now: Moment) {
  proved require @has_offer(offer) and now < offer.deadline
  claim changes_only(old self, self, [:offers, :passes, :standings])
  claim every name: Text {
    @offer_to(name) == if name == offer.candidate { none } else { (old self).offer_to(name) }
  }

  spec ending = Event.declined(offer)
  claim does_own_work(old self, self, old events, events, ending, ruling: none)
  claim works_on_standings(old self, self, old events, events, now, ending, ruling: none)

  @end_offer(offer.candidate)
  @mark_place_declined(offer.candidate, offer.place)
  events.push(:declined(offer))
  if @count_decline(offer.candidate, now) is some(suspension) {
    events.push(:suspended(suspension))
  }
}
