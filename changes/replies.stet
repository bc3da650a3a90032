// Answering an offer, and thinking again about one that was passed up.

part of waitlist

// Gives a candidate the place that they were offered, and offers their old one to the line.
pub fn WaitingList.accept(edit self, candidate: Str, place: Str, now: Moment) -> List<Event>
    fails Refusal {
  claim succeeds == (old self).can_answer(candidate, place, now)
  claim if succeeds { @held_by(candidate) == place }
  claim others_keep_their_places(old self, self, candidate)
  claim if succeeds {
    (old self).offer_to(candidate) is some(offer)
      and keeps_the_rules(old self, self, result, now, ending: :accepted(offer), ruling: none)
  }

  offer = @answerable_offer(candidate, place, now)
  var change = @catch_up(now)
  @take_up(offer, edit change.events, now)
  change.ending = proof_only(:accepted(offer))
  @settle(change, now)
}

// Does the work of `accept`.
fn WaitingList.take_up(edit self, offer: Offer, edit events: List<Event>, now: Moment) {
  proved require @has_offer(offer)
  claim @held_by(offer.candidate) == offer.place
  claim others_keep_their_places(old self, self, offer.candidate)
  claim keeps_line_and_wishes(old self, self)
  claim every place: Text { @is_open(place) == (old self).is_open(place) }
  claim every name: Text {
    @offer_to(name) is none or @offer_to(name) == (old self).offer_to(name)
  }

  spec ending = Event.accepted(offer)
  claim does_own_work(old self, self, old events, events, ending, ruling: none)
  claim works_on_standings(old self, self, old events, events, now, ending, ruling: none)

  events.push(:accepted(offer))
  @reset_counts(offer.candidate)
  @end_offer(offer.candidate)
  if @vacate(offer.candidate) is some(place) { events.push(:vacated(offer.candidate, place)) }
  prove same_passes(old self, self)
  prove sets_standing(old self, self, offer.candidate, Standing {})
  @move_in(offer.candidate, offer.place)

  // This makes the claims much quicker to prove.
  prove every name: Text { @suspension_of(name) == (old self).suspension_of(name) }
  prove every name: Text {
    every place: Text {
      @pass(name, place)
        == if @keeps_passes(name, place) { (old self).pass(name, place) } else { none }
    }
  }
}

// Passes the place on. The candidate keeps their position, and any place that they hold.
pub fn WaitingList.decline(edit self, candidate: Str, place: Str, now: Moment) -> List<Event>
    fails Refusal {
  claim succeeds == (old self).can_answer(candidate, place, now)
  claim if succeeds {
    (old self).offer_to(candidate) is some(offer)
      and keeps_the_rules(old self, self, result, now, ending: :declined(offer), ruling: none)
  }

  offer = @answerable_offer(candidate, place, now)
  var change = @catch_up(now)
  @turn_down(offer, edit change.events, now)
  change.ending = proof_only(:declined(offer))
  @settle(change, now)
}

// Declines an offer, for `decline` or `set_choices`.
fn WaitingList.turn_down(edit self, offer: Offer, edit events: List<Event>, now: Moment) {
  proved require @has_offer(offer) and now < offer.deadline
  claim only_offers_and_standings_changed(old self, self)
  claim every name: Text {
    @offer_to(name) == if name == offer.candidate { none } else { (old self).offer_to(name) }
  }

  spec ending = Event.declined(offer)
  claim does_own_work(old self, self, old events, events, ending, ruling: none)
  claim works_on_standings(old self, self, old events, events, now, ending, ruling: none)

  @end_offer(offer.candidate)
  @candidates[offer.candidate].add_pass(@place_position(offer.place), :declined)
  events.push(:declined(offer))
  if @count_decline(offer.candidate, now) is some(suspension) {
    events.push(:suspended(suspension))
  }
}

// Makes a candidate eligible again for one place that they declined, or that their missed deadline
// counts for. It doesn't take back an offer that someone else has by now.
pub fn WaitingList.reconsider(edit self, candidate: Str, place: Str, now: Moment) -> List<Event>
    fails Refusal {
  claim succeeds == ((old self).has_joined(candidate) and (old self).kind_of(place) is not none)

  spec ruling = Ruling.reconsider(candidate, place)
  claim if succeeds {
    keeps_the_rules(old self, self, result, now, ending: none, ruling)
  }

  @check_candidate(candidate)
  @check_place(place)
  var change = @catch_up(now)
  @candidates[candidate].remove_pass(@place_position(place))
  change.ruling = proof_only(ruling)
  @settle(change, now)
}
