// Answering an offer, and thinking again about a place that was declined or missed.

part of waitlist

// Gives a candidate the place that they were offered, and offers their old one to the line.
pub fn WaitingList.accept(edit self, candidate: Str, place: Str, now: Moment) -> List<Event>
    fails Refusal {
  claim succeeds == (old self).can_answer(candidate, place, now)
  claim if succeeds { @held_by(candidate) == place }
  claim others_keep_their_places(old self, self, candidate)
  claim if succeeds {
    (old self).offer_to(candidate) is some(offer)
      and keeps_the_rules(old self, self, result, now, ending: :accepted(offer), ruling: none)
  }

  offer = @answerable_offer(candidate, place, now)
  var change = @catch_up(now)
  change.ending = proof_only(:accepted(offer))
  change.events.push(:accepted(offer))
  @reset_counts(candidate)
  @end_offer(candidate)
  if @end_holding(candidate) is some(held) { change.events.push(:vacated(candidate, held)) }
  prove same_passes(change.caught_up, self)
  prove sets_standing(change.caught_up, self, candidate, Standing {})
  @begin_holding(candidate, place)

  // This makes the call of `settle` much quicker to prove.
  prove every name: Text { @suspension_of(name) == change.caught_up.suspension_of(name) }
  prove every name: Text {
    every other: Text {
      @pass(name, other)
        == if @keeps_passes(name, other) { change.caught_up.pass(name, other) } else { none }
    }
  }

  @settle(change, now)
}

// Passes the place on. The candidate keeps their position, and any place that they hold.
pub fn WaitingList.decline(edit self, candidate: Str, place: Str, now: Moment) -> List<Event>
    fails Refusal {
  claim succeeds == (old self).can_answer(candidate, place, now)
  claim if succeeds {
    (old self).offer_to(candidate) is some(offer)
      and keeps_the_rules(old self, self, result, now, ending: :declined(offer), ruling: none)
  }

  offer = @answerable_offer(candidate, place, now)
  var change = @catch_up(now)
  change.ending = proof_only(:declined(offer))
  @decline_offer(offer, edit change.events, now)
  @settle(change, now)
}

// Makes a candidate eligible again for one place that they declined, or that their missed deadline
// counts for. It doesn't take back an offer that someone else has by now.
pub fn WaitingList.reconsider(edit self, candidate: Str, place: Str, now: Moment) -> List<Event>
    fails Refusal {
  claim succeeds == ((old self).has_joined(candidate) and (old self).kind_of(place) is not none)

  spec ruling = Ruling.reconsider(candidate, place)
  claim if succeeds {
    keeps_the_rules(old self, self, result, now, ending: none, ruling)
  }

  @check_candidate(candidate)
  @check_place(place)
  var change = @catch_up(now)
  change.ruling = proof_only(ruling)
  @forget_pass(candidate, place)
  @settle(change, now)
}
