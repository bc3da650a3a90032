// Adding, opening and closing places, and changing their kinds.

part of waitlist

// Adds a place, which isn't offered until it's opened. With no kind, its name is its kind.
pub fn WaitingList.add_place(edit self, place: Str, kind: Str? = none) fails Refusal {
  claim succeeds == ((old self).kind_of(place) is none)
  claim if succeeds {
    @kind_of(place) == (kind else place) and @is_open(place) == false
  }

  claim other_places_stay(old self, self, place)
  claim every name: Text { @offer_to(name) == (old self).offer_to(name) }
  claim same_passes(old self, self) and same_standings(old self, self)

  if @places.has(place) { fail :place_exists(place) }
  @places[place] = Place { kind: kind else place }
}

// Starts offering these places. Open together those that come free together, so that each candidate
// is offered their best choice among them. A place that's already open stays as it is.
pub fn WaitingList.open(edit self, places: [Str], now: Moment) -> List<Event> fails Refusal {
  claim succeeds == every place in places { (old self).kind_of(place) is not none }
  claim if succeeds {
    every name: Text {
      @is_open(name) == if places.has(name) { true } else { (old self).is_open(name) }
    }
  }

  claim if succeeds {
    keeps_the_rules(old self, self, result, now, ending: none, ruling: none)
  }

  for place in places { @check_place(place) }
  var change = @catch_up(now)
  for at, place in places {
    invariant every name: Text {
      @is_open(name) == if places[..at].has(name) { true } else { (old self).is_open(name) }
    }

    invariant every event in change.events { change.due.has(event) or event is :opened(_) }
    invariant every event in change.due { change.events.has(event) }
    invariant every name: Text {
      if @stands_empty(name) {
        change.caught_up.stands_empty(name) or change.events.has(:opened(name))
      }
    }

    if @places[place].is_open { continue }
    @places[place].is_open = true
    change.events.push(:opened(place))
  }

  @settle(change, now)
}

// Stops offering a place, and withdraws its open offer. A holder keeps it for as long as they like.
// If it's opened again, no earlier decline or missed deadline counts for it.
pub fn WaitingList.close(edit self, place: Str, now: Moment) -> List<Event> fails Refusal {
  claim succeeds == ((old self).kind_of(place) is not none)
  claim if succeeds { @is_open(place) == false }
  claim other_places_stay(old self, self, place)

  spec ending = withdrawal_of((old self).offer_of(place), now)
  claim if succeeds {
    keeps_the_rules(old self, self, result, now, ending, ruling: none)
  }

  @check_place(place)
  var change = @catch_up(now)
  change.ending = proof_only(ending)
  prove ending == withdrawal_of(@offer_of(place), now)
  prove is_withdrawal(self, ending, @offer_of(place))
  if @places[place].is_open { change.events.push(:closed(place)) }
  @withdraw_offer(@offer_of(place), edit change.events)
  @mark_closed(place)
  @settle(change, now)
}

// Closes a place that isn't on offer, and forgets its declines and missed deadlines.
fn WaitingList.mark_closed(edit self, place: Str) {
  require @places.has(place) and @places[place].use is not :offered(_)
  claim changes_only(old self, self, [:open_places, :passes])
  claim @is_open(place) == false and other_places_stay(old self, self, place)
  claim ends_vacancy(old self, self, place) and drops_passes_of(old self, self, place)

  @forget_passes_of(place)
  @places[place].is_open = false
}

// Changes a place's kind, and nothing else about it. The offer of it, or the offer to its holder,
// is withdrawn if that's no longer a gain. The last place of a kind can't change while anyone has
// that kind among their choices.
pub fn WaitingList.reclassify(edit self, place: Str, kind: Str, now: Moment) -> List<Event>
    fails Refusal {
  claim succeeds == (old self).can_reclassify(place, kind)
  claim if succeeds {
    @kind_of(place) == kind and reports_new_kind(old self, result, place, kind)
  }

  claim other_places_stay(old self, self, place)
  claim if succeeds { keeps_useful_offers(old self, self, now) } by {
    a_new_kind_ends_no_useful_offer(old self, self, result, place, kind, now)
  }

  spec ending = withdrawal_of((old self).offer_lost_by(place, kind), now)
  claim if succeeds {
    keeps_the_rules(old self, self, result, now, ending, ruling: none)
  }

  @check_place(place)
  @check_new_kind(place, kind)
  var change = @catch_up(now)
  change.ending = proof_only(ending)
  proof a_new_kind_can_be_judged_first(old self, self, place, kind, now)
  prove is_withdrawal(self, ending, @offer_lost_by(place, kind))
  if @places[place].kind != kind {
    change.events.push(:reclassified(place, @places[place].kind, kind))
    @withdraw_offer(@offer_spoiled_by(place, kind), edit change.events)
    prove @offer_lost_by(place, kind) is none
    @replace_kind(place, kind)
  }

  prove reports_new_kind(old self, change.events, place, kind)
  @settle(change, now)
}

// Returns the open offer that would be no gain if this place had this kind. That can only be the
// offer of the place, or the offer to its holder.
fn WaitingList.offer_spoiled_by(self, place: Str, kind: Str) -> Offer? {
  require @places.has(place)
  claim result == @offer_lost_by(place, kind)

  match @places[place].use {
    :empty => none
    :offered(name) => if @wanted_by(name).has(kind) { none } else { @offer_to(name) }
    :held(name) => {
      offer = try @offer_to(name)
      better = ranked_above(@candidates[name].choices, kind)
      if better.has(@places[offer.place].kind) { none } else { offer }
    }
  }
}

// Gives a place a kind under which every open offer is still a gain.
fn WaitingList.replace_kind(edit self, place: Str, kind: Str) {
  require @places.has(place)
  proved require @can_reclassify(place, kind) and @offer_lost_by(place, kind) is none
  claim @kind_of(place) == kind and other_places_stay(old self, self, place)
  claim changes_only(old self, self, [:kinds])

  @places[place].kind = kind
  prove every name: Text {
    if @choices_of(name) is some(choices) {
      every choice in choices {
        any other: Text { @kind_of(other) == choice }
      }
    }
  }
}
