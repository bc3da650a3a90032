// Joining and leaving the line, and changing what a candidate wants or when they're away.

part of waitlist

// Puts a candidate at the back of the line. Their choices are kinds of place, best first.
pub fn WaitingList.join(
  edit self,
  candidate: Str,
  take choices: List<Text>,
  take absences: List<Absence>,
  now: Moment,
) -> List<Event> fails Refusal {
  claim succeeds == (not (old self).has_joined(candidate) and (old self).has_kinds(old choices))
  claim if succeeds {
    @choices_of(candidate) == old choices and @absences_of(candidate) == old absences
  }

  claim others_keep_their_wishes(old self, self, candidate)
  claim if succeeds { @line() == (old self).line() + [candidate] }
  claim if succeeds {
    keeps_the_rules(old self, self, result, now, ending: none, ruling: none)
  }

  if @candidates.has(candidate) { fail :already_joined(candidate) }
  @check_choices(choices)
  change = @catch_up(now)
  @candidates[candidate] = Candidate { choices, absences }
  @settle(change, now)
}

// Replaces a candidate's choices. They keep their position and any place that they hold. If their
// open offer would no longer be a gain, this declines it, so that it's no way round the decline
// limit.
pub fn WaitingList.set_choices(
  edit self,
  candidate: Str,
  take choices: List<Text>,
  now: Moment,
) -> List<Event> fails Refusal {
  claim succeeds == ((old self).has_joined(candidate) and (old self).has_kinds(old choices))
  claim if succeeds { @choices_of(candidate) == old choices }
  claim others_keep_their_wishes(old self, self, candidate)

  spec ending = decline_of((old self).unwanted_offer(candidate, old choices), now)
  claim if succeeds {
    keeps_the_rules(old self, self, result, now, ending, ruling: none)
  }

  @check_candidate(candidate)
  @check_choices(choices)
  var change = @catch_up(now)
  change.ending = proof_only(ending)
  if @offer_to(candidate) is some(offer)
      and not gains(choices, @held_by(candidate), @places).has(@places[offer.place].kind) {
    @decline_offer(offer, edit change.events, now)
  }

  @replace_choices(candidate, choices)
  @settle(change, now)
}

// Replaces a candidate's choices with ones under which any offer that they have is still a gain.
fn WaitingList.replace_choices(edit self, candidate: Str, take choices: List<Text>) {
  require @candidates.has(candidate)
  proved require @has_kinds(choices) and @unwanted_offer(candidate, choices) is none
  claim @choices_of(candidate) == old choices
    and others_keep_their_wishes(old self, self, candidate)
  claim changes_only(old self, self, [:choices])

  @candidates[candidate].choices = choices
}

// Replaces the times when a candidate can't be reached. An open offer stands, with its deadline.
pub fn WaitingList.set_absences(
  edit self,
  candidate: Str,
  take absences: List<Absence>,
  now: Moment,
) -> List<Event> fails Refusal {
  claim succeeds == (old self).has_joined(candidate)
  claim if succeeds { @absences_of(candidate) == old absences }
  claim others_keep_their_wishes(old self, self, candidate)
  claim if succeeds {
    keeps_the_rules(old self, self, result, now, ending: none, ruling: none)
  }

  @check_candidate(candidate)
  change = @catch_up(now)
  @candidates[candidate].absences = absences
  @settle(change, now)
}

// Takes a candidate off the list, and frees any place that they hold or have been offered.
pub fn WaitingList.leave(edit self, candidate: Str, now: Moment) -> List<Event> fails Refusal {
  claim succeeds == (old self).has_joined(candidate)
  claim others_keep_their_wishes(old self, self, candidate)
  claim others_keep_their_places(old self, self, candidate)
  claim if succeeds {
    @line() == (old self).line().filter(name => name != candidate)
  }

  spec ending = withdrawal_of((old self).offer_to(candidate), now)
  claim if succeeds {
    keeps_the_rules(old self, self, result, now, ending, ruling: none)
  }

  @check_candidate(candidate)
  var change = @catch_up(now)
  change.ending = proof_only(ending)
  prove is_withdrawal(self, ending, @offer_to(candidate))
  @withdraw_offer(@offer_to(candidate), edit change.events)
  if @end_holding(candidate) is some(place) { change.events.push(:vacated(candidate, place)) }
  prove same_passes(change.caught_up, self) and same_standings(change.caught_up, self)
  @drop_from_line(candidate)
  prove every name: Text {
    every place: Text {
      @pass(name, place)
        == if @keeps_passes(name, place) { change.caught_up.pass(name, place) } else { none }
    }
  }

  prove every place: Text {
    if @stands_empty(place) {
      change.caught_up.stands_empty(place) or any event in change.events { frees(event, place) }
    }
  }

  @settle(change, now)
}
