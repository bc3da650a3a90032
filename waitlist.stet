// Offers freed places to waiting candidates in turn.

pub module

must only panic explicitly

part events, links, offers, passes, suspensions, rules, stages, lemmas, saving

import json { Json }
import time
import ./absences { is_away, next_reachable }
import ./place_sets { PlaceSet }

pub type Absence = absences.Absence
pub type ReplyTime = Duration where it > 0s
pub type Limit = Int where it >= 1
pub type SuspensionLength = time.Seconds where it > 0s

// This many declines suspend a candidate for this long.
pub data DeclineLimit { declines: Limit, length: SuspensionLength }

// Why a call was refused. A call that's refused changes nothing.
pub type Refusal =
  | place_exists(Text)
  | already_joined(Text)
  | unknown_kind(Text)
  | unknown_place(Text)
  | unknown_candidate(Text)
  | no_such_offer(candidate: Text, place: Text)
  | too_late(Offer)
  | does_not_hold(candidate: Text, place: Text)
  | place_in_use(Text)
  | has_place_or_offer(candidate: Text)
  | ends_too_soon(until: Moment)
  | last_of_kind(place: Text, kind: Text)

Refusal is Shown {
  fn text(self) -> Text {
    match self {
      :place_exists(place) => "there's already a place called {place}"
      :already_joined(candidate) => "{candidate} is already on the list"
      :unknown_kind(kind) => "no place is of the kind {kind}"
      :unknown_place(place) => "there's no place called {place}"
      :unknown_candidate(candidate) => "{candidate} isn't on the list"
      :no_such_offer(candidate, place) => "{candidate} has no open offer of {place}"
      :too_late(offer) =>
        "the offer of {offer.place} to {offer.candidate} ended at {offer.deadline}"
      :does_not_hold(candidate, place) => "{candidate} doesn't hold {place}"
      :place_in_use(place) => "{place} has a holder or an open offer"
      :has_place_or_offer(candidate) => "{candidate} already has a place or an open offer"
      :ends_too_soon(until) => "a suspension until {until} would already be over"
      :last_of_kind(place, kind) =>
        "{place} is the only place of the kind {kind}, which someone has chosen"
    }
  }
}

type Use = empty | offered(candidate: Text) | held(candidate: Text)

data Place { kind: Text, is_open: Bool = false, use: Use = :empty }

// The choices are kinds of place, best first. `declined` and `missed` are their passes.
data Candidate {
  choices: List<Text>,
  absences: List<Absence>,
  held: Text? = none,
  offer: Offer? = none,
  misses: Size = 0,
  declines: Size = 0,
  suspension: Suspension? = none,
  declined: PlaceSet = PlaceSet([]),
  missed: PlaceSet = PlaceSet([]),
}

// Both Maps are keyed by name, and their order matters. Candidates are in the order that they
// joined, which is the line. Places are in the order that they were added, which breaks ties.
pub type WaitingList {
  pub readonly reply_time: ReplyTime,
  pub readonly miss_limit: Limit? = none,
  pub readonly decline_limit: DeclineLimit? = none,
  places: Map<Text, Place>,
  candidates: Map<Text, Candidate>,
}
  // A place and its candidate always name each other. Each has room for just one name, so neither
  // can be promised twice.
  claim every name, place in @places { place_is_linked(name, place, @candidates) }
  claim every name, candidate in @candidates { candidate_is_linked(name, candidate, @places) }

  // Nobody is offered a closed place, or one that would leave them no better off.
  claim every _, candidate in @candidates { has_no_useless_offer(candidate, @places) }

  // Nobody waits for a kind of place that doesn't exist.
  claim every _, candidate in @candidates {
    every kind in candidate.choices { is_a_kind(kind, @places) }
  }

  // A decline or a missed deadline doesn't outlast the vacancy that it was about.
  // No missed deadline is kept for someone who's suspended.
  claim every _, candidate in @candidates { has_no_stale_pass(candidate, @places) }

  // A suspended candidate has no open offer, and a suspension that has an end begins before it.
  claim every name, candidate in @candidates { fits_suspension(name, candidate) }

  // Every offer gets the reply time that the list was made with, and a limit stays until it's set.
  claim every pub method { @reply_time == (old self).reply_time }
  claim every pub method except [set_miss_limit] { @miss_limit == (old self).miss_limit }
  claim every pub method except [set_decline_limit] { @decline_limit == (old self).decline_limit }

  // Only the organiser or a limit suspends someone.
  claim every pub method except [suspend] {
    every name: Text { only_a_limit_suspends(old self, self, name) }
  }

  // Skips, declines, missed deadlines and suspensions cost nobody their position or their place.
  claim every pub method except [join, leave] { @line() == (old self).line() }
  claim every pub method except [accept, assign, give_up_place, leave] {
    every name: Text { @held_by(name) == (old self).held_by(name) }
  }

  // What eligibility rests on changes only when the caller asks for that.
  claim every pub method except [join, leave, set_choices, give_up_place] {
    every name: Text { @choices_of(name) == (old self).choices_of(name) }
  }
  claim every pub method except [join, leave, set_absences] {
    every name: Text { @absences_of(name) == (old self).absences_of(name) }
  }
  claim every pub method except [add_place, reclassify] {
    every name: Text { @kind_of(name) == (old self).kind_of(name) }
  }
  claim every pub method except [add_place, open, close, assign] {
    every name: Text { @is_open(name) == (old self).is_open(name) }
  }

// Makes an empty list, whose offers each stay open for `reply_time`.
pub fn WaitingList.new(reply_time: ReplyTime) -> WaitingList {
  claim result.miss_limit is none and result.decline_limit is none

  WaitingList { reply_time, places: Map(), candidates: Map() }
}

// Adds a place, which isn't offered until it's opened. With no kind, its name is its kind.
pub fn WaitingList.add_place(edit self, place: Str, kind: Str? = none) fails Refusal {
  claim succeeds == ((old self).kind_of(place) is none)
  claim if fails { identical(self, old self) }
  claim if succeeds {
    @kind_of(place) == (kind else place) and @is_open(place) == false
  }

  claim other_places_stay(old self, self, place)
  claim every name: Text { @offer_to(name) == (old self).offer_to(name) }
  claim same_passes(old self, self) and same_standings(old self, self)

  if @places.has(place) { fail :place_exists(place) }
  @places[place] = Place { kind: kind else place }
}

// Starts offering these places. Open together those that come free together, so that each candidate
// is offered their best choice among them. A place that's already open stays as it is.
pub fn WaitingList.open(edit self, places: [Str], now: Moment) -> List<Event> fails Refusal {
  claim succeeds == every place in places { (old self).kind_of(place) is not none }
  claim if fails { identical(self, old self) }
  claim if succeeds {
    every name: Text {
      @is_open(name) == if places.has(name) { true } else { (old self).is_open(name) }
    }
  }

  claim if succeeds { @wastes_no_place(now) }
  claim if succeeds { offers_in_turn(old self, self, result, now) }
  claim if succeeds { records_passes(old self, self, result, now, ruling: none) }
  claim if succeeds { keeps_deadlines(old self, self, result, now, ending: none) }
  claim if succeeds {
    keeps_standings(old self, self, result, now, ending: none, ruling: none)
  }

  for place in places { @check_place(place) }
  var events = @catch_up(now)
  spec (caught_up, due) = (self, events)
  for at, place in places {
    invariant every name: Text {
      @is_open(name) == if places[..at].has(name) { true } else { (old self).is_open(name) }
    }

    invariant every event in events { due.has(event) or event is :opened(_) }
    invariant every event in due { events.has(event) }
    invariant every name: Text {
      if @stands_empty(name) { caught_up.stands_empty(name) or events.has(:opened(name)) }
    }

    if @places[place].is_open { continue }
    @places[place].is_open = true
    events.push(:opened(place))
  }

  prove does_own_work(caught_up, self, due, events, ending: none, ruling: none)
  prove works_on_standings(caught_up, self, due, events, now, ending: none, ruling: none)
  @settle(events, now)
}

// Stops offering a place, and withdraws its open offer. A holder keeps it for as long as they like.
// If it's opened again, no earlier decline or missed deadline counts for it.
pub fn WaitingList.close(edit self, place: Str, now: Moment) -> List<Event> fails Refusal {
  claim succeeds == ((old self).kind_of(place) is not none)
  claim if fails { identical(self, old self) }
  claim if succeeds { @is_open(place) == false }
  claim other_places_stay(old self, self, place)
  claim if succeeds { @wastes_no_place(now) }
  claim if succeeds { offers_in_turn(old self, self, result, now) }
  claim if succeeds { records_passes(old self, self, result, now, ruling: none) }

  spec ending = withdrawal_of((old self).offer_of(place), now)
  claim if succeeds { keeps_deadlines(old self, self, result, now, ending) }
  claim if succeeds {
    keeps_standings(old self, self, result, now, ending, ruling: none)
  }

  @check_place(place)
  var events = @catch_up(now)
  spec (caught_up, due) = (self, events)
  prove ending == withdrawal_of(@offer_of(place), now)
  @withdraw_and_shut(place, edit events, now)
  prove does_own_work(caught_up, self, due, events, ending, ruling: none)
  prove works_on_standings(caught_up, self, due, events, now, ending, ruling: none)
  @settle(events, now)
}

// Changes a place's kind, and nothing else about it. The offer of it, or the offer to its holder,
// is withdrawn if that's no longer a gain. The last place of a kind can't change while anyone has
// that kind among their choices.
pub fn WaitingList.reclassify(edit self, place: Str, kind: Str, now: Moment) -> List<Event>
    fails Refusal {
  claim succeeds == (old self).can_reclassify(place, kind)
  claim if fails { identical(self, old self) }
  claim if succeeds {
    @kind_of(place) == kind and reports_new_kind(old self, result, place, kind)
  }

  claim other_places_stay(old self, self, place)
  claim if succeeds { @wastes_no_place(now) }
  claim if succeeds { offers_in_turn(old self, self, result, now) }
  claim if succeeds { records_passes(old self, self, result, now, ruling: none) }
  claim if succeeds { keeps_useful_offers(old self, self, now) } by {
    a_new_kind_ends_no_useful_offer(old self, self, result, place, kind, now)
  }

  spec ending = withdrawal_of((old self).offer_lost_by(place, kind), now)
  claim if succeeds { keeps_deadlines(old self, self, result, now, ending) }
  claim if succeeds {
    keeps_standings(old self, self, result, now, ending, ruling: none)
  }

  @check_place(place)
  @check_new_kind(place, kind)
  var events = @catch_up(now)
  proof a_new_kind_can_be_judged_first(old self, self, place, kind, now)
  @change_kind(place, kind, edit events, now)
  @settle(events, now)
}

// Puts a candidate at the back of the line. Their choices are kinds of place, best first.
pub fn WaitingList.join(
  edit self,
  candidate: Str,
  take choices: List<Text>,
  take absences: List<Absence>,
  now: Moment,
) -> List<Event> fails Refusal {
  claim succeeds == (not (old self).has_joined(candidate) and (old self).has_kinds(old choices))
  claim if fails { identical(self, old self) }
  claim if succeeds {
    @choices_of(candidate) == old choices and @absences_of(candidate) == old absences
  }

  claim others_keep_their_wishes(old self, self, candidate)
  claim if succeeds { @line() == (old self).line() + [candidate] }
  claim if succeeds { @wastes_no_place(now) }
  claim if succeeds { offers_in_turn(old self, self, result, now) }
  claim if succeeds { records_passes(old self, self, result, now, ruling: none) }
  claim if succeeds { keeps_deadlines(old self, self, result, now, ending: none) }
  claim if succeeds {
    keeps_standings(old self, self, result, now, ending: none, ruling: none)
  }

  if @candidates.has(candidate) { fail :already_joined(candidate) }
  @check_choices(choices)
  events = @catch_up(now)
  spec (caught_up, due) = (self, events)
  @candidates[candidate] = Candidate { choices, absences }
  prove does_own_work(caught_up, self, due, events, ending: none, ruling: none)
  prove works_on_standings(caught_up, self, due, events, now, ending: none, ruling: none)
  @settle(events, now)
}

// Replaces a candidate's choices. They keep their position and any place that they hold. If their
// open offer would no longer be a gain, this declines it, so that it's no way round the decline
// limit.
pub fn WaitingList.set_choices(
  edit self,
  candidate: Str,
  take choices: List<Text>,
  now: Moment,
) -> List<Event> fails Refusal {
  claim succeeds == ((old self).has_joined(candidate) and (old self).has_kinds(old choices))
  claim if fails { identical(self, old self) }
  claim if succeeds { @choices_of(candidate) == old choices }
  claim others_keep_their_wishes(old self, self, candidate)
  claim if succeeds { @wastes_no_place(now) }
  claim if succeeds { offers_in_turn(old self, self, result, now) }
  claim if succeeds { records_passes(old self, self, result, now, ruling: none) }

  spec ending = decline_of((old self).unwanted_offer(candidate, old choices), now)
  claim if succeeds { keeps_deadlines(old self, self, result, now, ending) }
  claim if succeeds {
    keeps_standings(old self, self, result, now, ending, ruling: none)
  }

  @check_candidate(candidate)
  @check_choices(choices)
  var events = @catch_up(now)
  spec (caught_up, due) = (self, events)
  if @offer_to(candidate) is some(offer)
      and not gains(choices, @held_by(candidate), @places).has(@places[offer.place].kind) {
    @turn_down(offer, edit events, now)
  }

  @choose(candidate, choices)
  prove does_own_work(caught_up, self, due, events, ending, ruling: none)
  prove works_on_standings(caught_up, self, due, events, now, ending, ruling: none)
  @settle(events, now)
}

// Replaces the times when a candidate can't be reached. An open offer stands, with its deadline.
pub fn WaitingList.set_absences(
  edit self,
  candidate: Str,
  take absences: List<Absence>,
  now: Moment,
) -> List<Event> fails Refusal {
  claim succeeds == (old self).has_joined(candidate)
  claim if fails { identical(self, old self) }
  claim if succeeds { @absences_of(candidate) == old absences }
  claim others_keep_their_wishes(old self, self, candidate)
  claim if succeeds { @wastes_no_place(now) }
  claim if succeeds { offers_in_turn(old self, self, result, now) }
  claim if succeeds { records_passes(old self, self, result, now, ruling: none) }
  claim if succeeds { keeps_deadlines(old self, self, result, now, ending: none) }
  claim if succeeds {
    keeps_standings(old self, self, result, now, ending: none, ruling: none)
  }

  @check_candidate(candidate)
  events = @catch_up(now)
  spec (caught_up, due) = (self, events)
  @candidates[candidate].absences = absences
  prove does_own_work(caught_up, self, due, events, ending: none, ruling: none)
  prove works_on_standings(caught_up, self, due, events, now, ending: none, ruling: none)
  @settle(events, now)
}

// Makes a candidate a place's holder with no offer, ahead of the line. It's for recording who held
// what before this list was kept. The place is opened too, so that it's offered when they move on.
pub fn WaitingList.assign(edit self, candidate: Str, place: Str, now: Moment) -> List<Event>
    fails Refusal {
  claim succeeds == (old self).can_assign(candidate, place, now)
  claim if fails { identical(self, old self) }
  claim if succeeds { @is_open(place) == true }
  claim other_places_stay(old self, self, place)
  claim if succeeds {
    (old self).held_by(candidate) is none and @held_by(candidate) == place
  }

  claim if succeeds { @wastes_no_place(now) }
  claim if succeeds { offers_in_turn(old self, self, result, now) }
  claim if succeeds { records_passes(old self, self, result, now, ruling: none) }
  claim if succeeds { keeps_deadlines(old self, self, result, now, ending: none) }
  claim if succeeds {
    keeps_standings(old self, self, result, now, ending: none, ruling: none)
  }

  claim others_keep_their_places(old self, self, candidate)

  @check_candidate(candidate)
  @check_place(place)
  if @holder_of(place) is not none or is_answerable(@offer_of(place), now) {
    fail :place_in_use(place)
  }

  if @held_by(candidate) is not none or is_answerable(@offer_to(candidate), now) {
    fail :has_place_or_offer(candidate)
  }

  var events = @catch_up(now)
  spec (caught_up, due) = (self, events)
  prove @held_by(candidate) is none and @offer_to(candidate) is none
  prove @holder_of(place) is none and @offer_of(place) is none
  @move_in(candidate, place)
  @places[place].is_open = true
  events.push(:assigned(candidate, place))

  // This makes the next step much quicker to prove.
  prove every name: Text {
    @offer_to(name) == caught_up.offer_to(name)
      and @suspension_of(name) == caught_up.suspension_of(name)
  }

  prove does_own_work(caught_up, self, due, events, ending: none, ruling: none)
  prove works_on_standings(caught_up, self, due, events, now, ending: none, ruling: none)
  @settle(events, now)
}

// Takes a candidate off the list, and frees any place that they hold or have been offered.
pub fn WaitingList.leave(edit self, candidate: Str, now: Moment) -> List<Event> fails Refusal {
  claim succeeds == (old self).has_joined(candidate)
  claim if fails { identical(self, old self) }
  claim others_keep_their_wishes(old self, self, candidate)
  claim if succeeds {
    @line() == (old self).line().filter(name => name != candidate)
  }

  claim if succeeds { @wastes_no_place(now) }
  claim if succeeds { offers_in_turn(old self, self, result, now) }
  claim if succeeds { records_passes(old self, self, result, now, ruling: none) }

  spec ending = withdrawal_of((old self).offer_to(candidate), now)
  claim if succeeds { keeps_deadlines(old self, self, result, now, ending) }
  claim if succeeds {
    keeps_standings(old self, self, result, now, ending, ruling: none)
  }

  claim others_keep_their_places(old self, self, candidate)

  @check_candidate(candidate)
  var events = @catch_up(now)
  @remove(candidate, edit events, now)
  @settle(events, now)
}

// Frees a candidate's place. They keep their position, and wait only for the choices that they
// ranked above it, since they'd otherwise be offered the same place straight back. The call names
// the place, so that a late or repeated one can't cost them a place that they've moved to since.
pub fn WaitingList.give_up_place(edit self, candidate: Str, place: Str, now: Moment) -> List<Event>
    fails Refusal {
  claim succeeds == ((old self).held_by(candidate) == place)
  claim if fails { identical(self, old self) }
  claim if succeeds {
    @choices_of(candidate) == (old self).choices_above_own(candidate)
  }

  claim others_keep_their_wishes(old self, self, candidate)
  claim if succeeds { @held_by(candidate) is none }
  claim every other: Text {
    other == place or @holder_of(other) == (old self).holder_of(other)
  } by {
    only_their_place_changes_hands(old self, self, candidate)
  }

  claim others_keep_their_places(old self, self, candidate)
  claim if succeeds { @wastes_no_place(now) }
  claim if succeeds { offers_in_turn(old self, self, result, now) }
  claim if succeeds { records_passes(old self, self, result, now, ruling: none) }
  claim if succeeds { keeps_deadlines(old self, self, result, now, ending: none) }
  claim if succeeds {
    keeps_standings(old self, self, result, now, ending: none, ruling: none)
  }

  @check_candidate(candidate)
  @check_place(place)
  if @held_by(candidate) != place { fail :does_not_hold(candidate, place) }
  var events = @catch_up(now)
  @move_out(candidate, place, edit events, now)
  @settle(events, now)
}

// Gives a candidate the place that they were offered, and offers their old one to the line.
pub fn WaitingList.accept(edit self, candidate: Str, place: Str, now: Moment) -> List<Event>
    fails Refusal {
  claim succeeds == (old self).can_answer(candidate, place, now)
  claim if fails { identical(self, old self) }
  claim if succeeds { @held_by(candidate) == place }
  claim others_keep_their_places(old self, self, candidate)
  claim if succeeds { @wastes_no_place(now) }
  claim if succeeds { offers_in_turn(old self, self, result, now) }
  claim if succeeds { records_passes(old self, self, result, now, ruling: none) }
  claim if succeeds {
    (old self).offer_to(candidate) is some(offer)
      and keeps_deadlines(old self, self, result, now, ending: :accepted(offer))
      and keeps_standings(old self, self, result, now, ending: :accepted(offer), ruling: none)
  }

  offer = @answerable_offer(candidate, place, now)
  var events = @catch_up(now)
  @take_up(offer, edit events, now)
  @settle(events, now)
}

// Passes the place on. The candidate keeps their position, and any place that they hold.
pub fn WaitingList.decline(edit self, candidate: Str, place: Str, now: Moment) -> List<Event>
    fails Refusal {
  claim succeeds == (old self).can_answer(candidate, place, now)
  claim if fails { identical(self, old self) }
  claim if succeeds { @wastes_no_place(now) }
  claim if succeeds { offers_in_turn(old self, self, result, now) }
  claim if succeeds { records_passes(old self, self, result, now, ruling: none) }
  claim if succeeds {
    (old self).offer_to(candidate) is some(offer)
      and keeps_deadlines(old self, self, result, now, ending: :declined(offer))
      and keeps_standings(old self, self, result, now, ending: :declined(offer), ruling: none)
  }

  offer = @answerable_offer(candidate, place, now)
  var events = @catch_up(now)
  @turn_down(offer, edit events, now)
  @settle(events, now)
}

// Makes a candidate eligible again for one place that they declined, or that their missed deadline
// counts for. It doesn't take back an offer that someone else has by now.
pub fn WaitingList.reconsider(edit self, candidate: Str, place: Str, now: Moment) -> List<Event>
    fails Refusal {
  claim succeeds == ((old self).has_joined(candidate) and (old self).kind_of(place) is not none)
  claim if fails { identical(self, old self) }
  claim if succeeds { @wastes_no_place(now) }
  claim if succeeds { offers_in_turn(old self, self, result, now) }
  claim if succeeds { keeps_deadlines(old self, self, result, now, ending: none) }

  spec ruling = Ruling.reconsider(candidate, place)
  claim if succeeds { records_passes(old self, self, result, now, ruling) }
  claim if succeeds {
    keeps_standings(old self, self, result, now, ending: none, ruling)
  }

  @check_candidate(candidate)
  @check_place(place)
  events = @catch_up(now)
  spec (caught_up, due) = (self, events)
  @candidates[candidate].remove_pass(@place_position(place))
  prove does_own_work(caught_up, self, due, events, ending: none, ruling)
  prove works_on_standings(caught_up, self, due, events, now, ending: none, ruling)
  @settle(events, now)
}

// Suspends a candidate until that moment, or with none until they're reinstated, and withdraws
// their open offer. It replaces any suspension that they have. They keep their position and their
// place.
pub fn WaitingList.suspend(edit self, candidate: Str, until: Moment?, now: Moment) -> List<Event>
    fails Refusal {
  claim succeeds == ((old self).has_joined(candidate) and if until is some(end) { end > now })
  claim if fails { identical(self, old self) }
  claim if succeeds { @wastes_no_place(now) }
  claim if succeeds { offers_in_turn(old self, self, result, now) }

  spec ending = withdrawal_of((old self).offer_to(candidate), now)
  spec ruling = Ruling.suspend(Suspension { candidate, cause: :organiser, from: now, until })
  claim if succeeds { records_passes(old self, self, result, now, ruling) }
  claim if succeeds { keeps_deadlines(old self, self, result, now, ending) }
  claim if succeeds { keeps_standings(old self, self, result, now, ending, ruling) }
  claim every other: Text {
    other == candidate or only_a_limit_suspends(old self, self, other)
  }

  @check_candidate(candidate)
  if until is some(end) and end <= now { fail :ends_too_soon(end) }
  var events = @catch_up(now)
  spec (caught_up, due) = (self, events)
  suspension = Suspension { candidate, cause: :organiser, from: now, until }
  events.push(:suspended(suspension))
  if @end_offer(candidate) is some(offer) { events.push(:withdrawn(offer)) }
  @begin_suspension(suspension)

  // This makes the next step much quicker to prove.
  prove ending == withdrawal_of(caught_up.offer_to(candidate), now)
  prove every name: Text {
    name == candidate or @suspension_of(name) == caught_up.suspension_of(name)
  }

  prove does_own_work(caught_up, self, due, events, ending, ruling)
  prove works_on_standings(caught_up, self, due, events, now, ending, ruling)
  @settle(events, now)
}

// Ends any suspension, resets both counts and forgets the candidate's missed deadlines, so it also
// suits someone who's only been out of touch. Places that they declined stay declined.
pub fn WaitingList.reinstate(edit self, candidate: Str, now: Moment) -> List<Event> fails Refusal {
  claim succeeds == (old self).has_joined(candidate)
  claim if fails { identical(self, old self) }
  claim if succeeds { @wastes_no_place(now) }
  claim if succeeds { offers_in_turn(old self, self, result, now) }
  claim if succeeds { keeps_deadlines(old self, self, result, now, ending: none) }

  spec ruling = Ruling.reinstate(candidate)
  claim if succeeds { records_passes(old self, self, result, now, ruling) }
  claim if succeeds {
    keeps_standings(old self, self, result, now, ending: none, ruling)
  }

  @check_candidate(candidate)
  var events = @catch_up(now)
  spec (caught_up, due) = (self, events)
  if @suspension_of(candidate) is not none { events.push(:reinstated(candidate)) }
  @start_afresh(candidate)
  prove does_own_work(caught_up, self, due, events, ending: none, ruling)
  prove works_on_standings(caught_up, self, due, events, now, ending: none, ruling)
  @settle(events, now)
}

// Sets how many misses suspend a candidate until they're reinstated, or with none, removes the
// limit. It applies from each candidate's next miss, and offers that are overdue end under the old
// limit.
pub fn WaitingList.set_miss_limit(edit self, limit: Limit?, now: Moment) -> List<Event> {
  claim @miss_limit == limit
  claim @wastes_no_place(now)
  claim offers_in_turn(old self, self, result, now)
  claim records_passes(old self, self, result, now, ruling: none)
  claim keeps_deadlines(old self, self, result, now, ending: none)
  claim keeps_standings(old self, self, result, now, ending: none, ruling: none)

  events = @catch_up(now)
  spec (caught_up, due) = (self, events)
  @miss_limit = limit
  prove does_own_work(caught_up, self, due, events, ending: none, ruling: none)
  prove works_on_standings(caught_up, self, due, events, now, ending: none, ruling: none)
  @settle(events, now)
}

// Sets or removes the decline limit. It applies from each candidate's next decline, and moves the
// end of no suspension that has begun.
pub fn WaitingList.set_decline_limit(edit self, limit: DeclineLimit?, now: Moment) -> List<Event> {
  claim @decline_limit == limit
  claim @wastes_no_place(now)
  claim offers_in_turn(old self, self, result, now)
  claim records_passes(old self, self, result, now, ruling: none)
  claim keeps_deadlines(old self, self, result, now, ending: none)
  claim keeps_standings(old self, self, result, now, ending: none, ruling: none)

  events = @catch_up(now)
  spec (caught_up, due) = (self, events)
  @decline_limit = limit
  prove does_own_work(caught_up, self, due, events, ending: none, ruling: none)
  prove works_on_standings(caught_up, self, due, events, now, ending: none, ruling: none)
  @settle(events, now)
}

// Ends the offers and suspensions whose time is up, and makes the offers that are due. A new offer
// gets the whole reply time from `now`, however late this is called.
pub fn WaitingList.advance(edit self, now: Moment) -> List<Event> {
  claim @wastes_no_place(now)
  claim offers_in_turn(old self, self, result, now)
  claim records_passes(old self, self, result, now, ruling: none)
  claim keeps_deadlines(old self, self, result, now, ending: none)
  claim keeps_standings(old self, self, result, now, ending: none, ruling: none)
  claim silence_brings_no_offer(old self, self, now) and absence_costs_no_place(old self, self) by {
    expiring_does_no_harm(old self, self, result, now)
  }

  events = @catch_up(now)
  spec (caught_up, due) = (self, events)
  prove does_own_work(caught_up, self, due, events, ending: none, ruling: none)
  prove works_on_standings(caught_up, self, due, events, now, ending: none, ruling: none)
  @settle(events, now)
}

// Returns the first moment, from `now` on, at which `advance` would do something. That's a
// deadline, the end of a suspension, or the return of someone who wants a vacant place. Ask again
// after each change.
pub fn WaitingList.next_due(self, now: Moment) -> Moment? {
  claim if result is some(first) { first >= now and @is_due(first) }
  claim every moment: Moment {
    if moment >= now and @is_due(moment) { result is some(first) and first <= moment }
  }

  var due = @open_offers().map(offer => max(offer.deadline, now))
  vacant = @vacant_by_kind()
  for name, candidate in @candidates {
    invariant every moment in due { moment >= now and @is_due(moment) }
    invariant every other: Text {
      every moment: Moment {
        if moment >= now and not _rest.has(other) and @is_due_back(other, moment) {
          any first in due { first <= moment }
        }
      }
    }

    invariant every other: Text {
      every moment: Moment {
        if moment >= now and not _rest.has(other) and not @has_nothing_for(other, moment) {
          any first in due { first <= moment }
        }
      }
    }

    if candidate.suspension is some(suspension) and suspension.until is some(end) {
      prove @is_due_back(name, max(end, now))
      due.push(max(end, now))
    }

    back = next_reachable(candidate.absences, now)
    if @best_place_for(name, vacant, back) is not none { due.push(back) }
  }

  due.min()
}

// Does the work of `close`.
fn WaitingList.withdraw_and_shut(edit self, place: Str, edit events: List<Event>, now: Moment) {
  require @places.has(place)
  proved require if @offer_of(place) is some(offer) { now < offer.deadline }
  claim @is_open(place) == false and other_places_stay(old self, self, place)
  claim keeps_line_and_wishes(old self, self)
  claim every name: Text { @held_by(name) == (old self).held_by(name) }
  claim every name: Text {
    @offer_to(name) is none or @offer_to(name) == (old self).offer_to(name)
  }

  spec ending = withdrawal_of((old self).offer_of(place), now)
  claim does_own_work(old self, self, old events, events, ending, ruling: none)
  claim works_on_standings(old self, self, old events, events, now, ending, ruling: none)

  if @places[place].is_open { events.push(:closed(place)) }
  if @offer_of(place) is some(offer) {
    @end_offer(offer.candidate)
    events.push(:withdrawn(offer))
  }

  @shut(place)
}

// Does the work of `reclassify`.
fn WaitingList.change_kind(
  edit self,
  place: Str,
  kind: Str,
  edit events: List<Event>,
  now: Moment,
) {
  require @places.has(place)
  proved require @can_reclassify(place, kind)
  proved require every name: Text {
    if @offer_to(name) is some(offer) { now < offer.deadline }
  }

  proved require every event in events { event is not :reclassified(_, _, _) }
  claim @kind_of(place) == kind and other_places_stay(old self, self, place)
  claim @is_open(place) == (old self).is_open(place) and @line() == (old self).line()
  claim every name: Text {
    @held_by(name) == (old self).held_by(name)
      and @choices_of(name) == (old self).choices_of(name)
      and @absences_of(name) == (old self).absences_of(name)
      and (@offer_to(name) is none or @offer_to(name) == (old self).offer_to(name))
  }

  claim reports_new_kind(old self, events, place, kind)

  spec ending = withdrawal_of((old self).offer_lost_by(place, kind), now)
  claim does_own_work(old self, self, old events, events, ending, ruling: none)
  claim works_on_standings(old self, self, old events, events, now, ending, ruling: none)

  if @places[place].kind == kind { return }
  events.push(:reclassified(place, @places[place].kind, kind))
  if @offer_spoiled_by(place, kind) is some(offer) {
    @end_offer(offer.candidate)
    events.push(:withdrawn(offer))
  }

  @places[place].kind = kind
}

// Returns the open offer that would be no gain if this place had this kind. That can only be the
// offer of the place, or the offer to its holder.
fn WaitingList.offer_spoiled_by(self, place: Str, kind: Str) -> Offer? {
  require @places.has(place)
  claim result == @offer_lost_by(place, kind)

  match @places[place].use {
    :empty => none
    :offered(name) => if @wanted_by(name).has(kind) { none } else { @offer_to(name) }
    :held(name) => {
      offer = try @offer_to(name)
      better = ranked_above(@candidates[name].choices, kind)
      if better.has(@places[offer.place].kind) { none } else { offer }
    }
  }
}

// Does the work of `give_up_place`.
fn WaitingList.move_out(
  edit self,
  candidate: Str,
  place: Str,
  edit events: List<Event>,
  now: Moment,
) {
  proved require @held_by(candidate) == place
  claim @choices_of(candidate) == (old self).choices_above_own(candidate)
  claim @held_by(candidate) is none and others_keep_their_places(old self, self, candidate)
  claim @line() == (old self).line() and others_keep_their_wishes(old self, self, candidate)
  claim @absences_of(candidate) == (old self).absences_of(candidate)
  claim every name: Text { @offer_to(name) == (old self).offer_to(name) }
  claim every other: Text {
    @kind_of(other) == (old self).kind_of(other) and @is_open(other) == (old self).is_open(other)
  }

  claim does_own_work(old self, self, old events, events, ending: none, ruling: none)
  claim works_on_standings(old self, self, old events, events, now, ending: none, ruling: none)

  @choose(candidate, copy @wanted_by(candidate))
  _ = @vacate(candidate)
  events.push(:vacated(candidate, place))
}

// Does the work of `accept`.
fn WaitingList.take_up(edit self, offer: Offer, edit events: List<Event>, now: Moment) {
  proved require @has_offer(offer)
  claim @held_by(offer.candidate) == offer.place
  claim others_keep_their_places(old self, self, offer.candidate)
  claim keeps_line_and_wishes(old self, self)
  claim every place: Text { @is_open(place) == (old self).is_open(place) }
  claim every name: Text {
    @offer_to(name) is none or @offer_to(name) == (old self).offer_to(name)
  }

  spec ending = Event.accepted(offer)
  claim does_own_work(old self, self, old events, events, ending, ruling: none)
  claim works_on_standings(old self, self, old events, events, now, ending, ruling: none)

  events.push(:accepted(offer))
  @reset_counts(offer.candidate)
  @end_offer(offer.candidate)
  if @vacate(offer.candidate) is some(place) { events.push(:vacated(offer.candidate, place)) }
  prove same_passes(old self, self)
  prove sets_standing(old self, self, offer.candidate, Standing {})
  @move_in(offer.candidate, offer.place)

  // This makes the claims much quicker to prove.
  prove every name: Text { @suspension_of(name) == (old self).suspension_of(name) }
  prove every name: Text {
    every place: Text {
      @pass(name, place)
        == if @keeps_passes(name, place) { (old self).pass(name, place) } else { none }
    }
  }
}

// Declines an offer, for `decline` or `set_choices`.
fn WaitingList.turn_down(edit self, offer: Offer, edit events: List<Event>, now: Moment) {
  proved require @has_offer(offer) and now < offer.deadline
  claim only_offers_and_standings_changed(old self, self)
  claim every name: Text {
    @offer_to(name) == if name == offer.candidate { none } else { (old self).offer_to(name) }
  }

  spec ending = Event.declined(offer)
  claim does_own_work(old self, self, old events, events, ending, ruling: none)
  claim works_on_standings(old self, self, old events, events, now, ending, ruling: none)

  @end_offer(offer.candidate)
  @candidates[offer.candidate].add_pass(@place_position(offer.place), :declined)
  events.push(:declined(offer))
  if @count_decline(offer.candidate, now) is some(suspension) {
    events.push(:suspended(suspension))
  }
}

// Does the work of `leave`.
fn WaitingList.remove(edit self, candidate: Str, edit events: List<Event>, now: Moment) {
  require @candidates.has(candidate)
  proved require if @offer_to(candidate) is some(offer) { now < offer.deadline }
  claim @line() == (old self).line().filter(name => name != candidate)
  claim others_keep_their_places(old self, self, candidate)
  claim others_keep_their_wishes(old self, self, candidate)
  claim every place: Text {
    @kind_of(place) == (old self).kind_of(place) and @is_open(place) == (old self).is_open(place)
  }

  claim every name: Text {
    @offer_to(name) is none or @offer_to(name) == (old self).offer_to(name)
  }

  spec ending = withdrawal_of((old self).offer_to(candidate), now)
  claim does_own_work(old self, self, old events, events, ending, ruling: none)
  claim works_on_standings(old self, self, old events, events, now, ending, ruling: none)

  if @end_offer(candidate) is some(offer) { events.push(:withdrawn(offer)) }
  if @vacate(candidate) is some(place) { events.push(:vacated(candidate, place)) }
  @forget(candidate)
  prove every place: Text {
    if @stands_empty(place) {
      (old self).stands_empty(place) or any event in events { frees(event, place) }
    }
  }
}

// Closes a place that isn't on offer, and forgets its declines and missed deadlines.
fn WaitingList.shut(edit self, place: Str) {
  require @places.has(place) and @places[place].use is not :offered(_)
  claim @is_open(place) == false and other_places_stay(old self, self, place)
  claim same_standings(old self, self)
  claim every other: Text {
    @kind_of(other) == (old self).kind_of(other)
      and @holder_of(other) == (old self).holder_of(other)
      and @stands_empty(other) == (other != place and (old self).stands_empty(other))
  }

  claim every name: Text {
    every other: Text {
      @pass(name, other) == if other == place { none } else { (old self).pass(name, other) }
    }
  }

  @forget_passes(place)
  @places[place].is_open = false
}

// Replaces a candidate's choices with ones under which any offer that they have is still a gain.
fn WaitingList.choose(edit self, candidate: Str, take choices: List<Text>) {
  require @candidates.has(candidate)
  proved require @has_kinds(choices) and @unwanted_offer(candidate, choices) is none
  claim @choices_of(candidate) == old choices
    and others_keep_their_wishes(old self, self, candidate)
  claim @line() == (old self).line() and same_standings(old self, self)
  claim same_passes(old self, self)
  claim every name: Text {
    @offer_to(name) == (old self).offer_to(name)
      and @held_by(name) == (old self).held_by(name)
      and @absences_of(name) == (old self).absences_of(name)
      and @candidates.has(name) == (old self).candidates.has(name)
  }

  @candidates[candidate].choices = choices
}

// A reply names its place, so that a late or repeated one isn't taken to answer a different offer.
fn WaitingList.answerable_offer(self, candidate: Str, place: Str, now: Moment) -> Offer
    fails Refusal {
  offer = @offer_to(candidate) else fail :no_such_offer(candidate, place)
  if offer.place != place { fail :no_such_offer(candidate, place) }
  if offer.is_overdue(now) { fail :too_late(offer) }
  offer
}

fn WaitingList.check_place(self, place: Str) fails Refusal {
  if not @places.has(place) { fail :unknown_place(place) }
}

fn WaitingList.check_candidate(self, candidate: Str) fails Refusal {
  if not @candidates.has(candidate) { fail :unknown_candidate(candidate) }
}

// A misspelled kind would otherwise leave a candidate waiting forever, with no sign of it.
fn WaitingList.check_choices(self, choices: [Text]) fails Refusal {
  claim succeeds == @has_kinds(choices)

  for kind in choices {
    if not @places.any((_, place) => place.kind == kind) { fail :unknown_kind(kind) }
  }
}

// So would a kind whose last place became something else.
fn WaitingList.check_new_kind(self, place: Str, kind: Str) fails Refusal {
  require @places.has(place)
  claim succeeds == @can_reclassify(place, kind)

  prove every name: Text {
    if @choices_of(name) is some(choices) {
      every choice in choices {
        any other: Text { @kind_of(other) == choice }
      }
    }
  }

  old_kind = @places[place].kind
  if kind == old_kind { return }
  if @places.any((name, other) => name != place and other.kind == old_kind) { return }
  if @candidates.any((_, candidate) => candidate.choices.has(old_kind)) {
    fail :last_of_kind(place, old_kind)
  }
}

// Returns everyone on the list, in the order that they joined.
pub fn WaitingList.line(self) -> List<Text> { @candidates.keys() }

// Returns a candidate's position in `line`, counting from 1.
pub fn WaitingList.position(self, candidate: Str) -> Int? {
  (try @candidates.position(candidate)) + 1
}

pub fn WaitingList.place_names(self) -> List<Text> { @places.keys() }
pub fn WaitingList.kind_of(self, place: Str) -> Text? { @places.get(place)?.kind }
pub fn WaitingList.is_open(self, place: Str) -> Bool? { @places.get(place)?.is_open }

pub fn WaitingList.choices_of(self, candidate: Str) -> List<Text>? {
  @candidates.get(candidate)?.choices
}

pub fn WaitingList.absences_of(self, candidate: Str) -> List<Absence>? {
  @candidates.get(candidate)?.absences
}

// Returns how many offers a candidate has let expire since they last answered or were reinstated.
pub fn WaitingList.misses_of(self, candidate: Str) -> Size? { @candidates.get(candidate)?.misses }

// Returns how many offers a candidate has declined while holding no place, since they last accepted
// or were reinstated.
pub fn WaitingList.declines_of(self, candidate: Str) -> Size? {
  @candidates.get(candidate)?.declines
}

pub fn WaitingList.suspension_of(self, candidate: Str) -> Suspension? {
  (try @candidates.get(candidate)).suspension
}

// Returns the suspensions, in the line's order. One that's over is here until a call ends it.
pub fn WaitingList.suspensions(self) -> List<Suspension> {
  claim every suspension in result { @suspension_of(suspension.candidate) == suspension }
  claim every name: Text {
    if @suspension_of(name) is some(suspension) { result.has(suspension) }
  }

  @candidates.filter_map((_, candidate) => candidate.suspension)
}

// Returns the open offers, in the line's order. An overdue one is here until a call ends it.
pub fn WaitingList.open_offers(self) -> List<Offer> {
  claim every offer in result { @has_offer(offer) }
  claim every name: Text {
    if @offer_to(name) is some(offer) { result.has(offer) }
  }

  @candidates.filter_map((_, candidate) => candidate.offer)
}

// Returns a candidate's open offer.
pub fn WaitingList.offer_to(self, candidate: Str) -> Offer? {
  (try @candidates.get(candidate)).offer
}

// Returns the open offer of a place.
pub fn WaitingList.offer_of(self, place: Str) -> Offer? {
  if (try @places.get(place)).use is :offered(candidate) { @offer_to(candidate) } else { none }
}

pub fn WaitingList.held_by(self, candidate: Str) -> Text? { (try @candidates.get(candidate)).held }

pub fn WaitingList.holder_of(self, place: Str) -> Text? {
  if (try @places.get(place)).use is :held(candidate) { candidate } else { none }
}

// Returns those who'd gain by a place of this kind, in order, even if they're away or suspended.
pub fn WaitingList.waiting_for(self, kind: Str) -> List<Text> {
  @line().filter(name => @wanted_by(name).has(kind))
}

// Says why a candidate would be skipped if this place were vacant, or none if they're eligible.
pub fn WaitingList.skip_reason(self, candidate: Str, place: Str, now: Moment) -> SkipReason?
    fails Refusal {
  claim succeeds == (@has_joined(candidate) and @kind_of(place) is not none)
  claim if succeeds { (result is none) == @is_eligible(candidate, place, now) }
  claim if succeeds and result is some(reason) { @applies(reason, candidate, place, now) }

  @check_candidate(candidate)
  @check_place(place)
  @reason_to_skip(candidate, place, now)
}
