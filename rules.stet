// The terms that the package's claims are written in. None of this is compiled, and it reads the
// list without calling the code that chooses an offer.

part of waitlist

// What every change that takes the time claims, unless it's refused. A change that itself answers
// or withdraws an offer gives that event as `ending`, and one that decides about a candidate gives
// its `ruling`.
pub spec fn keeps_the_rules(
  before: WaitingList,
  after: WaitingList,
  events: [Event],
  now: Moment,
  ending: Event?,
  ruling: Ruling?,
) -> Bool {
  after.wastes_no_place(now)
    and offers_in_turn(before, after, events, now)
    and keeps_deadlines(before, after, events, now, ending)
    and records_passes(before, after, events, now, ruling)
    and keeps_standings(before, after, events, now, ending, ruling)
}

// A kind that isn't among the choices ranks after all of them.
spec fn rank(choices: [Text], kind: Text) -> Int { choices.find(kind) else choices.size }

spec fn is_gain(choices: [Text], held: Text?, kind: Text, places: Map<Text, Place>) -> Bool {
  if not choices.has(kind) { return false }
  name = held else return true
  places.get(name) is some(own) and rank(choices, kind) < rank(choices, own.kind)
}

spec fn has_no_useless_offer(candidate: Candidate, places: Map<Text, Place>) -> Bool {
  offer = candidate.offer else return true
  places.get(offer.place) is some(place)
    and place.is_open
    and is_gain(candidate.choices, candidate.held, place.kind, places)
}

spec fn is_a_kind(kind: Text, places: Map<Text, Place>) -> Bool {
  any _, place in places { place.kind == kind }
}

spec fn has_no_stale_pass(candidate: Candidate, places: Map<Text, Place>) -> Bool {
  every index: Int {
    if candidate.pass(index) is some(pass) {
      0 <= index < places.size
        and (pass is :declined or candidate.suspension is none)
        and places.value_at(index).is_open
        and places.value_at(index).use is not :held(_)
        and if candidate.offer is some(offer) { places.position(offer.place) != index }
    }
  }
}

spec fn fits_suspension(name: Text, candidate: Candidate) -> Bool {
  if candidate.suspension is some(suspension) {
    suspension.candidate == name
      and candidate.offer is none
      and if suspension.until is some(end) { suspension.from < end }
  }
}

pub spec fn WaitingList.applies(
  self,
  reason: SkipReason,
  name: Str,
  place: Str,
  now: Moment,
) -> Bool {
  candidate = @candidates.get(name) else return false
  offered = @places.get(place) else return false
  match reason {
    :not_chosen => not candidate.choices.has(offered.kind)
    :holds_as_good => candidate.held is some(held)
      and @places.get(held) is some(own)
      and rank(candidate.choices, own.kind) <= rank(candidate.choices, offered.kind)
    :suspended => candidate.suspension is not none
    :declined => @pass(name, place) == :declined
    :missed_deadline => @pass(name, place) == :missed_deadline
    :unreachable => any absence in candidate.absences { absence.from <= now < absence.until }
    :has_open_offer => candidate.offer is not none
  }
}

// Whether nothing but an open offer could stand in this candidate's way.
spec fn WaitingList.could_take(self, name: Str, place: Str, now: Moment) -> Bool {
  @candidates.has(name)
    and @places.has(place)
    and not @applies(:not_chosen, name, place, now)
    and not @applies(:holds_as_good, name, place, now)
    and not @applies(:suspended, name, place, now)
    and not @applies(:declined, name, place, now)
    and not @applies(:missed_deadline, name, place, now)
    and not @applies(:unreachable, name, place, now)
}

pub spec fn WaitingList.is_eligible(self, name: Str, place: Str, now: Moment) -> Bool {
  @could_take(name, place, now) and not @applies(:has_open_offer, name, place, now)
}

// Whether these are the candidates at the front of the line, in order, each with a true reason.
spec fn WaitingList.explains(self, skipped: [Skip], place: Str, now: Moment) -> Bool {
  skipped.size <= @candidates.size and every i, skip in skipped {
    skip.candidate == @candidates.key_at(i) and @applies(skip.reason, skip.candidate, place, now)
  }
}

spec fn WaitingList.stands_empty(self, place: Str) -> Bool {
  @places.has(place) and @places[place].is_open and @places[place].use is :empty
}

spec fn WaitingList.has_nothing_for(self, name: Str, now: Moment) -> Bool {
  every place: Text {
    not (@stands_empty(place) and @is_eligible(name, place, now))
  }
}

// Whether no open place stands empty while someone is eligible for it.
pub spec fn WaitingList.wastes_no_place(self, now: Moment) -> Bool {
  every name: Text { @has_nothing_for(name, now) }
}

// Whether an offer is overdue at this moment, a suspension is over, or an offer could be made.
pub spec fn WaitingList.is_due(self, moment: Moment) -> Bool {
  not @wastes_no_place(moment)
    or (any name: Text { @offer_to(name) is some(offer) and moment >= offer.deadline })
    or any name: Text { @is_due_back(name, moment) }
}

spec fn WaitingList.is_due_back(self, name: Text, now: Moment) -> Bool {
  @suspension_of(name) is some(suspension) and suspension.until is some(end) and now >= end
}

// Whether everyone but this candidate holds just what they held before.
pub spec fn others_keep_their_places(
  before: WaitingList,
  after: WaitingList,
  candidate: Str,
) -> Bool {
  every other: Text {
    other == candidate or after.held_by(other) == before.held_by(other)
  }
}

// Whether everyone but this candidate has just the choices and absences that they had before.
pub spec fn others_keep_their_wishes(
  before: WaitingList,
  after: WaitingList,
  candidate: Str,
) -> Bool {
  every other: Text {
    other == candidate
      or (after.choices_of(other) == before.choices_of(other)
        and after.absences_of(other) == before.absences_of(other))
  }
}

// Whether every place but this one has the kind that it had, and is as open or closed as it was.
pub spec fn other_places_stay(before: WaitingList, after: WaitingList, place: Str) -> Bool {
  every other: Text {
    other == place
      or (after.kind_of(other) == before.kind_of(other)
        and after.is_open(other) == before.is_open(other))
  }
}

pub spec fn WaitingList.has_joined(self, candidate: Str) -> Bool { @candidates.has(candidate) }

pub spec fn WaitingList.has_kinds(self, choices: [Text]) -> Bool {
  every kind in choices { is_a_kind(kind, @places) }
}

// Returns the choices that a holder ranks above the place that they hold.
pub spec fn WaitingList.choices_above_own(self, candidate: Str) -> [Text]? {
  choices = try @choices_of(candidate)
  choices[..rank(choices, try @kind_of(try @held_by(candidate)))]
}

spec fn has_time_left(offer: Offer?, now: Moment) -> Bool {
  offer is some(open) and now < open.deadline
}

pub spec fn WaitingList.can_assign(self, candidate: Str, place: Str, now: Moment) -> Bool {
  @has_joined(candidate)
    and @held_by(candidate) is none
    and not has_time_left(@offer_to(candidate), now)
    and @kind_of(place) is not none
    and @holder_of(place) is none
    and not has_time_left(@offer_of(place), now)
}

pub spec fn WaitingList.can_answer(self, candidate: Str, place: Str, now: Moment) -> Bool {
  @offer_to(candidate) is some(offer) and offer.place == place and now < offer.deadline
}

pub spec fn WaitingList.has_offer(self, offer: Offer) -> Bool {
  @offer_to(offer.candidate) == offer
}

// Returns the candidate's open offer, if its place wouldn't be a gain under these choices.
pub spec fn WaitingList.unwanted_offer(self, name: Str, choices: [Text]) -> Offer? {
  offer = try @offer_to(name)
  if is_gain(choices, @held_by(name), try @kind_of(offer.place), @places) { none } else { offer }
}

// Whether this place exists, and every choice would still be some place's kind if it had this one.
pub spec fn WaitingList.can_reclassify(self, place: Str, kind: Str) -> Bool {
  @kind_of(place) is not none and every name: Text {
    if @choices_of(name) is some(choices) {
      every choice in choices {
        choice == kind or any other: Text { other != place and @kind_of(other) == choice }
      }
    }
  }
}

// Returns the offer of this place or to its holder, if it wouldn't be a gain under this kind.
pub spec fn WaitingList.offer_lost_by(self, place: Str, kind: Str) -> Offer? {
  if @offer_of(place) is some(offer) {
    choices = try @choices_of(offer.candidate)
    return if is_gain(choices, @held_by(offer.candidate), kind, @places) { none } else { offer }
  }

  holder = try @holder_of(place)
  upgrade = try @offer_to(holder)
  choices = try @choices_of(holder)
  if rank(choices, try @kind_of(upgrade.place)) < rank(choices, kind) { none } else { upgrade }
}

// Whether every offer that had time left, and would be a gain afterward, still stands.
pub spec fn keeps_useful_offers(before: WaitingList, after: WaitingList, now: Moment) -> Bool {
  every name: Text {
    if before.offer_to(name) is some(offer)
        and now < offer.deadline
        and after.choices_of(name) is some(choices)
        and after.kind_of(offer.place) is some(kind)
        and is_gain(choices, after.held_by(name), kind, after.places) {
      after.offer_to(name) == offer
    }
  }
}

// Whether `reclassified` is reported just if this place had another kind, and with both kinds.
pub spec fn reports_new_kind(before: WaitingList, events: [Event], place: Str, kind: Str) -> Bool {
  was = before.kind_of(place) else return false
  (was == kind or events.has(:reclassified(place, was, kind))) and every event in events {
    if event is :reclassified(changed, old_kind, new_kind) {
      changed == place and old_kind == was and new_kind == kind and was != kind
    }
  }
}

pub spec fn withdrawal_of(offer: Offer?, now: Moment) -> Event? {
  if has_time_left(offer, now) { :withdrawn(try offer) } else { none }
}

pub spec fn decline_of(offer: Offer?, now: Moment) -> Event? {
  if has_time_left(offer, now) { :declined(try offer) } else { none }
}

spec fn offer_ended_by(ending: Event?) -> Offer? {
  match try ending {
    :accepted(offer) | :declined(offer) | :withdrawn(offer) => offer
    else => none
  }
}

// Whether one change, and the events that it returned, kept to every deadline (NOTES.md's rule 5).
// If the change itself answers or withdraws an offer, `ending` is the event that says so.
pub spec fn keeps_deadlines(
  before: WaitingList,
  after: WaitingList,
  events: [Event],
  now: Moment,
  ending: Event?,
) -> Bool {
  // An overdue offer is reported as expired, whatever the change. Any other stands as it is, unless
  // it's the one that the change ends.
  (every name: Text {
    if before.offer_to(name) is some(offer) {
      if now >= offer.deadline {
        events.has(:expired(offer))
      } else {
        offer == offer_ended_by(ending) or after.offer_to(name) == offer
      }
    }
  })
    // An offer that's open afterward is one that still had time, or a new one with all of its time.
    and (every name: Text {
      if after.offer_to(name) is some(offer) {
        (before.has_offer(offer) and now < offer.deadline)
          or offer.deadline == now + before.reply_time
      }
    })
    // The change's own answer or withdrawal is reported.
    and (if ending is some(event) { events.has(event) })
    // Nobody is told that an offer has ended when it hasn't, or in a way that it didn't.
    and every event in events {
      match event {
        :expired(offer) => before.has_offer(offer) and now >= offer.deadline
        :accepted(offer) | :declined(offer) | :withdrawn(offer) =>
          event == ending and now < offer.deadline
        else => true
      }
    }
}

// Whether what an `offered` or `unfilled` event says is true of this list.
spec fn WaitingList.bears_out(self, event: Event, now: Moment) -> Bool {
  match event {
    :offered(offer, skipped) => @has_offer(offer)
      and offer.deadline == now + @reply_time
      and skipped.size < @candidates.size
      and offer.candidate == @candidates.key_at(skipped.size)
      and @explains(skipped, offer.place, now)
      and @could_take(offer.candidate, offer.place, now)
    :unfilled(place, skipped) =>
      @stands_empty(place) and skipped.size == @candidates.size and @explains(skipped, place, now)
    else => true
  }
}

spec fn announces(events: [Event], offer: Offer) -> Bool {
  any event in events { event is :offered(made, _) and made == offer }
}

spec fn reports_unfilled(events: [Event], place: Text) -> Bool {
  any event in events { event is :unfilled(left, _) and left == place }
}

spec fn WaitingList.prefers(self, name: Str, better: Str, worse: Str) -> Bool {
  @choices_of(name) is some(choices)
    and @kind_of(better) is some(high)
    and @kind_of(worse) is some(low)
    and rank(choices, high) < rank(choices, low)
}

spec fn WaitingList.is_among_first(self, name: Str, count: Int) -> Bool {
  @candidates.position(name) is some(at) and at < count
}

// Someone with an offer is skipped for every other place, so a poor offer could be used to pass
// them over. This says that when a change made someone an offer, no place that they'd rather have
// was left empty, or offered by that change to someone behind them.
spec fn nobody_is_overtaken(before: WaitingList, after: WaitingList, now: Moment) -> Bool {
  opaque

  every name: Text {
    every place: Text {
      if after.offer_to(name) is some(offer)
          and not before.has_offer(offer)
          and after.could_take(name, place, now)
          and after.prefers(name, place, offer.place) {
        not after.stands_empty(place)
          and if after.offer_of(place) is some(other) {
            before.has_offer(other)
              or after.is_among_first(other.candidate, after.candidates.position(name) else 0)
          }
      }
    }
  }
}

// Whether one change made its offers in turn, and gave true reasons (NOTES.md's rule 4).
pub spec fn offers_in_turn(
  before: WaitingList,
  after: WaitingList,
  events: [Event],
  now: Moment,
) -> Bool {
  // Each offer that's reported is open, and everyone ahead of its candidate has a true reason.
  (every event in events { after.bears_out(event, now) })
    and nobody_is_overtaken(before, after, now)
    // No offer is made without being reported.
    and (every name: Text {
      if after.offer_to(name) is some(offer) {
        (before.has_offer(offer) and now < offer.deadline) or announces(events, offer)
      }
    })
    // Nor is a place freed and left empty without saying why.
    and every place: Text {
      if after.stands_empty(place) {
        before.stands_empty(place) or reports_unfilled(events, place)
      }
    }
}

spec fn WaitingList.pass(self, name: Text, place: Text) -> Pass? {
  (try @candidates.get(name)).pass(try @places.position(place))
}

pub spec fn same_passes(before: WaitingList, after: WaitingList) -> Bool {
  every name: Text {
    every place: Text { after.pass(name, place) == before.pass(name, place) }
  }
}

// Whether this candidate's offer is overdue, and they could be reached at its deadline.
spec fn WaitingList.has_missed_offer(self, name: Text, now: Moment) -> Bool {
  @offer_to(name) is some(offer)
    and now >= offer.deadline
    and not @applies(:unreachable, name, offer.place, offer.deadline)
}

// Whether a deadline that this candidate missed would count for this place.
spec fn WaitingList.is_at_stake(self, name: Text, place: Text) -> Bool {
  @is_open(place) == true
    and @holder_of(place) is none
    and @choices_of(name) is some(choices)
    and @kind_of(place) is some(kind)
    and is_gain(choices, @held_by(name), kind, @places)
}

spec fn unless_missed(pass: Pass?) -> Pass? {
  if pass == :missed_deadline { none } else { pass }
}

// Returns the pass as it will be once the overdue offers have ended. A decline stays a decline.
spec fn WaitingList.pass_by(self, name: Text, place: Text, now: Moment) -> Pass? {
  if @suspension_for_misses(name, now) is not none {
    unless_missed(@pass(name, place))
  } else if @pass(name, place) is none
      and @has_missed_offer(name, now)
      and @is_at_stake(name, place) {
    :missed_deadline
  } else {
    @pass(name, place)
  }
}

// What the organiser decides about one candidate, by the change of that name.
pub type Ruling = reconsider(Text, Text) | suspend(Suspension) | reinstate(Text)

// Whether one change recorded the deadlines that were missed and any decline that it reported, and
// no others, and forgot only those that it should (NOTES.md's rules 8 and 9).
pub spec fn records_passes(
  before: WaitingList,
  after: WaitingList,
  events: [Event],
  now: Moment,
  ruling: Ruling?,
) -> Bool {
  every name: Text {
    every place: Text {
      after.pass(name, place)
        == if ruling == :reconsider(name, place) or not after.keeps_passes(name, place) {
          none
        } else if reports_decline(before, events, name, place) {
          :declined
        } else if ruling == :reinstate(name) or after.suspension_of(name) is not none {
          unless_missed(before.pass_by(name, place, now))
        } else {
          before.pass_by(name, place, now)
        }
    }
  }
}

spec fn WaitingList.keeps_passes(self, name: Text, place: Text) -> Bool {
  @has_joined(name) and @is_open(place) == true and @holder_of(place) is none
}

spec fn reports_decline(before: WaitingList, events: [Event], name: Text, place: Text) -> Bool {
  before.offer_to(name) is some(offer) and offer.place == place and events.has(:declined(offer))
}

// A candidate's counts and suspension. Someone who isn't in the line has none of these.
spec data Standing { misses: Int = 0, declines: Int = 0, suspension: Suspension? = none }

spec fn WaitingList.standing(self, name: Text) -> Standing {
  Standing {
    misses: @misses_of(name) else 0,
    declines: @declines_of(name) else 0,
    suspension: @suspension_of(name),
  }
}

pub spec fn same_standings(before: WaitingList, after: WaitingList) -> Bool {
  every name: Text { after.standing(name) == before.standing(name) }
}

// Returns the suspension that this candidate's overdue offer brings, if any.
spec fn WaitingList.suspension_for_misses(self, name: Text, now: Moment) -> Suspension? {
  limit = try @miss_limit
  if not @has_missed_offer(name, now) or @standing(name).misses + 1 < limit { return none }
  Suspension { candidate: name, cause: :misses, from: now, until: none }
}

// Returns the standing as it will be once the overdue offers have ended.
spec fn WaitingList.standing_after_deadline(self, name: Text, now: Moment) -> Standing {
  if not @has_missed_offer(name, now) { return @standing(name) }
  Standing {
    misses: @standing(name).misses + 1,
    declines: @standing(name).declines,
    suspension: @suspension_for_misses(name, now),
  }
}

// Returns the standing as it will be once the suspensions that are over have ended too.
spec fn WaitingList.standing_by(self, name: Text, now: Moment) -> Standing {
  if @is_due_back(name, now) { Standing {} } else { @standing_after_deadline(name, now) }
}

// Returns the suspension that a decline by this candidate would bring, if any.
spec fn WaitingList.suspension_for_declines(self, name: Text, now: Moment) -> Suspension? {
  limit = try @decline_limit
  if @held_by(name) is not none or @standing(name).declines + 1 < limit.declines { return none }
  Suspension { candidate: name, cause: :declines, from: now, until: now + limit.length }
}

// Returns the suspension that a change's own work begins, if any.
spec fn WaitingList.own_suspension(
  self,
  now: Moment,
  ending: Event?,
  ruling: Ruling?,
) -> Suspension? {
  if ruling is some(:suspend(suspension)) { return suspension }
  if ending is some(:declined(offer)) {
    @suspension_for_declines(offer.candidate, now)
  } else {
    none
  }
}

// Returns what a change's own work makes of the standing that it finds.
spec fn WaitingList.standing_after_work(
  self,
  name: Text,
  found: Standing,
  now: Moment,
  ending: Event?,
  ruling: Ruling?,
) -> Standing {
  if ruling == :reinstate(name) { return Standing {} }
  if ruling is some(:suspend(suspension)) and suspension.candidate == name {
    return Standing { ..found, suspension }
  }

  match ending {
    some(:accepted(offer)) if offer.candidate == name => Standing {}
    some(:declined(offer)) if offer.candidate == name => Standing {
      misses: 0,
      declines: found.declines + if @held_by(name) is none { 1 } else { 0 },
      suspension: @suspension_for_declines(name, now),
    }
    else => found
  }
}

// Whether one change left just the counts and suspensions that it should, and reported just the
// suspensions that began or ended.
pub spec fn keeps_standings(
  before: WaitingList,
  after: WaitingList,
  events: [Event],
  now: Moment,
  ending: Event?,
  ruling: Ruling?,
) -> Bool {
  opaque

  (every name: Text {
    if after.has_joined(name) {
      after.standing(name)
        == before.standing_after_work(name, before.standing_by(name, now), now, ending, ruling)
    }
  })
    and (every suspension: Suspension {
      events.has(:suspended(suspension))
        == (before.suspension_for_misses(suspension.candidate, now) == suspension
          or before.own_suspension(now, ending, ruling) == suspension)
    })
    and every name: Text {
      events.has(:reinstated(name))
        == (before.is_due_back(name, now)
          or (ruling == :reinstate(name) and before.standing_by(name, now).suspension is not none))
    }
}

// Whether this candidate, if they're newly suspended, had an offer and has reached a limit that the
// list already had. They weren't away at a deadline that did it, and held no place if a decline did
// (NOTES.md's rules 9 and 10).
pub spec fn only_a_limit_suspends(before: WaitingList, after: WaitingList, name: Text) -> Bool {
  suspension = after.suspension_of(name) else return true
  if before.suspension_of(name) == suspension { return true }
  offer = before.offer_to(name) else return false
  match suspension.cause {
    :misses => before.miss_limit is some(limit)
      and after.standing(name).misses >= limit
      and suspension.from >= offer.deadline
      and not before.applies(:unreachable, name, offer.place, offer.deadline)
    :declines => before.decline_limit is some(limit)
      and after.standing(name).declines >= limit.declines
      and before.held_by(name) is none
    :organiser => false
  }
}

// Whether nobody who let a deadline go by was given another place to keep from the line.
pub spec fn silence_brings_no_offer(before: WaitingList, after: WaitingList, now: Moment) -> Bool {
  every name: Text {
    if before.has_missed_offer(name, now) { after.offer_to(name) is none }
  }
}

// Whether those who are away at their deadline can still have, at any time, all that they could.
pub spec fn absence_costs_no_place(before: WaitingList, after: WaitingList) -> Bool {
  every name: Text {
    if before.offer_to(name) is some(offer)
        and before.applies(:unreachable, name, offer.place, offer.deadline) {
      every place: Text {
        every moment: Moment {
          if before.could_take(name, place, moment) { after.could_take(name, place, moment) }
        }
      }
    }
  }
}
