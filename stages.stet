// A change has three stages: it catches up with the time, does its own work, and makes new offers.
// This says what each stage does, and proves that together they keep the rules in rules.stet.

part of waitlist

// What the first stage, which reports `due`, does to offers.
spec fn ends_overdue_offers(
  before: WaitingList,
  after: WaitingList,
  due: [Event],
  now: Moment,
) -> Bool {
  opaque

  after.reply_time == before.reply_time
    and (every name: Text {
      if before.offer_to(name) is some(offer) and now >= offer.deadline {
        after.offer_to(name) is none and due.has(:expired(offer))
      } else {
        after.offer_to(name) == before.offer_to(name)
      }
    })
    and (every name: Text {
      every place: Text { after.pass(name, place) == before.pass_by(name, place, now) }
    })
    and (every event in due {
      event is :suspended(_) | :reinstated(_)
        or (event is :expired(offer) and before.has_offer(offer) and now >= offer.deadline)
    })
    and every place: Text {
      if after.stands_empty(place) {
        before.stands_empty(place) or any event in due { frees(event, place) }
      }
    }
}

// What the first stage does to counts and suspensions.
spec fn updates_standings(
  before: WaitingList,
  after: WaitingList,
  due: [Event],
  now: Moment,
) -> Bool {
  opaque

  after.decline_limit == before.decline_limit
    and (every name: Text {
      after.standing(name) == before.standing_by(name, now)
        and after.held_by(name) == before.held_by(name)
    })
    and (every suspension: Suspension {
      due.has(:suspended(suspension))
        == (before.suspension_for_misses(suspension.candidate, now) == suspension)
    })
    and every name: Text { due.has(:reinstated(name)) == before.is_due_back(name, now) }
}

// The second stage, which adds to `due` to make `events`. It ends no offer but the one that
// `ending` reports.
spec fn does_own_work(
  before: WaitingList,
  after: WaitingList,
  due: [Event],
  events: [Event],
  ending: Event?,
  ruling: Ruling?,
) -> Bool {
  opaque

  ended = offer_ended_by(ending)
  after.reply_time == before.reply_time
    and (if ending is some(event) {
      events.has(event) and ended is some(offer) and before.has_offer(offer)
    })
    and (every name: Text {
      after.offer_to(name) == if ended?.candidate == name { none } else { before.offer_to(name) }
    })
    and (every event in due { events.has(event) })
    and (every event in events {
      due.has(event)
        or event == ending
        or event is :opened(_) | :closed(_) | :assigned(_, _) | :vacated(_, _)
        or event is :suspended(_) | :reinstated(_) | :reclassified(_, _, _)
    })
    and (every place: Text {
      if after.stands_empty(place) {
        before.stands_empty(place) or any event in events { frees(event, place) }
      }
    })
    and every name: Text {
      every place: Text {
        after.pass(name, place)
          == if ruling == :reconsider(name, place) or not after.keeps_passes(name, place) {
            none
          } else if ending is some(:declined(offer))
              and offer.candidate == name
              and offer.place == place {
                :declined
              } else if ruling == :reinstate(name)
                  or after.suspension_of(name) != before.suspension_of(name) {
                    unless_missed(before.pass(name, place))
                  } else {
                    before.pass(name, place)
                  }
      }
    }
}

// What the second stage does to counts and suspensions.
spec fn works_on_standings(
  before: WaitingList,
  after: WaitingList,
  due: [Event],
  events: [Event],
  now: Moment,
  ending: Event?,
  ruling: Ruling?,
) -> Bool {
  opaque

  (every name: Text {
    if after.has_joined(name) {
      after.standing(name)
        == before.standing_after_work(name, before.standing(name), now, ending, ruling)
    }
  })
    and (every suspension: Suspension {
      events.has(:suspended(suspension))
        == (due.has(:suspended(suspension))
          or before.own_suspension(now, ending, ruling) == suspension)
    })
    and every name: Text {
      events.has(:reinstated(name))
        == (due.has(:reinstated(name))
          or (ruling == :reinstate(name) and before.suspension_of(name) is not none))
    }
}

// The last stage, which adds to `so_far` to make `events`.
spec fn makes_offers(
  before: WaitingList,
  after: WaitingList,
  so_far: [Event],
  events: [Event],
  now: Moment,
) -> Bool {
  opaque

  changes_only(before, after, [:offers])
    and nobody_is_overtaken(before, after, now)
    // Offers stand, and a new one is reported.
    and only_adds_offers(before, after, now)
    and (every name: Text {
      if after.offer_to(name) is some(offer) { before.has_offer(offer) or announces(events, offer) }
    })
    // The change's own events are kept, and those that are added are true.
    and (every event in so_far { events.has(event) })
    and (every event in events {
      so_far.has(event)
        or (event is :offered(_, _) | :unfilled(_, _) and after.bears_out(event, now))
    })
    // A place that was freed, by the change or by a deadline, isn't left empty in silence.
    and every place: Text {
      if after.stands_empty(place) and not reports_unfilled(events, place) {
        before.stands_empty(place) and every event in so_far { not frees(event, place) }
      }
    }
}

// This lemma and the next prove `settle`'s claims. The prover finds them by their `about` lines.
proof fn the_stages_keep_the_rules(
  start: WaitingList,
  caught_up: WaitingList,
  worked: WaitingList,
  after: WaitingList,
  due: [Event],
  so_far: [Event],
  events: [Event],
  now: Moment,
  ending: Event?,
  ruling: Ruling?,
) {
  about ends_overdue_offers(start, caught_up, due, now),
    does_own_work(caught_up, worked, due, so_far, ending, ruling),
    makes_offers(worked, after, so_far, events, now)

  require ends_overdue_offers(start, caught_up, due, now)
  require does_own_work(caught_up, worked, due, so_far, ending, ruling)
  require makes_offers(worked, after, so_far, events, now)

  claim offers_in_turn(start, after, events, now)
  claim keeps_deadlines(start, after, events, now, ending)
  claim records_passes(start, after, events, now, ruling)

  prove every name: Text {
    every place: Text {
      after.keeps_passes(name, place) == worked.keeps_passes(name, place)
    }
  }
}

proof fn the_stages_keep_the_standings(
  start: WaitingList,
  caught_up: WaitingList,
  worked: WaitingList,
  after: WaitingList,
  due: [Event],
  so_far: [Event],
  events: [Event],
  now: Moment,
  ending: Event?,
  ruling: Ruling?,
) {
  about updates_standings(start, caught_up, due, now),
    works_on_standings(caught_up, worked, due, so_far, now, ending, ruling),
    makes_offers(worked, after, so_far, events, now)

  require ends_overdue_offers(start, caught_up, due, now)
  require updates_standings(start, caught_up, due, now)
  require does_own_work(caught_up, worked, due, so_far, ending, ruling)
  require works_on_standings(caught_up, worked, due, so_far, now, ending, ruling)
  require makes_offers(worked, after, so_far, events, now)

  claim keeps_standings(start, after, events, now, ending, ruling)
  claim every name: Text {
    (ruling is some(:suspend(suspension)) and suspension.candidate == name)
      or only_a_limit_suspends(start, after, name)
  }
}

// A change with no work of its own does neither of the harms that a missed deadline could.
proof fn expiring_does_no_harm(
  start: WaitingList,
  after: WaitingList,
  events: [Event],
  now: Moment,
) {
  require changes_only(start, after, [:offers, :passes, :standings])
  require keeps_standings(start, after, events, now, ending: none, ruling: none)
  require keeps_deadlines(start, after, events, now, ending: none)
  require records_passes(start, after, events, now, ruling: none)

  claim silence_brings_no_offer(start, after, now)
  claim absence_costs_no_place(start, after)

  offers_change_no_stakes(start, after)
  prove every name: Text {
    if after.offer_to(name) is some(offer) {
      after.is_at_stake(name, offer.place)
        and after.keeps_passes(name, offer.place)
        and after.pass(name, offer.place) is none
    }
  }
}

// The one offer that a change of kind may withdraw is no gain afterward.
proof fn a_new_kind_ends_no_useful_offer(
  start: WaitingList,
  after: WaitingList,
  events: [Event],
  place: Text,
  kind: Text,
  now: Moment,
) {
  require after.kind_of(place) == kind and other_places_stay(start, after, place)
  require every name: Text {
    after.choices_of(name) == start.choices_of(name) and after.held_by(name) == start.held_by(name)
  }

  require keeps_deadlines(
    start,
    after,
    events,
    now,
    withdrawal_of(start.offer_lost_by(place, kind), now),
  )
  claim keeps_useful_offers(start, after, now)
}
