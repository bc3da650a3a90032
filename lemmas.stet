// What the proofs say about the steps inside a change. Nothing that a caller relies on is written
// in these terms, so a reader who only wants to know what's proved can stop at rules.stet.

part of waitlist

// The parts of a list that a step can change. `open_places` is which places are open.
spec type Part =
  | line
  | choices
  | absences
  | holders
  | offers
  | passes
  | standings
  | kinds
  | open_places

// Whether a step left alone all but these parts. That always includes leaving alone the reply time,
// the limits and the places' order.
spec fn changes_only(before: WaitingList, after: WaitingList, parts: [Part]) -> Bool {
  after.reply_time == before.reply_time
    and after.miss_limit == before.miss_limit
    and after.decline_limit == before.decline_limit
    and (every place: Text {
      after.places.position(place) == before.places.position(place)
    })
    and (parts.has(:line) or after.line() == before.line())
    and (parts.has(:choices)
      or every name: Text { after.choices_of(name) == before.choices_of(name) })
    and (parts.has(:absences)
      or every name: Text { after.absences_of(name) == before.absences_of(name) })
    and (parts.has(:holders) or same_holders(before, after))
    and (parts.has(:offers) or every name: Text { after.offer_to(name) == before.offer_to(name) })
    and (parts.has(:passes) or same_passes(before, after))
    and (parts.has(:standings) or same_standings(before, after))
    and (parts.has(:kinds) or every place: Text { after.kind_of(place) == before.kind_of(place) })
    and (parts.has(:open_places)
      or every place: Text { after.is_open(place) == before.is_open(place) })
    // This follows from the rest, but it's slow to prove each time.
    and (parts.has(:holders)
      or parts.has(:offers)
      or parts.has(:open_places)
      or same_vacancies(before, after))
}

spec fn same_holders(before: WaitingList, after: WaitingList) -> Bool {
  (every name: Text { after.held_by(name) == before.held_by(name) })
    and every place: Text { after.holder_of(place) == before.holder_of(place) }
}

spec fn same_vacancies(before: WaitingList, after: WaitingList) -> Bool {
  every place: Text { after.stands_empty(place) == before.stands_empty(place) }
}

// Whether this candidate now has this standing, and nothing else changed but that their missed
// places were dropped if it's a suspension.
spec fn gives_standing(
  before: WaitingList,
  after: WaitingList,
  name: Text,
  standing: Standing,
) -> Bool {
  changes_only(before, after, [:passes, :standings])
    and sets_standing(before, after, name, standing)
    and if standing.suspension is none {
      same_passes(before, after)
    } else {
      drops_missed_places(before, after, name)
    }
}

spec fn sets_standing(
  before: WaitingList,
  after: WaitingList,
  name: Text,
  standing: Standing,
) -> Bool {
  every other: Text {
    after.standing(other) == if other == name { standing } else { before.standing(other) }
  }
}

spec fn drops_missed_places(before: WaitingList, after: WaitingList, name: Text) -> Bool {
  every other: Text {
    every place: Text {
      after.pass(other, place)
        == if other == name {
          unless_missed(before.pass(name, place))
        } else {
          before.pass(other, place)
        }
    }
  }
}

spec fn drops_passes_of(before: WaitingList, after: WaitingList, place: Str) -> Bool {
  every name: Text {
    every other: Text {
      after.pass(name, other) == if other == place { none } else { before.pass(name, other) }
    }
  }
}

spec fn ends_vacancy(before: WaitingList, after: WaitingList, place: Str) -> Bool {
  every other: Text {
    after.stands_empty(other) == (other != place and before.stands_empty(other))
  }
}

// Whether a change left every open offer as it was, and gave any new one the whole reply time.
spec fn only_adds_offers(before: WaitingList, after: WaitingList, now: Moment) -> Bool {
  every name: Text {
    after.offer_to(name) == before.offer_to(name)
      or (before.offer_to(name) is none
        and after.offer_to(name)?.deadline == now + before.reply_time)
  }
}

spec fn adds_one_offer(before: WaitingList, after: WaitingList, name: Str, place: Str) -> Bool {
  before.offer_to(name) is none and after.offer_to(name)?.place == place and every other: Text {
    other == name or after.offer_to(other) == before.offer_to(other)
  }
}

// Whether a change made no place vacant, and nobody eligible for anything new.
spec fn opens_nothing_up(before: WaitingList, after: WaitingList, now: Moment) -> Bool {
  (every place: Text {
    if after.stands_empty(place) {
      before.stands_empty(place) and after.kind_of(place) == before.kind_of(place)
    }
  })
    and every name: Text {
      every place: Text {
        if after.is_eligible(name, place, now) { before.is_eligible(name, place, now) }
      }
    }
}

// Whether `ending` is the withdrawal of this open offer, or there's neither.
spec fn is_withdrawal(list: WaitingList, ending: Event?, offer: Offer?) -> Bool {
  open = offer else return ending is none
  list.has_offer(open) and ending == :withdrawn(open)
}

// Whether this event says that the place may need a new offer.
spec fn frees(event: Event, place: Text) -> Bool {
  match event {
    :opened(freed) | :vacated(_, freed) => freed == place
    :declined(offer) | :expired(offer) | :withdrawn(offer) => offer.place == place
    else => false
  }
}

spec fn WaitingList.lists_every_vacancy(self, vacant: Map<Text, List<Size>>) -> Bool {
  every name, place in @places {
    if @stands_empty(name) and @places.position(name) is some(index) {
      vacant.has(place.kind) and vacant[place.kind].has(index)
    }
  }
}

spec fn WaitingList.lists_only_vacancies(self, vacant: Map<Text, List<Size>>) -> Bool {
  every kind, indexes in vacant {
    every index in indexes {
      index < @places.size
        and @stands_empty(@places.key_at(index))
        and @kind_of(@places.key_at(index)) == kind
    }
  }
}

spec fn WaitingList.has_none_among(self, indexes: [Size], name: Str, now: Moment) -> Bool {
  every index in indexes {
    index < @places.size and not @is_eligible(name, @places.key_at(index), now)
  }
}

spec fn WaitingList.has_nothing_better_for(self, name: Str, place: Str, now: Moment) -> Bool {
  every better: Text {
    if @prefers(name, better, place) {
      not (@stands_empty(better) and @is_eligible(name, better, now))
    }
  }
}

// `start` is the list before any of this change's offers, which so far have gone to those ahead of
// `name`, who has `at` people ahead of them. They're now offered the best place that's left for
// them.
proof fn an_offer_in_turn_overtakes_nobody(
  start: WaitingList,
  before: WaitingList,
  after: WaitingList,
  name: Text,
  place: Text,
  at: Int,
  now: Moment,
) {
  require nobody_is_overtaken(start, before, now)
  require every other: Text {
    before.offer_to(other) == start.offer_to(other) or before.is_among_first(other, at)
  }

  require before.candidates.position(name) == at
  require before.stands_empty(place) and before.has_nothing_better_for(name, place, now)
  require changes_only(before, after, [:offers])
  require adds_one_offer(before, after, name, place)
  claim nobody_is_overtaken(start, after, now)

  prove every other: Text {
    after.candidates.position(other) == before.candidates.position(other)
  }

  prove every other: Text {
    every better: Text {
      if after.could_take(other, better, now) { before.could_take(other, better, now) }
    }
  }

  prove every other: Text {
    every better: Text {
      every worse: Text {
        after.prefers(other, better, worse) == before.prefers(other, better, worse)
      }
    }
  }

  prove every other: Text {
    other == place or after.offer_of(other) == before.offer_of(other)
  }

  prove every other: Text {
    if after.stands_empty(other) { before.stands_empty(other) }
  }
}

// `listed` has the vacancies before an offer of this place, and `left` is that without the place.
proof fn an_offer_fills_one_vacancy(
  before: WaitingList,
  after: WaitingList,
  name: Text,
  place: Text,
  listed: Map<Text, List<Size>>,
  left: Map<Text, List<Size>>,
) {
  require before.lists_every_vacancy(listed) and before.lists_only_vacancies(listed)
  require changes_only(before, after, [:offers]) and adds_one_offer(before, after, name, place)
  require every kind: Text {
    left.get(kind)
      == if before.kind_of(place) == kind {
        listed.get(kind)
          .map(indexes => indexes.filter(other => other != before.places.position(place)))
      } else {
        listed.get(kind)
      }
  }

  claim after.lists_every_vacancy(left) and after.lists_only_vacancies(left)

  prove every other: Text {
    after.stands_empty(other) == (before.stands_empty(other) and other != place)
  }
}

// Ending one offer doesn't change which places another's miss would count for. So overdue offers
// can be ended in any order.
proof fn offers_change_no_stakes(before: WaitingList, after: WaitingList) {
  require changes_only(before, after, [:offers, :passes, :standings])
  claim every name: Text {
    every place: Text {
      after.is_at_stake(name, place) == before.is_at_stake(name, place)
    }
  }
}

// Ending overdue offers changes neither whether a new kind is allowed, nor what it withdraws.
proof fn a_new_kind_can_be_judged_first(
  before: WaitingList,
  after: WaitingList,
  place: Text,
  kind: Text,
  now: Moment,
) {
  require changes_only(before, after, [:offers, :passes, :standings])
    and before.can_reclassify(place, kind)
  require every name: Text {
    after.offer_to(name)
      == if has_time_left(before.offer_to(name), now) { before.offer_to(name) } else { none }
  }

  claim after.can_reclassify(place, kind)
  claim if after.kind_of(place) == kind { after.offer_lost_by(place, kind) is none }
  claim withdrawal_of(after.offer_lost_by(place, kind), now)
    == withdrawal_of(before.offer_lost_by(place, kind), now)

  prove after.holder_of(place) == before.holder_of(place)
  prove after.offer_of(place)
    == if has_time_left(before.offer_of(place), now) { before.offer_of(place) } else { none }
}

// If only this candidate's holding changed, then only their old and new places changed hands.
proof fn only_their_place_changes_hands(before: WaitingList, after: WaitingList, candidate: Text) {
  require others_keep_their_places(before, after, candidate)
  claim every place: Text {
    after.holder_of(place) == before.holder_of(place)
      or before.held_by(candidate) == place
      or after.held_by(candidate) == place
  }
}
