// Rules in terms of what a caller can ask. All but the last hold of every list, however it was
// made, and the last compares two changes. This file is only here for its proofs, and the package's
// users can't import it.

import ./waitlist { WaitingList }

pub proof fn a_place_is_promised_once(list: WaitingList, one: Text, other: Text, place: Text) {
  claim if list.held_by(one) == place and list.held_by(other) == place { one == other }
  claim if list.offer_to(one)?.place == place and list.offer_to(other)?.place == place {
    one == other
  }

  claim not (list.held_by(one) == place and list.offer_to(other)?.place == place)
}

pub proof fn a_candidate_has_one_of_each(
  list: WaitingList,
  candidate: Text,
  one: Text,
  other: Text,
) {
  claim if list.holder_of(one) == candidate and list.holder_of(other) == candidate { one == other }
  claim if list.offer_of(one)?.candidate == candidate
      and list.offer_of(other)?.candidate == candidate {
    one == other
  }
}

pub proof fn both_sides_agree(list: WaitingList, candidate: Text, place: Text) {
  claim (list.held_by(candidate) == place) == (list.holder_of(place) == candidate)
  claim (list.offer_to(candidate)?.place == place) == (list.offer_of(place)?.candidate == candidate)
}

// Accepting an offer never moves someone to a closed place, or to one that they like no better.
pub proof fn an_offer_is_worth_taking(list: WaitingList, candidate: Text) {
  claim if list.offer_to(candidate) is some(offer) {
    list.is_open(offer.place) == true
      and list.kind_of(offer.place) is some(kind)
      and list.choices_of(candidate) is some(choices)
      and choices.find(kind) is some(rank)
      and if list.held_by(candidate) is some(held) {
        list.kind_of(held) is some(own) and not choices[..rank + 1].has(own)
      }
  }
}

pub proof fn nobody_suspended_has_an_offer(list: WaitingList, candidate: Text, place: Text) {
  claim if list.suspension_of(candidate) is not none {
    list.offer_to(candidate) is none and list.offer_of(place)?.candidate != candidate
  }
}

// If new choices end an offer that could still be declined, the counts and the suspension are just
// those that declining it would leave. A lemma can't call a method that edits a list, so this is an
// ordinary function, which is proved to return true.
pub fn new_choices_dodge_no_limit(
  list: WaitingList,
  name: Str,
  choices: List<Text>,
  now: Moment,
) -> Bool {
  claim result

  offer = list.offer_to(name) else return true
  var chosen = copy list, declined = copy list
  _ = chosen.set_choices(name, choices, now) catch _ { return true }
  _ = declined.decline(name, offer.place, now) catch _ { return true }
  chosen.offer_to(name) == offer
    or (chosen.declines_of(name) == declined.declines_of(name)
      and chosen.misses_of(name) == declined.misses_of(name)
      and chosen.suspension_of(name) == declined.suspension_of(name))
}
