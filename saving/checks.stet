// What loading refuses. A list is refused whole, and is never repaired.
//
// - Reading the JSON refuses a value that doesn't fit its type, such as a limit of 0, a negative
//   count or an absence that ends by its start. `json.decode_strict` also refuses an unknown field.
// - `from_stand_in` refuses a reply time that isn't positive, a name that's there twice, and a pass
//   that's saved by the name of someone who isn't in the line.
// - `is_possible`, below, refuses whatever else would break a claim of WaitingList's.
//
// A caller's saved/ folder keeps a copy of this code, and their `stet check` fails unless it can
// prove that a new version loads the same lists. So try any reshaping on such a caller first.

part of waitlist

// A check takes one place or candidate, unless it first gathers a set from the places. Then it
// takes the whole line, so that it only goes through the places once.
fn is_possible(places: Map<Text, Place>, candidates: Map<Text, Candidate>) -> Bool {
  claim result == has_possible_parts(places, candidates)

  places.all((name, place) => place_is_linked(name, place, candidates))
    and candidates.all((name, each) => candidate_is_linked(name, each, places))
    and candidates.all((_, each) => offer_is_possible(each, places))
    and all_passes_are_possible(candidates, places)
    and candidates.all((name, each) => suspension_is_possible(name, each))
    and all_choices_are_possible(candidates, places)
}

// An offer has to be of an open place that's a gain.
fn offer_is_possible(candidate: Candidate, places: Map<Text, Place>) -> Bool {
  claim result == has_no_useless_offer(candidate, places)

  offer = candidate.offer else return true
  place = places.get(offer.place) else return false
  if candidate.held is some(held) and not places.has(held) { return false }
  place.is_open and gains(candidate.choices, candidate.held, places).has(place.kind)
}

fn all_passes_are_possible(candidates: Map<Text, Candidate>, places: Map<Text, Place>) -> Bool {
  claim result == every _, each in candidates { has_no_stale_pass(each, places) }

  var unheld = PlaceSet.new()
  for index in 0..places.size {
    if places.value_at(index).is_open_and_unheld() { unheld.add(index) }
  }

  candidates.all((_, each) => passes_are_possible(each, unheld, places))
}

// A pass has to be of an open place that nobody holds, and that isn't on offer to this candidate.
// Someone who's suspended can only have declines.
fn passes_are_possible(candidate: Candidate, unheld: PlaceSet, places: Map<Text, Place>) -> Bool {
  proved require every index: Int { unheld.has(index) == is_unheld_at(places, index) }
  claim result == has_no_stale_pass(candidate, places)

  if not unheld.has_all(candidate.declined) or not unheld.has_all(candidate.missed) { return false }
  if candidate.suspension is not none and not candidate.declined.has_all(candidate.missed) {
    return false
  }

  offer = candidate.offer else return true
  index = places.position(offer.place) else return true
  candidate.pass(index) is none
}

// A suspension has to be this candidate's, and to end after it starts. They can't have an offer.
fn suspension_is_possible(name: Str, candidate: Candidate) -> Bool {
  claim result == fits_suspension(name, candidate)

  suspension = candidate.suspension else return true
  suspension.candidate == name
    and candidate.offer is none
    and not suspension.is_over(suspension.from)
}

// Each choice has to be some place's kind.
fn all_choices_are_possible(candidates: Map<Text, Candidate>, places: Map<Text, Place>) -> Bool {
  claim result == every _, each in candidates {
    every kind in each.choices { is_a_kind(kind, places) }
  }

  kinds = Set.of(places.map((_, place) => place.kind[..]))
  candidates.all((_, each) => each.choices.all(kind => kinds.has(kind)))
}

// Returns none if a name is there twice.
fn by_name<V: Owned + Copy>(pairs: [(Text, V)]) -> Map<Text, V>? {
  claim if result is some(map) { lists(pairs, map) }
  claim every map: Map<Text, V> {
    if lists(pairs, map) { result is not none }
  }

  var map = Map<Text, V>()
  for at, (name, value) in pairs {
    invariant lists(pairs[..at], map)

    if map.has(name) { return none }
    map[name] = value
  }

  map
}
