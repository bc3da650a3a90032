// Lets a list be saved as JSON, alone or as a field of the caller's own type.

part of waitlist

// A list is saved with arrays in place of its Maps, which would be written as objects. A database
// or a tool may sort an object's keys, and that would reorder the line.
data Saved {
  reply_seconds: time.Seconds,
  miss_limit: Limit?,
  decline_limit: DeclineLimit?,
  places: List<(Text, Place)>,
  line: List<(Text, Candidate)>,
}

// Most counts are zero, and a long line would be much larger with them.
Candidate is Json { omits_defaults = true }

pub WaitingList is Json

pub WaitingList is StandIn {
  fn stand_in(self) -> Saved {
    claim describes(result, self)

    Saved {
      reply_seconds: @reply_time,
      miss_limit: @miss_limit,
      decline_limit: @decline_limit,
      places: (copy @places).into_list(),
      line: (copy @candidates).into_list(),
    }
  }

  rejection = "must have a reply time, no name twice, no suspension that ends by its start, and places, choices, offers and suspensions that agree"

  fn from_stand_in(take saved: Saved) -> WaitingList? {
    // These checks refuse no list that the package can make, and the line keeps its order.
    claim every list: WaitingList {
      if describes(old saved, list) { result is not none }
    }

    claim if result is some(loaded) { describes(old saved, loaded) }

    reply_time = try ReplyTime.of(saved.reply_seconds)
    places = try by_name(saved.places)
    candidates = try by_name(saved.line)
    prove every list: WaitingList {
      if describes(old saved, list) {
        identical(places.entry_list(), list.places.entry_list())
          and identical(candidates.entry_list(), list.candidates.entry_list())
      }
    }

    if not places.all((name, place) => place_is_linked(name, place, candidates)) { return none }
    if not candidates.all((name, each) => candidate_is_linked(name, each, places)) { return none }
    if not candidates.all((_, each) => offer_is_possible(each, places)) { return none }
    if not places.all((_, place) => passes_are_possible(place, candidates)) { return none }
    if not candidates.all((name, each) => suspension_is_possible(name, each)) { return none }
    if not choices_are_kinds(candidates, places) { return none }
    WaitingList {
      reply_time,
      miss_limit: saved.miss_limit,
      decline_limit: saved.decline_limit,
      places,
      candidates,
    }
  }
}

// Whether this has all of the list, in its order, and nothing else.
spec fn describes(saved: Saved, list: WaitingList) -> Bool {
  saved.reply_seconds == list.reply_time
    and saved.miss_limit == list.miss_limit
    and saved.decline_limit == list.decline_limit
    and lists(saved.places, list.places)
    and lists(saved.line, list.candidates)
}

spec fn lists<V: Owned + Copy>(pairs: [(Text, V)], map: Map<Text, V>) -> Bool {
  pairs.size == map.size
    and every i, entry in map.entry_list() { identical(pairs[i], (entry.key, entry.value)) }
}

// Returns none if a name is there twice.
fn by_name<V: Owned + Copy>(pairs: [(Text, V)]) -> Map<Text, V>? {
  claim if result is some(map) { lists(pairs, map) }
  claim every map: Map<Text, V> {
    if lists(pairs, map) { result is not none }
  }

  var map = Map<Text, V>()
  for at, (name, value) in pairs {
    invariant lists(pairs[..at], map)

    if map.has(name) { return none }
    map[name] = value
  }

  map
}

fn choices_are_kinds(candidates: Map<Text, Candidate>, places: Map<Text, Place>) -> Bool {
  claim result == every _, each in candidates {
    every kind in each.choices { is_a_kind(kind, places) }
  }

  kinds = Set.of(places.map((_, place) => place.kind[..]))
  candidates.all((_, each) => each.choices.all(kind => kinds.has(kind)))
}

fn offer_is_possible(candidate: Candidate, places: Map<Text, Place>) -> Bool {
  claim result == has_no_useless_offer(candidate, places)

  offer = candidate.offer else return true
  place = places.get(offer.place) else return false
  if candidate.held is some(held) and not places.has(held) { return false }
  place.is_open and gains(candidate.choices, candidate.held, places).has(place.kind)
}

fn passes_are_possible(place: Place, candidates: Map<Text, Candidate>) -> Bool {
  claim result == has_no_stale_pass(place, candidates)

  if not place.is_open or place.use is :held(_) { return place.passes.is_empty() }
  if place.use is :offered(to) and place.passes.has(to) { return false }
  place.passes.all((name, pass) => {
    candidates.get(name) is some(candidate) and (pass is :declined or candidate.suspension is none)
  })
}

fn suspension_is_possible(name: Str, candidate: Candidate) -> Bool {
  claim result == fits_suspension(name, candidate)

  suspension = candidate.suspension else return true
  suspension.candidate == name
    and candidate.offer is none
    and not suspension.is_over(suspension.from)
}
