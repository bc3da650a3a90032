// Lets a list be saved as JSON, alone or as a field of the caller's own type.

part of waitlist

// A list is saved with arrays in place of its Maps, which would be written as objects. A database
// or a tool may sort an object's keys, and that would reorder the line.
data Saved {
  reply_seconds: time.Seconds,
  miss_limit: Limit?,
  decline_limit: DeclineLimit?,
  places: List<(Text, SavedPlace)>,
  line: List<(Text, Candidate)>,
}

// A candidate who has few passes is named in the `passes` of those places, as everyone was in
// earlier versions. Anyone else's are saved with the candidate, as bits.
data SavedPlace {
  kind: Text,
  is_open: Bool = false,
  use: Use = :empty,
  passes: Map<Text, Pass> = Map(),
}

// Most counts are zero, and a long line would be much larger with them.
Candidate is Json { omits_defaults = true }

pub WaitingList is Json

pub WaitingList is StandIn {
  fn stand_in(self) -> Saved {
    claim describes(result, self)

    var places = @places.map((name, place) => (copy name, place.for_saving()))
    var line = (copy @candidates).into_list()
    for edit entry in line {
      if has_few_passes(entry.0, entry.1, @places.size) {
        name_passes(entry.0, edit entry.1, edit places)
      }
    }

    Saved {
      reply_seconds: @reply_time,
      miss_limit: @miss_limit,
      decline_limit: @decline_limit,
      places,
      line,
    }
  }

  rejection = "must have a reply time, no name twice, no suspension that ends by its start, and places, choices, offers and suspensions that agree"

  fn from_stand_in(take saved: Saved) -> WaitingList? {
    // These checks refuse no list that the package can make, and the line keeps its order.
    claim every list: WaitingList {
      if describes(old saved, list) { result is not none }
    }

    claim if result is some(loaded) { describes(old saved, loaded) }

    reply_time = try ReplyTime.of(saved.reply_seconds)
    places = try by_name(saved.places.map(((name, place)) => (copy name, place.loaded())))
    candidates = try with_named_passes(try by_name(saved.line), saved.places)
    if not places.all((name, place) => place_is_linked(name, place, candidates)) { return none }
    if not candidates.all((name, each) => candidate_is_linked(name, each, places)) { return none }
    if not candidates.all((_, each) => offer_is_possible(each, places)) { return none }
    if not passes_are_possible(candidates, places) { return none }
    if not candidates.all((name, each) => suspension_is_possible(name, each)) { return none }
    if not choices_are_kinds(candidates, places) { return none }
    WaitingList {
      reply_time,
      miss_limit: saved.miss_limit,
      decline_limit: saved.decline_limit,
      places,
      candidates,
    }
  }
}

fn Place.for_saving(self) -> SavedPlace { SavedPlace { kind: @kind, is_open: @is_open, use: @use } }
fn SavedPlace.loaded(self) -> Place { Place { kind: @kind, is_open: @is_open, use: @use } }

// By name, each pass takes the name and up to 21 bytes. As bits, in base64, they all take at most a
// third of a byte for each place. Names can be read and edited, so they're always allowed 200
// bytes.
fn has_few_passes(name: Str, candidate: Candidate, place_count: Size) -> Bool {
  candidate.declined.count() + candidate.missed.count()
    <= max(place_count / 3, 200) / (name.size + 21)
}

// Moves a candidate's passes to the places, under their name.
fn name_passes(name: Str, edit candidate: Candidate, edit places: List<(Text, SavedPlace)>) {
  for position in candidate.missed.positions() {
    places[position].1.passes[name] = :missed_deadline
  }

  for position in candidate.declined.positions() { places[position].1.passes[name] = :declined }
  candidate.missed = PlaceSet.new()
  candidate.declined = PlaceSet.new()
}

// Moves them back. Returns none if a place names someone who isn't in the line.
fn with_named_passes(
  take candidates: Map<Text, Candidate>,
  places: [(Text, SavedPlace)],
) -> Map<Text, Candidate>? {
  for position, (_, place) in places {
    for name, pass in place.passes {
      edit candidate = candidates.get(name) else return none
      candidate.add_pass(position, pass)
    }
  }

  candidates
}

// Whether this has all of the list, in its order, and nothing else.
spec fn describes(saved: Saved, list: WaitingList) -> Bool {
  saved.reply_seconds == list.reply_time
    and saved.miss_limit == list.miss_limit
    and saved.decline_limit == list.decline_limit
    and describes_parts(saved, list.places, list.candidates)
}

spec fn describes_parts(
  saved: Saved,
  places: Map<Text, Place>,
  candidates: Map<Text, Candidate>,
) -> Bool {
  saved.places.size == places.size
    and saved.line.size == candidates.size
    and (every i, (name, place) in saved.places {
      name == places.key_at(i)
        and place.loaded() == places.value_at(i)
        and every other, _ in place.passes { candidates.has(other) }
    })
    and every i, (name, candidate) in saved.line {
      name == candidates.key_at(i)
        and differ_only_in_passes(candidate, candidates.value_at(i))
        and every position: Int {
          candidates.value_at(i).pass(position)
            == stronger(candidate.pass(position), named_pass(saved.places, name, position))
        }
    }
}

spec fn differ_only_in_passes(one: Candidate, other: Candidate) -> Bool {
  identical(one, Candidate { ..other, declined: one.declined, missed: one.missed })
}

spec fn named_pass(places: [(Text, SavedPlace)], name: Text, position: Int) -> Pass? {
  (try places.get(position)).1.passes.get(name)
}

spec fn stronger(one: Pass?, other: Pass?) -> Pass? {
  if one is none or other == :declined { other } else { one }
}

spec fn lists<V: Owned + Copy>(pairs: [(Text, V)], map: Map<Text, V>) -> Bool {
  pairs.size == map.size
    and every i, entry in map.entry_list() { identical(pairs[i], (entry.key, entry.value)) }
}

// Returns none if a name is there twice.
fn by_name<V: Owned + Copy>(pairs: [(Text, V)]) -> Map<Text, V>? {
  claim if result is some(map) { lists(pairs, map) }
  claim every map: Map<Text, V> {
    if lists(pairs, map) { result is not none }
  }

  var map = Map<Text, V>()
  for at, (name, value) in pairs {
    invariant lists(pairs[..at], map)

    if map.has(name) { return none }
    map[name] = value
  }

  map
}

fn choices_are_kinds(candidates: Map<Text, Candidate>, places: Map<Text, Place>) -> Bool {
  claim result == every _, each in candidates {
    every kind in each.choices { is_a_kind(kind, places) }
  }

  kinds = Set.of(places.map((_, place) => place.kind[..]))
  candidates.all((_, each) => each.choices.all(kind => kinds.has(kind)))
}

fn offer_is_possible(candidate: Candidate, places: Map<Text, Place>) -> Bool {
  claim result == has_no_useless_offer(candidate, places)

  offer = candidate.offer else return true
  place = places.get(offer.place) else return false
  if candidate.held is some(held) and not places.has(held) { return false }
  place.is_open and gains(candidate.choices, candidate.held, places).has(place.kind)
}

fn passes_are_possible(candidates: Map<Text, Candidate>, places: Map<Text, Place>) -> Bool {
  claim result == every _, each in candidates { has_no_stale_pass(each, places) }

  var unheld = PlaceSet.new()
  for position in 0..places.size {
    place = places.value_at(position)
    if place.is_open and place.use is not :held(_) { unheld.add(position) }
  }

  candidates.all((_, each) => each.has_possible_passes(unheld, places))
}

// `unheld` has the open places that have no holder.
fn Candidate.has_possible_passes(self, unheld: PlaceSet, places: Map<Text, Place>) -> Bool {
  if not unheld.has_all(@declined) or not unheld.has_all(@missed) { return false }
  if @suspension is not none and not @declined.has_all(@missed) { return false }
  offer = @offer else return true
  position = places.position(offer.place) else return true
  @pass(position) is none
}

fn suspension_is_possible(name: Str, candidate: Candidate) -> Bool {
  claim result == fits_suspension(name, candidate)

  suspension = candidate.suspension else return true
  suspension.candidate == name
    and candidate.offer is none
    and not suspension.is_over(suspension.from)
}
