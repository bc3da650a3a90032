// Lets a list be saved as JSON, alone or as a field of the caller's own type.

part of waitlist

// A list is saved with arrays in place of its Maps, which would be written as objects. A database
// or a tool may sort an object's keys, and that would reorder the line.
data Saved {
  reply_seconds: time.Seconds,
  miss_limit: Limit?,
  decline_limit: DeclineLimit?,
  places: List<(Text, SavedPlace)>,
  line: List<(Text, Candidate)>,
}

// A candidate who has few passes is named in the `passes` of those places, as everyone was in
// earlier versions. Anyone else's are saved with the candidate, as bits.
data SavedPlace {
  kind: Text,
  is_open: Bool = false,
  use: Use = :empty,
  passes: Map<Text, Pass> = Map(),
}

// Most counts are zero, and a long line would be much larger with them.
Candidate is Json { omits_defaults = true }

pub WaitingList is Json

pub WaitingList is StandIn {
  fn stand_in(self) -> Saved {
    claim describes(result, self)

    var places = @places.map((name, place) => (copy name, place.for_saving()))
    var line = List<(Text, Candidate)>()
    for at in 0..@candidates.size {
      invariant lists_places(places, @places) and line.size == at
      invariant every i in 0..at {
        line[i].0 == @candidates.key_at(i)
          and stands_for(line[i].0, line[i].1, places, @candidates.value_at(i))
      }

      invariant every name: Text {
        every index: Int {
          if named_pass(places, name, index) is not none { @is_among_first(name, at) }
        }
      }

      name = @candidates.key_at(at)
      var candidate = @candidates.value_at(at)
      if has_few_passes(name, candidate, @places.size) {
        name_passes(name, candidate, edit places)
        candidate.declined = PlaceSet.new()
        candidate.missed = PlaceSet.new()
      }

      line.push((name, candidate))
    }

    Saved {
      reply_seconds: @reply_time,
      miss_limit: @miss_limit,
      decline_limit: @decline_limit,
      places,
      line,
    }
  }

  rejection = "must have a reply time, no name twice, no suspension that ends by its start, and places, choices, offers and suspensions that agree"

  fn from_stand_in(take saved: Saved) -> WaitingList? {
    // These checks refuse no list that the package can make, and the line keeps its order.
    claim every list: WaitingList {
      if describes(old saved, list) { result is not none }
    }

    claim if result is some(loaded) { describes(old saved, loaded) }

    reply_time = try ReplyTime.of(saved.reply_seconds)
    places = try by_name(saved.places.map(((name, place)) => (copy name, place.loaded())))
    candidates = try with_named_passes(try by_name(saved.line), saved.places)
    prove lists_places(saved.places, places) and lists_line(saved, candidates)
    prove every list: WaitingList {
      if describes(old saved, list) {
        identical(places.entry_list(), list.places.entry_list())
          and are_alike(candidates, list.candidates)
      }
    }

    if not places.all((name, place) => place_is_linked(name, place, candidates)) { return none }
    if not candidates.all((name, each) => candidate_is_linked(name, each, places)) { return none }
    if not candidates.all((_, each) => offer_is_possible(each, places)) { return none }
    if not passes_are_possible(candidates, places) { return none }
    if not candidates.all((name, each) => suspension_is_possible(name, each)) { return none }
    if not choices_are_kinds(candidates, places) { return none }
    WaitingList {
      reply_time,
      miss_limit: saved.miss_limit,
      decline_limit: saved.decline_limit,
      places,
      candidates,
    }
  }
}

fn Place.for_saving(self) -> SavedPlace { SavedPlace { kind: @kind, is_open: @is_open, use: @use } }
fn SavedPlace.loaded(self) -> Place { Place { kind: @kind, is_open: @is_open, use: @use } }

// By name, each pass takes the name and up to 21 bytes. As bits, in base64, they all take at most a
// third of a byte for each place. Names can be read and edited, so they're always allowed 200
// bytes.
fn has_few_passes(name: Str, candidate: Candidate, place_count: Size) -> Bool {
  candidate.declined.count() + candidate.missed.count()
    <= max(place_count / 3, 200) / (name.size + 21)
}

// Names a candidate under each place that they have a pass of.
fn name_passes(name: Str, candidate: Candidate, edit places: List<(Text, SavedPlace)>) {
  proved require every index: Int {
    if candidate.pass(index) is not none { index < places.size }
  }

  claim differ_only_in_names(old places, places)
  claim every other: Text {
    every index: Int {
      named_pass(places, other, index)
        == if other == name and candidate.pass(index) is not none {
          candidate.pass(index)
        } else {
          named_pass(old places, other, index)
        }
    }
  }

  indexes = candidate.declined.indexes() + candidate.missed.indexes()
  for at, index in indexes {
    invariant every other: Text {
      every each: Int {
        named_pass(places, other, each)
          == if other == name and any i in 0..at { indexes[i] == each } {
            candidate.pass(each)
          } else {
            named_pass(old places, other, each)
          }
      }
    }

    if candidate.pass(index) is some(pass) { places[index].1.passes[name] = pass }
  }
}

// Gives the candidates the passes that they're named for. Returns none if anyone else is named.
fn with_named_passes(
  take candidates: Map<Text, Candidate>,
  places: [(Text, SavedPlace)],
) -> Map<Text, Candidate>? {
  claim (result is not none) == names_only(places, old candidates)
  claim if result is some(merged) {
    merged.keys() == (old candidates).keys() and every name, saved in old candidates {
      merged.has(name) and stands_for(name, saved, places, merged[name])
    }
  }

  for index, (_, place) in places {
    invariant candidates.keys() == (old candidates).keys()
    invariant names_only(places[..index], old candidates)
    invariant every name, saved in old candidates {
      candidates.has(name) and stands_for(name, saved, places[..index], candidates[name])
    }

    spec before = candidates
    for name, pass in place.passes {
      invariant candidates.keys() == before.keys()
      invariant every other, _ in place.passes { _rest.has(other) or before.has(other) }
      invariant every other, was in before {
        candidates.has(other)
          and differ_only_in_passes(was, candidates[other])
          and every each: Int {
            candidates[other].pass(each)
              == if each == index and not _rest.has(other) {
                stronger(was.pass(each), place.passes.get(other))
              } else {
                was.pass(each)
              }
          }
      }

      edit candidate = candidates.get(name) else return none
      candidate.add_pass(index, pass)
    }
  }

  candidates
}

// Whether this has all of the list, in its order, and nothing else.
spec fn describes(saved: Saved, list: WaitingList) -> Bool {
  saved.reply_seconds == list.reply_time
    and saved.miss_limit == list.miss_limit
    and saved.decline_limit == list.decline_limit
    and lists_places(saved.places, list.places)
    and lists_line(saved, list.candidates)
}

spec fn lists_places(saved: [(Text, SavedPlace)], places: Map<Text, Place>) -> Bool {
  saved.size == places.size and every i in 0..saved.size {
    saved[i].0 == places.key_at(i) and saved[i].1.loaded() == places.value_at(i)
  }
}

spec fn lists_line(saved: Saved, candidates: Map<Text, Candidate>) -> Bool {
  saved.line.size == candidates.size
    and names_only(saved.places, candidates)
    and every i in 0..saved.line.size {
      saved.line[i].0 == candidates.key_at(i)
        and stands_for(saved.line[i].0, saved.line[i].1, saved.places, candidates.value_at(i))
    }
}

// Whether this is the candidate as saved, with each of their passes in it or named in the places.
spec fn stands_for(
  name: Text,
  saved: Candidate,
  places: [(Text, SavedPlace)],
  candidate: Candidate,
) -> Bool {
  differ_only_in_passes(saved, candidate) and every index: Int {
    candidate.pass(index) == stronger(saved.pass(index), named_pass(places, name, index))
  }
}

spec fn names_only(places: [(Text, SavedPlace)], candidates: Map<Text, Candidate>) -> Bool {
  every name: Text {
    every index: Int {
      if named_pass(places, name, index) is not none { candidates.has(name) }
    }
  }
}

spec fn differ_only_in_names(one: [(Text, SavedPlace)], other: [(Text, SavedPlace)]) -> Bool {
  one.size == other.size and every i in 0..one.size {
    one[i].0 == other[i].0 and one[i].1.loaded() == other[i].1.loaded()
  }
}

// Whether they differ only in the bits that make no difference to a pass.
spec fn are_alike(one: Map<Text, Candidate>, other: Map<Text, Candidate>) -> Bool {
  every name: Text {
    one.has(name) == other.has(name)
      and if one.has(name) {
        differ_only_in_passes(one[name], other[name])
          and every index: Int { one[name].pass(index) == other[name].pass(index) }
      }
  }
}

spec fn named_pass(places: [(Text, SavedPlace)], name: Text, index: Int) -> Pass? {
  (try places.get(index)).1.passes.get(name)
}

spec fn lists<V: Owned + Copy>(pairs: [(Text, V)], map: Map<Text, V>) -> Bool {
  pairs.size == map.size
    and every i, entry in map.entry_list() { identical(pairs[i], (entry.key, entry.value)) }
}

// Returns none if a name is there twice.
fn by_name<V: Owned + Copy>(pairs: [(Text, V)]) -> Map<Text, V>? {
  claim if result is some(map) { lists(pairs, map) }
  claim every map: Map<Text, V> {
    if lists(pairs, map) { result is not none }
  }

  var map = Map<Text, V>()
  for at, (name, value) in pairs {
    invariant lists(pairs[..at], map)

    if map.has(name) { return none }
    map[name] = value
  }

  map
}

fn choices_are_kinds(candidates: Map<Text, Candidate>, places: Map<Text, Place>) -> Bool {
  claim result == every _, each in candidates {
    every kind in each.choices { is_a_kind(kind, places) }
  }

  kinds = Set.of(places.map((_, place) => place.kind[..]))
  candidates.all((_, each) => each.choices.all(kind => kinds.has(kind)))
}

fn offer_is_possible(candidate: Candidate, places: Map<Text, Place>) -> Bool {
  claim result == has_no_useless_offer(candidate, places)

  offer = candidate.offer else return true
  place = places.get(offer.place) else return false
  if candidate.held is some(held) and not places.has(held) { return false }
  place.is_open and gains(candidate.choices, candidate.held, places).has(place.kind)
}

fn passes_are_possible(candidates: Map<Text, Candidate>, places: Map<Text, Place>) -> Bool {
  claim result == every _, each in candidates { has_no_stale_pass(each, places) }

  var unheld = PlaceSet.new()
  for index in 0..places.size {
    if places.value_at(index).is_open_and_unheld() { unheld.add(index) }
  }

  candidates.all((_, each) => each.has_possible_passes(unheld, places))
}

spec fn is_unheld(places: Map<Text, Place>, index: Int) -> Bool {
  0 <= index < places.size
    and places.value_at(index).is_open
    and places.value_at(index).use is not :held(_)
}

fn Candidate.has_possible_passes(self, unheld: PlaceSet, places: Map<Text, Place>) -> Bool {
  proved require every index: Int { unheld.has(index) == is_unheld(places, index) }
  claim result == has_no_stale_pass(self, places)

  if not unheld.has_all(@declined) or not unheld.has_all(@missed) { return false }
  if @suspension is not none and not @declined.has_all(@missed) { return false }
  offer = @offer else return true
  index = places.position(offer.place) else return true
  @pass(index) is none
}

fn suspension_is_possible(name: Str, candidate: Candidate) -> Bool {
  claim result == fits_suspension(name, candidate)

  suspension = candidate.suspension else return true
  suspension.candidate == name
    and candidate.offer is none
    and not suspension.is_over(suspension.from)
}
