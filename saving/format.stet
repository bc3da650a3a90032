// What a saved list looks like. It's JSON, alone or as a field of the caller's own type, and
// tests/saved_lists.tests has samples. Callers keep their lists, so the names of these types'
// fields and cases can't change, and nor can those of Candidate, Use, Pass and what they hold.
//
// checks.stet says what loading refuses.

part of waitlist

// A list is saved with arrays in place of its Maps, which would be written as objects. A database
// or a tool may sort an object's keys, and that would reorder the line.
data Saved {
  reply_seconds: time.Seconds,
  miss_limit: Limit?,
  decline_limit: DeclineLimit?,
  places: List<(Text, SavedPlace)>,
  line: List<(Text, Candidate)>,
}

// A candidate who has few passes is named in the `passes` of those places. Anyone else's are saved
// with the candidate, as bits. Loading takes either form for anyone.
data SavedPlace {
  kind: Text,
  is_open: Bool = false,
  use: Use = :empty,
  passes: Map<Text, Pass> = Map(),
}

// A candidate is saved with the fields that waitlist.stet gives them, apart from those that have
// their defaults. Most counts are zero, and a long line would be much larger with them.
Candidate is Json { omits_defaults = true }

pub WaitingList is Json

pub WaitingList is StandIn {
  fn stand_in(self) -> Saved {
    claim describes(result, self)

    var places = @places.map((name, place) => (copy name, place.for_saving()))
    var line = List<(Text, Candidate)>()
    for at in 0..@candidates.size {
      invariant lists_places(places, @places) and line.size == at
      invariant every i in 0..at {
        line[i].0 == @candidates.key_at(i)
          and stands_for(line[i].0, line[i].1, places, @candidates.value_at(i))
      }

      invariant every name: Text {
        every index: Int {
          if named_pass(places, name, index) is not none { @is_among_first(name, at) }
        }
      }

      name = @candidates.key_at(at)
      var candidate = @candidates.value_at(at)
      if has_few_passes(name, candidate, @places.size) {
        name_passes(name, candidate, edit places)
        candidate.declined = PlaceSet.new()
        candidate.missed = PlaceSet.new()
      }

      line.push((name, candidate))
    }

    Saved {
      reply_seconds: @reply_time,
      miss_limit: @miss_limit,
      decline_limit: @decline_limit,
      places,
      line,
    }
  }

  rejection = "must have a reply time, no name twice, no suspension that ends by its start, and places, choices, offers and suspensions that agree"

  fn from_stand_in(take saved: Saved) -> WaitingList? {
    // These checks refuse no list that the package can make, and the line keeps its order.
    claim every list: WaitingList {
      if describes(old saved, list) { result is not none }
    }

    claim if result is some(loaded) { describes(old saved, loaded) }

    reply_time = try ReplyTime.of(saved.reply_seconds)
    places = try by_name(saved.places.map(((name, place)) => (copy name, place.loaded())))
    candidates = try with_named_passes(try by_name(saved.line), saved.places)
    prove lists_places(saved.places, places) and lists_line(saved, candidates)
    prove every list: WaitingList {
      if describes(old saved, list) {
        identical(places.entry_list(), list.places.entry_list())
          and are_alike(candidates, list.candidates)
      }
    }

    if not is_possible(places, candidates) { return none }
    WaitingList {
      reply_time,
      miss_limit: saved.miss_limit,
      decline_limit: saved.decline_limit,
      places,
      candidates,
    }
  }
}

fn Place.for_saving(self) -> SavedPlace { SavedPlace { kind: @kind, is_open: @is_open, use: @use } }
fn SavedPlace.loaded(self) -> Place { Place { kind: @kind, is_open: @is_open, use: @use } }
