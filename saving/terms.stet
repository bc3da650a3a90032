// The terms that the claims about saving and loading are written in. None of this is compiled.

part of waitlist

// Whether this has all of the list, in its order, and nothing else.
spec fn describes(saved: Saved, list: WaitingList) -> Bool {
  saved.reply_seconds == list.reply_time
    and saved.miss_limit == list.miss_limit
    and saved.decline_limit == list.decline_limit
    and lists_places(saved.places, list.places)
    and lists_line(saved, list.candidates)
}

spec fn lists_places(saved: [(Text, SavedPlace)], places: Map<Text, Place>) -> Bool {
  saved.size == places.size and every i in 0..saved.size {
    saved[i].0 == places.key_at(i) and saved[i].1.loaded() == places.value_at(i)
  }
}

spec fn lists_line(saved: Saved, candidates: Map<Text, Candidate>) -> Bool {
  saved.line.size == candidates.size
    and names_only(saved.places, candidates)
    and every i in 0..saved.line.size {
      saved.line[i].0 == candidates.key_at(i)
        and stands_for(saved.line[i].0, saved.line[i].1, saved.places, candidates.value_at(i))
    }
}

// Whether this is the candidate as saved, with each of their passes in it or named in the places.
spec fn stands_for(
  name: Text,
  saved: Candidate,
  places: [(Text, SavedPlace)],
  candidate: Candidate,
) -> Bool {
  differ_only_in_passes(saved, candidate) and every index: Int {
    candidate.pass(index) == stronger(saved.pass(index), named_pass(places, name, index))
  }
}

spec fn names_only(places: [(Text, SavedPlace)], candidates: Map<Text, Candidate>) -> Bool {
  every name: Text {
    every index: Int {
      if named_pass(places, name, index) is not none { candidates.has(name) }
    }
  }
}

spec fn differ_only_in_names(one: [(Text, SavedPlace)], other: [(Text, SavedPlace)]) -> Bool {
  one.size == other.size and every i in 0..one.size {
    one[i].0 == other[i].0 and one[i].1.loaded() == other[i].1.loaded()
  }
}

// Whether they differ only in the bits that make no difference to a pass.
spec fn are_alike(one: Map<Text, Candidate>, other: Map<Text, Candidate>) -> Bool {
  every name: Text {
    one.has(name) == other.has(name)
      and if one.has(name) {
        differ_only_in_passes(one[name], other[name])
          and every index: Int { one[name].pass(index) == other[name].pass(index) }
      }
  }
}

spec fn named_pass(places: [(Text, SavedPlace)], name: Text, index: Int) -> Pass? {
  (try places.get(index)).1.passes.get(name)
}

spec fn lists<V: Owned + Copy>(pairs: [(Text, V)], map: Map<Text, V>) -> Bool {
  pairs.size == map.size
    and every i, entry in map.entry_list() { identical(pairs[i], (entry.key, entry.value)) }
}

spec fn is_unheld_at(places: Map<Text, Place>, index: Int) -> Bool {
  0 <= index < places.size
    and places.value_at(index).is_open
    and places.value_at(index).use is not :held(_)
}

// Whether a list of these would keep the claims that WaitingList makes of every list.
spec fn has_possible_parts(places: Map<Text, Place>, candidates: Map<Text, Candidate>) -> Bool {
  (every name, place in places { place_is_linked(name, place, candidates) })
    and every name, each in candidates {
      candidate_is_linked(name, each, places)
        and has_no_useless_offer(each, places)
        and (every kind in each.choices { is_a_kind(kind, places) })
        and has_no_stale_pass(each, places)
        and fits_suspension(name, each)
    }
}
