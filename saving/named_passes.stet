// A list keeps passes as bits. Saving turns a candidate's into names if they have only a few, and
// loading turns them back.

part of waitlist

// By name, each pass takes the name and up to 21 bytes. As bits, in base64, they all take at most a
// third of a byte for each place. Names can be read and edited, so they're always allowed 200
// bytes.
fn has_few_passes(name: Str, candidate: Candidate, place_count: Size) -> Bool {
  candidate.declined.count() + candidate.missed.count()
    <= max(place_count / 3, 200) / (name.size + 21)
}

// Names a candidate under each place that they have a pass of.
fn name_passes(name: Str, candidate: Candidate, edit places: List<(Text, SavedPlace)>) {
  proved require every index: Int {
    if candidate.pass(index) is not none { index < places.size }
  }

  claim differ_only_in_names(old places, places)
  claim every other: Text {
    every index: Int {
      named_pass(places, other, index)
        == if other == name and candidate.pass(index) is not none {
          candidate.pass(index)
        } else {
          named_pass(old places, other, index)
        }
    }
  }

  indexes = candidate.declined.indexes() + candidate.missed.indexes()
  for at, index in indexes {
    invariant every other: Text {
      every each: Int {
        named_pass(places, other, each)
          == if other == name and any i in 0..at { indexes[i] == each } {
            candidate.pass(each)
          } else {
            named_pass(old places, other, each)
          }
      }
    }

    if candidate.pass(index) is some(pass) { places[index].1.passes[name] = pass }
  }
}

// Gives the candidates the passes that they're named for. Returns none if anyone else is named.
fn with_named_passes(
  take candidates: Map<Text, Candidate>,
  places: [(Text, SavedPlace)],
) -> Map<Text, Candidate>? {
  claim (result is not none) == names_only(places, old candidates)
  claim if result is some(merged) {
    merged.keys() == (old candidates).keys() and every name, saved in old candidates {
      merged.has(name) and stands_for(name, saved, places, merged[name])
    }
  }

  for index, (_, place) in places {
    invariant candidates.keys() == (old candidates).keys()
    invariant names_only(places[..index], old candidates)
    invariant every name, saved in old candidates {
      candidates.has(name) and stands_for(name, saved, places[..index], candidates[name])
    }

    spec before = candidates
    for name, pass in place.passes {
      invariant candidates.keys() == before.keys()
      invariant every other, _ in place.passes { _rest.has(other) or before.has(other) }
      invariant every other, was in before {
        candidates.has(other)
          and differ_only_in_passes(was, candidates[other])
          and every each: Int {
            candidates[other].pass(each)
              == if each == index and not _rest.has(other) {
                stronger(was.pass(each), place.passes.get(other))
              } else {
                was.pass(each)
              }
          }
      }

      edit candidate = candidates.get(name) else return none
      candidate.add_pass(index, pass)
    }
  }

  candidates
}
