// Lets a list be saved as JSON, or as a field of the caller's own saved type.

part of waitlist

// A list is saved with arrays in place of its Maps, which would be written as objects. A database
// or a tool may sort an object's keys, and that would reorder the line.
data Saved {
  reply_seconds: time.Seconds,
  places: List<(Text, Place)>,
  line: List<(Text, Candidate)>,
}

pub WaitingList is Json

pub WaitingList is StandIn {
  fn stand_in(self) -> Saved {
    Saved {
      reply_seconds: @reply_time,
      places: (copy @places).into_list(),
      line: (copy @candidates).into_list(),
    }
  }

  rejection = "must have a reply time, no name twice, and places, candidates and offers that agree"

  fn from_stand_in(take saved: Saved) -> WaitingList? {
    reply_time = try ReplyTime.of(saved.reply_seconds)
    places = Map.of_pairs(saved.places)
    candidates = Map.of_pairs(saved.line)
    if places.size != saved.places.size or candidates.size != saved.line.size { return none }
    if not places.all((name, place) => place_is_linked(name, place, candidates)) { return none }
    if not candidates.all((name, each) => candidate_is_linked(name, each, places)) { return none }
    if not candidates.all((_, each) => offer_is_possible(each, places)) { return none }
    WaitingList { reply_time, places, candidates }
  }
}

fn offer_is_possible(candidate: Candidate, places: Map<Text, Place>) -> Bool {
  claim result == has_no_useless_offer(candidate, places)

  offer = candidate.offer else return true
  place = places.get(offer.place) else return false
  if candidate.held is some(held) and not places.has(held) { return false }
  place.is_open and gains(candidate.choices, candidate.held, places).has(place.kind)
}
