// Lets a list be saved as JSON, or as a field of the caller's own saved type.

part of waitlist

// A list is saved with arrays in place of its Maps, which would be written as objects. A database
// or a tool may sort an object's keys, and that would reorder the line.
data Saved {
  reply_seconds: time.Seconds,
  places: List<(Text, Place)>,
  line: List<(Text, Candidate)>,
}

pub WaitingList is Json

pub WaitingList is StandIn {
  fn stand_in(self) -> Saved {
    Saved {
      reply_seconds: @reply_time,
      places: (copy @places).into_list(),
      line: (copy @candidates).into_list(),
    }
  }

  rejection =
    "must have a reply time, no name twice, and places, choices, offers and declines that agree"

  fn from_stand_in(take saved: Saved) -> WaitingList? {
    reply_time = try ReplyTime.of(saved.reply_seconds)
    places = Map.of_pairs(saved.places)
    candidates = Map.of_pairs(saved.line)
    if places.size != saved.places.size or candidates.size != saved.line.size { return none }
    if not places.all((name, place) => place_is_linked(name, place, candidates)) { return none }
    if not candidates.all((name, each) => candidate_is_linked(name, each, places)) { return none }
    if not candidates.all((_, each) => offer_is_possible(each, places)) { return none }
    if not places.all((_, place) => passes_are_possible(place, candidates)) { return none }
    kinds = Set.of(places.map((_, place) => place.kind[..]))
    if not candidates.all((_, each) => each.choices.all(kind => kinds.has(kind))) { return none }
    WaitingList { reply_time, places, candidates }
  }
}

fn offer_is_possible(candidate: Candidate, places: Map<Text, Place>) -> Bool {
  claim result == has_no_useless_offer(candidate, places)

  offer = candidate.offer else return true
  place = places.get(offer.place) else return false
  if candidate.held is some(held) and not places.has(held) { return false }
  place.is_open and gains(candidate.choices, candidate.held, places).has(place.kind)
}

fn passes_are_possible(place: Place, candidates: Map<Text, Candidate>) -> Bool {
  claim result == has_no_stale_pass(place, candidates)

  if not place.is_open or place.use is :held(_) { return place.passes.is_empty() }
  if place.use is :offered(to) and place.passes.has(to) { return false }
  place.passes.all((name, _) => candidates.has(name))
}
