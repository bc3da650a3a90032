// Offers freed places to waiting candidates in turn.

pub module

import ./absences

pub type Absence = absences.Absence
pub type ReplyTime = Duration where it > 0s

// Why a call was refused. A call that's refused changes nothing.
pub type Refusal = place_exists(Text) | already_joined(Text) | unknown_kind(Text)

Refusal is Shown {
  fn text(self) -> Text {
    match self {
      :place_exists(place) => "there's already a place called {place}"
      :already_joined(candidate) => "{candidate} is already on the list"
      :unknown_kind(kind) => "no place is of the kind {kind}"
    }
  }
}

type Place { kind: Text }

// The choices are kinds of place, best first.
type Candidate { choices: List<Text>, absences: List<Absence> }

// Both Maps are keyed by name, and their order matters. Candidates are in the order that they
// joined, which is the line. Places are in the order that they were added, which breaks ties.
pub type WaitingList {
  pub readonly reply_time: ReplyTime,
  places: Map<Text, Place>,
  candidates: Map<Text, Candidate>,
}

// Makes an empty list, whose offers each stay open for `reply_time`.
pub fn WaitingList.new(reply_time: ReplyTime) -> WaitingList {
  WaitingList { reply_time, places: Map(), candidates: Map() }
}

// Adds a place, which isn't offered until it's opened. With no kind, its name is its kind.
pub fn WaitingList.add_place(edit self, place: Str, kind: Str? = none) fails Refusal {
  if @places.has(place) { fail :place_exists(place) }
  @places[place] = Place { kind: kind else place }
}

// Puts a candidate at the back of the line. Their choices are kinds of place, best first.
pub fn WaitingList.join(
  edit self,
  candidate: Str,
  take choices: List<Text>,
  take absences: List<Absence> = [],
) fails Refusal {
  claim if succeeds { @line() == (old self).line() + [candidate] }

  if @candidates.has(candidate) { fail :already_joined(candidate) }
  @check_choices(choices)
  @candidates[candidate] = Candidate { choices, absences }
}

// A misspelled kind would otherwise leave a candidate waiting forever, with no sign of it.
fn WaitingList.check_choices(self, choices: [Text]) fails Refusal {
  for kind in choices {
    if not @places.any((_, place) => place.kind == kind) { fail :unknown_kind(kind) }
  }
}

// Returns everyone on the list, in the order that they joined.
pub fn WaitingList.line(self) -> List<Text> { @candidates.keys() }

// Returns a candidate's position in `line`, counting from 1.
pub fn WaitingList.position(self, candidate: Str) -> Int? {
  (try @candidates.position(candidate)) + 1
}

pub fn WaitingList.place_names(self) -> List<Text> { @places.keys() }
pub fn WaitingList.kind_of(self, place: Str) -> Text? { @places.get(place)?.kind }

pub fn WaitingList.choices_of(self, candidate: Str) -> List<Text>? {
  @candidates.get(candidate)?.choices
}

pub fn WaitingList.absences_of(self, candidate: Str) -> List<Absence>? {
  @candidates.get(candidate)?.absences
}
