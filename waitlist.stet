// Offers freed places to waiting candidates in turn.

pub module

must only panic explicitly

// What a caller uses.
part changes/places, changes/candidates, changes/holders, changes/replies, changes/limits
part changes/timer, readers, events, refusals
part saving/format, saving/checks, saving/named_passes, saving/terms

// The steps that the changes are made of.
part change, offers, links, passes, suspensions

// The terms of the claims, and then what's only there to prove them.
part rules, stages, lemmas

import json { Json }
import time
import ./absences { is_away, next_reachable }
import ./place_sets { PlaceSet }

pub type Absence = absences.Absence
pub type ReplyTime = Duration where it > 0s
pub type Limit = Int where it >= 1
pub type SuspensionLength = time.Seconds where it > 0s

// This many declines suspend a candidate for this long.
pub data DeclineLimit { declines: Limit, length: SuspensionLength }

type Use = empty | offered(candidate: Text) | held(candidate: Text)

data Place { kind: Text, is_open: Bool = false, use: Use = :empty }

// The choices are kinds of place, best first. `misses` and `declines` are counts
// (suspensions.stet), and `declined` and `missed` are places (passes.stet).
data Candidate {
  choices: List<Text>,
  absences: List<Absence>,
  held: Text? = none,
  offer: Offer? = none,
  misses: Size = 0,
  declines: Size = 0,
  suspension: Suspension? = none,
  declined: PlaceSet = PlaceSet([]),
  missed: PlaceSet = PlaceSet([]),
}

// Both Maps are keyed by name, and their order matters. Candidates are in the order that they
// joined, which is the line. Places are in the order that they were added, which breaks ties.
pub type WaitingList {
  pub readonly reply_time: ReplyTime,
  pub readonly miss_limit: Limit? = none,
  pub readonly decline_limit: DeclineLimit? = none,
  places: Map<Text, Place>,
  candidates: Map<Text, Candidate>,
}
  // A place and its candidate always name each other. Each has room for just one name, so neither
  // can be promised twice.
  claim every name, place in @places { place_is_linked(name, place, @candidates) }
  claim every name, candidate in @candidates { candidate_is_linked(name, candidate, @places) }

  // Nobody is offered a closed place, or one that would leave them no better off.
  claim every _, candidate in @candidates { has_no_useless_offer(candidate, @places) }

  // Nobody waits for a kind of place that doesn't exist.
  claim every _, candidate in @candidates {
    every kind in candidate.choices { is_a_kind(kind, @places) }
  }

  // A decline or a missed deadline doesn't outlast the vacancy that it was about.
  // No missed deadline is kept for someone who's suspended.
  claim every _, candidate in @candidates { has_no_stale_pass(candidate, @places) }

  // A suspended candidate has no open offer, and a suspension that has an end begins before it.
  claim every name, candidate in @candidates { fits_suspension(name, candidate) }

  // A change that's refused changes nothing.
  claim every pub method {
    if fails { identical(self, old self) }
  }

  // Every offer gets the reply time that the list was made with, and a limit stays until it's set.
  claim every pub method { @reply_time == (old self).reply_time }
  claim every pub method except [set_miss_limit] { @miss_limit == (old self).miss_limit }
  claim every pub method except [set_decline_limit] { @decline_limit == (old self).decline_limit }

  // Only the organiser or a limit suspends someone.
  claim every pub method except [suspend] {
    every name: Text { only_a_limit_suspends(old self, self, name) }
  }

  // Skips, declines, missed deadlines and suspensions cost nobody their position or their place.
  claim every pub method except [join, leave] { @line() == (old self).line() }
  claim every pub method except [accept, assign, give_up_place, leave] {
    every name: Text { @held_by(name) == (old self).held_by(name) }
  }

  // What eligibility rests on changes only when the caller asks for that.
  claim every pub method except [join, leave, set_choices, give_up_place] {
    every name: Text { @choices_of(name) == (old self).choices_of(name) }
  }
  claim every pub method except [join, leave, set_absences] {
    every name: Text { @absences_of(name) == (old self).absences_of(name) }
  }
  claim every pub method except [add_place, reclassify] {
    every name: Text { @kind_of(name) == (old self).kind_of(name) }
  }
  claim every pub method except [add_place, open, close, assign] {
    every name: Text { @is_open(name) == (old self).is_open(name) }
  }

// Makes an empty list, whose offers each stay open for `reply_time`.
pub fn WaitingList.new(reply_time: ReplyTime) -> WaitingList {
  claim result.miss_limit is none and result.decline_limit is none

  WaitingList { reply_time, places: Map(), candidates: Map() }
}
