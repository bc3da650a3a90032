// Every change that takes the time has one shape. It checks that it's allowed, calls `catch_up`,
// does its own work, and ends by calling `settle`. stages.stet proves that this keeps the rules.

part of waitlist

// A change that's under way. Only proofs read the fields after `events`.
type Change {
  events: List<Event>,

  // The list before and after it caught up, and the events of catching up.
  start: ProofOnly<WaitingList>,
  caught_up: ProofOnly<WaitingList>,
  due: ProofOnly<List<Event>>,

  // A change that gives `keeps_the_rules` an ending or a ruling also sets it here.
  ending: ProofOnly<Event?> = proof_only(none),
  ruling: ProofOnly<Ruling?> = proof_only(none),
}

// Does what has come due since the last change, apart from making offers.
fn WaitingList.catch_up(edit self, now: Moment) -> Change {
  claim identical(result.start, old self) and identical(result.caught_up, self)
  claim identical(result.due, result.events) and result.ending is none and result.ruling is none
  claim changes_only(old self, self, [:offers, :passes, :standings])
  claim ends_overdue_offers(old self, self, result.events, now)
  claim updates_standings(old self, self, result.events, now)
  claim every name: Text {
    @offer_to(name)
      == if has_time_left((old self).offer_to(name), now) {
        (old self).offer_to(name)
      } else {
        none
      }
  }

  claim every name: Text { @candidates.has(name) == (old self).candidates.has(name) }
  claim every place: Text { @places.has(place) == (old self).places.has(place) }
  claim every kind: Text {
    if is_a_kind(kind, (old self).places) { is_a_kind(kind, @places) }
  }

  var events = @expire_offers(now)
  events.append(@end_finished_suspensions(now))
  Change {
    start: proof_only(old self),
    caught_up: proof_only(self),
    due: proof_only(events),
    events,
  }
}

// Makes the new offers, and returns all of the change's events. The prover checks each change's own
// work where it calls this.
fn WaitingList.settle(edit self, take change: Change, now: Moment) -> List<Event> {
  spec start = (old change).start
  spec caught_up = (old change).caught_up
  spec due = (old change).due
  spec so_far = (old change).events
  spec ending = (old change).ending
  spec ruling = (old change).ruling
  proved require ends_overdue_offers(start, caught_up, due, now)
  proved require updates_standings(start, caught_up, due, now)
  proved require does_own_work(caught_up, self, due, so_far, ending, ruling)
  proved require works_on_standings(caught_up, self, due, so_far, now, ending, ruling)
  claim keeps_the_rules(start, self, result, now, ending, ruling)
  claim every name: Text {
    (ruling is some(:suspend(suspension)) and suspension.candidate == name)
      or only_a_limit_suspends(start, self, name)
  }

  claim changes_only(old self, self, [:offers])
  claim makes_offers(old self, self, so_far, result, now)

  @make_offers(change.events, now)
}
