// Counts each candidate's misses and declines, and begins and ends their suspensions.

part of waitlist

// Returns the suspension that this miss begins, if any.
fn WaitingList.count_miss(edit self, name: Str, now: Moment) -> Suspension? {
  require @candidates.has(name) and @offer_to(name) is none

  @candidates[name].misses += 1
  limit = try @miss_limit
  if @candidates[name].misses < limit { return none }
  suspension = Suspension { candidate: name, cause: :misses, from: now, until: none }
  @begin_suspension(suspension)
  suspension
}

// Returns the suspension that this decline begins, if any. Any decline shows that the candidate is
// still there, and declining an upgrade isn't held against them.
fn WaitingList.count_decline(edit self, name: Str, now: Moment) -> Suspension? {
  require @candidates.has(name) and @offer_to(name) is none

  @candidates[name].misses = 0
  if @held_by(name) is not none { return none }
  @candidates[name].declines += 1
  limit = try @decline_limit
  if @candidates[name].declines < limit.declines { return none }
  until = now + limit.length
  suspension = Suspension { candidate: name, cause: :declines, from: now, until }
  @begin_suspension(suspension)
  suspension
}

fn Candidate.reset_counts(edit self) {
  @misses = 0
  @declines = 0
}

// Every way back from a suspension forgets the candidate's missed deadlines, and until then their
// reason is `suspended`. So the misses are dropped now, and not saved in the meantime.
fn WaitingList.begin_suspension(edit self, suspension: Suspension) {
  require @candidates.has(suspension.candidate) and @offer_to(suspension.candidate) is none

  @forget_misses(suspension.candidate)
  @candidates[suspension.candidate].suspension = suspension
}

// These candidates have no missed deadlines to forget, so it needn't look at the places.
fn WaitingList.end_finished_suspensions(edit self, now: Moment) -> List<Event> {
  var events = List<Event>()
  for name, edit candidate in @candidates {
    if candidate.suspension is some(suspension) and suspension.is_over(now) {
      candidate.reinstate()
      events.push(:reinstated(name))
    }
  }

  events
}

fn Candidate.reinstate(edit self) {
  @suspension = none
  @reset_counts()
}

fn WaitingList.forget_misses(edit self, name: Str) {
  for _, edit place in @places {
    if place.passes.get(name) == :missed_deadline { place.passes.swap_remove(name) }
  }
}
