// Counts each candidate's misses and declines, and begins and ends their suspensions.

part of waitlist

// Returns the suspension that this miss begins, if any.
fn WaitingList.count_miss(edit self, name: Str, now: Moment) -> Suspension? {
  require @candidates.has(name) and @offer_to(name) is none
  proved require @suspension_of(name) is none

  spec was = (old self).standing(name)
  claim gives_standing(old self, self, name, Standing {
    ..was,
    misses: was.misses + 1,
    suspension: result,
  })

  claim result
    == if @miss_limit is some(limit) and was.misses + 1 >= limit {
      Suspension { candidate: name, cause: :misses, from: now, until: none }
    } else {
      none
    }

  @candidates[name].misses += 1
  limit = try @miss_limit
  if @candidates[name].misses < limit { return none }
  suspension = Suspension { candidate: name, cause: :misses, from: now, until: none }
  @begin_suspension(suspension)
  suspension
}

// Returns the suspension that this decline begins, if any. Any decline shows that the candidate is
// still there, and declining an upgrade isn't held against them.
fn WaitingList.count_decline(edit self, name: Str, now: Moment) -> Suspension? {
  require @candidates.has(name) and @offer_to(name) is none
  proved require @suspension_of(name) is none

  // At the last moment that there is, a suspension couldn't end any later than it began.
  proved require now < now + 1us
  claim result == (old self).suspension_for_declines(name, now)

  spec declines = (old self).standing(name).declines
    + if (old self).held_by(name) is none { 1 } else { 0 }
  claim gives_standing(old self, self, name, Standing { declines, suspension: result })

  @candidates[name].misses = 0
  if @held_by(name) is not none { return none }
  @candidates[name].declines += 1
  limit = try @decline_limit
  if @candidates[name].declines < limit.declines { return none }
  until = now + limit.length
  suspension = Suspension { candidate: name, cause: :declines, from: now, until }
  @begin_suspension(suspension)
  suspension
}

fn WaitingList.reset_counts(edit self, name: Str) {
  require @candidates.has(name)
  proved require @suspension_of(name) is none
  claim gives_standing(old self, self, name, Standing {})

  @candidates[name].misses = 0
  @candidates[name].declines = 0
}

// Every way back from a suspension forgets the candidate's missed deadlines, and until then their
// reason is `suspended`. So the missed places are dropped now, and not saved in the meantime.
fn WaitingList.begin_suspension(edit self, suspension: Suspension) {
  require @candidates.has(suspension.candidate) and @offer_to(suspension.candidate) is none
  proved require if suspension.until is some(end) { suspension.from < end }

  spec was = (old self).standing(suspension.candidate)
  claim gives_standing(old self, self, suspension.candidate, Standing { ..was, suspension })

  @forget_missed_places(suspension.candidate)
  @candidates[suspension.candidate].suspension = suspension
}

// Unlike `start_afresh`, this has no missed places to forget, since `begin_suspension` dropped
// them.
fn WaitingList.end_finished_suspensions(edit self, now: Moment) -> List<Event> {
  claim changes_only(old self, self, [:standings])
  claim identical(@places, old @places)
  claim every name: Text {
    @standing(name)
      == if (old self).is_due_back(name, now) { Standing {} } else { (old self).standing(name) }
  }

  claim every name: Text {
    result.has(:reinstated(name)) == (old self).is_due_back(name, now)
  }

  claim every event in result { event is :reinstated(_) }

  var events = List<Event>()
  for name, edit candidate in @candidates {
    invariant every other: Text {
      events.has(:reinstated(other))
        == (not _rest.has(other) and (old self).is_due_back(other, now))
    }

    if candidate.suspension is some(suspension) and suspension.is_over(now) {
      candidate.reinstate()
      events.push(:reinstated(name))
    }
  }

  events
}

fn WaitingList.start_afresh(edit self, name: Str) {
  require @candidates.has(name)
  claim changes_only(old self, self, [:passes, :standings])
  claim sets_standing(old self, self, name, Standing {})
    and drops_missed_places(old self, self, name)

  @forget_missed_places(name)
  @candidates[name].reinstate()
}

fn Candidate.reinstate(edit self) {
  @suspension = none
  @misses = 0
  @declines = 0
}
