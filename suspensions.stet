// Counts each candidate's misses and declines.

part of waitlist

fn WaitingList.count_miss(edit self, name: Str) {
  require @candidates.has(name)

  @candidates[name].misses += 1
}

// A decline shows that the candidate is still there. Declining an upgrade holds nothing against
// them, since they only keep what they have.
fn WaitingList.count_decline(edit self, name: Str) {
  require @candidates.has(name)

  @candidates[name].misses = 0
  if @held_by(name) is none { @candidates[name].declines += 1 }
}

fn WaitingList.reset_counts(edit self, name: Str) {
  require @candidates.has(name)

  @candidates[name].misses = 0
  @candidates[name].declines = 0
}
