// Compares the package with a slow, plain model of SPEC.md and NOTES.md that shares none of its
// code.

import json
import random
import waitlist { Absence, DeclineLimit, Event, Offer, Skip, SkipReason, Suspension, WaitingList }
import ./garden { garden, limit_declines }
import ./shorthand { away, day, load }

type Person = ann | bo | cy | di | ed
type Kind = sunny | shady | corner | raised
type Days = Int where 0 <= it <= 8
type Few = Int where 1 <= it <= 3

// These are the plots that `garden` has, in its order.
table Plot | title: Str | first_kind: Kind {
  s1       | "S1"       | :sunny
  s2       | "S2"       | :sunny
  h1       | "H1"       | :shady
  corner   | "corner"   | :corner
}

// An absence that begins some days from now, and lasts for one day more than `length`.
data Trip { start: Days, length: Days }

// A decline limit, whose suspension lasts for one day more than `length`.
data Penalty { declines: Few, length: Days }

type Step =
  | open(List<Plot>)
  | close(Plot)
  | reclassify(Plot, Kind)
  | join(Person, List<Kind>, List<Trip>)
  | leave(Person)
  | give_up(Person, Plot)
  | choose(Person, List<Kind>)
  | travel(Person, List<Trip>)
  | assign(Person, Plot)
  | accept(Person, Plot)
  | decline(Person, Plot)
  | reconsider(Person, Plot)
  | suspend(Person, Days?)
  | reinstate(Person)
  | limit_misses(Few?)
  | limit_declines(Penalty?)
  | advance

data Member {
  person: Person,
  choices: List<Kind>,
  absences: List<Absence>,
  misses: Int = 0,
  declines: Int = 0,
  suspension: Suspension? = none,
}

data Promise { person: Person, plot: Plot, deadline: Moment }

type Model {
  members: List<Member> = [],
  open: Set<Plot> = Set(),
  new_kinds: Map<Plot, Kind> = Map(),
  holdings: Map<Person, Plot> = Map(),
  promises: List<Promise> = [],
  passes: Map<(Person, Plot), SkipReason> = Map(),
  miss_limit: Few? = none,
  penalty: Penalty? = none,
}

fn Model.seat(self, person: Person) -> Int? { @members.find_where(each => each.person == person) }

fn Model.kind(self, plot: Plot) -> Kind { @new_kinds.get(plot) else plot.first_kind }

fn Model.has_kinds(self, kinds: [Kind]) -> Bool {
  kinds.all(kind => Plot.all.any(plot => @kind(plot) == kind))
}

fn Model.promise_to(self, person: Person) -> Promise? {
  @promises.first_where(each => each.person == person)
}

fn Model.is_empty(self, plot: Plot) -> Bool {
  not @holdings.values().has(plot) and not @promises.any(each => each.plot == plot)
}

fn Model.is_vacant(self, plot: Plot) -> Bool { @open.has(plot) and @is_empty(plot) }
fn rank(member: Member, kind: Kind) -> Int { member.choices.find(kind) else member.choices.size }

fn Model.is_gain(self, member: Member, kind: Kind) -> Bool {
  held = @holdings.get(member.person) else return member.choices.has(kind)
  rank(member, kind) < rank(member, @kind(held))
}

fn Member.is_away(self, moment: Moment) -> Bool {
  @absences.any(trip => trip.from <= moment and moment < trip.until)
}

fn Model.reason(self, member: Member, plot: Plot, now: Moment) -> SkipReason? {
  if not member.choices.has(@kind(plot)) { return :not_chosen }
  if not @is_gain(member, @kind(plot)) { return :holds_as_good }
  if member.suspension is not none { return :suspended }
  if @passes.get((member.person, plot)) is some(reason) { return reason }
  if member.is_away(now) { return :unreachable }
  if @promise_to(member.person) is not none { return :has_open_offer }
  none
}

fn Model.skips(self, members: [Member], plot: Plot, now: Moment) -> List<Skip> {
  members.map(member => Skip {
    candidate: member.person.name,
    reason: @reason(member, plot, now) else panic("an eligible member was skipped"),
  })
}

fn Promise.offer(self) -> Offer {
  Offer { candidate: @person.name, place: @plot.title, deadline: @deadline }
}

// What one step reported, and the plots that it freed.
type Report { events: List<Event> = [], freed: List<Plot> = [] }

fn Report.frees(edit self, plot: Plot, take event: Event) {
  @events.push(event)
  @freed.push(plot)
}

fn Model.withdraw(edit self, person: Person, edit report: Report) {
  promise = @promise_to(person) else return
  @promises.retain(each => each != promise)
  report.frees(promise.plot, :withdrawn(promise.offer()))
}

fn Model.withdraw_if_no_gain(edit self, member: Member, edit report: Report) {
  promise = @promise_to(member.person) else return
  if not @is_gain(member, @kind(promise.plot)) { @withdraw(member.person, edit report) }
}

fn Model.move_out(edit self, person: Person, edit report: Report) {
  plot = @holdings.swap_remove(person) else return
  report.frees(plot, :vacated(person.name, plot.title))
}

fn Model.move_in(edit self, person: Person, plot: Plot) {
  @holdings[person] = plot
  @open.add(plot)
  @passes.retain((key, _) => key.1 != plot)
}

fn Model.take_promise(edit self, person: Person, plot: Plot) -> Promise? {
  promise = try @promise_to(person)
  if promise.plot != plot { return none }
  @promises.retain(each => each != promise)
  promise
}

// Unlike the package, this keeps a suspended member's missed deadlines until they're reinstated.
fn Model.suspend(edit self, seat: Int, suspension: Suspension, edit report: Report) {
  @members[seat].suspension = suspension
  report.events.push(:suspended(suspension))
}

fn Model.decline(edit self, seat: Int, promise: Promise, today: Int, edit report: Report) {
  @promises.retain(each => each != promise)
  report.frees(promise.plot, :declined(promise.offer()))
  @passes[(promise.person, promise.plot)] = :declined
  @members[seat].misses = 0
  if @holdings.has(promise.person) { return }
  @members[seat].declines += 1
  if @penalty is some(penalty) and @members[seat].declines >= penalty.declines {
    (from, until) = (day(today), day(today + penalty.length + 1))
    suspension = Suspension { candidate: promise.person.name, cause: :declines, from, until }
    @suspend(seat, suspension, edit report)
  }
}

fn Model.reinstate(edit self, seat: Int, edit report: Report) {
  person = @members[seat].person
  if @members[seat].suspension is not none { report.events.push(:reinstated(person.name)) }
  @members[seat] = Member { ..@members[seat], misses: 0, declines: 0, suspension: none }
  @passes.retain((key, reason) => key.0 != person or reason == :declined)
}

fn absences(trips: [Trip], today: Int) -> List<Absence> {
  trips.map(trip => away(today + trip.start, today + trip.start + trip.length + 1))
}

// Returns none if the step is refused, and then nothing changes.
fn Model.apply(edit self, step: Step, today: Int) -> List<Event>? {
  var next = copy self
  events = try next.attempt(step, today)
  self = next
  events
}

fn Model.attempt(edit self, step: Step, today: Int) -> List<Event>? {
  now = day(today)
  var report = @expire(now)
  for seat, member in copy @members {
    until = (member.suspension else continue).until else continue
    if until <= now { @reinstate(seat, edit report) }
  }

  match step {
    :open(plots) => for plot in plots {
      if not @open.has(plot) { report.frees(plot, :opened(plot.title)) }
      @open.add(plot)
    }
    :close(plot) => {
      if @open.swap_remove(plot) { report.events.push(:closed(plot.title)) }
      for person in Person.all {
        if @promise_to(person)?.plot == plot { @withdraw(person, edit report) }
        @passes.swap_remove((person, plot))
      }
    }
    :reclassify(plot, kind) => {
      if kind != @kind(plot) {
        report.events.push(:reclassified(plot.title, @kind(plot).name, kind.name))
      }

      @new_kinds[plot] = kind
      if not @members.all(member => @has_kinds(member.choices)) { return none }
      for member in copy @members { @withdraw_if_no_gain(member, edit report) }
    }
    :join(person, choices, trips) => {
      if @seat(person) is not none or not @has_kinds(choices) { return none }
      @members.push(Member { person, choices, absences: absences(trips, today) })
    }
    :leave(person) => {
      _ = @members.remove(try @seat(person))
      @withdraw(person, edit report)
      @move_out(person, edit report)
      @passes.retain((key, _) => key.0 != person)
    }
    :give_up(person, plot) => {
      if @holdings.get(person) != plot { return none }
      kind = @kind(plot)
      edit member = @members[try @seat(person)]
      member.choices.truncate(rank(member, kind))
      @move_out(person, edit report)
    }
    :choose(person, choices) => {
      seat = try @seat(person)
      if not @has_kinds(choices) { return none }
      @members[seat].choices = choices
      if @promise_to(person) is some(promise)
          and not @is_gain(@members[seat], @kind(promise.plot)) {
        @decline(seat, promise, today, edit report)
      }
    }
    :travel(person, trips) => @members[try @seat(person)].absences = absences(trips, today)
    :assign(person, plot) => {
      if @seat(person) is none or not @is_empty(plot) { return none }
      if @holdings.has(person) or @promise_to(person) is not none { return none }
      @move_in(person, plot)
      report.events.push(:assigned(person.name, plot.title))
    }
    :accept(person, plot) => {
      report.events.push(:accepted((try @take_promise(person, plot)).offer()))
      @move_out(person, edit report)
      @move_in(person, plot)
      edit member = @members[try @seat(person)]
      (member.misses, member.declines) = (0, 0)
    }
    :decline(person, plot) => {
      promise = try @promise_to(person)
      if promise.plot != plot { return none }
      @decline(try @seat(person), promise, today, edit report)
    }
    :reconsider(person, plot) => {
      _ = try @seat(person)
      @passes.swap_remove((person, plot))
    }
    :suspend(person, length) => {
      if length == 0 { return none }
      until = length.map(days => day(today + days))
      suspension = Suspension { candidate: person.name, cause: :organiser, from: now, until }
      @suspend(try @seat(person), suspension, edit report)
      @withdraw(person, edit report)
    }
    :reinstate(person) => @reinstate(try @seat(person), edit report)
    :limit_misses(limit) => @miss_limit = limit
    :limit_declines(penalty) => @penalty = penalty
    :advance => {}
  }

  @make_offers(report, now)
}

fn Model.expire(edit self, now: Moment) -> Report {
  var report = Report {}
  for seat, member in copy @members {
    promise = @promise_to(member.person) else continue
    if now < promise.deadline { continue }
    @promises.retain(each => each != promise)
    report.frees(promise.plot, :expired(promise.offer()))
    if member.is_away(promise.deadline) { continue }
    @members[seat].misses += 1
    if @miss_limit is some(limit) and @members[seat].misses >= limit {
      name = member.person.name
      suspension = Suspension { candidate: name, cause: :misses, from: now, until: none }
      @suspend(seat, suspension, edit report)
    }

    for plot in Plot.all {
      if not @open.has(plot) or @holdings.values().has(plot) { continue }
      if @is_gain(member, @kind(plot)) and @passes.get((member.person, plot)) != :declined {
        @passes[(member.person, plot)] = :missed_deadline
      }
    }
  }

  report
}

fn Model.make_offers(edit self, take report: Report, now: Moment) -> List<Event> {
  for seat, member in copy @members {
    possible = Plot.all.filter(plot => @is_vacant(plot) and @reason(member, plot, now) is none)
    plot = possible.min_by(plot => rank(member, @kind(plot))) else continue
    promise = Promise { person: member.person, plot, deadline: now + 24h * 7 }
    report.events.push(:offered(promise.offer(), @skips(@members[..seat], plot, now)))
    @promises.push(promise)
  }

  unfilled = report.freed.filter(plot => @is_vacant(plot))
  report.events + unfilled.map(plot => Event.unfilled(plot.title, @skips(@members, plot, now)))
}

fn names(kinds: [Kind]) -> List<Text> { kinds.map(kind => copy kind.name) }

fn Penalty.limit(self) -> DeclineLimit {
  DeclineLimit { declines: @declines, length: 24h * (@length + 1) }
}

fn perform(edit list: WaitingList, step: Step, today: Int) -> List<Event> {
  now = day(today)
  match step {
    :open(plots) => list.open(plots.map(plot => plot.title), now)
    :close(plot) => list.close(plot.title, now)
    :reclassify(plot, kind) => list.reclassify(plot.title, kind.name, now)
    :join(who, kinds, trips) => list.join(who.name, names(kinds), absences(trips, today), now)
    :leave(who) => list.leave(who.name, now)
    :give_up(who, plot) => list.give_up_place(who.name, plot.title, now)
    :choose(who, kinds) => list.set_choices(who.name, names(kinds), now)
    :travel(who, trips) => list.set_absences(who.name, absences(trips, today), now)
    :assign(who, plot) => list.assign(who.name, plot.title, now)
    :accept(who, plot) => list.accept(who.name, plot.title, now)
    :decline(who, plot) => list.decline(who.name, plot.title, now)
    :reconsider(who, plot) => list.reconsider(who.name, plot.title, now)
    :suspend(who, length) => list.suspend(who.name, length.map(days => day(today + days)), now)
    :reinstate(who) => list.reinstate(who.name, now)
    :limit_misses(limit) => list.set_miss_limit(limit, now)
    :limit_declines(penalty) => list.set_decline_limit(penalty?.limit(), now)
    :advance => list.advance(now)
  }
}

// Takes a step in both, and compares what they report and what they hold.
fn compare(edit list: WaitingList, edit model: Model, step: Step, today: Int) {
  events: List<Event>? = perform(edit list, step, today) catch _ { none }
  expect events == model.apply(step, today)
  expect list.miss_limit == model.miss_limit and list.decline_limit == model.penalty?.limit()
  expect list.line() == model.members.map(member => copy member.person.name)
  for seat, member in model.members {
    name = member.person.name
    expect list.position(name) == seat + 1
    expect list.choices_of(name) == names(member.choices)
    expect list.misses_of(name) == member.misses and list.declines_of(name) == member.declines
    expect list.suspension_of(name) == member.suspension
    expect list.held_by(name) == model.holdings.get(member.person)?.title
    expect list.offer_to(name) == model.promise_to(member.person)?.offer()
    for plot in Plot.all {
      expect list.skip_reason(name, plot.title, day(today))
        == model.reason(member, plot, day(today))
    }
  }

  expect list.suspensions() == model.members.filter_map(member => member.suspension)
  expect list.open_offers()
    == model.members.filter_map(member => model.promise_to(member.person)?.offer())
  for kind in Kind.all {
    gainers = model.members.filter(member => model.is_gain(member, kind))
    expect list.waiting_for(kind.name) == gainers.map(member => copy member.person.name)
  }

  expect list.place_names() == Plot.all.map(plot => copy plot.title)
  for plot in Plot.all {
    expect list.kind_of(plot.title) == model.kind(plot).name
    expect list.is_open(plot.title) == model.open.has(plot)
  }

  // Nothing here is due as much as 40 days ahead.
  due = list.next_due(day(today))
  for later in today..today + 40 {
    var ahead = copy model
    expect (ahead.attempt(:advance, later) == []) == (due != day(later))
    if due == day(later) { return }
  }

  expect due is none
}

test "any steps agree with the model" (steps: List<(Step, Days)>) {
  var list = garden(), model = Model {}, today = 0
  for (step, wait) in steps {
    today += wait
    compare(edit list, edit model, step, today)
  }
}

// Generated steps seldom answer a real offer, so this has most of them do that.
fn likely_step(model: Model, edit rng: random.Rng) -> Step {
  person = Person.all[rng.below(5)]
  plot = Plot.all[rng.below(4)]
  kinds = List.filled_by(1 + rng.below(4), _ => model.kind(Plot.all[rng.below(4)]))
  trips = List.filled_by(rng.below(3), _ => Trip { start: rng.below(9), length: rng.below(9) })
  if model.promise_to(person) is some(promise) and rng.below(3) > 0 {
    return if rng.below(2) == 0 {
      :accept(person, promise.plot)
    } else {
      :decline(person, promise.plot)
    }
  }

  length = rng.below(9)
  match rng.below(23) {
    0 | 1 => :open([plot, Plot.all[rng.below(4)]])
    2 => :close(plot)
    3..=5 => :join(person, kinds, trips)
    6 => :leave(person)
    7 => :give_up(person, model.holdings.get(person) else plot)
    8 | 9 => :choose(person, kinds)
    10 => :travel(person, trips)
    11 => :assign(person, plot)
    12 => :reconsider(person, plot)
    13 => :suspend(person, if rng.below(3) == 0 { none } else { length })
    14 | 15 => :reinstate(person)
    16 => :limit_misses(Few.of(rng.below(4)))
    17 => :limit_declines(Few.of(rng.below(4)).map(declines => Penalty { declines, length }))
    18..=20 => :reclassify(plot, Kind.all[rng.below(4)])
    21 => :give_up(person, plot)
    else => :advance
  }
}

test "long, busy runs agree with the model, across saves and a clock that goes back" {
  var rng = random.new(each(0..40)), list = garden(), model = Model {}, today = 0
  for _ in 0..370 {
    today += rng.below(5) - 1
    compare(edit list, edit model, likely_step(model, edit rng), today)
    if rng.below(10) == 0 { list = load(json.encode(list)) }
  }
}
