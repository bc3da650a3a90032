// A summer at a community garden. One gardener leaves, and that moves two others.

import time { Date }
import waitlist { Absence, Event, Skip, WaitingList }

fn june(day: time.Day) -> Date { Date { year: 2027, month: 6, day } }
fn morning(day: time.Day) -> Moment { june(day).start_of_day() + 9h }

// A real program would save the list here, and write to each person that an event names.
fn announce(now: Moment, events: [Event]) {
  for event in events { Console.print("{time.date(now)}  {describe(event)}") }
}

fn describe(event: Event) -> Text {
  match event {
    :opened(place) => "{place} opens"
    :closed(place) => "{place} closes"
    :offered(offer, skipped) =>
      "{offer.place} is offered to {offer.candidate} until {time.date(offer.deadline)}"
        + reasons(skipped)
    :unfilled(place, skipped) => "nobody can take {place} yet" + reasons(skipped)
    :accepted(offer) => "{offer.candidate} accepts {offer.place}"
    :declined(offer) => "{offer.candidate} declines {offer.place}"
    :expired(offer) => "{offer.candidate}'s offer of {offer.place} expires"
    :withdrawn(offer) => "{offer.candidate}'s offer of {offer.place} is withdrawn"
    :assigned(candidate, place) => "{candidate} holds {place}"
    :vacated(candidate, place) => "{candidate} moves out of {place}"
    :suspended(suspension) => "{suspension.candidate} is suspended"
    :reinstated(candidate) => "{candidate} is reinstated"
    :reclassified(place, old_kind, new_kind) => "{place} changes from {old_kind} to {new_kind}"
  }
}

fn reasons(skipped: [Skip]) -> Text {
  skipped
    .map(skip => "\n              skipped: {skip.candidate} {skip.reason.explanation}")
    .join("")
}

fn main() {
  var garden = WaitingList.new(24h * 7), now = morning(1)
  garden.add_place("plot 1", "sunny")
  garden.add_place("plot 2", "shady")
  garden.add_place("plot 3", "shady")

  holiday = Absence.days(june(1), june(20)) else panic("the holiday ends before it begins")
  announce(now, garden.join("Ann", ["sunny"], [], now))
  announce(now, garden.join("Bo", ["sunny", "shady"], [], now))
  announce(now, garden.join("Cy", ["sunny", "shady"], [holiday], now))
  announce(now, garden.join("Di", ["sunny", "shady"], [], now))
  announce(now, garden.join("Ed", ["shady"], [], now))
  for (gardener, plot) in [("Ann", "plot 1"), ("Bo", "plot 2"), ("Di", "plot 3")] {
    announce(now, garden.assign(gardener, plot, now))
  }

  now = morning(2)
  announce(now, garden.leave("Ann", now))
  now = morning(3)
  announce(now, garden.decline("Bo", "plot 1", now))
  now = morning(5)
  announce(now, garden.accept("Di", "plot 1", now))

  // Ed doesn't answer, and then Cy comes home. A real program would set a timer for each.
  while garden.offer_to("Cy") is none {
    now = garden.next_due(now) else break
    announce(now, garden.advance(now))
  }

  now = morning(22)
  for gardener in ["Ed", "Cy"] {
    events = garden.accept(gardener, "plot 3", now) catch refusal {
      Console.print("{time.date(now)}  refused: {refusal}")
      continue
    }

    announce(now, events)
  }
}
