// What a waiting list reports to its caller, who passes it on to the people concerned.

part of waitlist

// It can be answered before its deadline, but not at it.
pub data Offer { candidate: Text, place: Text, deadline: Moment }

fn Offer.is_overdue(self, now: Moment) -> Bool { now >= @deadline }

pub type SuspensionCause = misses | declines | organiser

// It keeps a candidate from being offered anything. With no end, it lasts until they're reinstated.
pub data Suspension { candidate: Text, cause: SuspensionCause, from: Moment, until: Moment? }

fn Suspension.is_over(self, now: Moment) -> Bool { @until is some(end) and now >= end }

// Why a place wasn't offered to a candidate. If several apply, the first of these is given.
pub table SkipReason | explanation: Str {
  not_chosen         | "didn't ask for this kind of place"
  holds_as_good      | "already holds a place that they rank at least as high"
  suspended          | "is suspended from offers"
  declined           | "declined this place"
  missed_deadline    | "didn't answer an offer in time"
  unreachable        | "can't be reached"
  has_open_offer     | "already has an open offer"
}

pub data Skip { candidate: Text, reason: SkipReason }

pub type Event =
  | opened(place: Text)
  | closed(place: Text)
  // Everyone who's ahead of the offer's candidate was skipped, in this order.
  | offered(offer: Offer, skipped: List<Skip>)
  // A place came free and the whole line was skipped. It's offered once someone is eligible.
  | unfilled(place: Text, skipped: List<Skip>)
  | accepted(offer: Offer)
  // The candidate declined it, or made new choices under which it's no gain.
  | declined(offer: Offer)
  | expired(offer: Offer)
  // The place was closed, the candidate left or was suspended, or a new kind made it no gain.
  | withdrawn(offer: Offer)
  | assigned(candidate: Text, place: Text)
  | vacated(candidate: Text, place: Text)
  | suspended(suspension: Suspension)
  | reinstated(candidate: Text)
  | reclassified(place: Text, old_kind: Text, new_kind: Text)

// Returns the place that this event leaves in need of a new offer.
fn Event.freed_place(self) -> Str? {
  match self {
    :opened(place) | :vacated(_, place) => place
    :declined(offer) | :expired(offer) | :withdrawn(offer) => offer.place
    :closed(_) | :offered(_, _) | :unfilled(_, _) | :accepted(_) | :assigned(_, _) => none
    :suspended(_) | :reinstated(_) | :reclassified(_, _, _) => none
  }
}
