// Says what difference is too small to pay for.

import ./trip { Trip }

// How much worse a trip may be on each count, and still stand in for one that costs no less.
pub data Margins { duration: Int, stops: Int, departure_gap: Int }

pub fn Margins.has_negative(self) -> Bool { @duration < 0 or @stops < 0 or @departure_gap < 0 }

// True if `trip` can stand in for `other`.
pub spec fn Margins.allow(self, trip: Trip, other: Trip) -> Bool {
  trip.price <= other.price
    and trip.duration <= other.duration + @duration
    and trip.stops <= other.stops + @stops
    and trip.departure_gap <= other.departure_gap + @departure_gap
}

// Returns the worst trip that could stand in for this one. A sum that's too large stops at the
// largest count, which loses nothing, since no trip is worse than that.
pub fn Margins.worst_stand_in(self, trip: Trip) -> Trip {
  proved require not @has_negative()
  claim every other: Trip { other.equals_or_beats(result) == @allow(other, trip) }

  Trip {
    price: trip.price,
    duration: trip.duration.saturating_add(@duration),
    stops: trip.stops.saturating_add(@stops),
    departure_gap: trip.departure_gap.saturating_add(@departure_gap),
  }
}
