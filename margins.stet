// Says what difference is too small to pay for.

import ./trip { Trip }

// How much worse a trip may be on each count, and still stand in for one that costs no less.
pub data Margins { duration: Int, stops: Int, departure_gap: Int }

pub fn Margins.has_negative(self) -> Bool { @duration < 0 or @stops < 0 or @departure_gap < 0 }

// True if `trip` can stand in for `other`. A count plus its margin could overflow, and the
// difference of two counts can't.
pub fn Margins.allow(self, trip: Trip, other: Trip) -> Bool {
  proved require not trip.has_negative_count(), not other.has_negative_count()

  trip.price <= other.price
    and trip.duration - other.duration <= @duration
    and trip.stops - other.stops <= @stops
    and trip.departure_gap - other.departure_gap <= @departure_gap
}
