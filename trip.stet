// The four counts that an itinerary is judged on, and what it means for one to beat another.

// Lower is better on every count.
pub data Trip { price: Int, duration: Int, stops: Int, departure_gap: Int }

// True if this trip is at least as good on every count, and better on one.
pub spec fn Trip.beats(self, other: Trip) -> Bool {
  @price <= other.price and @covers(other) and self != other
}

// True if this trip is at least as good on every count apart from price.
pub spec fn Trip.covers(self, other: Trip) -> Bool {
  @duration <= other.duration and @stops <= other.stops and @departure_gap <= other.departure_gap
}

pub fn Trip.equals_or_beats(self, other: Trip) -> Bool {
  @price <= other.price
    and @duration <= other.duration
    and @stops <= other.stops
    and @departure_gap <= other.departure_gap
}

// Sorts the cheapest first. A trip's key is less than the key of any trip that it beats.
pub fn Trip.sort_key(self) -> (Int, Int, Int, Int) { (@price, @duration, @stops, @departure_gap) }

// Such a count would pass for the best there is, though it means "early" or "unknown".
pub fn Trip.has_negative_count(self) -> Bool {
  @price < 0 or @duration < 0 or @stops < 0 or @departure_gap < 0
}
