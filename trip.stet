// The four counts that an itinerary is judged on, and what it means for one to beat another.

// Lower is better on every count.
pub data Trip { price: Int, duration: Int, stops: Int, departure_gap: Int }

// Sorts the cheapest first. A trip's key is less than the key of any trip that it beats.
pub fn Trip.sort_key(self) -> (Int, Int, Int, Int) { (@price, @duration, @stops, @departure_gap) }

// Such a count would pass for the best there is, though it means "early" or "unknown".
pub fn Trip.has_negative_count(self) -> Bool {
  @price < 0 or @duration < 0 or @stops < 0 or @departure_gap < 0
}
