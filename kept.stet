// Finds the rows that have a place kept for them, because travelers look for them.

import ./layering { Row }
import ./trip { Trip }

// Returns the positions of the best on each count, once each, in the order that they get places.
// Nothing beats such a row, so this only needs layer 0. That's in order, so the first of the lowest
// is the one that wins a tie.
pub fn best_on_each_count(unbeaten: [Row]) -> List<Int> {
  proved require unbeaten.size > 0

  var best = List<Int>()
  best.push_unique(first_lowest(unbeaten, trip => trip.price))
  best.push_unique(first_lowest(unbeaten, trip => trip.duration))
  best.push_unique(first_lowest(unbeaten, trip => trip.stops))
  best.push_unique(first_lowest(unbeaten, trip => trip.departure_gap))
  best
}

fn first_lowest(rows: [Row], count: fn(Trip) -> Int) -> Int {
  proved require rows.size > 0

  rows.find_min_by(row => count(row.trip)) else never
}
