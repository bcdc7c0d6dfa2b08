// Finds the rows that have a place kept for them, because travelers look for them.

import ./kept_rules { reason_to_keep, saved_reason }
import ./layering { Row }
import ./spacing { are_positions }
import ./trip { Trip }

// Returns the positions of the best on each count, once each, in the order that they get places.
// Nothing beats such a row, so this only needs layer 0. That's in order, so the first of the lowest
// is the one that wins a tie.
pub fn best_on_each_count(unbeaten: [Row]) -> List<Int> {
  proved require unbeaten.size > 0, is_in_order(unbeaten)
  claim are_positions(result, unbeaten.size) and result.size > 0 and result[0] == 0
  claim every at, row in unbeaten {
    result.has(at) == (reason_to_keep(row, unbeaten) < saved_reason)
  }

  claim every j in 0..result.size {
    every i in 0..j {
      reason_to_keep(unbeaten[result[i]], unbeaten) < reason_to_keep(unbeaten[result[j]], unbeaten)
    }
  }

  var best = List<Int>()
  best.push(0)  // The first row is the cheapest.
  best.push_unique(first_lowest(unbeaten, trip => trip.duration))
  best.push_unique(first_lowest(unbeaten, trip => trip.stops))
  best.push_unique(first_lowest(unbeaten, trip => trip.departure_gap))
  best
}

fn first_lowest(rows: [Row], count: fn(Trip) -> Int) -> Int {
  proved require rows.size > 0
  claim 0 <= result < rows.size
    and every at, row in rows { (count(rows[result].trip), result) <= (count(row.trip), at) }

  rows.find_min_by(row => count(row.trip)) else never
}

pub spec fn is_in_order(rows: [Row]) -> Bool {
  every j in 0..rows.size {
    every i in 0..j { rows[i].precedes(rows[j]) }
  }
}
