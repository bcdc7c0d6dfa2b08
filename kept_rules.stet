// Says which rows may have a place kept for them, and why. Only claims use these.

import ./layering { Row, is_layered, saved_mark }

part proofs/kept_rules

// The counts are numbered in the order that they get places.
pub spec fn count_of(row: Row, count: Int) -> Int {
  match count {
    0 => row.trip.price
    1 => row.trip.duration
    2 => row.trip.stops
    else => row.trip.departure_gap
  }
}

// True if the row is the lowest on this count, and comes first of those that are as low.
pub spec fn is_best_on(count: Int, row: Row, rows: [Row]) -> Bool {
  every other in rows {
    other == row
      or count_of(row, count) < count_of(other, count)
      or (count_of(row, count) == count_of(other, count) and row.precedes(other))
  }
}

pub const saved_reason = 4
pub const not_kept = 5

// The first count that the row is best on, or else `saved_reason` for the saved trip, or else
// `not_kept`. This says nothing about a page: `place_rank` says which row gets its place first.
pub spec fn reason_to_keep(row: Row, rows: [Row]) -> Int {
  opaque

  if is_best_on(0, row, rows) { return 0 }
  if is_best_on(1, row, rows) { return 1 }
  if is_best_on(2, row, rows) { return 2 }
  if is_best_on(3, row, rows) { return 3 }
  if row.source == saved_mark { saved_reason } else { not_kept }
}
