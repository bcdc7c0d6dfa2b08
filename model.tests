// Slow, plain versions of the rules, written from the spec's words, and inputs to try them on.

import ./trip { Trip }

// With so few values, generated trips often tie, repeat and beat each other.
pub type Few = Int where 0 <= it <= 3
pub type Sample = (Few, Few, Few, Few)

pub fn trip_of(price: Int, duration: Int, stops: Int, departure_gap: Int) -> Trip {
  Trip { price, duration, stops, departure_gap }
}

pub fn trips_of(samples: [Sample]) -> List<Trip> { samples.map(s => trip_of(s.0, s.1, s.2, s.3)) }

pub fn counts(trip: Trip) -> [Int; 4] {
  [trip.price, trip.duration, trip.stops, trip.departure_gap]
}

pub fn plainly_beats(a: Trip, b: Trip) -> Bool {
  ours = counts(a)
  theirs = counts(b)
  [0, 1, 2, 3].all(k => ours[k] <= theirs[k]) and [0, 1, 2, 3].any(k => ours[k] < theirs[k])
}

// Returns each trip's layer, by peeling off the unbeaten trips until none are left.
pub fn peeled_layers(trips: [Trip]) -> List<Int> {
  var layers = List.filled(trips.size, 0), left = List.filled_by(trips.size, i => i)
  while not left.is_empty() {
    left = left.filter(i => left.any(j => plainly_beats(trips[j], trips[i])))
    for i in left { layers[i] += 1 }
  }

  layers
}

// Adds up two trips' differences, each as a share of that count's range in `pool`. The answer is
// multiplied by all four ranges, which makes it exact.
pub fn exact_distance(a: Trip, b: Trip, pool: [Trip]) -> Int {
  ranges = [0, 1, 2, 3].map(k => {
    column = pool.map(trip => counts(trip)[k]).sorted()
    max(1, column[column.size - 1] - column[0])
  })

  whole = ranges[0] * ranges[1] * ranges[2] * ranges[3]
  [0, 1, 2, 3].sum(k => (counts(a)[k] - counts(b)[k]).abs() * (whole / ranges[k]))
}

// True if no trip that's left out is farther from the page than a choice is from the rest of it.
// The page's first `given` trips weren't choices.
pub fn is_well_spaced(page: [Trip], given: Int, left_out: [Trip]) -> Bool {
  pool = page.list() + left_out.list()
  for at in given..page.size {
    for other in 0..at {
      apart = exact_distance(page[at], page[other], pool)
      if left_out.any(trip => page.all(shown => exact_distance(trip, shown, pool) > apart)) {
        return false
      }
    }
  }

  true
}
