// Slow, plain versions of the rules, written from the spec's words, and inputs to try them on.

import ./trip { Trip }

// With so few values, generated trips often tie, repeat and beat each other.
pub type Few = Int where 0 <= it <= 3
pub type Sample = (Few, Few, Few, Few)

pub fn trip_of(price: Int, duration: Int, stops: Int, departure_gap: Int) -> Trip {
  Trip { price, duration, stops, departure_gap }
}

pub fn trips_of(samples: [Sample]) -> List<Trip> { samples.map(s => trip_of(s.0, s.1, s.2, s.3)) }

pub fn counts(trip: Trip) -> [Int; 4] {
  [trip.price, trip.duration, trip.stops, trip.departure_gap]
}

pub fn plainly_beats(a: Trip, b: Trip) -> Bool {
  ours = counts(a)
  theirs = counts(b)
  [0, 1, 2, 3].all(k => ours[k] <= theirs[k]) and [0, 1, 2, 3].any(k => ours[k] < theirs[k])
}

// Returns each trip's layer, by peeling off the unbeaten trips until none are left.
pub fn peeled_layers(trips: [Trip]) -> List<Int> {
  var layers = List.filled(trips.size, 0), left = List.filled_by(trips.size, i => i)
  while not left.is_empty() {
    left = left.filter(i => left.any(j => plainly_beats(trips[j], trips[i])))
    for i in left { layers[i] += 1 }
  }

  layers
}
