// Slow, plain versions of the rules, written from the spec's words, and inputs to try them on.

import big { Integer }
import ./margins { Margins }
import ./trip { Trip }

// With so few values, generated trips often tie, repeat and beat each other.
pub type Few = Int where 0 <= it <= 3
pub type Sample = (Few, Few, Few, Few)

// Short enough for a test to try saving each of them.
pub type ShortSearch = List<Sample> where it.size <= 16

pub fn trip_of(price: Int, duration: Int, stops: Int, departure_gap: Int) -> Trip {
  Trip { price, duration, stops, departure_gap }
}

// A trip's price, duration, stops and departure gap, as the cases write them.
pub type Counts = (Int, Int, Int, Int)

pub fn to_trip(row: Counts) -> Trip { trip_of(row.0, row.1, row.2, row.3) }

pub fn trips_of(samples: [Sample]) -> List<Trip> { samples.map(sample => to_trip(sample)) }

pub fn margins_of(duration: Int, stops: Int, departure_gap: Int) -> Margins {
  Margins { duration, stops, departure_gap }
}

pub fn counts(trip: Trip) -> [Int; 4] {
  [trip.price, trip.duration, trip.stops, trip.departure_gap]
}

pub fn plainly_beats(a: Trip, b: Trip) -> Bool {
  ours = counts(a)
  theirs = counts(b)
  [0, 1, 2, 3].all(k => ours[k] <= theirs[k]) and [0, 1, 2, 3].any(k => ours[k] < theirs[k])
}

// Orders the trips' positions by price. Of equal trips, the saved one counts as the first.
pub fn by_price(trips: [Trip], saved_source: Int?) -> List<Int> {
  List.filled_by(trips.size, i => i).sorted_by(i => (counts(trips[i]), saved_source != i, i))
}

// Returns each trip's layer, by peeling off the unbeaten trips until none are left.
pub fn peeled_layers(trips: [Trip]) -> List<Int> {
  var layers = List.filled(trips.size, 0), left = List.filled_by(trips.size, i => i)
  while not left.is_empty() {
    left = left.filter(i => left.any(j => plainly_beats(trips[j], trips[i])))
    for i in left { layers[i] += 1 }
  }

  layers
}

fn ranges_of(pool: [Trip]) -> List<Int> {
  [0, 1, 2, 3].map(k => {
    column = pool.map(trip => counts(trip)[k]).sorted()
    max(1, column[column.size - 1] - column[0])
  })
}

// Adds up two trips' differences as fractions of the ranges, and returns the numerator. The
// denominator is always the product of the ranges.
fn exact_distance(a: Trip, b: Trip, ranges: [Int]) -> Integer {
  var numerator = Integer.from_int(0), denominator = Integer.from_int(1)
  for k, range in ranges {
    difference = (counts(a)[k] - counts(b)[k]).abs()
    numerator = numerator.mul_int(range).add(denominator.mul_int(difference))
    denominator = denominator.mul_int(range)
  }

  numerator
}

fn distance_to_page(trip: Trip, page: [Trip], ranges: [Int]) -> Integer {
  var distances = page.map(shown => exact_distance(trip, shown, ranges))
  distances.sort_with((a, b) => a.compare(b) < 0)
  distances[0]
}

// Returns the positions of the best on each count, of the whole search, for as many as fit.
pub fn plainly_kept(trips: [Trip], page_size: Int, saved_source: Int? = none) -> List<Int> {
  var page = List<Int>()
  for k in 0..4 {
    ranked = by_price(trips, saved_source).sorted_by(i => counts(trips[i])[k])
    if ranked.first() is some(best) and not page.has(best) and page.size < page_size {
      page.push(best)
    }
  }

  page
}

pub fn plainly_stands_in(a: Trip, b: Trip, margins: Margins) -> Bool {
  allowed = [0, margins.duration, margins.stops, margins.departure_gap]
  [0, 1, 2, 3].all(k => i128(counts(a)[k]) <= i128(counts(b)[k]) + allowed[k])
}

// Returns the positions of the leads, by price.
pub fn plain_leads(trips: [Trip], margins: Margins, saved_source: Int? = none) -> List<Int> {
  layers = peeled_layers(trips)
  best = plainly_kept(trips, 4, saved_source)
  var lead_sources = List<Int>()
  for i in by_price(trips, saved_source) {
    has_stand_in = lead_sources.any(lead => plainly_stands_in(trips[lead], trips[i], margins))
    if layers[i] == 0 and (best.has(i) or saved_source == i or not has_stand_in) {
      lead_sources.push(i)
    }
  }

  lead_sources
}

// Returns the position of each trip's stand-in, among the trips as they came.
pub fn plain_stand_ins(trips: [Trip], margins: Margins, saved_source: Int? = none) -> List<Int> {
  lead_sources = plain_leads(trips, margins, saved_source)
  List.filled_by(trips.size, i => {
    if lead_sources.has(i) { return i }
    as_good =
      lead_sources.filter(lead => trips[lead] == trips[i] or plainly_beats(trips[lead], trips[i]))
    near_enough = lead_sources.filter(lead => plainly_stands_in(trips[lead], trips[i], margins))
    (as_good + near_enough)[0]
  })
}

// Returns the positions of the page's trips. After the best on each count, it fills the page one
// trip at a time, from the leads if any are left, or else from the best layer that has any left. If
// a place is kept for the saved trip, that's the first that's open once its layer's turn has come.
fn plain_page(
  trips: [Trip],
  page_size: Int,
  lead_sources: [Int],
  saved_source: Int?,
  keeps_saved: Bool,
) -> List<Int> {
  layers = peeled_layers(trips)
  order = by_price(trips, saved_source).sorted_by(i => layers[i])
  var page = plainly_kept(trips, page_size, saved_source)
  var left = order.filter(i => not page.has(i))
  while page.size < page_size and not left.is_empty() {
    layer = layers[left[0]]
    ranges = ranges_of(order.filter(i => layers[i] <= layer).map(i => trips[i]))
    shown = page.map(i => trips[i])
    var rivals = left.filter(i => keeps_saved and saved_source == i and layers[i] == layer)
    if rivals.is_empty() { rivals = left.filter(i => lead_sources.has(i)) }
    if rivals.is_empty() { rivals = left.filter(i => layers[i] == layer) }
    var best = rivals[0]
    for i in rivals {
      apart = distance_to_page(trips[i], shown, ranges)
      if apart.compare(distance_to_page(trips[best], shown, ranges)) > 0 { best = i }
    }

    page.push(best)
    left.retain(i => i != best)
  }

  page
}

// Returns the trips' positions in the order that README.md and NOTES.md ask for.
pub fn plain_order(
  trips: [Trip],
  page_size: Int,
  lead_sources: [Int] = [],
  saved_source: Int? = none,
) -> List<Int> {
  var page = plain_page(trips, page_size, lead_sources, saved_source, keeps_saved: false)
  if saved_source is some(at) and not page.has(at) {
    page = plain_page(trips, page_size, lead_sources, saved_source, keeps_saved: true)
  }

  layers = peeled_layers(trips)
  order = by_price(trips, saved_source).sorted_by(i => layers[i])
  left = order.filter(i => not page.has(i))
  order.filter(i => page.has(i) and lead_sources.has(i))
    + order.filter(i => page.has(i) and not lead_sources.has(i))
    + left.filter(i => lead_sources.has(i))
    + left.filter(i => not lead_sources.has(i))
}

// True if no trip that's left out is farther from the page than a choice is from the rest of it.
// The page's first `given` trips weren't choices.
pub fn is_well_spaced(page: [Trip], given: Int, left_out: [Trip]) -> Bool {
  ranges = ranges_of(page.list() + left_out.list())
  var farthest = Integer.from_int(0)
  for trip in left_out {
    apart = distance_to_page(trip, page, ranges)
    if apart.compare(farthest) > 0 { farthest = apart }
  }

  for at in given..page.size {
    if page[..at].any(other => exact_distance(page[at], other, ranges).compare(farthest) < 0) {
      return false
    }
  }

  true
}
