// Measures how far apart two trips are. Nothing is rounded, so a tie is always seen as one.

import ./length { Length }
import ./trip { Trip }

type Range = Int where 1 <= it

// How much each count varies among some trips.
pub data Ranges { price: Range, duration: Range, stops: Range, departure_gap: Range }

// Adds up the four differences, each as a share of that count's range. The sum is multiplied by
// all four ranges, which makes it a whole number.
pub spec fn Ranges.distance(self, a: Trip, b: Trip) -> Int {
  opaque

  (a.price - b.price).abs() * (@duration * @stops * @departure_gap)
    + (a.duration - b.duration).abs() * (@price * @stops * @departure_gap)
    + (a.stops - b.stops).abs() * (@price * @duration * @departure_gap)
    + (a.departure_gap - b.departure_gap).abs() * (@price * @duration * @stops)
}

// The distance from a trip to the nearest one on a page, or 0 if the page is empty.
pub spec fn Ranges.to_page(self, trip: Trip, page: [Trip]) -> Int {
  claim every shown in page { result <= @distance(trip, shown) }
  claim page.size == 0 or any shown in page { result == @distance(trip, shown) }

  last = page.last() else return 0
  to_last = @distance(trip, last)
  if page.size == 1 { to_last } else { min(@to_page(trip, page[..page.size - 1]), to_last) }
}

pub proof fn Ranges.zero_means_shown(self, trip: Trip, page: [Trip]) {
  require page.size > 0
  claim @to_page(trip, page) >= 0 and (@to_page(trip, page) == 0) == page.has(trip)

  prove every shown in page {
    @distance(trip, shown) >= 0 and (@distance(trip, shown) == 0) == (trip == shown)
  }
}

pub spec fn Ranges.are_those_of(self, trips: [Trip]) -> Bool {
  is_range_of(@price, trips.map(trip => trip.price))
    and is_range_of(@duration, trips.map(trip => trip.duration))
    and is_range_of(@stops, trips.map(trip => trip.stops))
    and is_range_of(@departure_gap, trips.map(trip => trip.departure_gap))
}

// A range is the widest difference. Where there's none, 1 stands in, and the shares are all 0.
spec fn is_range_of(range: Int, counts: [Int]) -> Bool {
  every a in counts {
    every b in counts { a - b <= range }
  }
    and (range == 1 or any a in counts {
      any b in counts { a - b == range }
    })
}

pub fn Ranges.of(trips: [Trip]) -> Ranges {
  proved require trips.size > 0, every trip in trips { not trip.has_negative_count() }
  claim result.are_those_of(trips)

  Ranges {
    price: range_of(trips.map(trip => trip.price)),
    duration: range_of(trips.map(trip => trip.duration)),
    stops: range_of(trips.map(trip => trip.stops)),
    departure_gap: range_of(trips.map(trip => trip.departure_gap)),
  }
}

fn range_of(counts: [Int]) -> Range {
  proved require counts.size > 0, every count in counts { count >= 0 }
  claim is_range_of(result, counts)

  max(1, (counts.max() else never) - (counts.min() else never))
}

// True if no two of the trips are too far apart for an Int, as in any usual search.
pub fn Ranges.fit_an_int(self) -> Bool {
  claim result == (@longest() <= Int.max_value())

  size = i128(@price) * @duration
  rest = i128(@stops) * @departure_gap
  size <= Int.max_value() / 4 / rest
}

// The distance between two trips that are at opposite ends of every range.
pub spec fn Ranges.longest(self) -> Int { 4 * @price * @duration * @stops * @departure_gap }

pub spec fn Ranges.span(self, a: Trip, b: Trip) -> Bool {
  (a.price - b.price).abs() <= @price
    and (a.duration - b.duration).abs() <= @duration
    and (a.stops - b.stops).abs() <= @stops
    and (a.departure_gap - b.departure_gap).abs() <= @departure_gap
}

// Works out `Ranges.distance`, in a type of number that has room for it. The other fields say what
// a difference of 1 in each count adds.
pub type Ruler<L: Length> {
  pub readonly ranges: Ranges,
  price: L,
  duration: L,
  stops: L,
  departure_gap: L,
}
  claim @ranges.longest() <= L.most()
  claim @price.value() == @ranges.duration * @ranges.stops * @ranges.departure_gap
  claim @duration.value() == @ranges.price * @ranges.stops * @ranges.departure_gap
  claim @stops.value() == @ranges.price * @ranges.duration * @ranges.departure_gap
  claim @departure_gap.value() == @ranges.price * @ranges.duration * @ranges.stops

pub fn Ruler.new(ranges: Ranges) -> Ruler<L> {
  proved require ranges.longest() <= L.most()
  claim result.ranges == ranges

  Ranges { price, duration, stops, departure_gap } = ranges
  Ruler {
    ranges,
    price: product<L>(duration, stops, departure_gap),
    duration: product<L>(price, stops, departure_gap),
    stops: product<L>(price, duration, departure_gap),
    departure_gap: product<L>(price, duration, stops),
  }
}

pub fn Ruler.distance(self, a: Trip, b: Trip) -> L {
  proved require @ranges.span(a, b)
  claim result.value() == @ranges.distance(a, b)

  // Each term is at most a quarter of the longest distance.
  proof term_fits(@price.value(), (a.price - b.price).abs(), @ranges.price, L.most())
  proof term_fits(@duration.value(), (a.duration - b.duration).abs(), @ranges.duration, L.most())
  proof term_fits(@stops.value(), (a.stops - b.stops).abs(), @ranges.stops, L.most())
  proof term_fits(
    @departure_gap.value(),
    (a.departure_gap - b.departure_gap).abs(),
    @ranges.departure_gap,
    L.most(),
  )
  L.from_int(0)
    .plus_product(@price, difference(a.price, b.price))
    .plus_product(@duration, difference(a.duration, b.duration))
    .plus_product(@stops, difference(a.stops, b.stops))
    .plus_product(@departure_gap, difference(a.departure_gap, b.departure_gap))
}

// As with an Int's `plus_product`, the claim takes the place of a guard.
fn difference(a: Int, b: Int) -> Int {
  proved require (a - b).abs() <= Int.max_value()
  claim result == (a - b).abs()

  max(a -% b, b -% a)
}

proof fn term_fits(weight: Int, difference: Int, range: Int, most: Int) {
  require weight >= 0, 0 <= difference <= range, 4 * weight * range <= most
  claim 0 <= 4 * (weight * difference) <= most
}

fn product<L: Length>(a: Range, b: Range, c: Range) -> L {
  proved require a * b * c <= L.most()
  claim result.value() == a * b * c

  zero = L.from_int(0)
  zero.plus_product(zero.plus_product(L.from_int(a), b), c)
}
