import ./model { Sample, peeled_layers, plainly_beats, trip_of, trips_of }

type Columns { prices: List<Int>, durations: List<Int>, stops: List<Int>, gaps: List<Int> }

fn Columns.of(trips: [Trip]) -> Columns {
  Columns {
    prices: trips.map(trip => trip.price),
    durations: trips.map(trip => trip.duration),
    stops: trips.map(trip => trip.stops),
    gaps: trips.map(trip => trip.departure_gap),
  }
}

fn Columns.arranged(edit self) -> Arrangement {
  arrange(edit @prices, edit @durations, edit @stops, edit @gaps)
}

fn expect_every_rule(before: [Trip]) {
  var columns = Columns.of(before)
  arrangement = columns.arranged()
  after = arrangement.sources.map(source => before[source])
  expect arrangement.sources.sorted() == List.filled_by(before.size, i => i)
  expect columns == Columns.of(after)
  expect arrangement.layers == peeled_layers(after)
  expect arrangement.layers.is_sorted()
  for at, trip in after {
    expect not after[at..].any(later => plainly_beats(later, trip))
  }
}

test "the columns move together" {
  var columns = Columns {
    prices: [400, 300, 100],
    durations: [410, 90, 310],
    stops: [2, 0, 1],
    gaps: [60, 20, 30],
  }

  expect columns.arranged() == Arrangement { sources: [2, 1, 0], layers: [0, 0, 1] }
  expect columns.prices == [100, 300, 400] and columns.durations == [310, 90, 410]
  expect columns.stops == [1, 0, 2] and columns.gaps == [30, 20, 60]
}

test "a search that found nothing isn't an error" {
  var columns = Columns.of([])
  expect columns.arranged() == Arrangement { sources: [], layers: [] }
}

test "a column of another length is refused, and nothing moves" {
  var columns = Columns.of([trip_of(2, 2, 2, 2), trip_of(1, 1, 1, 1)])
  odd: List<Int> = each([2], [2, 1, 0])
  match each(0..4) {
    0 => columns.prices = odd
    1 => columns.durations = odd
    2 => columns.stops = odd
    else => columns.gaps = odd
  }

  before = columns
  expect columns.arranged() fails :uneven_columns
  expect columns == before
}

test "a negative count is refused by its row, and nothing moves" {
  bad = each(trip_of(-1, 0, 0, 0), trip_of(0, -1, 0, 0), trip_of(0, 0, -1, 0), trip_of(0, 0, 0, -1))
  before = Columns.of([trip_of(2, 2, 2, 2), trip_of(0, 0, 0, 0), bad, bad])
  var columns = copy before
  expect columns.arranged() fails :negative_count(2)
  expect columns == before
}

test "every rule holds of trips that often tie" (samples: List<Sample>) {
  expect_every_rule(trips_of(samples))
}

type Count = Int where 0 <= it

test "every rule holds of counts of any size" (samples: List<(Count, Count, Count, Count)>) {
  expect_every_rule(samples.map(s => trip_of(s.0, s.1, s.2, s.3)))
}
