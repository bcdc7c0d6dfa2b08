import random
import ./model { Sample, by_price, peeled_layers, trip_of, trips_of }

fn places(trips: [Trip]) -> List<(Int, Int)> {
  into_layers(trips).map(row => (row.source, row.layer))
}

fn expect_plain_order(trips: [Trip]) {
  layers = peeled_layers(trips)
  var expected =
    List.filled_by(trips.size, i => Row { trip: trips[i], source: i, layer: layers[i] })
  expected.sort_by(row => (row.layer, model.counts(row.trip), row.source))
  expect into_layers(trips) == expected
}

test "no trips make no layers" { expect into_layers([]).is_empty() }

test "trade-offs share a layer, cheapest first" {
  trips = [trip_of(300, 90, 0, 0), trip_of(400, 400, 2, 60), trip_of(100, 300, 1, 0)]
  expect places(trips) == [(2, 0), (0, 0), (1, 1)]
}

test "being better on any one count is enough" {
  better = each(trip_of(4, 5, 5, 5), trip_of(5, 4, 5, 5), trip_of(5, 5, 4, 5), trip_of(5, 5, 5, 4))
  expect places([trip_of(5, 5, 5, 5), better]) == [(1, 0), (0, 1)]
}

test "equal trips share a layer, in the order that they came" {
  twin = trip_of(5, 5, 5, 5)
  expect places([twin, trip_of(1, 1, 1, 1), twin, twin]) == [(1, 0), (0, 1), (2, 1), (3, 1)]
}

test "the saved trip is the first of its equals, and passes no other trip" {
  twin = trip_of(5, 5, 5, 5)
  rows = into_layers([twin, trip_of(4, 6, 5, 5), twin, twin, twin], 3)
  expect rows.map(row => row.source) == [1, saved_mark, 0, 2, 4]
}

test "whichever trip is saved, the order is that of the plain version" (samples: List<Sample>) {
  trips = trips_of(samples)
  layers = peeled_layers(trips)
  for saved_source in 0..trips.size {
    expected = by_price(trips, saved_source).sorted_by(i => layers[i]).map(i => {
      Row {
        trip: trips[i],
        source: if i == saved_source { saved_mark } else { i },
        layer: layers[i],
      }
    })

    expect into_layers(trips, saved_source) == expected
  }
}

test "a trip is still beaten after the one that beats it is covered by a dearer one" {
  trips = [trip_of(1, 9, 0, 0), trip_of(2, 5, 0, 0), trip_of(2, 9, 0, 0)]
  expect places(trips) == [(0, 0), (1, 0), (2, 1)]
}

test "the layers are those that peeling finds" (samples: List<Sample>) {
  expect_plain_order(trips_of(samples))
}

test "so are those of a few hundred trips" {
  var rng = random.new(7)
  limit = each(3, 12, 1000)
  trips = List.filled_by(300, _ => {
    trip_of(rng.below(limit), rng.below(limit), rng.below(4), rng.below(limit))
  })

  expect_plain_order(trips)
}

test "and those of a layer that's too long for one staircase" {
  trade_offs = List.filled_by(300, i => trip_of(i, 300 - i, 0, i))
  beaten = [0, 150, 299].map(i => trip_of(999, 300 - i, 0, i))
  expect_plain_order(trade_offs + beaten)
}
