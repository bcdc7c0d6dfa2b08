import ./leads
import ./model { Few, Sample, ShortSearch, margins_of, plain_leads, plain_order, trip_of, trips_of }
import ./trip { Trip }

fn sources(trips: [Trip], page_size: Int, saved_source: Int? = none) -> List<Int> {
  var rows = layering.into_layers(trips, saved_source)
  bring_forward(edit rows, page_size)
  rows.map(row => if saved_source is some(at) and row.is_saved() { at } else { row.source })
}

fn trade_offs() -> List<Trip> { List.filled_by(5, at => trip_of(100 + at, 100 - at, 0, 0)) }

test "the picks come first, and both they and the rest stay in order of price" {
  expect sources(trade_offs(), 3) == [0, 2, 4, 1, 3]
}

test "a page of one is the cheapest trip" { expect sources(trade_offs().reversed(), 1)[0] == 4 }

test "a page with room for everything moves nothing" {
  expect sources(trade_offs(), each(5, 6, Int.max_value())) == [0, 1, 2, 3, 4]
}

test "a beaten trip doesn't get on the page by being different" {
  expect sources(trade_offs() + [trip_of(900, 900, 3, 600)], each(5, 6)) == [0, 1, 2, 3, 4, 5]
  expect sources(trade_offs() + [trip_of(900, 900, 3, 600)], 2) == [0, 4, 1, 2, 3, 5]
}

test "the next layer fills the page, with what differs most from the layers before it" {
  expect sources([trip_of(100, 90, 0, 0), trip_of(90, 100, 0, 0)] + trade_offs(), 3)
    == [1, 0, 4, 2, 3, 5, 6]
}

test "a trip that can't make the page doesn't change the scale" {
  trips = [trip_of(10, 20, 0, 20), trip_of(11, 19, 0, 10), trip_of(20, 10, 0, 20)]
  expect sources(trips, 2) == [0, 2, 1]
  expect sources(trips + [trip_of(9000, 9000, 0, 20)], 2) == [0, 2, 1, 3]
}

test "with leads in front, the order is that of the plain version" (
  samples: List<Sample>,
  sizes: (Few, Few, Few),
) {
  trips = trips_of(samples)
  margins = margins_of(sizes.0, sizes.1, sizes.2)
  page_size = each(1..8)
  var rows = layering.into_layers(trips)
  lead_count = leads.put_first(edit rows, margins)
  bring_forward(edit rows, page_size, lead_count)
  expect rows.map(row => row.source) == plain_order(trips, page_size, plain_leads(trips, margins))
}

test "the saved trip has its place after the best on each count, and goes by price" {
  expect sources(trade_offs(), 2, saved_source: 1) == [0, 4, 1, 2, 3]
  expect sources(trade_offs(), 3, saved_source: 1) == [0, 1, 4, 2, 3]
}

test "a beaten trip that's saved has a place once the layers before it have theirs" {
  trips = trade_offs() + [trip_of(90, 100, 0, 0), trip_of(100, 90, 0, 0)]
  expect sources(trips, 2, saved_source: 1) == [5, 6, 0, 1, 2, 3, 4]
  expect sources(trips, 3, saved_source: 1) == [5, 6, 1, 0, 2, 3, 4]
}

test "whichever trip is saved, the order is that of the plain version" (samples: ShortSearch) {
  trips = trips_of(samples)
  page_size = each(1..8)
  for saved_source in 0..trips.size {
    expect sources(trips, page_size, saved_source)
      == plain_order(trips, page_size, saved_source: saved_source)
  }
}
