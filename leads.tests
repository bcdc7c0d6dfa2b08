import ./layering { saved_mark }
import ./model { Few, Sample, margins_of, plain_leads, trip_of, trips_of }
import ./trip { Trip }

fn leads_of(trips: [Trip], margins: Margins, saved_source: Int? = none) -> List<Int> {
  var rows = layering.into_layers(trips, saved_source)
  lead_count = put_first(edit rows, margins)
  rows[..lead_count].map(row => row.source)
}

test "no trips have no leads" { expect leads_of([], margins_of(30, 0, 60)).is_empty() }

// The third trip gains 10 on one count over the second, and isn't the best on any.
test "a gain makes a lead only if it's more than that count's margin" {
  (gainer, enough, too_little) = each(
    (trip_of(3, 40, 50, 50), margins_of(10, 0, 0), margins_of(9, 20, 20)),
    (trip_of(3, 50, 40, 50), margins_of(0, 10, 0), margins_of(20, 9, 20)),
    (trip_of(3, 50, 50, 40), margins_of(0, 0, 10), margins_of(20, 20, 9)),
  )

  trips = [trip_of(1, 99, 99, 99), trip_of(2, 50, 50, 50), gainer, trip_of(4, 0, 0, 0)]
  expect leads_of(trips, enough) == [0, 1, 3]
  expect leads_of(trips, too_little) == [0, 1, 2, 3]
}

test "small gains add up, since only a lead stands in" {
  trips = List.filled_by(8, at => trip_of(at, 100 - 10 * at, 0, 0))
  expect leads_of(trips, margins_of(25, 0, 0)) == [0, 3, 6, 7]
}

test "the saved trip is a lead, and the gains after it are measured from it" {
  trips = List.filled_by(8, at => trip_of(at, 100 - 10 * at, 0, 0))
  expect leads_of(trips, margins_of(25, 0, 0), saved_source: 1) == [0, saved_mark, 4, 7]
}

test "a saved trip that's beaten isn't a lead" {
  trips = [trip_of(1, 9, 0, 0), trip_of(2, 9, 0, 0), trip_of(9, 1, 0, 0)]
  expect leads_of(trips, margins_of(0, 0, 0), saved_source: 1) == [0, 2]
}

test "margins of 0 make one lead of each different trip in layer 0" {
  (cheap, fast) = (trip_of(1, 9, 0, 0), trip_of(9, 1, 0, 0))
  trips = [fast, trip_of(9, 9, 0, 0), cheap, trip_of(5, 5, 0, 0), cheap, trip_of(5, 5, 0, 0), fast]
  expect leads_of(trips, margins_of(0, 0, 0)) == [2, 3, 0]
}

test "the leads are those of the plain version, and the other rows keep their order" (
  samples: List<Sample>,
  sizes: (Few, Few, Few),
) {
  trips = trips_of(samples)
  margins = margins_of(sizes.0, sizes.1, sizes.2)
  lead_sources = plain_leads(trips, margins)
  var rows = layering.into_layers(trips)
  others = rows.map(row => row.source).filter(source => not lead_sources.has(source))

  expect put_first(edit rows, margins) == lead_sources.size
  expect rows.map(row => row.source) == lead_sources + others
}
