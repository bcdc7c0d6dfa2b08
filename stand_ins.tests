import ./first_page
import ./layering
import ./leads
import ./model { Few, Sample, margins_of, plain_stand_ins, trip_of, trips_of }

// The first two trips are the leads.
fn stand_ins_of(trips: [Trip]) -> List<Int> {
  rows = List.filled_by(trips.size, at => Row { trip: trips[at], source: at, layer: 0 })
  find(rows, 2, margins_of(30, 0, 0))
}

test "a lead stands in for itself, though a cheaper lead could" {
  expect stand_ins_of([trip_of(1, 100, 0, 0), trip_of(5, 90, 0, 0)]) == [0, 1]
}

test "a lead that equals or beats a trip comes before a cheaper one that can stand in for it" {
  trip = each(trip_of(5, 90, 0, 0), trip_of(6, 95, 0, 0))
  expect stand_ins_of([trip_of(1, 100, 0, 0), trip_of(5, 90, 0, 0), trip]) == [0, 1, 1]
}

test "of two leads that are alike for a trip, the cheaper stands in, wherever it is" {
  beaten_by_both = trip_of(9, 100, 0, 0)
  beaten_by_neither = trip_of(9, 80, 0, 0)
  trips = [trip_of(5, 90, 0, 0), trip_of(1, 100, 0, 0), beaten_by_both, beaten_by_neither]
  expect stand_ins_of(trips) == [0, 1, 1, 1]
}

test "the stand-ins are those of the plain version, whatever the page size" (
  samples: List<Sample>,
  sizes: (Few, Few, Few),
) {
  trips = trips_of(samples)
  margins = margins_of(sizes.0, sizes.1, sizes.2)
  var rows = layering.into_layers(trips)
  lead_count = leads.put_first(edit rows, margins)
  first_page.bring_forward(edit rows, each(1..8), lead_count)

  expected = plain_stand_ins(trips, margins)
  expect find(rows, lead_count, margins).map(at => rows[at].source)
    == rows.map(row => expected[row.source])
}
