import ./model { Sample, trip_of, trips_of }

test "a frontier covers just what its trips do" (samples: List<Sample>) {
  moves_per_staircase: u16 = each(0, 1, 256)
  var frontier = Frontier.new(), added = List<Trip>()
  for trip in trips_of(samples) {
    is_covered = added.any(each => {
      [1, 2, 3].all(k => model.counts(each)[k] <= model.counts(trip)[k])
    })

    expect frontier.covers(trip) == is_covered
    if not is_covered {
      frontier.add(trip, moves_per_staircase)
      added.push(trip)
    }
  }
}

fn staircase_sizes(durations: [Int]) -> List<Int> {
  var frontier = Frontier.new()
  for duration in durations { frontier.add(trip_of(0, duration, 0, 10_000 - duration)) }
  frontier.staircases.map(stairs => stairs.steps.size)
}

test "steps that each go in front make a few short staircases" {
  sizes = staircase_sizes(List.filled_by(10_000, at => 10_000 - at))
  expect sizes.size <= 10 and sizes.all(size => size <= 2500)
}

test "steps that each go at the end make just one" {
  expect staircase_sizes(List.filled_by(10_000, at => at)) == [10_000]
}
