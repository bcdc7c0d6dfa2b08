import ./model { Sample, trips_of }

test "a frontier covers just what its trips do" (samples: List<Sample>) {
  var frontier = Frontier.new(), added = List<Trip>()
  for trip in trips_of(samples) {
    is_covered = added.any(each => {
      [1, 2, 3].all(k => model.counts(each)[k] <= model.counts(trip)[k])
    })

    expect frontier.covers(trip) == is_covered
    if not is_covered {
      frontier.add(trip)
      added.push(trip)
    }
  }
}
