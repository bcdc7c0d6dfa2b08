import random
import ./model { Sample, is_well_spaced, trip_of, trips_of }

fn picks(trips: [Trip], given: [Int], wanted: Int, lead_count: Int = 0) -> List<Int> {
  is_picked = pick(trips, Ranges.of(trips), given, wanted, lead_count).is_picked
  List.filled_by(trips.size, at => at).filter(at => is_picked[at])
}

test "picks along a line go to the far end, and then halve the gaps" {
  line = List.filled_by(9, at => trip_of(100 + at, 100 - at, 0, 0))
  expect picks(line, [0], 1) == [0]
  expect picks(line, [0], 2) == [0, 8]
  expect picks(line, [0], 3) == [0, 4, 8]
  expect picks(line, [0], 5) == [0, 2, 4, 6, 8]
}

test "the earlier trip wins a tie" {
  line = List.filled_by(5, at => trip_of(100 + at, 100 - at, 0, 0))
  expect picks(line, [0], 4) == [0, 1, 2, 4]
}

// Both middle trips are 1.5 from the page, as 5/10 + 5/5 and as 4/10 + 3/5 + 2/4.
test "the earlier trip wins a tie that's made of different shares, in any units" {
  unit = each(1, 1000, 1_000_000_007, Int.max_value() / 10)
  trips = [(0, 5, 1, 0), (5, 0, 1, 0), (6, 5, 0, 2), (10, 2, 0, 4)].map(((a, b, c, d)) => {
    trip_of(a * unit, b * unit, c * unit, d * unit)
  })

  expect picks(trips, [0], 3) == [0, 1, 3]
}

test "a difference of 1 in the largest range isn't taken for a tie" {
  most = Int.max_value()
  expect picks([0, most - 1, most].map(price => trip_of(price, 0, 0, 0)), [0], 2) == [0, 2]
}

test "the longest distance fits, on each side of the change from an Int to a Wide" {
  most = Int.max_value() / 4 + each(0, 1)
  expect picks([trip_of(0, 0, 0, 0), trip_of(1, 1, 1, 1), trip_of(most, 1, 1, 1)], [0], 2) == [0, 2]
}

test "every count makes a difference" {
  odd = each(trip_of(6, 5, 5, 5), trip_of(5, 6, 5, 5), trip_of(5, 5, 6, 5), trip_of(5, 5, 5, 6))
  expect picks([trip_of(5, 5, 5, 5), trip_of(5, 5, 5, 5), odd], [0], 2) == [0, 2]
}

test "cents don't outweigh stops" {
  trips = [trip_of(10_000, 60, 2, 0), trip_of(60_000, 60, 0, 0), trip_of(90_000, 60, 2, 0)]
  expect picks(trips, [0], 2) == [0, 1]
}

test "a pick keeps away from every trip that's given" {
  trips = [0, 10, 9, 4].map(price => trip_of(price, 0, 0, 0))
  expect picks(trips, [0, 1], 3) == [0, 1, 3]
}

test "the given trips may be anywhere, in any order" {
  trips = [0, 3, 10, 9, 6].map(price => trip_of(price, 0, 0, 0))
  given: List<Int> = each([0, 3, 2], [2, 0, 3], [3, 2, 0])
  expect picks(trips, given, 3) == [0, 2, 3]
  expect picks(trips, given, 4) == [0, 1, 2, 3]
  expect picks(trips, [2], 2) == [0, 2]
}

test "the leads are picked first, and the others keep away from all of them" {
  trips = [0, 1, 6, 10, 7, 3].map(price => trip_of(price, 0, 0, 0))
  expect picks(trips, [0], 2, lead_count: 3) == [0, 2]
  expect picks(trips, [0], 3, lead_count: 3) == [0, 1, 2]
  expect picks(trips, [0], 5, lead_count: 3) == [0, 1, 2, 3, 5]
}

test "equal trips fill the page when there's nothing else" {
  expect picks(List.filled(4, trip_of(5, 5, 5, 5)), [0], 3) == [0, 1, 2]
}

test "the largest counts don't overflow" {
  most = Int.max_value()
  trips = [0, 1, most / 2, most].map(count => trip_of(count, count, count, count))
  expect picks(trips, [0], 3) == [0, 2, 3]
}

test "the picks are as many as were wanted, and well spaced" (
  first: Sample,
  rest: List<Sample>,
  a: u8,
  b: u8,
  seed: u64?,
) {
  trips = trips_of([first]) + trips_of(rest)
  wanted = 1 + Int(a) % trips.size
  var positions = List.filled_by(trips.size, at => at)
  if seed is some(number) {
    var rng = random.new(number)
    rng.shuffle(edit positions)
  }

  given = positions[..1 + Int(b) % wanted]
  picked = picks(trips, given, wanted)
  expect picked.size == wanted and given.all(at => picked.has(at))

  page = given.list() + picked.filter(at => not given.has(at))
  left_out = positions.filter(at => not picked.has(at))
  expect is_well_spaced(page.map(at => trips[at]), given.size, left_out.map(at => trips[at]))
}

test "the test of spacing refuses a crowded page" {
  line = [0, 1, 9].map(price => trip_of(price, 0, 0, 0))
  expect not is_well_spaced(line[..2], 1, line[2..])
}
