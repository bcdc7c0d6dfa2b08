// Picks trips that differ from each other as much as they can.

import ./trip { Trip }

// The width of each count's range, once it's scaled. Four of them still fit in an Int.
const full_range = 1 << 60

type Coordinate = Int where 0 <= it <= full_range
type Point = [Coordinate; 4]

// Says which `wanted` trips to show. The first `given` are shown in any case, and each of the
// others is the one that's farthest from its nearest neighbor among those picked before it. The
// earlier trip wins a tie.
pub fn pick(trips: [Trip], given: Int, wanted: Int) -> List<Bool> {
  require 1 <= given <= wanted <= trips.size

  pick_farthest(scaled(trips), given, wanted)
}

fn pick_farthest(points: [Point], given: Int, wanted: Int) -> List<Bool> {
  require 1 <= given <= wanted <= points.size
  claim result.size == points.size and result.count(each => each) == wanted

  var is_picked = List.filled(points.size, false)
  var to_nearest_pick = List.filled(points.size, Int.max_value())
  for round in 0..wanted {
    invariant round > given or every at in round..points.size { not is_picked[at] }

    next = if round < given { round } else { farthest(to_nearest_pick, is_picked) }
    is_picked[next] = true
    for at in given..points.size {
      to_nearest_pick[at] = min(to_nearest_pick[at], distance(points[at], points[next]))
    }
  }

  is_picked
}

// Returns the position of the first of the greatest distances that aren't picked.
fn farthest(distances: [Int], is_picked: [Bool]) -> Int {
  proved require distances.size == is_picked.size, is_picked.has(false)
  claim 0 <= result < is_picked.size and not is_picked[result]

  var best = is_picked.find(false) else never
  for at in best + 1..distances.size {
    if distances[at] > distances[best] and not is_picked[at] { best = at }
  }

  best
}

fn distance(a: Point, b: Point) -> Int {
  (a[0] - b[0]).abs() + (a[1] - b[1]).abs() + (a[2] - b[2]).abs() + (a[3] - b[3]).abs()
}

// Stretches each count over the same range, so that cents don't outweigh stops.
fn scaled(trips: [Trip]) -> List<Point> {
  require trips.size > 0

  prices = stretched(trips.map(trip => trip.price))
  durations = stretched(trips.map(trip => trip.duration))
  stops = stretched(trips.map(trip => trip.stops))
  departure_gaps = stretched(trips.map(trip => trip.departure_gap))
  List.filled_by(trips.size, at => [prices[at], durations[at], stops[at], departure_gaps[at]])
}

// Takes the lowest count to 0 and the highest to `full_range`, rounding down in between.
fn stretched(counts: [Int]) -> List<Coordinate> {
  require counts.size > 0

  low = i128(counts.min() else never)
  high = i128(counts.max() else never)
  counts.map(count => if low == high { 0 } else { Int((count - low) * full_range / (high - low)) })
}
