// Picks trips that differ from each other as much as they can.

import ./distance { Ranges, Ruler }
import ./length { Length }
import ./trip { Trip }
import ./wide { Wide }

// Says which `wanted` trips to show. The first `given` are shown in any case, and each of the
// others is the one that's farthest from its nearest neighbor among those picked before it. The
// earlier trip wins a tie.
pub fn pick(trips: [Trip], given: Int, wanted: Int) -> List<Bool> {
  require 1 <= given <= wanted <= trips.size
  proved require every trip in trips { not trip.has_negative_count() }
  claim result.size == trips.size and result.count(each => each) == wanted
  claim every at in 0..given { result[at] }

  ranges = Ranges.of(trips)
  if ranges.fit_an_int() {
    pick_farthest(trips, Ruler<Int>.new(ranges), given, wanted)
  } else {
    pick_farthest(trips, Ruler<Wide>.new(ranges), given, wanted)
  }
}

fn pick_farthest<L: Length>(trips: [Trip], ruler: Ruler<L>, given: Int, wanted: Int) -> List<Bool> {
  require 1 <= given <= wanted <= trips.size
  proved require every a in trips {
    every b in trips { ruler.ranges.span(a, b) }
  }

  claim result.size == trips.size and result.count(each => each) == wanted
  claim every at in 0..given { result[at] }

  var is_picked = List.filled(trips.size, false)
  var to_nearest_pick = trips.map(trip => ruler.distance(trip, trips[0]))
  is_picked[0] = true
  for round in 1..wanted {
    invariant round > given or every at in round..trips.size { not is_picked[at] }

    next = if round < given { round } else { farthest(to_nearest_pick, is_picked) }
    is_picked[next] = true
    picked = trips[next]
    for at in given..trips.size {
      to_nearest_pick[at] = to_nearest_pick[at].lesser(ruler.distance(trips[at], picked))
    }
  }

  is_picked
}

// Returns the position of the first of the greatest distances that aren't picked.
fn farthest<L: Length>(distances: [L], is_picked: [Bool]) -> Int {
  proved require distances.size == is_picked.size, is_picked.has(false)
  claim 0 <= result < is_picked.size and not is_picked[result]

  var best = is_picked.find(false) else never
  for at in best + 1..distances.size {
    if distances[best].is_less(distances[at]) and not is_picked[at] { best = at }
  }

  best
}
