// Picks trips that differ from each other as much as they can.

import ./distance { Ranges, Ruler }
import ./length { Length }
import ./trip { Trip }
import ./wide { Wide }

// Which trips were picked, and for the claims, their positions in the order that they were.
pub data Picks { is_picked: List<Bool>, order: ProofOnly<List<Int>> }

// True if `wanted` different trips are picked, beginning with those that are `given`.
pub spec fn Picks.are_complete(self, size: Int, given: [Int], wanted: Int) -> Bool {
  @is_picked.size == size
    and @is_picked.count(each => each) == wanted
    and @order.size == wanted
    and every at in @order { 0 <= at < size }
    and every at in 0..size { @is_picked[at] == @order.has(at) }
    and every turn in 0..min(given.size, wanted) { @order[turn] == given[turn] }
}

// True if these are different positions in a list of this size.
pub spec fn are_positions(positions: [Int], size: Int) -> Bool {
  positions.all_distinct(at => at) and every at in positions { 0 <= at < size }
}

// True if `next` is the earliest of the trips that are farthest from those picked before it. One of
// the first `lead_count` trips wins against any of the others.
pub spec fn is_farthest(
  next: Int,
  before: [Int],
  trips: [Trip],
  ranges: Ranges,
  lead_count: Int,
) -> Bool {
  require 0 <= next < trips.size, every at in before { 0 <= at < trips.size }

  page = before.map(at => trips[at])
  not before.has(next) and every other in 0..trips.size {
    farther_by = ranges.to_page(trips[next], page) - ranges.to_page(trips[other], page)
    before.has(other)
      or if (next < lead_count) != (other < lead_count) {
        next < lead_count
      } else {
        farther_by > 0 or (farther_by == 0 and next <= other)
      }
  }
}

// Says which `wanted` trips to show. Those at the `given` positions are shown in any case, and each
// of the others is the one that's farthest from its nearest neighbor among those picked before it.
// The earlier trip wins a tie. While any of the first `lead_count` trips is left, only those
// compete.
pub fn pick(
  trips: [Trip],
  ranges: Ranges,
  given: [Int],
  wanted: Int,
  lead_count: Int = 0,
) -> Picks {
  require 1 <= given.size <= wanted <= trips.size, 0 <= lead_count <= trips.size
  proved require are_positions(given, trips.size), ranges.are_those_of(trips)
  claim result.are_complete(trips.size, given, wanted)
  claim every turn in given.size..wanted {
    is_farthest(result.order[turn], result.order[..turn], trips, ranges, lead_count)
  }

  if ranges.fit_an_int() {
    pick_farthest(trips, Ruler<Int>.new(ranges), given, wanted, lead_count)
  } else {
    pick_farthest(trips, Ruler<Wide>.new(ranges), given, wanted, lead_count)
  }
}

fn pick_farthest<L: Length>(
  trips: [Trip],
  ruler: Ruler<L>,
  given: [Int],
  wanted: Int,
  lead_count: Int,
) -> Picks {
  require 1 <= given.size <= wanted <= trips.size, 0 <= lead_count <= trips.size
  proved require are_positions(given, trips.size)
  proved require every a in trips {
    every b in trips { ruler.ranges.span(a, b) }
  }

  claim result.are_complete(trips.size, given, wanted)
  claim every turn in given.size..wanted {
    is_farthest(result.order[turn], result.order[..turn], trips, ruler.ranges, lead_count)
  }

  // Whole layers may be given, and it would take quadratic time to keep their distances. If the
  // given trips are all that's wanted, no distance is needed.
  skipped = if given.size == wanted { trips.size } else { leading_run(given) }

  var is_picked = List.filled(trips.size, false)
  var to_nearest_pick = trips.map(trip => ruler.distance(trip, trips[given[0]]))
  is_picked[given[0]] = true
  spec var order: [Int] = [given[0]]
  for turn in 1..wanted {
    // `order` lists the picks so far, beginning with those that are given.
    invariant order.size == turn and is_picked.count(each => each) == turn
    invariant every at in 0..trips.size { is_picked[at] == order.has(at) }
    invariant every each in 0..min(given.size, turn) { order[each] == given[each] }

    // Each of the others was the farthest in its turn.
    invariant every each in given.size..turn {
      is_farthest(order[each], order[..each], trips, ruler.ranges, lead_count)
    }

    // The distances are up to date.
    invariant to_nearest_pick.size == trips.size and every at in skipped..trips.size {
      to_nearest_pick[at].value() == ruler.ranges.to_page(trips[at], order.map(each => trips[each]))
    }

    next = if turn < given.size {
      given[turn]
    } else if is_picked[..lead_count].has(false) {
      farthest(to_nearest_pick[..lead_count], is_picked[..lead_count])
    } else {
      farthest(to_nearest_pick, is_picked)
    }

    prove not is_picked[next]
    prove if turn >= given.size { is_farthest(next, order, trips, ruler.ranges, lead_count) } by {
      prove every other in 0..trips.size { is_picked[other] or other >= skipped }
      spec rivals = if next < lead_count { lead_count } else { trips.size }
      prove (next < lead_count) == is_picked[..lead_count].has(false)
      prove every other in skipped..rivals {
        farther_by = to_nearest_pick[next].value() - to_nearest_pick[other].value()
        order.has(other) or farther_by > 0 or (farther_by == 0 and next <= other)
      }
    }

    is_picked[next] = true
    shorten(edit to_nearest_pick, trips, skipped, trips[next], ruler)
    spec before = order
    spec order = order + [next]
    prove every at in skipped..trips.size {
      to_nearest_pick[at].value() == ruler.ranges.to_page(trips[at], order.map(each => trips[each]))
    } by {
      prove order.map(each => trips[each])[..turn] == before.map(each => trips[each])
    }
  }

  Picks { is_picked, order: proof_only(order) }
}

// Returns how many of the positions, from the first, run 0, 1, 2 and so on.
fn leading_run(positions: [Int]) -> Size {
  claim result <= positions.size and every at in 0..result { positions[at] == at }

  for at, position in positions {
    if position != at { return at }
  }

  positions.size
}

// Takes a new pick into account, in the distances of all but the first `skipped` trips.
fn shorten<L: Length>(
  edit distances: [L],
  trips: [Trip],
  skipped: Size,
  picked: Trip,
  ruler: Ruler<L>,
) {
  require distances.size == trips.size
  proved require every trip in trips { ruler.ranges.span(trip, picked) }
  claim every at in skipped..trips.size {
    distances[at].value()
      == min((old distances)[at].value(), ruler.ranges.distance(trips[at], picked))
  }

  for at in skipped..trips.size {
    distances[at] = distances[at].lesser(ruler.distance(trips[at], picked))
  }
}

// Returns the position of the first of the greatest distances that aren't picked.
fn farthest<L: Length>(distances: [L], is_picked: [Bool]) -> Int {
  proved require distances.size == is_picked.size, is_picked.has(false)
  claim 0 <= result < is_picked.size and not is_picked[result]
  claim every at, each in distances {
    farther_by = distances[result].value() - each.value()
    is_picked[at] or farther_by > 0 or (farther_by == 0 and result <= at)
  }

  var best = is_picked.find(false) else never
  for at in best + 1..distances.size {
    if distances[best].is_less(distances[at]) and not is_picked[at] { best = at }
  }

  best
}
