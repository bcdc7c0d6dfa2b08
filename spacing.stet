// Picks trips that differ from each other as much as they can.

import ./distance { Ranges, Ruler }
import ./length { Length }
import ./trip { Trip }
import ./wide { Wide }

// Which trips were picked, and for the claims, their positions in the order that they were.
pub data Picks { is_picked: List<Bool>, order: ProofOnly<List<Int>> }

// True if `wanted` different trips are picked, beginning with the first `given`.
pub spec fn Picks.are_complete(self, size: Int, given: Int, wanted: Int) -> Bool {
  @is_picked.size == size
    and @is_picked.count(each => each) == wanted
    and @order.size == wanted
    and every at in @order { 0 <= at < size }
    and every at in 0..size { @is_picked[at] == @order.has(at) }
    and every turn in 0..min(given, wanted) { @order[turn] == turn }
}

// True if `next` is the earliest of the trips that are farthest from those picked before it.
pub spec fn is_farthest(next: Int, before: [Int], trips: [Trip], ranges: Ranges) -> Bool {
  require 0 <= next < trips.size, every at in before { 0 <= at < trips.size }

  page = before.map(at => trips[at])
  not before.has(next) and every other in 0..trips.size {
    lead = ranges.to_page(trips[next], page) - ranges.to_page(trips[other], page)
    before.has(other) or lead > 0 or (lead == 0 and next <= other)
  }
}

// Says which `wanted` trips to show. The first `given` are shown in any case, and each of the
// others is the one that's farthest from its nearest neighbor among those picked before it. The
// earlier trip wins a tie.
pub fn pick(trips: [Trip], ranges: Ranges, given: Int, wanted: Int) -> Picks {
  require 1 <= given <= wanted <= trips.size
  proved require ranges.are_those_of(trips)
  claim result.are_complete(trips.size, given, wanted)
  claim every turn in given..wanted {
    is_farthest(result.order[turn], result.order[..turn], trips, ranges)
  }

  if ranges.fit_an_int() {
    pick_farthest(trips, Ruler<Int>.new(ranges), given, wanted)
  } else {
    pick_farthest(trips, Ruler<Wide>.new(ranges), given, wanted)
  }
}

fn pick_farthest<L: Length>(trips: [Trip], ruler: Ruler<L>, given: Int, wanted: Int) -> Picks {
  require 1 <= given <= wanted <= trips.size
  proved require every a in trips {
    every b in trips { ruler.ranges.span(a, b) }
  }

  claim result.are_complete(trips.size, given, wanted)
  claim every turn in given..wanted {
    is_farthest(result.order[turn], result.order[..turn], trips, ruler.ranges)
  }

  var is_picked = List.filled(trips.size, false)
  var to_nearest_pick = trips.map(trip => ruler.distance(trip, trips[0]))
  is_picked[0] = true
  spec var order: [Int] = [0]
  prove order.map(each => trips[each]) == [trips[0]]
  for turn in 1..wanted {
    // `order` lists the picks so far, and each that wasn't given was the farthest in its turn.
    invariant order.size == turn and is_picked.count(each => each) == turn
    invariant every at in 0..trips.size { is_picked[at] == order.has(at) }
    invariant every each in 0..min(given, turn) { order[each] == each }
    invariant every each in given..turn {
      is_farthest(order[each], order[..each], trips, ruler.ranges)
    }

    // The distances are up to date.
    invariant to_nearest_pick.size == trips.size and every at in given..trips.size {
      to_nearest_pick[at].value() == ruler.ranges.to_page(trips[at], order.map(each => trips[each]))
    }

    next = if turn < given { turn } else { farthest(to_nearest_pick, is_picked) }
    prove not is_picked[next]
    prove if turn >= given { is_farthest(next, order, trips, ruler.ranges) } by {
      prove every other in 0..trips.size { is_picked[other] or other >= given }
      prove every other in given..trips.size {
        lead = to_nearest_pick[next].value() - to_nearest_pick[other].value()
        order.has(other) or lead > 0 or (lead == 0 and next <= other)
      }
    }

    is_picked[next] = true
    shorten(edit to_nearest_pick, trips, given, trips[next], ruler)
    spec before = order
    spec order = order + [next]
    prove every at in given..trips.size {
      to_nearest_pick[at].value() == ruler.ranges.to_page(trips[at], order.map(each => trips[each]))
    } by {
      prove order.map(each => trips[each])[..turn] == before.map(each => trips[each])
    }
  }

  Picks { is_picked, order: proof_only(order) }
}

// Takes a new pick into account, in the distances of the trips that aren't given.
fn shorten<L: Length>(
  edit distances: [L],
  trips: [Trip],
  given: Size,
  picked: Trip,
  ruler: Ruler<L>,
) {
  require distances.size == trips.size
  proved require every trip in trips { ruler.ranges.span(trip, picked) }
  claim every at in given..trips.size {
    distances[at].value()
      == min((old distances)[at].value(), ruler.ranges.distance(trips[at], picked))
  }

  for at in given..trips.size {
    distances[at] = distances[at].lesser(ruler.distance(trips[at], picked))
  }
}

// Returns the position of the first of the greatest distances that aren't picked.
fn farthest<L: Length>(distances: [L], is_picked: [Bool]) -> Int {
  proved require distances.size == is_picked.size, is_picked.has(false)
  claim 0 <= result < is_picked.size and not is_picked[result]
  claim every at, each in distances {
    lead = distances[result].value() - each.value()
    is_picked[at] or lead > 0 or (lead == 0 and result <= at)
  }

  var best = is_picked.find(false) else never
  for at in best + 1..distances.size {
    if distances[best].is_less(distances[at]) and not is_picked[at] { best = at }
  }

  best
}
