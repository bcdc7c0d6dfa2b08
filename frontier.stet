// Remembers a layer's trips, just well enough to say whether any of them covers another trip.

import ./trip { Trip }

// Trips have few different numbers of stops, so there's a staircase for each, and seldom more.
pub type Frontier { staircases: List<Staircase> }

// What `covers` finds, said without the search.
pub spec fn Frontier.reaches(self, trip: Trip) -> Bool {
  any stairs in @staircases { stairs.stops <= trip.stops and stairs.reaches(step_of(trip)) }
}

pub fn Frontier.new() -> Frontier {
  claim every trip: Trip { not result.reaches(trip) }

  Frontier { staircases: [] }
}

// True if some trip that was added covers this one.
pub fn Frontier.covers(self, trip: Trip) -> Bool {
  claim result == @reaches(trip)

  @staircases.any(stairs => stairs.stops <= trip.stops and stairs.covers(step_of(trip)))
}

// A new step moves those after it, so a long run of steps that each go in front would take
// quadratic time. One that would move too many starts another staircase instead. Each staircase
// costs `covers` a search, so the limit grows with their number. Without `inline`,
// the layering is a few percent slower.
pub inline fn Frontier.add(edit self, trip: Trip, moves_per_staircase: u16 = 256) {
  proved require not @reaches(trip)
  claim every other: Trip {
    @reaches(other) == ((old self).reaches(other) or trip.covers(other))
  }

  step = step_of(trip)
  most_moves = i128(moves_per_staircase) * @staircases.size
  match @staircases.find_last_where(stairs => stairs.stops == trip.stops) {
    some(at) if @staircases[at].steps_after(step) <= most_moves => @staircases[at].add(step)
    else => @staircases.push(Staircase { stops: trip.stops, steps: [step] })
  }
}

type Step { duration: Int, departure_gap: Int }

fn step_of(trip: Trip) -> Step {
  Step { duration: trip.duration, departure_gap: trip.departure_gap }
}

spec fn Step.covers(self, other: Step) -> Bool {
  @duration <= other.duration and @departure_gap <= other.departure_gap
}

// A step that another one covers is left out, so along the list durations rise and gaps fall.
type Staircase { stops: Int, steps: List<Step> }
  claim every j in 0..@steps.size {
    every i in 0..j {
      @steps[i].duration < @steps[j].duration and @steps[i].departure_gap > @steps[j].departure_gap
    }
  }

spec fn Staircase.reaches(self, step: Step) -> Bool {
  any each in @steps { each.covers(step) }
}

fn Staircase.covers(self, step: Step) -> Bool {
  claim result == @reaches(step)

  // Of the steps that are quick enough, the last has the smallest gap.
  quick_enough = @steps.partition_point(each => each.duration <= step.duration)
  quick_enough > 0 and @steps[quick_enough - 1].departure_gap <= step.departure_gap
}

fn Staircase.steps_after(self, step: Step) -> Int {
  @steps.size - @steps.partition_point(each => each.duration < step.duration)
}

fn Staircase.add(edit self, step: Step) {
  proved require not @reaches(step)
  claim @stops == old @stops
  claim every other: Step {
    @reaches(other) == ((old self).reaches(other) or step.covers(other))
  }

  // The new step replaces those that it covers, which lie together.
  from = @steps.partition_point(each => each.duration < step.duration)
  to = @steps.partition_point(each => each.departure_gap >= step.departure_gap)
  @steps.remove_range(from, to)
  @steps.insert(from, step)
}
