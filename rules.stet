// Says what each of Go's four calls promises about the caller's columns. Only claims use these.

import ./layering { Row, has_each_once, is_layered, saved_mark }
import ./lead_rules { has_a_lead_for_each }
import ./margins { Margins }
import ./trip { Trip }

// The caller's four columns.
pub data Table { prices: [Int], durations: [Int], stops: [Int], departure_gaps: [Int] }

pub spec fn Table.trip(self, at: Int) -> Trip {
  Trip {
    price: @prices[at],
    duration: @durations[at],
    stops: @stops[at],
    departure_gap: @departure_gaps[at],
  }
}

// The row that came from the position `saved_source` counts as the first in the input.
pub spec fn Table.rows(self, sources: [Int], layers: [Int], saved_source: Int?) -> [Row] {
  require @is_even(),
    sources.size == layers.size == @prices.size,
    every source in sources { source >= 0 }
  claim result.size == @prices.size

  range_list(0, @prices.size).map(at => Row {
    trip: @trip(at),
    source: if saved_source == sources[at] { saved_mark } else { sources[at] },
    layer: layers[at],
  })
}

pub spec fn Table.is_even(self) -> Bool {
  @durations.size == @prices.size
    and @stops.size == @prices.size
    and @departure_gaps.size == @prices.size
}

pub spec fn Table.is_negative_at(self, at: Int) -> Bool {
  @prices[at] < 0 or @durations[at] < 0 or @stops[at] < 0 or @departure_gaps[at] < 0
}

// The columns are the same length, and no count is negative.
pub spec fn Table.is_valid(self) -> Bool {
  @is_even() and every at in 0..@prices.size { not @is_negative_at(at) }
}

// Each row is the whole of the row that `sources` names, and it names each old row exactly once.
pub spec fn Table.is_reordering_of(self, before: Table, sources: [Int]) -> Bool {
  sources.size == before.prices.size
    and sources.all_distinct(source => source)
    and every at, source in sources {
      0 <= source < sources.size and @trip(at) == before.trip(source)
    }
}

// There's a position just if a trip was saved, and the row there came from that trip's.
pub spec fn is_new_position(saved_position: Int?, saved_source: Int?, sources: [Int]) -> Bool {
  if saved_position is some(at) {
    0 <= at < sources.size and saved_source == sources[at]
  } else {
    saved_source is none
  }
}

// The layers are in order, and each trip is in the first one after all that beat it.
pub spec fn Table.has_layers(self, layers: [Int]) -> Bool {
  layers.size == @prices.size and layers.sorted((a, b) => a < b) and every at, layer in layers {
    layer >= 0
      and every other in 0..layers.size {
        if @trip(other).beats(@trip(at)) { layers[other] < layer }
      }
      and (layer == 0 or any other in 0..layers.size {
        layers[other] == layer - 1 and @trip(other).beats(@trip(at))
      })
  }
}

// This is the traveler's view, so it spells out the comparison and doesn't rely on `beats`.
pub spec fn Table.has_no_trip_ahead_of_a_better(self) -> Bool {
  every later in 0..@prices.size {
    every earlier in 0..later {
      @trip(earlier) == @trip(later)
        or @prices[earlier] < @prices[later]
        or @durations[earlier] < @durations[later]
        or @stops[earlier] < @stops[later]
        or @departure_gaps[earlier] < @departure_gaps[later]
    }
  }
}

// This is the traveler's view too. Whichever trip they don't see, one of the first `lead_count`
// rows costs no more, and loses no more than the margin on any other count.
pub spec fn Table.hides_nothing_behind(self, lead_count: Int, margins: Margins) -> Bool {
  0 <= lead_count <= @prices.size and every at in 0..@prices.size {
    any lead in 0..lead_count {
      @prices[lead] <= @prices[at]
        and @durations[lead] - @durations[at] <= margins.duration
        and @stops[lead] - @stops[at] <= margins.stops
        and @departure_gaps[lead] - @departure_gaps[at] <= margins.departure_gap
    }
  }
}

pub proof fn layers_carry_over(rows: [Row], table: Table, layers: [Int]) {
  require is_layered(rows), layers.size == rows.size
  require table.prices.size == rows.size,
    table.durations.size == rows.size,
    table.stops.size == rows.size,
    table.departure_gaps.size == rows.size
  require every at, row in rows { table.trip(at) == row.trip and layers[at] == row.layer }
  claim table.has_layers(layers)
}

pub proof fn leads_carry_over(rows: [Row], table: Table, lead_count: Int, margins: Margins) {
  require table.is_even(), table.prices.size == rows.size
  require every at, row in rows { table.trip(at) == row.trip }
  require 0 <= lead_count <= rows.size, has_a_lead_for_each(rows, lead_count, margins)
  claim table.hides_nothing_behind(lead_count, margins)
}

pub proof fn no_row_is_lost(rows: [Row], trips: [Trip], saved_source: Int?) {
  require has_each_once(rows, trips, saved_source)
  claim rows.all_distinct(row => row.true_source(saved_source))
  claim if saved_source is some(at) and 0 <= at < trips.size {
    any row in rows { row.is_saved() }
  }

  // Each of the old rows is among the new ones.
  pigeonhole_in_range(rows, row => row.true_source(saved_source), 0, rows.size)

  if saved_source is some(at) and 0 <= at < trips.size {
    prove any row in rows {
      row.true_source(saved_source) == at and row.trip == trips[at]
    }
  }
}

pub proof fn first_row_is_cheapest(rows: [Row], trips: [Trip], saved_source: Int?) {
  require is_layered(rows), has_each_once(rows, trips, saved_source)
  claim every trip in trips { rows[0].trip.price <= trip.price }

  pigeonhole_in_range(rows, row => row.true_source(saved_source), 0, rows.size)
}
