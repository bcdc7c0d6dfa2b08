// Sorts trips into layers. Layer 0 has the trips that nothing beats, layer 1 has those that only
// layer 0 beats, and so on.

import ./frontier { Frontier }
import ./trip { Trip }

// A trip, with the position that it came from and the layer that it belongs to.
pub data Row { trip: Trip, source: Source, layer: Int }

// The saved trip counts as the first in the input, so its row has this in place of its source until
// the answer is written. A field of its own would make every row larger, and every call slower.
pub const saved_mark = -1
pub type Source = Int where saved_mark <= it

pub fn Row.is_saved(self) -> Bool { @source == saved_mark }

// The order within a layer. It's spelled out, so that it doesn't rely on `sort_key`.
pub spec fn Row.precedes(self, other: Row) -> Bool {
  (a, b) = (@trip, other.trip)
  (a.price, a.duration, a.stops, a.departure_gap, @source)
    < (b.price, b.duration, b.stops, b.departure_gap, other.source)
}

pub spec fn has_each_layer_in_order(rows: [Row]) -> Bool {
  every j in 0..rows.size {
    every i in 0..j {
      if rows[i].layer == rows[j].layer { rows[i].precedes(rows[j]) }
    }
  }
}

// True if each row is in a later layer than all that beat it, and in the first such layer.
pub spec fn has_right_layers(rows: [Row]) -> Bool {
  every row in rows {
    row.layer >= 0
      and every other in rows {
        if other.trip.beats(row.trip) { other.layer < row.layer }
      }
      and (row.layer == 0
        or any other in rows { other.layer == row.layer - 1 and other.trip.beats(row.trip) })
  }
}

// The position that the row really had in the input.
pub spec fn Row.true_source(self, saved_source: Int?) -> Int {
  if saved_source is some(at) and @is_saved() { at } else { @source }
}

// True if each trip has exactly one row, and the saved trip's is marked.
pub spec fn has_each_once(rows: [Row], trips: [Trip], saved_source: Int?) -> Bool {
  rows.size == trips.size and rows.all_distinct(row => row.source) and every row in rows {
    source = row.true_source(saved_source)
    0 <= source < trips.size and row.trip == trips[source] and saved_source != row.source
  }
}

// True if the rows are in their right layers, the layers are in order, and a cheapest trip is
// first.
pub spec fn is_layered(rows: [Row]) -> Bool {
  has_right_layers(rows)
    and rows.sorted((a, b) => a.layer < b.layer)
    and every row in rows { rows[0].trip.price <= row.trip.price }
}

// Returns a row for each trip, in order of layer. In a layer, the rows are in order of `sort_key`,
// and equal trips keep the order that they came in, but with the saved trip first.
pub fn into_layers(trips: [Trip], saved_source: Int? = none) -> List<Row> {
  proved require if saved_source is some(at) { 0 <= at < trips.size }
  claim has_each_once(result, trips, saved_source)
  claim is_layered(result)
  claim has_each_layer_in_order(result)

  var rows = List.filled_by(trips.size, source => Row { trip: trips[source], source, layer: 0 })
  if saved_source is some(at) {
    _ = rows.remove(at)
    rows.insert(0, Row { trip: trips[at], source: saved_mark, layer: 0 })
  }

  prove every j in 0..rows.size {
    every i in 0..j { rows[i].source < rows[j].source }
  }

  prove has_each_once(rows, trips, saved_source)
  rows.sort_by(row => row.trip.sort_key())
  prove every j in 0..rows.size {
    every i in 0..j { rows[i].precedes(rows[j]) }
  }

  assign_layers(edit rows)
  prove every j in 0..rows.size {
    every i in 0..j { rows[i].precedes(rows[j]) }
  }

  // Nothing beats the first row, and this sort is stable, so a cheapest trip stays in front.
  prove if rows.size > 0 { rows[0].layer == 0 }
  prove every j in 0..rows.size {
    every i in 0..j { rows[i].trip.price <= rows[j].trip.price }
  }

  spec unsorted = rows
  rows.sort_by_int(row => row.layer)
  proof same_rows_have_right_layers(unsorted, rows)
  prove every j in 0..rows.size {
    every i in 0..j {
      rows[i].layer < rows[j].layer or rows[i].trip.price <= rows[j].trip.price
    }
  }

  rows
}

proof fn same_rows_have_right_layers(a: [Row], b: [Row]) {
  require has_right_layers(a), is_permutation(a, b)
  claim has_right_layers(b)
}

// The rows are in order of `sort_key`, so whatever beats a trip has its layer before that trip
// does.
fn assign_layers(edit rows: [Row]) {
  proved require rows.sorted((a, b) => a.trip.sort_key() < b.trip.sort_key())
  claim every at in 0..rows.size {
    rows[at].trip == (old rows)[at].trip and rows[at].source == (old rows)[at].source
  }

  claim has_right_layers(rows)

  var frontiers = List<Frontier>()
  for at in 0..rows.size {
    invariant every i in 0..rows.size {
      rows[i].trip == (old rows)[i].trip and rows[i].source == (old rows)[i].source
    }

    invariant has_right_layers(rows[..at])

    // A frontier reaches all that its layer covers.
    invariant every i in 0..at { rows[i].layer < frontiers.size }
    invariant every i in 0..at {
      every other: Trip {
        if rows[i].trip.covers(other) { frontiers[rows[i].layer].reaches(other) }
      }
    }

    // It reaches nothing else.
    invariant every k in 0..frontiers.size {
      every other: Trip {
        if frontiers[k].reaches(other) {
          any i in 0..at { rows[i].layer == k and rows[i].trip.covers(other) }
        }
      }
    }

    // Whatever it reaches, so do the frontiers before it.
    invariant every k in 0..frontiers.size {
      every j in 0..k {
        every other: Trip {
          if frontiers[k].reaches(other) { frontiers[j].reaches(other) }
        }
      }
    }

    trip = rows[at].trip
    if at > 0 and rows[at - 1].trip == trip {
      rows[at].layer = rows[at - 1].layer
      continue
    }

    // Each earlier trip is different and no dearer, so one that covers this trip beats it. If a
    // layer beats it then so does each layer before, which allows a binary search.
    layer = frontiers.partition_point(each => each.covers(trip))
    if layer == frontiers.size { frontiers.push(Frontier.new()) }
    frontiers[layer].add(trip)
    rows[at].layer = layer
  }
}

pub proof fn layer_0_beats(row: Row, rows: [Row]) {
  require is_layered(rows), rows.has(row), row.layer > 0
  decreases row.layer
  claim any best in rows { best.layer == 0 and best.trip.beats(row.trip) }

  if rows.first_where(each => each.layer == row.layer - 1 and each.trip.beats(row.trip))
      is some(better) {
    if better.layer > 0 { layer_0_beats(better, rows) }
  }
}

pub proof fn layers_survive_moves_within_one(before: [Row], after: [Row]) {
  require is_layered(before), is_permutation(after, before), after.size == before.size > 0
  require after[0] == before[0], every at, row in after { row.layer == before[at].layer }
  claim is_layered(after)
}
