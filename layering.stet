// Sorts trips into layers. Layer 0 has the trips that nothing beats, layer 1 has those that only
// layer 0 beats, and so on.

import ./frontier { Frontier }
import ./trip { Trip }

// A trip, with the position that it came from and the layer that it belongs to.
pub data Row { trip: Trip, source: Int, layer: Int }

// Returns a row for each trip, in order of layer. In a layer, the rows are in order of `sort_key`,
// and equal trips keep the order that they came in.
pub fn into_layers(trips: [Trip]) -> List<Row> {
  var rows = List.filled_by(trips.size, source => Row { trip: trips[source], source, layer: 0 })
  rows.sort_by(row => row.trip.sort_key())
  assign_layers(edit rows)
  rows.sort_by_int(row => row.layer)
  rows
}

// The rows are in order of `sort_key`, so whatever beats a trip has its layer before that trip
// does.
fn assign_layers(edit rows: [Row]) {
  var frontiers = List<Frontier>()
  for at in 0..rows.size {
    trip = rows[at].trip
    if at > 0 and rows[at - 1].trip == trip {
      rows[at].layer = rows[at - 1].layer
      continue
    }

    // Each earlier trip is different and no dearer, so one that covers this trip beats it. If a
    // layer beats it then so does each layer before, which allows a binary search.
    layer = frontiers.partition_point(each => each.covers(trip))
    if layer == frontiers.size { frontiers.push(Frontier.new()) }
    frontiers[layer].add(trip)
    rows[at].layer = layer
  }
}
