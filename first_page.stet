// Decides which rows make the first page.

import ./layering { Row, is_layered }
import ./spacing

// Takes rows as `into_layers` leaves them. The page gets whole layers while they fit, and then
// well-spaced members of the layer that doesn't, which move to the front of that layer. Reordering
// one layer can't put a trip ahead of one that beats it.
pub fn bring_forward(edit rows: [Row], page_size: Int) {
  proved require page_size >= 1, is_layered(rows)
  proved require every row in rows { not row.trip.has_negative_count() }
  claim is_permutation(rows, old rows)
  claim is_layered(rows)

  if rows.size <= page_size { return }
  split_layer = rows[page_size].layer

  // The first row is a cheapest trip, so it keeps its place without having to compete.
  start = max(1, rows.partition_point(row => row.layer < split_layer))
  end = rows.partition_point(row => row.layer <= split_layer)

  // Later layers are left out, so that a hopeless trip can't change the scale of a count.
  is_picked = spacing.pick(rows[..end].map(row => row.trip), start, page_size)
  var picked_sources = Set<Int>()
  for at in start..end {
    if is_picked[at] { picked_sources.add(rows[at].source) }
  }

  rows[start..end].sort_by_int(row => if picked_sources.has(row.source) { 0 } else { 1 })
}
