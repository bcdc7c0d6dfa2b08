// Says which trips make the first page, and in what order. Only claims use these.

import ./distance { Ranges }
import ./layering { Row, is_layered }

part proofs/page_rules

// True if each layer is in order, both on a page of this size and after it.
pub spec fn has_each_group_in_order(rows: [Row], page_size: Int) -> Bool {
  every j in 0..rows.size {
    every i in 0..j {
      if rows[i].layer == rows[j].layer and (j < page_size or i >= page_size) {
        rows[i].precedes(rows[j])
      }
    }
  }
}

// True if the page is what comes of picking the best row that's left, again and again.
pub spec fn has_right_page(rows: [Row], page_size: Int) -> Bool {
  require page_size >= 1

  rows.size <= page_size or any ranges: Ranges {
    any picks: List<Row> { explains_page(rows, page_size, ranges, picks) }
  }
}

// `picks` has the page's rows, in the order that they were picked. The ranges are those of the
// layers up to the one that doesn't fit.
pub spec fn explains_page(rows: [Row], page_size: Int, ranges: Ranges, picks: [Row]) -> Bool {
  require 1 <= page_size < rows.size

  split_layer = rows[page_size].layer
  ranges.are_those_of(rows.filter(row => row.layer <= split_layer).map(row => row.trip))
    and picks.size == page_size
    and every pick in picks { rows[..page_size].has(pick) }
    and every row in rows[..page_size] { picks.has(row) }
    and every turn, pick in picks { is_best_left(pick, picks[..turn], rows, split_layer, ranges) }
}

// An earlier layer always wins. In the layer that doesn't fit, the row that's farthest from the
// page does, and then the one that comes first by price.
pub spec fn is_best_left(
  pick: Row,
  page: [Row],
  rows: [Row],
  split_layer: Int,
  ranges: Ranges,
) -> Bool {
  shown = page.map(row => row.trip)
  every other in rows {
    lead = ranges.to_page(pick.trip, shown) - ranges.to_page(other.trip, shown)
    if other == pick or page.has(other) {
      true
    } else if pick.layer != other.layer {
      pick.layer < other.layer
    } else if pick.layer == split_layer and lead != 0 {
      lead > 0
    } else {
      pick.precedes(other)
    }
  }
}

// The last two rules are the traveler's view, so they don't rely on what a distance is.

// Equal trips are in the order that they came, even if the page ends between them.
pub spec fn has_equal_trips_in_order(rows: [Row]) -> Bool {
  every j in 0..rows.size {
    every i in 0..j {
      if rows[i].trip == rows[j].trip { rows[i].source < rows[j].source }
    }
  }
}

// If the page shows the same trip twice, then it hides nothing different from that layer.
pub spec fn has_no_needless_repeat(rows: [Row], page_size: Int) -> Bool {
  require page_size >= 1

  rows.size <= page_size or every j in 0..page_size {
    every i in 0..j {
      every hidden in rows[page_size..] {
        if rows[i].trip == rows[j].trip and hidden.layer == rows[j].layer {
          any shown in rows[..page_size] { shown.trip == hidden.trip }
        }
      }
    }
  }
}
