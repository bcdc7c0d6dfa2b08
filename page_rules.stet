// Says which trips make the first page, and in what order. Only claims use these. The first
// `lead_count` rows are the leads, and a call without margins has none. The saved trip's row has
// `saved_mark`, which puts it first among its equals.

import ./distance { Ranges }
import ./kept_rules { is_best_on, not_kept, reason_to_keep, saved_reason }
import ./layering { Row, is_layered }

part proofs/page_rules

// True if each layer is in order, but for starting again where the page ends, and where the leads
// do.
pub spec fn has_each_group_in_order(rows: [Row], page_size: Int, lead_count: Int) -> Bool {
  every j in 0..rows.size {
    every i in 0..j {
      if rows[i].layer == rows[j].layer
          and (j < page_size or i >= page_size)
          and (j < lead_count or i >= lead_count) {
        rows[i].precedes(rows[j])
      }
    }
  }
}

// A lower rank gets its place first. It's the row's reason to be kept, except that being saved
// only counts if this page keeps a place for the saved trip.
pub spec fn place_rank(row: Row, rows: [Row], keeps_saved: Bool) -> Int {
  if keeps_saved or reason_to_keep(row, rows) < saved_reason {
    reason_to_keep(row, rows)
  } else {
    not_kept
  }
}

// True if the page is what comes of picking the best row that's left, again and again. A place is
// kept for the saved trip just if the `unaided` picks, which keep none for it, pass it over.
pub spec fn has_right_page(rows: [Row], page_size: Int, lead_count: Int) -> Bool {
  require page_size >= 1, 0 <= lead_count <= rows.size

  rows.size <= page_size or any ranges: Ranges {
    any unaided: List<Row> {
      any picks: List<Row> {
        keeps_saved = passes_over_saved(unaided, rows, page_size)
        are_right_picks(unaided, rows, page_size, rows[..lead_count], ranges, false)
          and (keeps_saved or picks == unaided)
          and explains_page(rows, page_size, rows[..lead_count], ranges, picks, keeps_saved)
      }
    }
  }
}

// True if the picks lack the saved trip, though the page reaches its layer.
pub spec fn passes_over_saved(picks: [Row], rows: [Row], page_size: Int) -> Bool {
  require 0 <= page_size < rows.size

  any row in rows {
    row.is_saved() and row.layer <= rows[page_size].layer and not picks.has(row)
  }
}

// `picks` has the page's rows, in the order that they were picked. The ranges are those of the
// layers up to the one that doesn't fit.
pub spec fn explains_page(
  rows: [Row],
  page_size: Int,
  lead_rows: [Row],
  ranges: Ranges,
  picks: [Row],
  keeps_saved: Bool,
) -> Bool {
  require 1 <= page_size < rows.size

  split_layer = rows[page_size].layer
  ranges.are_those_of(rows.filter(row => row.layer <= split_layer).map(row => row.trip))
    and every pick in picks { rows[..page_size].has(pick) }
    and every row in rows[..page_size] { picks.has(row) }
    and are_right_picks(picks, rows, page_size, lead_rows, ranges, keeps_saved)
}

// True if these are enough different rows to fill the page, and each is the best left in its turn.
pub spec fn are_right_picks(
  picks: [Row],
  rows: [Row],
  page_size: Int,
  lead_rows: [Row],
  ranges: Ranges,
  keeps_saved: Bool,
) -> Bool {
  require 1 <= page_size < rows.size

  picks.size == page_size and every turn, pick in picks {
    rows.has(pick)
      and not picks[..turn].has(pick)
      and is_best_left(
        pick,
        picks[..turn],
        rows,
        lead_rows,
        rows[page_size].layer,
        ranges,
        keeps_saved,
      )
  }
}

// An earlier layer always wins. In the layer that doesn't fit, the best on a count does, then the
// saved trip if a place is kept for it, then a lead, then the row that's farthest from the page,
// and then the one that comes first by price.
pub spec fn is_best_left(
  pick: Row,
  page: [Row],
  rows: [Row],
  lead_rows: [Row],
  split_layer: Int,
  ranges: Ranges,
  keeps_saved: Bool,
) -> Bool {
  shown = page.map(row => row.trip)
  every other in rows {
    farther_by = ranges.to_page(pick.trip, shown) - ranges.to_page(other.trip, shown)
    higher_by = place_rank(pick, rows, keeps_saved) - place_rank(other, rows, keeps_saved)
    if other == pick or page.has(other) {
      true
    } else if pick.layer != other.layer {
      pick.layer < other.layer
    } else if pick.layer == split_layer and higher_by != 0 {
      higher_by < 0
    } else if lead_rows.has(pick) != lead_rows.has(other) {
      lead_rows.has(pick)
    } else if pick.layer == split_layer and farther_by != 0 {
      farther_by > 0
    } else {
      pick.precedes(other)
    }
  }
}

// True if no lead is a later copy of another row.
pub spec fn are_first_copies(lead_rows: [Row], rows: [Row]) -> Bool {
  every lead in lead_rows {
    every other in rows {
      if other.trip == lead.trip { lead.source <= other.source }
    }
  }
}

// The last five rules are the traveler's view, so they don't rely on what a distance is.

// A page of one has the best on price, a page of two has the best on duration too, and so on.
pub spec fn has_best_on_each_count(rows: [Row], page_size: Int) -> Bool {
  require page_size >= 1

  rows.size == 0 or every count in 0..min(page_size, 4) {
    any shown in rows[..min(page_size, rows.size)] { is_best_on(count, shown, rows) }
  }
}

// If the best on a count is left out, then every place went to the best on an earlier count.
pub spec fn has_as_many_best_as_fit(rows: [Row], page_size: Int) -> Bool {
  require page_size >= 1

  rows.size <= page_size or every hidden in rows[page_size..] {
    every count in 0..4 {
      if is_best_on(count, hidden, rows) {
        every shown in rows[..page_size] {
          any earlier in 0..count { is_best_on(earlier, shown, rows) }
        }
      }
    }
  }
}

// If the saved trip is left out, then every place went to the best on a count or an earlier layer.
pub spec fn has_place_for(position: Int, rows: [Row], page_size: Int) -> Bool {
  require page_size >= 1, 0 <= position < rows.size

  position < page_size or every shown in rows[..page_size] {
    shown.layer < rows[position].layer or any count in 0..4 { is_best_on(count, shown, rows) }
  }
}

// Equal trips are in the order that they came, even if the page ends between them.
pub spec fn has_equal_trips_in_order(rows: [Row]) -> Bool {
  every j in 0..rows.size {
    every i in 0..j {
      if rows[i].trip == rows[j].trip { rows[i].source < rows[j].source }
    }
  }
}

// If the page shows the same trip twice, then it hides nothing different from that layer.
pub spec fn has_no_needless_repeat(rows: [Row], page_size: Int) -> Bool {
  require page_size >= 1

  rows.size <= page_size or every j in 0..page_size {
    every i in 0..j {
      every hidden in rows[page_size..] {
        if rows[i].trip == rows[j].trip and hidden.layer == rows[j].layer {
          any shown in rows[..page_size] { shown.trip == hidden.trip }
        }
      }
    }
  }
}
