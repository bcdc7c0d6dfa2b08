// Shows that a page which is picked by the rules does no harm.

part of page_rules

pub proof fn right_page_does_no_harm(rows: [Row], page_size: Int) {
  require page_size >= 1, is_layered(rows), rows.all_distinct(row => row.source)
  require has_right_page(rows, page_size), has_each_group_in_order(rows, page_size)
  claim has_equal_trips_in_order(rows) and has_no_needless_repeat(rows, page_size)

  if rows.size > page_size {
    prove every ranges: Ranges {
      every picks: List<Row> {
        if explains_page(rows, page_size, ranges, picks) {
          has_equal_trips_in_order(rows) and has_no_needless_repeat(rows, page_size)
        }
      }
    } by {
      picks_keep_equal_trips_in_order(rows, page_size, ranges, picks)
      picks_make_no_needless_repeat(rows, page_size, ranges, picks)
    }
  }
}

proof fn picks_keep_equal_trips_in_order(
  rows: [Row],
  page_size: Int,
  ranges: Ranges,
  picks: [Row],
) {
  require 1 <= page_size < rows.size, rows.all_distinct(row => row.source)
  require every a in rows {
    every b in rows {
      if a.trip == b.trip { a.layer == b.layer }
    }
  }

  require explains_page(rows, page_size, ranges, picks), has_each_group_in_order(rows, page_size)
  claim has_equal_trips_in_order(rows)

  prove every j in page_size..rows.size { not picks.has(rows[j]) }
  prove every j in page_size..rows.size {
    every pick in picks {
      if pick.trip == rows[j].trip { pick.source < rows[j].source }
    }
  }
}

proof fn picks_make_no_needless_repeat(rows: [Row], page_size: Int, ranges: Ranges, picks: [Row]) {
  require 1 <= page_size < rows.size, rows.all_distinct(row => row.source)
  require rows.sorted((a, b) => a.layer < b.layer)
  require every a in rows {
    every b in rows {
      if a.trip == b.trip { a.layer == b.layer }
    }
  }

  require explains_page(rows, page_size, ranges, picks)
  claim has_no_needless_repeat(rows, page_size)

  prove every at in page_size..rows.size { not picks.has(rows[at]) }
  prove every at in page_size..rows.size {
    every later in 0..page_size {
      every earlier in 0..later {
        if picks[earlier].trip == picks[later].trip and rows[at].layer == picks[later].layer {
          any shown in rows[..page_size] { shown.trip == rows[at].trip }
        }
      }
    }
  } by {
    shown = picks[..later].map(row => row.trip)
    prove picks[later].layer == rows[page_size].layer
    prove shown[earlier] == picks[later].trip
    ranges.zero_means_shown(picks[later].trip, shown)
    prove is_best_left(picks[later], picks[..later], rows, rows[page_size].layer, ranges)
    prove not picks[..later].has(rows[at])
    prove shown.has(rows[at].trip)
  }

  prove every i in 0..page_size { picks.has(rows[i]) }
}
