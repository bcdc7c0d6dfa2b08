// Shows that a page which is picked by the rules has what the traveler's five rules ask for.

part of page_rules

pub proof fn right_page_has_equals_in_order_and_no_needless_repeat(
  rows: [Row],
  page_size: Int,
  lead_count: Int,
) {
  require page_size >= 1,
    0 <= lead_count <= rows.size,
    is_layered(rows),
    rows.all_distinct(row => row.source)
  require has_right_page(rows, page_size, lead_count),
    has_each_group_in_order(rows, page_size, lead_count)
  require are_first_copies(rows[..lead_count], rows)
  claim has_equal_trips_in_order(rows) and has_no_needless_repeat(rows, page_size)

  if rows.size > page_size {
    prove every ranges: Ranges {
      every picks: List<Row> {
        every keeps_saved: Bool {
          if explains_page(rows, page_size, rows[..lead_count], ranges, picks, keeps_saved) {
            has_equal_trips_in_order(rows) and has_no_needless_repeat(rows, page_size)
          }
        }
      }
    } by {
      picks_keep_equal_trips_in_order(rows, page_size, lead_count, ranges, picks, keeps_saved)
      picks_make_no_needless_repeat(rows, page_size, rows[..lead_count], ranges, picks, keeps_saved)
    }
  }
}

proof fn picks_keep_equal_trips_in_order(
  rows: [Row],
  page_size: Int,
  lead_count: Int,
  ranges: Ranges,
  picks: [Row],
  keeps_saved: Bool,
) {
  require 1 <= page_size < rows.size, rows.all_distinct(row => row.source)
  require every a in rows {
    every b in rows {
      if a.trip == b.trip { a.layer == b.layer }
    }
  }

  require 0 <= lead_count <= rows.size, are_first_copies(rows[..lead_count], rows)
  require explains_page(rows, page_size, rows[..lead_count], ranges, picks, keeps_saved)
  require has_each_group_in_order(rows, page_size, lead_count)
  claim has_equal_trips_in_order(rows)

  prove every j in page_size..rows.size { not picks.has(rows[j]) }
  prove every a in rows {
    every b in rows {
      if a.trip == b.trip and a.source < b.source {
        reason_to_keep(a, rows) <= reason_to_keep(b, rows)
      }
    }
  }

  prove every j in page_size..rows.size {
    every pick in picks {
      if pick.trip == rows[j].trip { pick.source < rows[j].source }
    }
  }
}

proof fn picks_make_no_needless_repeat(
  rows: [Row],
  page_size: Int,
  lead_rows: [Row],
  ranges: Ranges,
  picks: [Row],
  keeps_saved: Bool,
) {
  require 1 <= page_size < rows.size, rows.all_distinct(row => row.source)
  require rows.sorted((a, b) => a.layer < b.layer)
  require every a in rows {
    every b in rows {
      if a.trip == b.trip { a.layer == b.layer }
    }
  }

  require explains_page(rows, page_size, lead_rows, ranges, picks, keeps_saved),
    are_first_copies(lead_rows, rows)
  claim has_no_needless_repeat(rows, page_size)

  prove every at in page_size..rows.size { not picks.has(rows[at]) }
  prove every at in page_size..rows.size {
    every turn, pick in picks {
      every first in rows {
        if first.trip == pick.trip and first.source < pick.source and rows[at].layer == pick.layer {
          any shown in rows[..page_size] { shown.trip == rows[at].trip }
        }
      }
    }
  } by {
    shown = picks[..turn].map(row => row.trip)
    prove is_best_left(
      pick,
      picks[..turn],
      rows,
      lead_rows,
      rows[page_size].layer,
      ranges,
      keeps_saved,
    )
    kept_rules.later_copy_is_not_kept(first, pick, rows)
    prove not lead_rows.has(pick)
    prove picks[..turn].has(first)
    ranges.zero_means_shown(pick.trip, shown)
    ranges.zero_means_shown(rows[at].trip, shown)
    prove shown.has(rows[at].trip)
  }
}

pub proof fn right_page_has_the_best(rows: [Row], page_size: Int, lead_count: Int) {
  require page_size >= 1,
    0 <= lead_count <= rows.size,
    is_layered(rows),
    rows.all_distinct(row => row.source)
  require has_right_page(rows, page_size, lead_count)
  claim has_best_on_each_count(rows, page_size) and has_as_many_best_as_fit(rows, page_size)

  if rows.size > page_size {
    prove every ranges: Ranges {
      every picks: List<Row> {
        every keeps_saved: Bool {
          if explains_page(rows, page_size, rows[..lead_count], ranges, picks, keeps_saved) {
            has_as_many_best_as_fit(rows, page_size)
          }
        }
      }
    } by {
      picks_have_as_many_best_as_fit(
        rows,
        page_size,
        rows[..lead_count],
        ranges,
        picks,
        keeps_saved,
      )
    }
  }

  if rows.size > 0 {
    prove every count in 0..min(page_size, 4) {
      any shown in rows[..min(page_size, rows.size)] { is_best_on(count, shown, rows) }
    } by {
      kept_rules.some_row_is_best(count, rows)
      if rows.size > page_size { best_row_is_shown(count, rows, page_size) }
    }
  }
}

proof fn picks_have_as_many_best_as_fit(
  rows: [Row],
  page_size: Int,
  lead_rows: [Row],
  ranges: Ranges,
  picks: [Row],
  keeps_saved: Bool,
) {
  require 1 <= page_size < rows.size, is_layered(rows), rows.all_distinct(row => row.source)
  require explains_page(rows, page_size, lead_rows, ranges, picks, keeps_saved)
  claim has_as_many_best_as_fit(rows, page_size)

  prove every at in page_size..rows.size { not picks.has(rows[at]) }
  prove every at in page_size..rows.size {
    every turn in 0..page_size {
      if reason_to_keep(rows[at], rows) < saved_reason {
        reason_to_keep(picks[turn], rows) < reason_to_keep(rows[at], rows)
      }
    }
  } by {
    if rows[at].layer > 0 { kept_rules.beaten_row_is_not_best(rows[at], rows) }
    prove rows[page_size].layer == 0
    prove is_best_left(picks[turn], picks[..turn], rows, lead_rows, 0, ranges, keeps_saved)
    prove not picks[..turn].has(rows[at])
    prove reason_to_keep(picks[turn], rows) != reason_to_keep(rows[at], rows)
  }
}

pub proof fn right_page_has_the_saved(rows: [Row], page_size: Int, lead_count: Int) {
  require page_size >= 1,
    0 <= lead_count <= rows.size,
    is_layered(rows),
    rows.all_distinct(row => row.source)
  require has_right_page(rows, page_size, lead_count)
  claim every at, row in rows {
    if row.is_saved() { has_place_for(at, rows, page_size) }
  }

  if rows.size > page_size and rows.find_where(row => row.is_saved()) is some(at) {
    prove every ranges: Ranges {
      every picks: List<Row> {
        every keeps_saved: Bool {
          if explains_page(rows, page_size, rows[..lead_count], ranges, picks, keeps_saved)
              and (keeps_saved or not passes_over_saved(picks, rows, page_size)) {
            has_place_for(at, rows, page_size)
          }
        }
      }
    } by {
      picks_have_the_saved(at, rows, page_size, rows[..lead_count], ranges, picks, keeps_saved)
    }
  }
}

proof fn picks_have_the_saved(
  at: Int,
  rows: [Row],
  page_size: Int,
  lead_rows: [Row],
  ranges: Ranges,
  picks: [Row],
  keeps_saved: Bool,
) {
  require 1 <= page_size < rows.size, is_layered(rows), rows.all_distinct(row => row.source)
  require 0 <= at < rows.size, rows[at].is_saved()
  require explains_page(rows, page_size, lead_rows, ranges, picks, keeps_saved)
  require keeps_saved or not passes_over_saved(picks, rows, page_size)
  claim has_place_for(at, rows, page_size)

  if at >= page_size {
    prove not picks.has(rows[at])
    prove every turn, pick in picks {
      pick.layer < rows[at].layer or reason_to_keep(pick, rows) < saved_reason
    } by {
      prove is_best_left(
        pick,
        picks[..turn],
        rows,
        lead_rows,
        rows[page_size].layer,
        ranges,
        keeps_saved,
      )
    }
  }
}

// Otherwise the first `count + 1` places would go to the best on only `count` counts.
proof fn best_row_is_shown(count: Int, rows: [Row], page_size: Int) {
  require 0 <= count < min(page_size, 4), page_size < rows.size
  require rows.all_distinct(row => row.source), has_as_many_best_as_fit(rows, page_size)
  claim every hidden in rows[page_size..] { not is_best_on(count, hidden, rows) }

  if any hidden in rows[page_size..] { is_best_on(count, hidden, rows) } {
    pigeonhole_in_range(rows[..count + 1], row => reason_to_keep(row, rows), 0, count)
  }
}
