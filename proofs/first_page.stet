// Carries what's known of the picks over to the rows, once those have moved.

part of first_page

proof fn whole_layers_make_right_page(rows: [Row], page_size: Int, lead_count: Int) {
  require 1 <= page_size < rows.size, rows[page_size - 1].layer < rows[page_size].layer
  require is_layered(rows),
    has_leads_in_front(rows, lead_count),
    rows.all_distinct(row => row.source)
  require every row in rows { not row.trip.has_negative_count() }
  claim has_right_page(rows, page_size, lead_count)

  pool = rows.filter(row => row.layer <= rows[page_size].layer)
  ranges = Ranges.of(pool.map(row => row.trip))
  page = rows[..page_size]
  prove explains_page(rows, page_size, rows[..lead_count], ranges, page, false)
  prove explains_page(rows, page_size, rows[..lead_count], ranges, page, true)
}

// The rows up to `end` are the ones that had a chance, and those from `start` on had to compete.
spec fn is_split_at(rows: [Row], start: Int, page_size: Int, end: Int, lead_count: Int) -> Bool {
  1 <= start <= page_size < end <= rows.size
    and rows.all_distinct(row => row.source)
    and 0 <= lead_count <= end
    and has_leads_in_front(rows, lead_count)
    and every j in 0..rows.size {
      every i in 0..j { rows[i].layer <= rows[j].layer }
    }
    and every at, row in rows {
      (at < end) == (row.layer <= rows[page_size].layer)
        and (at < start) == (at == 0 or row.layer < rows[page_size].layer)
    }
}

// The given rows are the best left in their turns, and leave only distance to choose the rest.
spec fn is_right_start(
  given: [Int],
  rows: [Row],
  page_size: Int,
  end: Int,
  lead_count: Int,
  ranges: Ranges,
  keeps_saved: Bool,
) -> Bool {
  require 0 <= page_size < end <= rows.size, 0 <= lead_count <= rows.size, are_positions(given, end)

  split_layer = rows[page_size].layer
  every turn, next in given {
    is_best_left(
      rows[next],
      given[..turn].map(at => rows[at]),
      rows,
      rows[..lead_count],
      split_layer,
      ranges,
      keeps_saved,
    )
  }
    and (given.size == page_size or every at in 0..end {
      given.has(at)
        or (rows[at].layer == split_layer and place_rank(rows[at], rows, keeps_saved) == not_kept)
    })
}

// True if each given row goes ahead of the saved trip, even if that has a place kept for it.
spec fn has_only_sure_rows(given: [Int], rows: [Row], page_size: Int) -> Bool {
  require 0 <= page_size < rows.size, are_positions(given, rows.size)

  every at in given {
    rows[at].layer < rows[page_size].layer or reason_to_keep(rows[at], rows) < saved_reason
  }
}

proof fn earlier_layers_start_right(
  given: [Int],
  rows: [Row],
  start: Int,
  page_size: Int,
  end: Int,
  lead_count: Int,
  ranges: Ranges,
) {
  require is_layered(rows), is_split_at(rows, start, page_size, end, lead_count)
  require rows[page_size].layer > 0, given.size == start, are_positions(given, end)
  require every turn in 0..start { given[turn] == turn }
  claim is_right_start(given, rows, page_size, end, lead_count, ranges, false)

  prove every at in start..end { reason_to_keep(rows[at], rows) >= saved_reason }
}

proof fn best_rows_keep_their_reasons(
  best: [Int],
  rows: [Row],
  page_size: Int,
  end: Int,
  lead_count: Int,
  contenders: Int,
) {
  require is_layered(rows),
    is_split_at(rows, 1, page_size, end, lead_count),
    rows[page_size].layer == 0
  require contenders == if lead_count > 0 { lead_count } else { end },
    are_positions(best, contenders)
  require every at in 0..contenders {
    best.has(at) == (reason_to_keep(rows[at], rows[..contenders]) < saved_reason)
  }

  claim every at in 0..contenders {
    reason_to_keep(rows[at], rows[..contenders]) == reason_to_keep(rows[at], rows)
  }

  claim every at in 0..end {
    best.has(at) == (reason_to_keep(rows[at], rows) < saved_reason)
  }

  prove every at in contenders..rows.size { reason_to_keep(rows[at], rows) >= saved_reason }

  prove every at in 0..contenders {
    reason_to_keep(rows[at], rows[..contenders]) == reason_to_keep(rows[at], rows)
  } by {
    kept_rules.unkept_rows_change_no_reason(rows[at], rows, contenders)
  }
}

proof fn best_rows_start_right(
  best: [Int],
  rows: [Row],
  page_size: Int,
  end: Int,
  lead_count: Int,
  ranges: Ranges,
) {
  require is_layered(rows),
    is_split_at(rows, 1, page_size, end, lead_count),
    rows[page_size].layer == 0
  require are_positions(best, end)
  require every at in 0..end {
    best.has(at) == (reason_to_keep(rows[at], rows) < saved_reason)
  }

  require every j in 0..best.size {
    every i in 0..j {
      reason_to_keep(rows[best[i]], rows) < reason_to_keep(rows[best[j]], rows)
    }
  }

  claim is_right_start(
    best[..min(best.size, page_size)],
    rows,
    page_size,
    end,
    lead_count,
    ranges,
    false,
  )
}

proof fn saved_row_starts_right(
  given: [Int],
  position: Int,
  rows: [Row],
  start: Int,
  page_size: Int,
  end: Int,
  lead_count: Int,
  ranges: Ranges,
) {
  require is_split_at(rows, start, page_size, end, lead_count)
  require given.size <= page_size,
    are_positions(given, end),
    has_only_sure_rows(given, rows, page_size)
  require is_right_start(given, rows, page_size, end, lead_count, ranges, false)
  require 0 <= position < end, rows[position].is_saved(), not given.has(position)
  claim if given.size == page_size {
    is_right_start(given, rows, page_size, end, lead_count, ranges, true)
  } else {
    is_right_start(given + [position], rows, page_size, end, lead_count, ranges, true)
  }

  prove every turn in 0..given.size { (given + [position])[..turn] == given[..turn] }
}

proof fn leads_are_picked_first(
  given: [Int],
  trips: [Trip],
  ranges: Ranges,
  lead_count: Int,
  picks: Picks,
) {
  require 0 <= lead_count <= trips.size, given.size <= picks.order.size
  require picks.are_complete(trips.size, given, picks.order.size)
  require (every at in given { at < lead_count }) or every at in 0..lead_count { given.has(at) }
  require every turn in given.size..picks.order.size {
    is_farthest(picks.order[turn], picks.order[..turn], trips, ranges, lead_count)
  }

  claim every lead in 0..lead_count {
    every other in lead_count..trips.size { picks.is_picked[lead] or not picks.is_picked[other] }
  }
}

// True if the only rows that overtook others are those on the page, from `start` on.
spec fn keeps_order_within(
  after: [Row],
  before: [Row],
  start: Int,
  page_size: Int,
  end: Int,
) -> Bool {
  every j in 0..after.size {
    every i in 0..j {
      (start <= i < page_size <= j < end) or is_ahead(after[i], after[j], before)
    }
  }
}

proof fn order_survives_the_move(
  before: [Row],
  after: [Row],
  start: Int,
  page_size: Int,
  end: Int,
) {
  require 0 <= start <= page_size <= end <= before.size == after.size
  require before.all_distinct(row => row.source),
    is_permutation(after[start..end], before[start..end])
  require every at, row in after { start <= at < end or row == before[at] }
  require every j in start..end {
    every i in start..j {
      if j < page_size or i >= page_size { is_ahead(after[i], after[j], before[start..end]) }
    }
  }

  claim keeps_order_within(after, before, start, page_size, end)
}

proof fn leads_survive_the_move(
  before: [Row],
  after: [Row],
  start: Int,
  page_size: Int,
  end: Int,
  lead_count: Int,
  is_picked: [Bool],
) {
  require is_split_at(before, start, page_size, end, lead_count), is_picked.size == end
  require is_permutation(after, before), after.size == before.size
  require keeps_order_within(after, before, start, page_size, end)
  require every at in 0..end { after[..page_size].has(before[at]) == is_picked[at] }
  require every at in end..after.size { after[at] == before[at] }
  require every lead in 0..lead_count {
    every other in lead_count..end { is_picked[lead] or not is_picked[other] }
  }

  claim every at, row in after { before[..lead_count].has(row) == (at < lead_count) }
  claim every row in before {
    after[..lead_count].has(row) == before[..lead_count].has(row)
  }

  claim has_each_group_in_order(after, page_size, lead_count)

  prove after.all_distinct(row => row.source)

  front_stays(before, after, lead_count)
}

proof fn front_stays(before: [Row], after: [Row], size: Int) {
  require is_permutation(after, before), 0 <= size <= before.size
  require before.all_distinct(row => row.source)
  require every j in 0..after.size {
    every i in 0..j {
      before[..size].has(after[i]) or not before[..size].has(after[j])
    }
  }

  claim every at, row in after { before[..size].has(row) == (at < size) }

  front = before[..size]
  prove before[size..].count(row => front.has(row)) == 0
  moving.trues_come_first(after.map(row => front.has(row)))
}

proof fn picks_are_right(
  rows: [Row],
  given: [Int],
  start: Int,
  page_size: Int,
  end: Int,
  lead_count: Int,
  ranges: Ranges,
  picks: Picks,
  keeps_saved: Bool,
) {
  require is_split_at(rows, start, page_size, end, lead_count)
  require given.size <= page_size, are_positions(given, end)
  require is_right_start(given, rows, page_size, end, lead_count, ranges, keeps_saved)
  require picks.are_complete(end, given, page_size)
  require every turn in given.size..page_size {
    is_farthest(
      picks.order[turn],
      picks.order[..turn],
      rows[..end].map(row => row.trip),
      ranges,
      lead_count,
    )
  }

  claim are_right_picks(
    picks.order.map(at => rows[at]),
    rows,
    page_size,
    rows[..lead_count],
    ranges,
    keeps_saved,
  )

  claim passes_over_saved(picks.order.map(at => rows[at]), rows, page_size)
    == any at in 0..end { rows[at].is_saved() and not picks.is_picked[at] }

  split_layer = rows[page_size].layer
  page = picks.order.map(at => rows[at])
  prove every at in 0..end { page.has(rows[at]) == picks.is_picked[at] }
  prove every turn, pick in page {
    not page[..turn].has(pick)
      and is_best_left(
        pick,
        page[..turn],
        rows,
        rows[..lead_count],
        split_layer,
        ranges,
        keeps_saved,
      )
  } by {
    prove page[..turn] == picks.order[..turn].map(at => rows[at])
    if turn < given.size {
      prove picks.order[..turn] == given[..turn]
    } else {
      farthest_row_is_best(
        rows,
        start,
        page_size,
        end,
        lead_count,
        ranges,
        picks.order[turn],
        picks.order[..turn],
        keeps_saved,
      )
    }
  }
}

proof fn picks_explain_page(
  before: [Row],
  after: [Row],
  given: [Int],
  start: Int,
  page_size: Int,
  end: Int,
  lead_count: Int,
  ranges: Ranges,
  picks: Picks,
  unaided: [Row],
) {
  require is_split_at(before, start, page_size, end, lead_count)
  require is_permutation(after, before),
    after.size == before.size,
    after[page_size].layer == before[page_size].layer
  require ranges.are_those_of(before[..end].map(row => row.trip))
  require picks.are_complete(end, given, page_size)

  spec page = picks.order.map(at => before[at])
  spec keeps_saved = passes_over_saved(unaided, before, page_size)

  require are_right_picks(unaided, before, page_size, before[..lead_count], ranges, false)
  require if keeps_saved {
    are_right_picks(page, before, page_size, before[..lead_count], ranges, true)
  } else {
    page == unaided
  }

  require every at in 0..end { after[..page_size].has(before[at]) == picks.is_picked[at] }
  require every row in after[..page_size] { row.layer <= before[page_size].layer }
  require every row in before {
    after[..lead_count].has(row) == before[..lead_count].has(row)
  }

  claim has_right_page(after, page_size, lead_count)

  pool = after.filter(row => row.layer <= before[page_size].layer)
  same_rows_have_same_ranges(before[..end], pool, ranges)
  prove every pick in page { after[..page_size].has(pick) }
  prove every row in after[..page_size] { page.has(row) }
  picks_survive_the_move(unaided, before, after, page_size, lead_count, ranges, false)
  picks_survive_the_move(page, before, after, page_size, lead_count, ranges, keeps_saved)
  prove passes_over_saved(unaided, after, page_size) == keeps_saved
  prove explains_page(after, page_size, after[..lead_count], ranges, page, keeps_saved)
}

proof fn picks_survive_the_move(
  picks: [Row],
  before: [Row],
  after: [Row],
  page_size: Int,
  lead_count: Int,
  ranges: Ranges,
  keeps_saved: Bool,
) {
  require 1 <= page_size < before.size == after.size, 0 <= lead_count <= before.size
  require is_permutation(after, before), after[page_size].layer == before[page_size].layer
  require every row in before {
    after[..lead_count].has(row) == before[..lead_count].has(row)
  }

  require are_right_picks(picks, before, page_size, before[..lead_count], ranges, keeps_saved)
  claim are_right_picks(picks, after, page_size, after[..lead_count], ranges, keeps_saved)

  prove every row in before { reason_to_keep(row, before) == reason_to_keep(row, after) }
}

proof fn same_rows_have_same_ranges(a: [Row], b: [Row], ranges: Ranges) {
  require every row in a { b.has(row) }, every row in b { a.has(row) }
  require ranges.are_those_of(a.map(row => row.trip))
  claim ranges.are_those_of(b.map(row => row.trip))
}

proof fn farthest_row_is_best(
  rows: [Row],
  start: Int,
  page_size: Int,
  end: Int,
  lead_count: Int,
  ranges: Ranges,
  next: Int,
  order: [Int],
  keeps_saved: Bool,
) {
  require is_split_at(rows, start, page_size, end, lead_count)
  require 0 <= next < end, every at in order { 0 <= at < end }
  require every at in 0..end {
    order.has(at)
      or (rows[at].layer == rows[page_size].layer
        and place_rank(rows[at], rows, keeps_saved) == not_kept)
  }

  require is_farthest(next, order, rows[..end].map(row => row.trip), ranges, lead_count)
  claim is_best_left(
    rows[next],
    order.map(at => rows[at]),
    rows,
    rows[..lead_count],
    rows[page_size].layer,
    ranges,
    keeps_saved,
  )

  trips = rows[..end].map(row => row.trip)
  page = order.map(at => rows[at])
  prove page.map(row => row.trip) == order.map(at => trips[at])
}
