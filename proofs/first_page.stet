// Says what each step of picking a page hands to the next, and carries what's known of the picks
// over to the rows, once those have moved.

part of first_page

proof fn whole_layers_make_right_page(rows: [Row], page_size: Int, lead_count: Int?) {
  require 1 <= page_size < rows.size, rows[page_size - 1].layer < rows[page_size].layer
  require are_ready(rows, lead_count)
  claim has_right_page(rows, page_size, lead_count else 0)

  reached = rows.filter(row => row.layer <= rows[page_size].layer)
  ranges = Ranges.of(reached.map(row => row.trip))
  (page, lead_rows) = (rows[..page_size], rows[..(lead_count else 0)])
  prove explains_page(rows, page_size, lead_rows, ranges, page, false)
  prove explains_page(rows, page_size, lead_rows, ranges, page, true)
}

// ---- The pool ----

// True if the pool's positions are right for these rows.
spec fn Pool.splits(self, rows: [Row]) -> Bool {
  1 <= @start <= @page_size < @end <= rows.size
    and rows.all_distinct(row => row.source)
    and 0 <= @lead_count <= @end
    and has_each_group_in_order(rows, 0, @lead_count)
    and if @lead_count > 0 {
      has_leads_in_front(rows, @lead_count) and @contenders == @lead_count
    } else {
      @contenders == @end
    }
    and every j in 0..rows.size {
      every i in 0..j { rows[i].layer <= rows[j].layer }
    }
    and every at, row in rows {
      (at < @end) == (row.layer <= rows[@page_size].layer)
        and (at < @start) == (at == 0 or row.layer < rows[@page_size].layer)
    }
}

// True if the pool's trips and ranges are those of these rows.
spec fn Pool.measures(self, rows: [Row]) -> Bool {
  require 0 <= @end <= rows.size

  @trips == rows[..@end].map(row => row.trip) and @ranges.are_those_of(@trips)
}

// True if the row at `next` is the one to pick after those at the positions `before`.
spec fn is_best_next(next: Int, before: [Int], rows: [Row], pool: Pool, keeps_saved: Bool) -> Bool {
  require 0 <= pool.page_size < rows.size, 0 <= pool.lead_count <= rows.size
  require 0 <= next < rows.size, every at in before { 0 <= at < rows.size }

  page = before.map(at => rows[at])
  (lead_rows, split_layer) = (rows[..pool.lead_count], rows[pool.page_size].layer)
  is_best_left(rows[next], page, rows, lead_rows, split_layer, pool.ranges, keeps_saved)
}

// True if each of the pool's other rows is in the layer that doesn't fit, and has no kept place.
spec fn leaves_only_rivals(taken: [Int], rows: [Row], pool: Pool, keeps_saved: Bool) -> Bool {
  require 0 <= pool.page_size < pool.end <= rows.size

  every at in 0..pool.end {
    taken.has(at)
      or (rows[at].layer == rows[pool.page_size].layer
        and place_rank(rows[at], rows, keeps_saved) == not_kept)
  }
}

// ---- The given rows ----

// The given rows are the best left in their turns, and leave only distance to choose the rest. They
// have all the rows before `start`, and they either are all leads or have every lead.
spec fn is_right_start(given: [Int], rows: [Row], pool: Pool, keeps_saved: Bool) -> Bool {
  require 0 <= pool.page_size < pool.end <= rows.size, 0 <= pool.lead_count <= rows.size

  1 <= given.size <= pool.page_size
    and are_positions(given, pool.end)
    and every turn, next in given { is_best_next(next, given[..turn], rows, pool, keeps_saved) }
    and (given.size == pool.page_size or leaves_only_rivals(given, rows, pool, keeps_saved))
    and every at in 0..pool.start { given.has(at) }
    and ((every at in given { at < pool.lead_count })
      or every at in 0..pool.lead_count { given.has(at) })
}

// True if each given row goes ahead of the saved trip, even if that has a place kept for it.
spec fn has_only_sure_rows(given: [Int], rows: [Row], pool: Pool) -> Bool {
  require 0 <= pool.page_size < rows.size, are_positions(given, rows.size)

  every at in given {
    rows[at].layer < rows[pool.page_size].layer or reason_to_keep(rows[at], rows) < saved_reason
  }
}

proof fn earlier_layers_start_right(given: [Int], rows: [Row], pool: Pool) {
  require is_layered(rows), pool.splits(rows), rows[pool.page_size].layer > 0
  require given.size == pool.start, are_positions(given, pool.end)
  require every turn in 0..pool.start { given[turn] == turn }
  claim is_right_start(given, rows, pool, false)

  prove every at in pool.start..pool.end { reason_to_keep(rows[at], rows) >= saved_reason }
}

proof fn best_rows_keep_their_reasons(best: [Int], rows: [Row], pool: Pool) {
  require is_layered(rows), pool.splits(rows), rows[pool.page_size].layer == 0

  spec contenders = rows[..pool.contenders]

  require are_positions(best, contenders.size)
  require every at in 0..contenders.size {
    best.has(at) == (reason_to_keep(rows[at], contenders) < saved_reason)
  }

  claim every at in 0..contenders.size {
    reason_to_keep(rows[at], contenders) == reason_to_keep(rows[at], rows)
  }

  claim every at in 0..pool.end {
    best.has(at) == (reason_to_keep(rows[at], rows) < saved_reason)
  }

  prove every at in contenders.size..rows.size { reason_to_keep(rows[at], rows) >= saved_reason }

  prove every at in 0..contenders.size {
    reason_to_keep(rows[at], contenders) == reason_to_keep(rows[at], rows)
  } by {
    kept_rules.unkept_rows_change_no_reason(rows[at], rows, contenders.size)
  }
}

proof fn best_rows_start_right(best: [Int], rows: [Row], pool: Pool) {
  require is_layered(rows), pool.splits(rows), rows[pool.page_size].layer == 0
  require are_positions(best, pool.contenders), best.size > 0, best[0] == 0
  require every at in 0..pool.end {
    best.has(at) == (reason_to_keep(rows[at], rows) < saved_reason)
  }

  require every j in 0..best.size {
    every i in 0..j {
      reason_to_keep(rows[best[i]], rows) < reason_to_keep(rows[best[j]], rows)
    }
  }

  claim is_right_start(best[..min(best.size, pool.page_size)], rows, pool, false)
}

proof fn saved_row_starts_right(given: [Int], position: Int, rows: [Row], pool: Pool) {
  require pool.splits(rows), is_right_start(given, rows, pool, false)
  require has_only_sure_rows(given, rows, pool)
  require 0 <= position < pool.end, rows[position].is_saved(), not given.has(position)
  claim if given.size == pool.page_size {
    is_right_start(given, rows, pool, true)
  } else {
    is_right_start(given + [position], rows, pool, true)
  }

  prove every turn in 0..given.size { (given + [position])[..turn] == given[..turn] }
  prove rows[pool.page_size].layer > 0 or position < pool.contenders
}

// ---- The picks ----

// What `spacing.pick` promises, of the pool's trips.
spec fn are_farthest_after(picks: Picks, given: [Int], pool: Pool) -> Bool {
  require pool.trips.size == pool.end

  picks.are_complete(pool.end, given, pool.page_size) and every turn in given.size..pool.page_size {
    is_farthest(picks.order[turn], picks.order[..turn], pool.trips, pool.ranges, pool.lead_count)
  }
}

// True if the picks from `start` on are just enough to fill the page, and are leads while any is
// left.
spec fn Pool.is_filled_by(self, picks: Picks) -> Bool {
  require 0 <= @start <= @end, 0 <= @lead_count <= @end

  picks.are_complete(@end, [], @page_size)
    and every at in 0..@start { picks.is_picked[at] }
    and picks.is_picked[@start..@end].count(each => each) == @page_size - @start
    and every lead in 0..@lead_count {
      every other in @lead_count..@end { picks.is_picked[lead] or not picks.is_picked[other] }
    }
}

// `page` has the rows in the order that they were picked.
spec fn are_right(page: [Row], rows: [Row], pool: Pool, keeps_saved: Bool) -> Bool {
  require 1 <= pool.page_size < rows.size, 0 <= pool.lead_count <= rows.size

  are_right_picks(page, rows, pool.page_size, rows[..pool.lead_count], pool.ranges, keeps_saved)
}

// True if the picks are the `unaided` ones, or keep a place for the saved trip if those pass it
// over.
spec fn are_final(picks: Picks, unaided: [Row], rows: [Row], pool: Pool) -> Bool {
  require 1 <= pool.page_size < rows.size, 0 <= pool.lead_count <= rows.size
  require every at in picks.order { 0 <= at < rows.size }

  page = picks.order.map(at => rows[at])
  are_right(unaided, rows, pool, false)
    and if passes_over_saved(unaided, rows, pool.page_size) {
      are_right(page, rows, pool, true)
    } else {
      page == unaided
    }
}

proof fn picks_are_right(picks: Picks, given: [Int], rows: [Row], pool: Pool, keeps_saved: Bool) {
  require pool.splits(rows), pool.trips == rows[..pool.end].map(row => row.trip)
  require is_right_start(given, rows, pool, keeps_saved), are_farthest_after(picks, given, pool)

  spec page = picks.order.map(at => rows[at])

  claim pool.is_filled_by(picks) and are_right(page, rows, pool, keeps_saved)
  claim passes_over_saved(page, rows, pool.page_size)
    == any at in 0..pool.end { rows[at].is_saved() and not picks.is_picked[at] }

  picks_fill_the_page(picks, given, pool)

  (lead_rows, split_layer) = (rows[..pool.lead_count], rows[pool.page_size].layer)
  prove every at in 0..pool.end { page.has(rows[at]) == picks.is_picked[at] }
  prove every turn, pick in page {
    not page[..turn].has(pick)
      and is_best_left(pick, page[..turn], rows, lead_rows, split_layer, pool.ranges, keeps_saved)
  } by {
    prove page[..turn] == picks.order[..turn].map(at => rows[at])
    if turn < given.size {
      prove picks.order[..turn] == given[..turn]
    } else {
      farthest_row_is_best(picks.order[turn], picks.order[..turn], rows, pool, keeps_saved)
    }
  }
}

proof fn picks_fill_the_page(picks: Picks, given: [Int], pool: Pool) {
  require 0 <= pool.start <= pool.end == pool.trips.size, 0 <= pool.lead_count <= pool.end
  require given.size <= pool.page_size, are_farthest_after(picks, given, pool)
  require every at in 0..pool.start { given.has(at) }
  require (every at in given { at < pool.lead_count })
    or every at in 0..pool.lead_count { given.has(at) }
  claim pool.is_filled_by(picks)

  prove every at in 0..pool.start { picks.is_picked[at] }
}

proof fn farthest_row_is_best(
  next: Int,
  before: [Int],
  rows: [Row],
  pool: Pool,
  keeps_saved: Bool,
) {
  require pool.splits(rows), pool.trips == rows[..pool.end].map(row => row.trip)
  require 0 <= next < pool.end, every at in before { 0 <= at < pool.end }
  require leaves_only_rivals(before, rows, pool, keeps_saved)
  require is_farthest(next, before, pool.trips, pool.ranges, pool.lead_count)
  claim is_best_next(next, before, rows, pool, keeps_saved)

  page = before.map(at => rows[at])
  prove page.map(row => row.trip) == before.map(at => pool.trips[at])
}

// ---- The move ----

// True if the only rows that overtook others are those on the page, from `start` on.
spec fn keeps_order_within(after: [Row], before: [Row], pool: Pool) -> Bool {
  every j in 0..after.size {
    every i in 0..j {
      (pool.start <= i < pool.page_size <= j < pool.end) or is_ahead(after[i], after[j], before)
    }
  }
}

proof fn order_survives_the_move(before: [Row], after: [Row], pool: Pool) {
  spec start = pool.start
  spec end = pool.end

  require 0 <= start <= pool.page_size <= end <= before.size == after.size
  require before.all_distinct(row => row.source),
    is_permutation(after[start..end], before[start..end])
  require every at, row in after { start <= at < end or row == before[at] }
  require every j in start..end {
    every i in start..j {
      if j < pool.page_size or i >= pool.page_size {
        is_ahead(after[i], after[j], before[start..end])
      }
    }
  }

  claim keeps_order_within(after, before, pool)
}

proof fn leads_survive_the_move(before: [Row], after: [Row], pool: Pool, picks: Picks) {
  spec lead_count = pool.lead_count

  require pool.splits(before), pool.is_filled_by(picks)
  require is_permutation(after, before), after.size == before.size
  require keeps_order_within(after, before, pool)
  require every at in 0..pool.end {
    after[..pool.page_size].has(before[at]) == picks.is_picked[at]
  }

  require every at in pool.end..after.size { after[at] == before[at] }

  claim every at, row in after { before[..lead_count].has(row) == (at < lead_count) }
  claim every row in before {
    after[..lead_count].has(row) == before[..lead_count].has(row)
  }

  claim has_each_group_in_order(after, pool.page_size, lead_count)

  prove after.all_distinct(row => row.source)

  front_stays(before, after, lead_count)
}

proof fn front_stays(before: [Row], after: [Row], size: Int) {
  require is_permutation(after, before), 0 <= size <= before.size
  require before.all_distinct(row => row.source)
  require every j in 0..after.size {
    every i in 0..j {
      before[..size].has(after[i]) or not before[..size].has(after[j])
    }
  }

  claim every at, row in after { before[..size].has(row) == (at < size) }

  front = before[..size]
  prove before[size..].count(row => front.has(row)) == 0
  moving.trues_come_first(after.map(row => front.has(row)))
}

// True if the same rows are there, in the same layers and with the same leads.
spec fn has_same_rivals(after: [Row], before: [Row], pool: Pool) -> Bool {
  require 0 <= pool.page_size < before.size, 0 <= pool.lead_count <= before.size

  after.size == before.size
    and is_permutation(after, before)
    and after[pool.page_size].layer == before[pool.page_size].layer
    and every row in before {
      after[..pool.lead_count].has(row) == before[..pool.lead_count].has(row)
    }
}

proof fn final_picks_make_right_page(before: [Row], after: [Row], pool: Pool, picks: Picks) {
  spec page_size = pool.page_size

  require pool.splits(before), pool.measures(before), has_same_rivals(after, before, pool)
  require picks.are_complete(pool.end, [], page_size)
  require any unaided: List<Row> { are_final(picks, unaided, before, pool) }
  require every at in 0..pool.end { after[..page_size].has(before[at]) == picks.is_picked[at] }
  require every row in after[..page_size] { row.layer <= before[page_size].layer }

  claim has_right_page(after, page_size, pool.lead_count)

  page = picks.order.map(at => before[at])
  reached = after.filter(row => row.layer <= before[page_size].layer)
  same_rows_have_same_ranges(before[..pool.end], reached, pool.ranges)
  prove every pick in page { after[..page_size].has(pick) }
  prove every row in after[..page_size] { page.has(row) }
  prove every unaided: List<Row> {
    if are_final(picks, unaided, before, pool) { has_right_page(after, page_size, pool.lead_count) }
  } by {
    keeps_saved = passes_over_saved(unaided, before, page_size)
    picks_survive_the_move(unaided, before, after, pool, false)
    picks_survive_the_move(page, before, after, pool, keeps_saved)
    prove passes_over_saved(unaided, after, page_size) == keeps_saved
  }
}

proof fn picks_survive_the_move(
  page: [Row],
  before: [Row],
  after: [Row],
  pool: Pool,
  keeps_saved: Bool,
) {
  require 1 <= pool.page_size < before.size, 0 <= pool.lead_count <= before.size
  require has_same_rivals(after, before, pool), are_right(page, before, pool, keeps_saved)
  claim are_right(page, after, pool, keeps_saved)

  prove every row in before { reason_to_keep(row, before) == reason_to_keep(row, after) }
}

proof fn same_rows_have_same_ranges(a: [Row], b: [Row], ranges: Ranges) {
  require every row in a { b.has(row) }, every row in b { a.has(row) }
  require ranges.are_those_of(a.map(row => row.trip))
  claim ranges.are_those_of(b.map(row => row.trip))
}
