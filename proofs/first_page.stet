// Carries what's known of the picks over to the rows, once those have moved.

part of first_page

proof fn trues_lead(flags: [Bool]) {
  require every j in 0..flags.size {
    every i in 0..j { flags[i] or not flags[j] }
  }

  claim every at, flag in flags { flag == (at < flags.count(each => each)) }
}

proof fn layers_survive_moves_within_one(before: [Row], after: [Row]) {
  require is_layered(before), is_permutation(after, before), after.size == before.size > 0
  require after[0] == before[0], every at, row in after { row.layer == before[at].layer }
  claim is_layered(after)
}

// The rows up to `end` are the ones that had a chance, and those from `start` on had to compete.
spec fn is_split_at(rows: [Row], start: Int, page_size: Int, end: Int) -> Bool {
  1 <= start <= page_size < end <= rows.size
    and every j in 0..rows.size {
      every i in 0..j {
        rows[i].layer < rows[j].layer
          or (rows[i].layer == rows[j].layer and rows[i].precedes(rows[j]))
      }
    }
    and every at, row in rows {
      (at < end) == (row.layer <= rows[page_size].layer)
        and (at < start) == (at == 0 or row.layer < rows[page_size].layer)
    }
}

proof fn picks_explain_page(
  before: [Row],
  after: [Row],
  start: Int,
  page_size: Int,
  end: Int,
  ranges: Ranges,
  picks: Picks,
) {
  require is_split_at(before, start, page_size, end)
  require is_permutation(after, before),
    after.size == before.size,
    after[page_size].layer == before[page_size].layer
  require ranges.are_those_of(before[..end].map(row => row.trip))
  require picks.are_complete(end, range_list(0, start), page_size)
  require every turn in start..page_size {
    is_farthest(picks.order[turn], picks.order[..turn], before[..end].map(row => row.trip), ranges)
  }

  require every at in 0..end { after[..page_size].has(before[at]) == picks.is_picked[at] }
  require every row in after[..page_size] { row.layer <= before[page_size].layer }
  claim has_right_page(after, page_size)

  split_layer = before[page_size].layer
  page = picks.order.map(at => before[at])
  pool = after.filter(row => row.layer <= split_layer)
  same_rows_have_same_ranges(before[..end], pool, ranges)
  prove every pick in page { after[..page_size].has(pick) }
  prove every row in after[..page_size] { page.has(row) }
  prove every turn, pick in page {
    is_best_left(pick, page[..turn], after, split_layer, ranges)
  } by {
    prove page[..turn] == picks.order[..turn].map(at => before[at])
    if turn >= start {
      farthest_row_is_best(
        before,
        start,
        page_size,
        end,
        ranges,
        picks.order[turn],
        picks.order[..turn],
      )
    }

    prove is_best_left(pick, page[..turn], before, split_layer, ranges)
  }

  prove explains_page(after, page_size, ranges, page)
}

proof fn same_rows_have_same_ranges(a: [Row], b: [Row], ranges: Ranges) {
  require every row in a { b.has(row) }, every row in b { a.has(row) }
  require ranges.are_those_of(a.map(row => row.trip))
  claim ranges.are_those_of(b.map(row => row.trip))
}

proof fn farthest_row_is_best(
  rows: [Row],
  start: Int,
  page_size: Int,
  end: Int,
  ranges: Ranges,
  next: Int,
  order: [Int],
) {
  require is_split_at(rows, start, page_size, end)
  require 0 <= next < end, every at in order { 0 <= at < end }
  require start <= order.size, every at in 0..start { order[at] == at }
  require is_farthest(next, order, rows[..end].map(row => row.trip), ranges)
  claim is_best_left(rows[next], order.map(at => rows[at]), rows, rows[page_size].layer, ranges)

  trips = rows[..end].map(row => row.trip)
  page = order.map(at => rows[at])
  prove page.map(row => row.trip) == order.map(at => trips[at])
}
