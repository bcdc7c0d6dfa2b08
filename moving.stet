// Moves some of a layer's rows to its front, as both the leads and the page need.

import ./layering { Row }

// True if wherever these two are in the list, the first is ahead of the second.
pub spec fn is_ahead(first: Row, second: Row, rows: [Row]) -> Bool {
  every i in 0..rows.size {
    every j in 0..rows.size {
      if rows[i] == first and rows[j] == second { i < j }
    }
  }
}

// Puts the picked rows of a layer ahead of the others, and keeps each group in order.
pub inline fn move_to_front(edit rows: [Row], is_picked: [Bool]) {
  spec picked = is_picked.count(each => each)

  require is_picked.size == rows.size
  proved require rows.all_distinct(row => row.source)
  claim is_permutation(rows, old rows)
  claim every to in 0..rows.size {
    every from in 0..rows.size {
      if rows[to] == (old rows)[from] { is_picked[from] == (to < picked) }
    }
  }

  claim every j in 0..rows.size {
    every i in 0..j {
      if j < picked or i >= picked { is_ahead(rows[i], rows[j], old rows) }
    }
  }

  var picked_sources = Set<Int>()
  for at, row in rows {
    invariant every i in 0..rows.size {
      picked_sources.has(rows[i].source) == (i < at and is_picked[i])
    }

    if is_picked[at] { picked_sources.add(row.source) }
  }

  prove rows.map(row => picked_sources.has(row.source)) == is_picked
  rows.sort_by_int(row => if picked_sources.has(row.source) { 0 } else { 1 })
  proof trues_come_first(rows.map(row => picked_sources.has(row.source)))
  prove every at in 0..rows.size { picked_sources.has(rows[at].source) == (at < picked) }
}

pub proof fn trues_come_first(flags: [Bool]) {
  require every j in 0..flags.size {
    every i in 0..j { flags[i] or not flags[j] }
  }

  claim every at, flag in flags { flag == (at < flags.count(each => each)) }
}
