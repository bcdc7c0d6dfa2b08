// Shows which rows can be the best on a count, and what makes no difference to that.

part of kept_rules

pub proof fn some_row_is_best(count: Int, rows: [Row]) {
  require rows.size > 0, rows.all_distinct(row => row.source)
  claim any row in rows { is_best_on(count, row, rows) }

  if rows.size > 1 { some_row_is_best(count, rows[..rows.size - 1]) }
}

pub proof fn later_copy_is_not_kept(first: Row, later: Row, rows: [Row]) {
  claim if rows.has(first) and first.trip == later.trip and first.source < later.source {
    reason_to_keep(later, rows) == not_kept
  }
}

pub proof fn beaten_row_is_not_best(row: Row, rows: [Row]) {
  require is_layered(rows), rows.has(row), row.layer > 0
  claim reason_to_keep(row, rows) >= saved_reason
}

pub proof fn same_rows_give_same_reason(row: Row, a: [Row], b: [Row]) {
  require every each in a { b.has(each) }, every each in b { a.has(each) }
  claim reason_to_keep(row, a) == reason_to_keep(row, b)
}

pub proof fn unkept_rows_change_no_reason(row: Row, rows: [Row], end: Int) {
  require rows.all_distinct(each => each.source), 0 <= end <= rows.size, rows[..end].has(row)
  require every at in end..rows.size { reason_to_keep(rows[at], rows) >= saved_reason }
  claim reason_to_keep(row, rows[..end]) == reason_to_keep(row, rows)

  prove every count in 0..4 {
    is_best_on(count, row, rows[..end]) == is_best_on(count, row, rows)
  } by {
    some_row_is_best(count, rows)
  }
}
