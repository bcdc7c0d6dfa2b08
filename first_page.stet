// Decides which rows make the first page.

import ./distance { Ranges }
import ./kept
import ./kept_rules { not_kept, reason_to_keep, saved_reason }
import ./layering { Row, is_layered }
import ./lead_rules { has_leads_in_front }
import ./moving { is_ahead, move_to_front }
import ./page_rules {
  are_right_picks, explains_page, has_each_group_in_order, has_right_page, is_best_left, place_rank,
  passes_over_saved,
}
import ./spacing { Picks, are_positions, is_farthest }
import ./trip { Trip }

part proofs/first_page

// Takes rows as `into_layers` leaves them, but with any leads in front. The page gets whole
// layers while they fit, and then well-spaced members of the layer that doesn't, which move to the
// front of that layer. Its places go first to the best on each count, then to the saved trip if it
// would otherwise miss the page, and then to the leads. Reordering one layer can't put a trip ahead
// of one that beats it.
pub fn bring_forward(edit rows: [Row], page_size: Int, lead_count: Int = 0) {
  proved require page_size >= 1, is_layered(rows), has_leads_in_front(rows, lead_count)
  proved require rows.all_distinct(row => row.source)
  proved require every row in rows { not row.trip.has_negative_count() }
  claim is_permutation(rows, old rows)
  claim is_layered(rows)
  claim every at, row in rows { (old rows)[..lead_count].has(row) == (at < lead_count) }
  claim has_each_group_in_order(rows, page_size, lead_count)
  claim has_right_page(rows, page_size, lead_count)

  if rows.size <= page_size { return }
  split_layer = rows[page_size].layer

  // If whole layers fill the page, there's nothing left to choose.
  if rows[page_size - 1].layer < split_layer {
    proof whole_layers_make_right_page(rows, page_size, lead_count)
    return
  }

  // The first row is a cheapest trip, so it keeps its place without having to compete.
  start = max(1, rows.partition_point(row => row.layer < split_layer))
  end = rows.partition_point(row => row.layer <= split_layer)

  // If there are leads, the best on each count are among them.
  contenders = if lead_count > 0 { lead_count } else { end }

  // These are on the page however like each other they are.
  var given = if split_layer == 0 {
    kept.best_on_each_count(rows[..contenders])
  } else {
    List.filled_by(start, at => at)
  }

  spec best = given
  given.truncate(page_size)

  // Later layers are left out, so that a hopeless trip can't change the scale of a count.
  trips = rows[..end].map(row => row.trip)
  ranges = Ranges.of(trips)
  prove is_right_start(given, rows, page_size, end, lead_count, ranges, false)
      and has_only_sure_rows(given, rows, page_size) by {
    if split_layer == 0 {
      best_rows_keep_their_reasons(best, rows, page_size, end, lead_count, contenders)
      best_rows_start_right(best, rows, page_size, end, lead_count, ranges)
    } else {
      earlier_layers_start_right(best, rows, start, page_size, end, lead_count, ranges)
    }

    prove given == best[..min(best.size, page_size)]
  }

  var picks = spacing.pick(trips, ranges, given, page_size, lead_count)
  spec unaided = picks.order.map(at => rows[at])
  proof picks_are_right(rows, given, start, page_size, end, lead_count, ranges, picks, false)

  // A kept place changes the picks that follow it, so the saved trip only gets one if it needs one.
  // One of a later layer gets none, since it could pass a trip that beats it.
  if rows[..end].find_where(row => row.is_saved()) is some(at) and not picks.is_picked[at] {
    prove split_layer > 0 or at < contenders
    proof saved_row_starts_right(given, at, rows, start, page_size, end, lead_count, ranges)
    if given.size < page_size { given.push(at) }
    picks = spacing.pick(trips, ranges, given, page_size, lead_count)
    proof picks_are_right(rows, given, start, page_size, end, lead_count, ranges, picks, true)
  }

  is_picked = picks.is_picked

  // The picks from `start` on are just enough to fill the page.
  prove is_picked[start..end].count(each => each) == page_size - start by {
    prove picks.are_complete(end, given, page_size)
    prove every at in 0..start { is_picked[at] }
    prove is_picked[..start].count(each => each) == start
  }

  proof leads_are_picked_first(given, trips, ranges, lead_count, picks)
  move_to_front(edit rows[start..end], is_picked[start..end])

  proof layering.layers_survive_moves_within_one(old rows, rows)
  proof order_survives_the_move(old rows, rows, start, page_size, end)
  proof leads_survive_the_move(old rows, rows, start, page_size, end, lead_count, is_picked)
  proof picks_explain_page(
    old rows,
    rows,
    given,
    start,
    page_size,
    end,
    lead_count,
    ranges,
    picks,
    unaided,
  )
}
