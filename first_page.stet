// Decides which rows make the first page.

import ./distance { Ranges }
import ./kept
import ./kept_rules { not_kept, reason_to_keep, saved_reason }
import ./layering { Row, has_each_layer_in_order, is_layered }
import ./lead_rules { has_leads_in_front }
import ./moving { is_ahead, move_to_front }
import ./page_rules {
  are_right_picks, explains_page, has_each_group_in_order, has_right_page, is_best_left, place_rank,
  passes_over_saved,
}
import ./spacing { Picks, are_positions, is_farthest }
import ./trip { Trip }

part proofs/first_page

// Takes rows as `into_layers` leaves them, or with margins as `put_first` does, and then
// `lead_count` is what that returned. The page gets whole layers while they fit, and then
// well-spaced members of the layer that doesn't, which move to the front of that layer. Its places
// go first to the best on each count, then to the saved trip if it would otherwise miss the page,
// and then to any leads.
pub fn bring_forward(edit rows: [Row], page_size: Int, lead_count: Int? = none) {
  spec leads_end = lead_count else 0

  proved require page_size >= 1, are_ready(rows, lead_count)
  claim is_permutation(rows, old rows)
  claim is_layered(rows)
  claim every at, row in rows { (old rows)[..leads_end].has(row) == (at < leads_end) }
  claim has_each_group_in_order(rows, page_size, leads_end)
  claim has_right_page(rows, page_size, leads_end)

  if rows.size <= page_size { return }

  // If whole layers fill the page, there's nothing left to choose.
  if rows[page_size - 1].layer < rows[page_size].layer {
    proof whole_layers_make_right_page(rows, page_size, lead_count)
    return
  }

  pool = Pool.of(rows, page_size, lead_count)
  given = given_rows(rows, pool)
  picks = pick_page(rows, pool, given)
  move_picks(edit rows, pool, picks)
}

// True if the rows are as `into_layers` leaves them, but for any leads that have moved to the
// front.
pub spec fn are_ready(rows: [Row], lead_count: Int?) -> Bool {
  is_layered(rows)
    and rows.all_distinct(row => row.source)
    and every row in rows { not row.trip.has_negative_count() }
    and if lead_count is some(count) {
      has_leads_in_front(rows, count)
    } else {
      has_each_layer_in_order(rows)
    }
}

// The rows that a page is picked from, which are those up to the end of the layer that doesn't fit.
type Pool {
  page_size: Int,
  // The rows before `start` are sure of a place, and those from there to `end` compete for the
  // rest.
  start: Int,
  end: Int,
  lead_count: Int,
  // The best on each count are among this many of the first rows.
  contenders: Int,
  trips: List<Trip>,
  ranges: Ranges,
}

fn Pool.of(rows: [Row], page_size: Int, lead_count: Int?) -> Pool {
  proved require 1 <= page_size < rows.size, are_ready(rows, lead_count)
  claim result.splits(rows) and result.measures(rows)
  claim result.page_size == page_size and result.lead_count == (lead_count else 0)

  // The first row is a cheapest trip, so it keeps its place without having to compete.
  split_layer = rows[page_size].layer
  start = max(1, rows.partition_point(row => row.layer < split_layer))
  end = rows.partition_point(row => row.layer <= split_layer)

  // With margins, the best on each count are all leads.
  contenders = lead_count else end

  // Later layers are left out, so that a hopeless trip can't change the scale of a count.
  trips = rows[..end].map(row => row.trip)
  ranges = Ranges.of(trips)
  Pool { page_size, start, end, lead_count: lead_count else 0, contenders, trips, ranges }
}

// Returns the positions of the rows that are on the page however like each other they are. Those
// are the whole layers that fit, or if none does, the best on each count.
fn given_rows(rows: [Row], pool: Pool) -> List<Int> {
  proved require is_layered(rows), pool.splits(rows)
  claim is_right_start(result, rows, pool, false) and has_only_sure_rows(result, rows, pool)

  if rows[pool.page_size].layer > 0 {
    earlier = List.filled_by(pool.start, at => at)
    proof earlier_layers_start_right(earlier, rows, pool)
    return earlier
  }

  var best = kept.best_on_each_count(rows[..pool.contenders])
  proof best_rows_keep_their_reasons(best, rows, pool)
  proof best_rows_start_right(best, rows, pool)
  best.truncate(pool.page_size)
  best
}

// Fills the page after the given rows. A kept place changes the picks that follow it, so the saved
// trip only gets one if the picks pass it over without. One of a later layer than the pool has gets
// none, since it could pass a trip that beats it.
fn pick_page(rows: [Row], pool: Pool, take given: List<Int>) -> Picks {
  proved require pool.splits(rows), pool.measures(rows)
  proved require is_right_start(given, rows, pool, false), has_only_sure_rows(given, rows, pool)
  claim pool.is_filled_by(result)
  claim any unaided: List<Row> { are_final(result, unaided, rows, pool) }

  first = pool.pick_after(given)
  proof picks_are_right(first, given, rows, pool, false)

  if rows[..pool.end].find_where(row => row.is_saved()) is some(at) and not first.is_picked[at] {
    proof saved_row_starts_right(given, at, rows, pool)
    if given.size < pool.page_size { given.push(at) }
    second = pool.pick_after(given)
    proof picks_are_right(second, given, rows, pool, true)
    return second
  }

  first
}

fn Pool.pick_after(self, given: [Int]) -> Picks {
  proved require 1 <= given.size <= @page_size <= @end == @trips.size, 0 <= @lead_count <= @end
  proved require are_positions(given, @end), @ranges.are_those_of(@trips)
  claim are_farthest_after(result, given, self)

  spacing.pick(@trips, @ranges, given, @page_size, @lead_count)
}

// Moves the picks to the front of the layer that doesn't fit. Reordering one layer can't put a trip
// ahead of one that beats it.
fn move_picks(edit rows: [Row], pool: Pool, picks: Picks) {
  proved require is_layered(rows), pool.splits(rows), pool.measures(rows), pool.is_filled_by(picks)
  proved require any unaided: List<Row> { are_final(picks, unaided, rows, pool) }
  claim is_permutation(rows, old rows) and is_layered(rows)
  claim every at, row in rows {
    (old rows)[..pool.lead_count].has(row) == (at < pool.lead_count)
  }

  claim has_each_group_in_order(rows, pool.page_size, pool.lead_count)
  claim has_right_page(rows, pool.page_size, pool.lead_count)

  move_to_front(edit rows[pool.start..pool.end], picks.is_picked[pool.start..pool.end])

  proof layering.layers_survive_moves_within_one(old rows, rows)
  proof order_survives_the_move(old rows, rows, pool)
  proof leads_survive_the_move(old rows, rows, pool, picks)
  proof final_picks_make_right_page(old rows, rows, pool, picks)
}
