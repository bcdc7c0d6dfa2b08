// Sorts a search's itineraries into layers of unbeaten trade-offs, and picks a varied first page.

must not panic

import ./first_page
import ./layering { Row }
import ./lead_rules { has_right_leads, has_right_stand_ins }
import ./leads
import ./margins { Margins }
import ./page_rules {
  has_as_many_best_as_fit, has_best_on_each_count, has_each_group_in_order,
  has_equal_trips_in_order, has_no_needless_repeat, has_place_for, has_right_page,
}
import ./rules { Table, is_new_position }
import ./stand_ins
import ./trip { Trip }

// Says what's in each row, once the columns have been rearranged.
pub data Arrangement {
  // The position that each row had before the call.
  sources: List<Int>,
  // Each row's layer. Nothing beats a trip in layer 0.
  layers: List<Int>,
  // How many of the first rows make the first page.
  shown: Int,
  // How many of the first rows are leads. There may be more or fewer than the page has.
  lead_count: Int,
  // With margins, the position of each row's stand-in, in the rearranged columns.
  stand_ins: List<Int>,
  // Where the saved trip is in the rearranged columns, if the call named one.
  saved_position: Int?,
}

// `negative_count` holds the first row that has one.
pub type Problem =
  | no_room_on_page
  | uneven_columns
  | negative_count(Int)
  | negative_margin
  | saved_not_in_input

// Rearranges the columns together, so that no trip is ahead of one that beats it, and the first
// `page_size` rows are a varied page that begins with a cheapest trip. The page has the best on
// each count, as far as it has room. Lower is better on every count. A call that fails changes
// nothing.
//
// With `margins`, the leads come first, and get the page's places before any other row. A trip in
// layer 0 is a lead if it's the best on a count or the saved trip, or if no earlier lead by price
// can stand in for it.
//
// `saved_source` is the position that the saved trip has before the call. That trip counts as the
// first of its equals. If it would miss the page, a place is kept for it after those for the best
// on each count. If it's beaten, it only has a place if the page reaches its layer.
//
// Each of Go's four calls is this one, with or without those two.
export fn arrange(
  edit prices: [Int],
  edit durations: [Int],
  edit stops: [Int],
  edit departure_gaps: [Int],
  page_size: Int,
  margins: Margins?,
  saved_source: Int?,
) -> Arrangement fails Problem {
  spec before = old Table { prices, durations, stops, departure_gaps }
  spec is_valid = page_size >= 1 and before.is_valid()
  spec has_bad_margin =
    margins is some(given) and min(given.duration, min(given.stops, given.departure_gap)) < 0
  spec has_bad_position = saved_source is some(at) and (at < 0 or at >= before.prices.size)

  claim never panics
  claim terminates

  // Only bad input is refused, and then nothing moves.
  claim succeeds == (is_valid and not has_bad_margin and not has_bad_position)
  claim if fails { Table { prices, durations, stops, departure_gaps } == before }

  // A refusal names the first thing that's wrong.
  claim (fails :no_room_on_page) == (page_size < 1)
  claim (fails :uneven_columns) == (page_size >= 1 and not before.is_even())
  claim if fails :negative_count(row) {
    0 <= row < prices.size
      and before.is_negative_at(row)
      and every at in 0..row { not before.is_negative_at(at) }
  }

  claim (fails :negative_margin) == (is_valid and has_bad_margin)
  claim (fails :saved_not_in_input) == (is_valid and not has_bad_margin and has_bad_position)

  // The columns move together into their layers, and no row is lost or duplicated.
  claim if succeeds {
    after = Table { prices, durations, stops, departure_gaps }
    after.is_reordering_of(before, result.sources)
      and after.has_layers(result.layers)
      and after.has_no_trip_ahead_of_a_better()
  }

  // The page is as full as it can be, and begins with a cheapest trip.
  claim if succeeds { result.shown == min(page_size, prices.size) }
  claim if succeeds {
    every price in before.prices { prices[0] <= price }
  }

  // The saved trip's position is that of the very row that was named.
  claim if succeeds {
    is_new_position(result.saved_position, saved_source, result.sources)
  }

  // The page keeps places for the best on each count, and then for the saved trip if it needs one.
  // It gives the others to any leads first, and farthest first. Each group of a layer is in order,
  // and equal trips neither change their order nor crowd a different one off the page.
  claim if succeeds {
    after = Table { prices, durations, stops, departure_gaps }
    rows = after.rows(result.sources, result.layers, saved_source)
    has_best_on_each_count(rows, page_size)
      and has_as_many_best_as_fit(rows, page_size)
      and (if result.saved_position is some(at) { has_place_for(at, rows, page_size) })
      and has_right_page(rows, page_size, result.lead_count)
      and has_each_group_in_order(rows, page_size, result.lead_count)
      and has_equal_trips_in_order(rows)
      and has_no_needless_repeat(rows, page_size)
  }

  // With margins, the first rows are the leads, and each row has the right one as its stand-in. A
  // traveler who sees only the leads misses nothing that matters. The saved trip is one of them
  // unless it's beaten.
  claim if succeeds and margins is some(given) {
    after = Table { prices, durations, stops, departure_gaps }
    rows = after.rows(result.sources, result.layers, saved_source)
    has_right_leads(rows, result.lead_count, given)
      and has_right_stand_ins(rows, result.lead_count, given, result.stand_ins)
      and after.hides_nothing_behind(result.lead_count, given)
      and if result.saved_position is some(at) {
        (at < result.lead_count) == (result.layers[at] == 0)
      }
  }

  // Without margins, there are no leads.
  claim if succeeds and margins is none { result.lead_count == 0 and result.stand_ins.is_empty() }

  if page_size < 1 { fail :no_room_on_page }
  trips = read_trips(prices, durations, stops, departure_gaps)
  if margins is some(given) and given.has_negative() { fail :negative_margin }
  if saved_source is some(at) and not (0 <= at < trips.size) { fail :saved_not_in_input }

  var rows = layering.into_layers(trips, saved_source)
  var lead_count = 0, found = List<Int>()
  if margins is some(given) {
    lead_count = leads.put_first(edit rows, given)
    spec with_leads_first = rows
    first_page.bring_forward(edit rows, page_size, lead_count)
    proof lead_rules.leads_stay_right(with_leads_first, rows, lead_count, given)
    proof lead_rules.right_leads_stand_in_for_every_row(rows, lead_count, given)
    proof lead_rules.right_leads_are_first_copies(rows, lead_count, given)
    found = stand_ins.find(rows, lead_count, given)
  } else {
    first_page.bring_forward(edit rows, page_size)
  }

  proof page_rules.right_page_has_equals_in_order_and_no_needless_repeat(
    rows, page_size, lead_count,
  )
  proof page_rules.right_page_has_the_best(rows, page_size, lead_count)
  proof page_rules.right_page_has_the_saved(rows, page_size, lead_count)
  proof rules.no_row_is_lost(rows, trips, saved_source)
  proof rules.first_row_is_cheapest(rows, trips, saved_source)

  (sources, saved_position) = true_sources(rows, saved_source)
  layers = rows.map(row => row.layer)

  // This has to be the last step. Nothing may allocate once the columns start to change, or running
  // out of memory would fail a call that had moved them. test/out_of_memory.c checks that.
  write_rows(rows, edit prices, edit durations, edit stops, edit departure_gaps)

  // What's known of the rows now holds of the columns.
  spec after = Table { prices, durations, stops, departure_gaps }
  proof rules.layers_carry_over(rows, after, layers)
  prove after.rows(sources, layers, saved_source) == rows
  proof if margins is some(given) { rules.leads_carry_over(rows, after, lead_count, given) }

  shown = min(page_size, rows.size)
  Arrangement { sources, layers, shown, lead_count, stand_ins: found, saved_position }
}

// Returns the position that each row really had in the input, and where the saved trip's row is.
fn true_sources(rows: [Row], saved_source: Int?) -> (List<Int>, Int?) {
  proved require rows.all_distinct(row => row.source)
  proved require saved_source is none or any row in rows { row.is_saved() }
  claim result.0 == rows.map(row => row.true_source(saved_source))
  claim is_new_position(result.1, saved_source, result.0)
  claim if result.1 is some(at) { rows[at].is_saved() }

  // Without its type, this would be a list of Sources, and would be copied on the way out.
  var sources: List<Int> = rows.map(row => row.source)
  source = saved_source else return (sources, none)
  position = rows.find_where(row => row.is_saved()) else never
  sources[position] = source
  (sources, position)
}

fn read_trips(prices: [Int], durations: [Int], stops: [Int], departure_gaps: [Int]) -> List<Trip> {
  size = prices.size
  if durations.size != size or stops.size != size or departure_gaps.size != size {
    fail Problem.uneven_columns
  }

  trips = List.filled_by(size, at => Trip {
    price: prices[at],
    duration: durations[at],
    stops: stops[at],
    departure_gap: departure_gaps[at],
  })

  if trips.find_where(trip => trip.has_negative_count()) is some(at) {
    fail Problem.negative_count(at)
  }

  trips
}

fn write_rows(
  rows: [Row],
  edit prices: [Int],
  edit durations: [Int],
  edit stops: [Int],
  edit departure_gaps: [Int],
) {
  proved require prices.size == rows.size,
    durations.size == rows.size,
    stops.size == rows.size,
    departure_gaps.size == rows.size
  claim every at, row in rows {
    Table { prices, durations, stops, departure_gaps }.trip(at) == row.trip
  }

  // Running out of memory partway through would lose rows.
  claim never allocates

  for at, row in rows {
    prices[at] = row.trip.price
    durations[at] = row.trip.duration
    stops[at] = row.trip.stops
    departure_gaps[at] = row.trip.departure_gap
  }
}
