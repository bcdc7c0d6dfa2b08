// Sorts a search's itineraries into layers of unbeaten trade-offs, and picks a varied first page.

must not panic

import ./first_page
import ./layering { Row, has_each_once, is_layered }
import ./lead_rules { has_right_leads, has_right_stand_ins }
import ./leads
import ./margins { Margins }
import ./page_rules {
  has_as_many_best_as_fit, has_best_on_each_count, has_each_group_in_order,
  has_equal_trips_in_order, has_no_needless_repeat, has_place_for, has_right_page,
}
import ./rules { Table, is_new_position }
import ./stand_ins
import ./trip { Trip }

// Says what's in each row, once the columns have been rearranged.
pub data Arrangement {
  // The position that each row had before the call.
  sources: List<Int>,
  // Each row's layer. Nothing beats a trip in layer 0.
  layers: List<Int>,
  // How many of the leading rows make the first page.
  shown: Int,
}

// Also says which trips are worth showing, and which of those each row belongs under.
pub data ArrangementWithLeads {
  arrangement: Arrangement,
  // How many of the first rows are leads. There may be more or fewer than the page has.
  leads: Int,
  // The position of each row's stand-in, in the rearranged columns.
  stand_ins: List<Int>,
}

// Also says where the saved trip is in the rearranged columns, if the call named one.
pub data ArrangementWithSaved { arrangement: Arrangement, saved: Int? }
pub data ArrangementWithLeadsAndSaved { with_leads: ArrangementWithLeads, saved: Int? }

// `negative_count` holds the first row that has one.
pub type Problem =
  | no_room_on_page
  | uneven_columns
  | negative_count(Int)
  | negative_margin
  | saved_not_in_input

// Rearranges the columns together, so that no trip is ahead of one that beats it, and the first
// `page_size` rows are a varied page that begins with a cheapest trip. The page has the best on
// each count, as far as it has room. Lower is better on every count. A call that fails changes
// nothing.
export fn arrange(
  edit prices: [Int],
  edit durations: [Int],
  edit stops: [Int],
  edit departure_gaps: [Int],
  page_size: Int,
) -> Arrangement fails Problem {
  spec before = old Table { prices, durations, stops, departure_gaps }

  claim never panics
  claim terminates

  // Only bad input is refused, and then nothing moves.
  claim succeeds == (page_size >= 1 and before.is_valid())
  claim if fails { Table { prices, durations, stops, departure_gaps } == before }

  // A refusal names the first thing that's wrong.
  claim (fails :no_room_on_page) == (page_size < 1)
  claim (fails :uneven_columns) == (page_size >= 1 and not before.is_even())
  claim never (fails :negative_margin)
  claim never (fails :saved_not_in_input)
  claim if fails :negative_count(row) {
    0 <= row < prices.size
      and before.is_negative_at(row)
      and every at in 0..row { not before.is_negative_at(at) }
  }

  // The columns move together into their layers, and no row is lost or duplicated.
  claim if succeeds {
    after = Table { prices, durations, stops, departure_gaps }
    after.is_reordering_of(before, result.sources)
      and after.has_layers(result.layers)
      and after.has_no_trip_ahead_of_a_better()
  }

  // The page is as full as it can be, and begins with a cheapest trip.
  claim if succeeds { result.shown == min(page_size, prices.size) }
  claim if succeeds {
    every price in before.prices { prices[0] <= price }
  }

  // The page has the best on each count, or as many of them as fit.
  claim if succeeds {
    after =
      Table { prices, durations, stops, departure_gaps }.rows(result.sources, result.layers, none)
    has_best_on_each_count(after, page_size) and has_as_many_best_as_fit(after, page_size)
  }

  // Its other places are picked farthest first. Each layer is in order of price and then the other
  // counts, both on the page and after it.
  claim if succeeds {
    after =
      Table { prices, durations, stops, departure_gaps }.rows(result.sources, result.layers, none)
    has_right_page(after, page_size, 0) and has_each_group_in_order(after, page_size, 0)
  }

  // Equal trips stay in the order that they came, and don't crowd a different one off the page.
  claim if succeeds {
    after =
      Table { prices, durations, stops, departure_gaps }.rows(result.sources, result.layers, none)
    has_equal_trips_in_order(after) and has_no_needless_repeat(after, page_size)
  }

  arrange_with_saved(
    edit prices,
    edit durations,
    edit stops,
    edit departure_gaps,
    page_size,
    none,
  ).arrangement
}

// Does as `arrange` does, but puts the leads first, and gives them the page's places before any
// other row. A trip in layer 0 is a lead if it's the best on a count, or if no earlier lead by
// price can stand in for it, within the margins.
export fn arrange_with_margins(
  edit prices: [Int],
  edit durations: [Int],
  edit stops: [Int],
  edit departure_gaps: [Int],
  page_size: Int,
  margins: Margins,
) -> ArrangementWithLeads fails Problem {
  spec before = old Table { prices, durations, stops, departure_gaps }
  spec has_bad_margin = min(margins.duration, min(margins.stops, margins.departure_gap)) < 0

  claim never panics
  claim terminates

  // Only bad input is refused, and then nothing moves.
  claim succeeds == (page_size >= 1 and before.is_valid() and not has_bad_margin)
  claim if fails { Table { prices, durations, stops, departure_gaps } == before }

  // A refusal names the first thing that's wrong, and a margin comes last.
  claim (fails :no_room_on_page) == (page_size < 1)
  claim (fails :uneven_columns) == (page_size >= 1 and not before.is_even())
  claim (fails :negative_margin) == (page_size >= 1 and before.is_valid() and has_bad_margin)
  claim never (fails :saved_not_in_input)
  claim if fails :negative_count(row) {
    0 <= row < prices.size
      and before.is_negative_at(row)
      and every at in 0..row { not before.is_negative_at(at) }
  }

  // The columns move together into their layers, and the page is full and begins with a cheapest
  // trip.
  claim if succeeds {
    after = Table { prices, durations, stops, departure_gaps }
    after.is_reordering_of(before, result.arrangement.sources)
      and after.has_layers(result.arrangement.layers)
      and after.has_no_trip_ahead_of_a_better()
      and result.arrangement.shown == min(page_size, prices.size)
      and every price in before.prices { prices[0] <= price }
  }

  // The first rows are the leads, and each row has the right one as its stand-in.
  claim if succeeds {
    after = Table { prices, durations, stops, departure_gaps }.rows(
      result.arrangement.sources, result.arrangement.layers, none,
    )
    has_right_leads(after, result.leads, margins)
      and has_right_stand_ins(after, result.leads, margins, result.stand_ins)
  }

  // A traveler who sees only the leads misses nothing that matters.
  claim if succeeds {
    Table { prices, durations, stops, departure_gaps }.hides_nothing_behind(result.leads, margins)
  }

  // The page keeps its places, and gives the others to the leads first, and farthest first.
  claim if succeeds {
    after = Table { prices, durations, stops, departure_gaps }.rows(
      result.arrangement.sources, result.arrangement.layers, none,
    )
    has_best_on_each_count(after, page_size)
      and has_as_many_best_as_fit(after, page_size)
      and has_right_page(after, page_size, result.leads)
      and has_each_group_in_order(after, page_size, result.leads)
      and has_equal_trips_in_order(after)
      and has_no_needless_repeat(after, page_size)
  }

  arrange_with_margins_and_saved(
    edit prices,
    edit durations,
    edit stops,
    edit departure_gaps,
    page_size,
    margins,
    none,
  ).with_leads
}

// Does as `arrange` does, but if the trip at the position `saved` would miss the page, keeps a
// place for it after those for the best on each count. That trip counts as the first of its equals.
// If it's beaten, it only has a place if the page reaches its layer.
export fn arrange_with_saved(
  edit prices: [Int],
  edit durations: [Int],
  edit stops: [Int],
  edit departure_gaps: [Int],
  page_size: Int,
  saved: Int?,
) -> ArrangementWithSaved fails Problem {
  spec before = old Table { prices, durations, stops, departure_gaps }
  spec has_bad_position = saved is some(at) and (at < 0 or at >= before.prices.size)

  claim never panics
  claim terminates

  // Only bad input is refused, and then nothing moves.
  claim succeeds == (page_size >= 1 and before.is_valid() and not has_bad_position)
  claim if fails { Table { prices, durations, stops, departure_gaps } == before }

  // A refusal names the first thing that's wrong, and the position comes last.
  claim (fails :no_room_on_page) == (page_size < 1)
  claim (fails :uneven_columns) == (page_size >= 1 and not before.is_even())
  claim never (fails :negative_margin)
  claim (fails :saved_not_in_input) == (page_size >= 1 and before.is_valid() and has_bad_position)
  claim if fails :negative_count(row) {
    0 <= row < prices.size
      and before.is_negative_at(row)
      and every at in 0..row { not before.is_negative_at(at) }
  }

  // The columns move together into their layers, and the page is full and begins with a cheapest
  // trip.
  claim if succeeds {
    after = Table { prices, durations, stops, departure_gaps }
    after.is_reordering_of(before, result.arrangement.sources)
      and after.has_layers(result.arrangement.layers)
      and after.has_no_trip_ahead_of_a_better()
      and result.arrangement.shown == min(page_size, prices.size)
      and every price in before.prices { prices[0] <= price }
  }

  // The position is that of the very row that was named.
  claim if succeeds {
    is_new_position(result.saved, saved, result.arrangement.sources)
  }

  // The page keeps its places, and the last is for the saved trip if it needs one. It gives the
  // others farthest first.
  claim if succeeds {
    after = Table { prices, durations, stops, departure_gaps }.rows(
      result.arrangement.sources, result.arrangement.layers, saved,
    )
    has_best_on_each_count(after, page_size)
      and has_as_many_best_as_fit(after, page_size)
      and (if result.saved is some(at) { has_place_for(at, after, page_size) })
      and has_right_page(after, page_size, 0)
      and has_each_group_in_order(after, page_size, 0)
      and has_equal_trips_in_order(after)
      and has_no_needless_repeat(after, page_size)
  }

  if page_size < 1 { fail :no_room_on_page }
  trips = read_trips(prices, durations, stops, departure_gaps)
  check_saved(saved, trips)

  var rows = layering.into_layers(trips, saved)
  first_page.bring_forward(edit rows, page_size)
  proof page_rules.right_page_does_no_harm(rows, page_size, 0)
  proof page_rules.right_page_has_the_best(rows, page_size, 0)
  proof page_rules.right_page_has_the_saved(rows, page_size, 0)
  proof rules.no_row_is_lost(rows, trips, saved)
  write_answer(rows, page_size, saved, edit prices, edit durations, edit stops, edit departure_gaps)
}

// Does as `arrange_with_margins` does, and treats the saved trip as `arrange_with_saved` does. It's
// also a lead, unless it's beaten.
export fn arrange_with_margins_and_saved(
  edit prices: [Int],
  edit durations: [Int],
  edit stops: [Int],
  edit departure_gaps: [Int],
  page_size: Int,
  margins: Margins,
  saved: Int?,
) -> ArrangementWithLeadsAndSaved fails Problem {
  spec before = old Table { prices, durations, stops, departure_gaps }
  spec has_bad_margin = min(margins.duration, min(margins.stops, margins.departure_gap)) < 0
  spec has_bad_position = saved is some(at) and (at < 0 or at >= before.prices.size)
  spec is_valid = page_size >= 1 and before.is_valid()

  claim never panics
  claim terminates

  // Only bad input is refused, and then nothing moves.
  claim succeeds == (is_valid and not has_bad_margin and not has_bad_position)
  claim if fails { Table { prices, durations, stops, departure_gaps } == before }

  // A refusal names the first thing that's wrong, and the position comes last.
  claim (fails :no_room_on_page) == (page_size < 1)
  claim (fails :uneven_columns) == (page_size >= 1 and not before.is_even())
  claim (fails :negative_margin) == (is_valid and has_bad_margin)
  claim (fails :saved_not_in_input) == (is_valid and not has_bad_margin and has_bad_position)
  claim if fails :negative_count(row) {
    0 <= row < prices.size
      and before.is_negative_at(row)
      and every at in 0..row { not before.is_negative_at(at) }
  }

  // The columns move together into their layers, and the page is full and begins with a cheapest
  // trip. A traveler who sees only the leads misses nothing that matters.
  claim if succeeds {
    after = Table { prices, durations, stops, departure_gaps }
    got = result.with_leads
    after.is_reordering_of(before, got.arrangement.sources)
      and after.has_layers(got.arrangement.layers)
      and after.has_no_trip_ahead_of_a_better()
      and got.arrangement.shown == min(page_size, prices.size)
      and after.hides_nothing_behind(got.leads, margins)
      and every price in before.prices { prices[0] <= price }
  }

  // The position is that of the very row that was named, which is a lead unless it's beaten.
  claim if succeeds {
    got = result.with_leads
    is_new_position(result.saved, saved, got.arrangement.sources)
      and if result.saved is some(at) { (at < got.leads) == (got.arrangement.layers[at] == 0) }
  }

  // The first rows are the leads, and each row has the right one as its stand-in.
  claim if succeeds {
    got = result.with_leads
    after = Table { prices, durations, stops, departure_gaps }.rows(
      got.arrangement.sources, got.arrangement.layers, saved,
    )
    has_right_leads(after, got.leads, margins)
      and has_right_stand_ins(after, got.leads, margins, got.stand_ins)
  }

  // The page keeps its places, and the last is for the saved trip if it needs one. It gives the
  // others to the leads first, and farthest first.
  claim if succeeds {
    got = result.with_leads
    after = Table { prices, durations, stops, departure_gaps }.rows(
      got.arrangement.sources, got.arrangement.layers, saved,
    )
    has_best_on_each_count(after, page_size)
      and has_as_many_best_as_fit(after, page_size)
      and (if result.saved is some(at) { has_place_for(at, after, page_size) })
      and has_right_page(after, page_size, got.leads)
      and has_each_group_in_order(after, page_size, got.leads)
      and has_equal_trips_in_order(after)
      and has_no_needless_repeat(after, page_size)
  }

  if page_size < 1 { fail :no_room_on_page }
  trips = read_trips(prices, durations, stops, departure_gaps)
  if margins.has_negative() { fail :negative_margin }
  check_saved(saved, trips)

  var rows = layering.into_layers(trips, saved)
  lead_count = leads.put_first(edit rows, margins)
  spec with_leads_first = rows
  first_page.bring_forward(edit rows, page_size, lead_count)
  proof lead_rules.leads_stay_right(with_leads_first, rows, lead_count, margins)
  proof lead_rules.right_leads_do_no_harm(rows, lead_count, margins)
  proof page_rules.right_page_does_no_harm(rows, page_size, lead_count)
  proof page_rules.right_page_has_the_best(rows, page_size, lead_count)
  proof page_rules.right_page_has_the_saved(rows, page_size, lead_count)
  proof rules.no_row_is_lost(rows, trips, saved)

  prove every at, row in rows {
    if row.is_saved() { (at < lead_count) == (row.layer == 0) }
  }

  found = stand_ins.find(rows, lead_count, margins)
  ArrangementWithSaved { arrangement, saved: position } = write_answer(
    rows,
    page_size,
    saved,
    edit prices,
    edit durations,
    edit stops,
    edit departure_gaps,
  )
  proof rules.leads_carry_over(
    rows,
    Table { prices, durations, stops, departure_gaps },
    lead_count,
    margins,
  )
  ArrangementWithLeadsAndSaved {
    with_leads: ArrangementWithLeads { arrangement, leads: lead_count, stand_ins: found },
    saved: position,
  }
}

// This has to be a call's last step.
fn write_answer(
  rows: [Row],
  page_size: Int,
  saved: Int?,
  edit prices: [Int],
  edit durations: [Int],
  edit stops: [Int],
  edit departure_gaps: [Int],
) -> ArrangementWithSaved {
  proved require is_layered(rows), prices.size == rows.size
  proved require Table { prices, durations, stops, departure_gaps }.is_even()
  proved require rows.all_distinct(row => row.source), every row in rows { saved != row.source }
  proved require saved is none or any row in rows { row.is_saved() }
  claim is_new_position(result.saved, saved, result.arrangement.sources)
  proved require every row in rows { row.true_source(saved) >= 0 }
  claim if result.saved is some(at) { rows[at].is_saved() }
  claim result.arrangement.layers == rows.map(row => row.layer)
  claim result.arrangement.sources == rows.map(row => row.true_source(saved))
    and result.arrangement.shown == min(page_size, rows.size)
  claim every at, row in rows {
    Table { prices, durations, stops, departure_gaps }.trip(at) == row.trip
  }

  claim Table { prices, durations, stops, departure_gaps }.has_layers(result.arrangement.layers)
  claim Table { prices, durations, stops, departure_gaps }.rows(
    result.arrangement.sources, result.arrangement.layers, saved,
  ) == rows

  // Nothing may allocate once the columns start to change, or running out of memory would fail a
  // call that had moved them. test/out_of_memory.c checks that.
  var arrangement = Arrangement {
    sources: rows.map(row => row.source),
    layers: rows.map(row => row.layer),
    shown: min(page_size, rows.size),
  }

  var position: Int? = none
  if saved is some(source) {
    at = rows.find_where(row => row.is_saved()) else never
    arrangement.sources[at] = source
    position = at
  }

  write_rows(rows, edit prices, edit durations, edit stops, edit departure_gaps)

  // What's known of the rows now holds of the columns.
  proof rules.layers_carry_over(
    rows,
    Table { prices, durations, stops, departure_gaps },
    arrangement.layers,
  )

  ArrangementWithSaved { arrangement, saved: position }
}

fn check_saved(saved: Int?, trips: [Trip]) {
  if saved is some(at) and not (0 <= at < trips.size) { fail Problem.saved_not_in_input }
}

fn read_trips(prices: [Int], durations: [Int], stops: [Int], departure_gaps: [Int]) -> List<Trip> {
  size = prices.size
  if durations.size != size or stops.size != size or departure_gaps.size != size {
    fail Problem.uneven_columns
  }

  trips = List.filled_by(size, at => Trip {
    price: prices[at],
    duration: durations[at],
    stops: stops[at],
    departure_gap: departure_gaps[at],
  })

  if trips.find_where(trip => trip.has_negative_count()) is some(at) {
    fail Problem.negative_count(at)
  }

  trips
}

fn write_rows(
  rows: [Row],
  edit prices: [Int],
  edit durations: [Int],
  edit stops: [Int],
  edit departure_gaps: [Int],
) {
  proved require prices.size == rows.size,
    durations.size == rows.size,
    stops.size == rows.size,
    departure_gaps.size == rows.size
  claim every at, row in rows {
    Table { prices, durations, stops, departure_gaps }.trip(at) == row.trip
  }

  // Running out of memory partway through would lose rows.
  claim never allocates

  for at, row in rows {
    prices[at] = row.trip.price
    durations[at] = row.trip.duration
    stops[at] = row.trip.stops
    departure_gaps[at] = row.trip.departure_gap
  }
}
