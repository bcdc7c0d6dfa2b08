import random
import ./model {
  Counts, Few, Sample, ShortSearch, counts, is_well_spaced, margins_of, peeled_layers, plain_leads,
  plain_order, plain_stand_ins, plainly_beats, plainly_kept, plainly_stands_in, to_trip, trip_of,
  trips_of,
}

// ---- Making a call, and checking its answer ----

type Columns { prices: List<Int>, durations: List<Int>, stops: List<Int>, gaps: List<Int> }

fn Columns.of(trips: [Trip]) -> Columns {
  Columns {
    prices: trips.map(trip => trip.price),
    durations: trips.map(trip => trip.duration),
    stops: trips.map(trip => trip.stops),
    gaps: trips.map(trip => trip.departure_gap),
  }
}

fn Columns.arranged(
  edit self,
  page_size: Int = 2,
  margins: Margins? = none,
  saved_source: Int? = none,
) -> Arrangement {
  arrange(edit @prices, edit @durations, edit @stops, edit @gaps, page_size, margins, saved_source)
}

// Returns the trips in their new order.
fn rearranged(before: [Trip], got: Arrangement) -> List<Trip> {
  got.sources.map(source => before[source])
}

// Says which rows are on the page, whatever their order.
fn page_of(got: Arrangement) -> List<Int> { got.sources[..got.shown].sorted() }

// Makes a call, and checks the whole answer against the plain version, and then against the rules
// by themselves.
fn checked_call(
  before: [Trip],
  page_size: Int,
  margins: Margins? = none,
  saved_source: Int? = none,
) -> Arrangement {
  var columns = Columns.of(before)
  got = columns.arranged(page_size, margins, saved_source)
  lead_sources = margins.map(given => plain_leads(before, given, saved_source)) else []
  expect got.sources == plain_order(before, page_size, lead_sources, saved_source)
  expect got.sources[..got.lead_count].sorted() == lead_sources.sorted()
  expect columns == Columns.of(rearranged(before, got))

  expect_layers_and_page(before, page_size, got)
  if margins is some(given) { expect_stand_ins(before, given, saved_source, got) }
  if saved_source is some(source) { expect_saved_trip(before, page_size, source, got) }

  // Margins don't change which rows are on a page that has room for layer 0.
  if margins is not none and got.layers.count(layer => layer == 0) <= page_size {
    var without = Columns.of(before)
    expect page_of(got) == page_of(without.arranged(page_size, saved_source: saved_source))
  }

  // The saved trip is a lead unless it's beaten.
  if margins is not none and got.saved_position is some(at) {
    expect (at < got.lead_count) == (got.layers[at] == 0)
  }

  got
}

fn expect_layers_and_page(before: [Trip], page_size: Int, got: Arrangement) {
  after = rearranged(before, got)
  expect got.sources.sorted() == List.filled_by(before.size, i => i)
  expect got.layers == peeled_layers(after)
  expect got.layers.is_sorted()
  for at, trip in after {
    expect not after[at..].any(later => plainly_beats(later, trip))
  }

  // The first count is the price, so every page has a cheapest trip.
  expect got.shown == min(page_size, before.size)
  for k in 0..min(page_size, 4) {
    expect after[..got.shown].map(trip => counts(trip)[k]).min()
      == before.map(trip => counts(trip)[k]).min()
  }
}

fn expect_stand_ins(before: [Trip], margins: Margins, saved_source: Int?, got: Arrangement) {
  expected = plain_stand_ins(before, margins, saved_source)
  expect got.stand_ins.map(at => got.sources[at]) == got.sources.map(source => expected[source])

  after = rearranged(before, got)
  for at, lead in got.stand_ins {
    expect lead < got.lead_count and plainly_stands_in(after[lead], after[at], margins)
  }
}

fn expect_saved_trip(before: [Trip], page_size: Int, saved_source: Int, got: Arrangement) {
  after = rearranged(before, got)
  position = got.saved_position else panic("the answer has no position")
  expect got.sources[position] == saved_source
  expect not after[..position].has(before[saved_source])

  // The trips that have kept places when nothing is saved still do.
  best = plainly_kept(before, page_size).map(source => before[source])
  page = after[..got.shown]
  expect best.all(trip => page.has(trip))

  if position >= got.shown {
    for at, trip in page {
      expect best.has(trip) or got.layers[at] < got.layers[position]
    }
  }
}

// Makes a checked call, and returns the sources of all the rows, with a bar where the page ends.
// After those come the saved trip's position, the number of leads and the stand-ins, if it has any.
fn answer(
  rows: [Counts],
  page_size: Int,
  margins: Margins? = none,
  saved_source: Int? = none,
) -> Text {
  got = checked_call(rows.map(to_trip), page_size, margins, saved_source)
  var words = got.sources.map(source => "{source}")
  words.insert(got.shown, "|")

  var text = words.join(" ")
  if got.saved_position is some(at) { text.add("; saved at {at}") }
  if got.lead_count > 0 { text.add("; leads {got.lead_count}") }
  if not got.stand_ins.is_empty() {
    text.add("; stand-ins {got.stand_ins.map(at => "{at}").join(" ")}")
  }

  text
}

// ---- Searches that several tests use ----

const usual_margins = margins_of(30, 0, 60)

// Price trades against duration, so nothing beats any of these.
const six_trips: List<Counts> = [
  (100, 800, 0, 0),
  (300, 600, 0, 0),
  (400, 400, 0, 0),
  (600, 300, 0, 0),
  (800, 200, 0, 0),
  (900, 100, 0, 0),
]

const seven_unbeaten: List<Counts> = [
  (200, 900, 2, 120),
  (520, 430, 0, 60),
  (450, 460, 0, 90),
  (300, 700, 1, 0),
  (1200, 440, 0, 30),
  (210, 600, 1, 600),
  (260, 800, 2, 20),
]

// Nothing beats any of these, and row 5 is a copy of row 2.
const nine_unbeaten: List<Counts> = [
  (200, 900, 2, 300),
  (500, 420, 0, 200),
  (300, 700, 1, 0),
  (1100, 440, 0, 150),
  (250, 760, 1, 400),
  (300, 700, 1, 0),
  (400, 560, 1, 100),
  (520, 430, 0, 180),
  (310, 680, 1, 40),
]

// The same but for row 7, which row 1 beats.
const nine_with_one_beaten: List<Counts> =
  nine_unbeaten[..7].list() + [(1200, 450, 0, 160), nine_unbeaten[8]]

// Each of the middle two is 30 faster than the trip before it.
const four_with_small_gains: List<Counts> = [
  (100, 500, 1, 0),
  (200, 470, 1, 50),
  (300, 440, 1, 50),
  (900, 300, 0, 50),
]

const three_copies_and_one_beaten: List<Counts> = [
  (100, 300, 0, 0),
  (100, 300, 0, 0),
  (100, 300, 0, 0),
  (101, 300, 0, 0),
]

// ---- Refusals ----

test "a page with no room for the cheapest trip is refused, and nothing moves" {
  var columns = Columns.of([trip_of(2, 2, 2, 2), trip_of(1, 1, 1, 1)])
  before = columns
  expect columns.arranged(each(0, -1, Int.min_value())) fails :no_room_on_page
  expect columns == before
}

test "a column of another length is refused, and nothing moves" {
  var columns = Columns.of([trip_of(2, 2, 2, 2), trip_of(1, 1, 1, 1)])
  odd: List<Int> = each([2], [2, 1, 0])
  match each(0..4) {
    0 => columns.prices = odd
    1 => columns.durations = odd
    2 => columns.stops = odd
    else => columns.gaps = odd
  }

  before = columns
  expect columns.arranged() fails :uneven_columns
  expect columns == before
}

test "a negative count is refused by its row, and nothing moves" {
  bad = each(trip_of(-1, 0, 0, 0), trip_of(0, -1, 0, 0), trip_of(0, 0, -1, 0), trip_of(0, 0, 0, -1))
  before = Columns.of([trip_of(2, 2, 2, 2), trip_of(0, 0, 0, 0), bad, bad])
  var columns = copy before
  expect columns.arranged() fails :negative_count(2)
  expect columns == before
}

test "a negative margin is refused even with no trips, and nothing moves" {
  margins = each(margins_of(30, -1, 60), margins_of(-1, 0, 0), margins_of(0, 0, Int.min_value()))
  before = each(Columns.of(nine_with_one_beaten.map(to_trip)), Columns.of([]))
  var columns = copy before
  expect columns.arranged(2, margins) fails :negative_margin
  expect columns == before
}

test "a saved position that isn't in the input is refused, and nothing moves" {
  nine = Columns.of(nine_unbeaten.map(to_trip))
  (before, saved_source) = each((nine, 9), (nine, -1), (nine, Int.min_value()), (Columns.of([]), 0))
  var columns = copy before
  expect columns.arranged(2, none, saved_source) fails :saved_not_in_input
  expect columns.arranged(2, usual_margins, saved_source) fails :saved_not_in_input
  expect columns.arranged(2, margins_of(30, -1, 60), saved_source) fails :negative_margin
  expect columns == before
}

// Each step adds a fault that comes before those that are there already.
test "a refusal names the first thing that's wrong" {
  margins: Margins? = each(none, usual_margins, margins_of(30, -1, 60))
  saved_source: Int? = each(none, 8, 9)
  var columns = Columns.of(nine_with_one_beaten.map(to_trip))
  columns.stops[6] = -1
  before = columns
  expect columns.arranged(2, margins, saved_source) fails :negative_count(6)
  expect columns == before

  columns.gaps.push(0)
  expect columns.arranged(2, margins, saved_source) fails :uneven_columns
  expect columns.arranged(0, margins, saved_source) fails :no_room_on_page
}

// ---- The columns and the page ----

test "the columns move together" {
  var columns = Columns {
    prices: [400, 300, 100],
    durations: [410, 90, 310],
    stops: [2, 0, 1],
    gaps: [60, 20, 30],
  }

  expect columns.arranged() == Arrangement {
    sources: [2, 1, 0],
    layers: [0, 0, 1],
    shown: 2,
    lead_count: 0,
    stand_ins: [],
    saved_position: none,
  }

  expect columns.prices == [100, 300, 400] and columns.durations == [310, 90, 410]
  expect columns.stops == [1, 0, 2] and columns.gaps == [30, 20, 60]
}

test "a search that found nothing isn't an error, and has an empty page and no leads" {
  var columns = Columns.of([])
  expect columns.arranged() == Arrangement {
    sources: [],
    layers: [],
    shown: 0,
    lead_count: 0,
    stand_ins: [],
    saved_position: none,
  }

  expect answer([], 5, usual_margins) == "|"
}

test "places are kept for price, duration, stops and departure gap, in that order" {
  expect answer(seven_unbeaten, 1) == "0 | 5 6 3 2 1 4"
  expect answer(seven_unbeaten, 2) == "0 1 | 5 6 3 2 4"
  expect answer(seven_unbeaten, 3) == "0 2 1 | 5 6 3 4"
  expect answer(seven_unbeaten, 4) == "0 3 2 1 | 5 6 4"
}

test "a tie for the best on a count goes to the cheaper, and then to the one that came first" {
  rows = [
    (500, 400, 0, 50),
    (100, 900, 1, 10),
    (500, 400, 0, 50),
    (600, 400, 0, 20),
    (300, 600, 1, 600),
  ]

  expect answer(rows, 2) == "1 0 | 4 2 3"
  expect answer(rows, 3) == "1 4 0 | 2 3"
}

test "a trip that's best on two counts uses one place" {
  rows = [(100, 300, 1, 50), (900, 800, 1, 0), (120, 400, 0, 50), (500, 310, 1, 40)]
  expect answer(rows, 2) == "0 2 | 3 1"
}

test "the fastest trip gets its place, however like the cheapest it is" {
  rows = [(100, 500, 1, 100), (110, 490, 1, 100), (900, 495, 1, 0), (400, 499, 1, 50)]
  expect answer(rows, 2) == "0 1 | 3 2"
}

test "the cheapest nonstop is shown before a nonstop that's farther from the page" {
  expect answer([(0, 5, 1, 0), (5, 0, 1, 0), (6, 5, 0, 2), (10, 2, 0, 4)], 3) == "0 1 2 | 3"
}

test "a later layer gets no kept places" {
  expect answer([(100, 60, 0, 0), (110, 70, 0, 30), (900, 900, 3, 20)], 2) == "0 2 | 1"
}

test "the next place goes to the trip that's farthest from all the kept ones" {
  expect answer(seven_unbeaten, 5) == "0 5 3 2 1 | 6 4"
}

// Both middle trips are 0.8 from the kept ones, as 1/10 + 1/5 + 2/4 and as 4/10 + 2/5.
test "of two trips that are exactly as far from the page, the cheaper is shown" {
  expect answer([(0, 5, 0, 0), (1, 4, 0, 2), (4, 3, 0, 0), (10, 0, 0, 4)], 3) == "0 1 3 | 2"
}

test "one huge count mutes that count in the spacing" {
  rows = [(100, 900, 0, 0), (110, 600, 0, 0), (400, 310, 0, 0), (500, 300, 0, 0)]
  expect answer(rows, 3) == "0 1 3 | 2"
  expect answer(rows.list() + [(99, Int.max_value(), 0, 0)], 4) == "4 0 2 3 | 1"
}

// ---- Margins ----

test "a lead gets the place of a trip that costs far more for a small gain" {
  expect answer(nine_with_one_beaten, 5) == "0 4 2 1 3 | 5 8 6 7"
  expect answer(nine_with_one_beaten, 5, usual_margins)
    == "0 4 2 6 1 | 5 8 3 7; leads 5; stand-ins 0 1 2 3 4 2 2 4 4"
}

test "page two goes on with the leads that are left" {
  expect answer(nine_with_one_beaten, 4, usual_margins)
    == "0 4 2 1 | 6 5 8 3 7; leads 5; stand-ins 0 1 2 3 4 2 2 3 3"
}

test "once every lead has a place, the other rows follow them on the page" {
  expect answer(nine_with_one_beaten, 6, usual_margins)
    == "0 4 2 6 1 3 | 5 8 7; leads 5; stand-ins 0 1 2 3 4 4 2 2 4"
  expect answer(nine_with_one_beaten, 9, usual_margins)
    == "0 4 2 6 1 5 8 3 7 |; leads 5; stand-ins 0 1 2 3 4 2 2 4 4"
}

test "margins of 0 put a copy after all the different trips" {
  expect answer(nine_with_one_beaten, 5, margins_of(0, 0, 0))
    == "0 4 2 1 3 | 8 6 5 7; leads 7; stand-ins 0 1 2 3 4 5 6 2 4"
}

test "a spare place goes by spacing alone" {
  rows = [(100, 600, 0, 0), (110, 590, 0, 0), (9000, 580, 0, 0), (200, 300, 1, 0), (120, 610, 0, 0)]
  expect answer(rows, 3, usual_margins) == "0 3 2 | 1 4; leads 2; stand-ins 0 1 0 0 0"
  expect answer(rows, 3, usual_margins, saved_source: 1)
    == "0 1 3 | 2 4; saved at 1; leads 3; stand-ins 0 1 2 0 0"
}

test "a gain of just the margin is too small, and only a lead stands in" {
  expect answer(four_with_small_gains, 3, margins_of(29, 0, 0))
    == "0 2 3 | 1; leads 4; stand-ins 0 1 2 3"
  expect answer(four_with_small_gains, 3, margins_of(30, 0, 0))
    == "0 2 3 | 1; leads 3; stand-ins 0 1 2 0"
  expect answer(four_with_small_gains, 3, margins_of(60, 0, 0))
    == "0 3 2 | 1; leads 2; stand-ins 0 1 0 0"
}

test "the fastest trip is a lead, and keeps its own copies" {
  rows = [(100, 500, 1, 0), (700, 495, 1, 0), (705, 495, 1, 0), (400, 498, 1, 0), (700, 495, 1, 0)]
  expect answer(rows, 2, usual_margins) == "0 1 | 3 4 2; leads 2; stand-ins 0 1 0 1 1"
}

test "the largest margins are exact" {
  most = Int.max_value()
  rows = [(100, most, 2, most), (200, most - 1, 1, 5), (300, 1, 0, 0)]
  expect answer(rows, 2, margins_of(most, most, most)) == "0 2 | 1; leads 2; stand-ins 0 1 0"
  expect answer(rows, 2, margins_of(most, 0, most)) == "0 2 | 1; leads 3; stand-ins 0 1 2"
}

// ---- The saved trip's place ----

test "the saved trip has a place, and uses just one if it's the best on a count" {
  expect answer(nine_unbeaten, 5) == "0 4 2 1 3 | 5 8 6 7"
  expect answer(nine_unbeaten, 5, saved_source: 8) == "0 4 2 8 1 | 5 6 7 3; saved at 3"
  expect answer(nine_unbeaten, 5, saved_source: 1) == "0 4 2 1 3 | 5 8 6 7; saved at 3"
}

test "the saved trip has the place that README.md shows" {
  expect answer(nine_with_one_beaten, 5, saved_source: 8) == "0 4 2 8 1 | 5 6 3 7; saved at 3"
}

test "a saved trip that would miss the page has a place kept for it" {
  expect answer(six_trips, 4, saved_source: 3) == "0 1 3 5 | 2 4; saved at 2"
  expect answer(six_trips, 4, saved_source: 4) == "0 2 4 5 | 1 3; saved at 2"
}

test "the other picks keep away from the saved trip" {
  rows = [
    (100, 900, 0, 0),
    (500, 500, 0, 0),
    (490, 510, 0, 0),
    (900, 100, 0, 0),
    (300, 700, 0, 0),
    (700, 300, 0, 0),
  ]
  expect answer(rows, 4) == "0 4 1 3 | 2 5"
  expect answer(rows, 4, saved_source: 2) == "0 2 5 3 | 4 1; saved at 1"
}

test "the saved trip has no place if the best on each count fill the page" {
  expect answer(nine_unbeaten, 4, saved_source: 6) == "0 2 6 1 | 4 5 8 7 3; saved at 2"
  expect answer(nine_unbeaten, 3, saved_source: 6) == "0 2 1 | 4 5 8 6 7 3; saved at 6"
}

test "a saved trip that's beaten waits for its layer, and isn't a lead" {
  expect answer(nine_with_one_beaten, 5, saved_source: 7) == "0 4 2 1 3 | 5 8 6 7; saved at 8"
  expect answer(nine_with_one_beaten, 5, usual_margins, saved_source: 7)
    == "0 4 2 6 1 | 5 8 3 7; saved at 8; leads 5; stand-ins 0 1 2 3 4 2 2 4 4"
}

test "with margins, a beaten saved trip has a kept place in its own layer" {
  rows = six_trips + [(50, 50, 0, 0)]
  expect answer(rows, 4, usual_margins) == "6 0 2 4 | 1 3 5; leads 1; stand-ins 0 0 0 0 0 0 0"
  expect answer(rows, 4, usual_margins, saved_source: 3)
    == "6 0 3 5 | 1 2 4; saved at 2; leads 1; stand-ins 0 0 0 0 0 0 0"
}

test "a page that's exactly layer 0 has no room for a beaten saved trip" {
  rows = six_trips + [(420, 390, 0, 0), (950, 900, 0, 0)]
  expect answer(rows, 7, saved_source: 7) == "0 1 2 6 3 4 5 | 7; saved at 7"
  expect answer(rows, 7, usual_margins, saved_source: 7)
    == "0 1 2 3 4 5 6 | 7; saved at 7; leads 6; stand-ins 0 1 2 3 4 5 2 0"
  expect answer(rows, Int.max_value(), usual_margins, saved_source: 7)
    == "0 1 2 3 4 5 6 7 |; saved at 7; leads 6; stand-ins 0 1 2 3 4 5 2 0"
}

test "saving a trip that's on the page pushes no other off it" {
  expect answer(six_trips, 4) == "0 1 2 5 | 3 4"
  expect answer(six_trips, 4, saved_source: 1) == "0 1 2 5 | 3 4; saved at 1"
  expect answer(six_trips, 4, saved_source: 2) == "0 1 2 5 | 3 4; saved at 2"
}

test "saving a lead that's on the page pushes no other off it" {
  expect answer(six_trips, 4, usual_margins, saved_source: 1)
    == "0 1 2 5 | 3 4; saved at 1; leads 6; stand-ins 0 1 2 3 4 5"
}

test "saving a beaten trip that's on the page pushes no other off it" {
  rows = six_trips + [(50, 50, 0, 0)]
  expect answer(rows, 4) == "6 0 2 4 | 1 3 5"
  expect answer(rows, 4, saved_source: 2) == "6 0 2 4 | 1 3 5; saved at 2"
}

test "units make no difference to a saved trip" {
  unit = 1_000_000_000_000_000
  rows = six_trips.map(
    ((price, duration, stops, gap)) => (price * unit + 7, duration * unit, stops, gap)
  )
  expect answer(rows, 4, saved_source: 1) == "0 1 2 5 | 3 4; saved at 1"
  expect answer(rows, 4, saved_source: 3) == "0 1 3 5 | 2 4; saved at 2"
  expect answer(rows, 4, saved_source: 4) == "0 2 4 5 | 1 3; saved at 2"
}

test "arranging an answer again moves nothing" {
  expect answer(six_trips, 4, usual_margins, saved_source: 3)
    == "0 1 3 5 | 2 4; saved at 2; leads 6; stand-ins 0 1 2 3 4 5"

  again = [0, 1, 3, 5, 2, 4].map(source => six_trips[source])
  expect answer(again, 4, usual_margins, saved_source: 2)
    == "0 1 2 3 | 4 5; saved at 2; leads 6; stand-ins 0 1 2 3 4 5"
}

// ---- The saved trip and its equals ----

test "a saved copy counts as the first of its equals" {
  expect answer(nine_unbeaten, 4, saved_source: 5) == "0 4 5 1 | 2 8 6 7 3; saved at 2"
  expect answer(nine_unbeaten, 4, usual_margins, saved_source: 5)
    == "0 4 5 1 | 6 2 8 7 3; saved at 2; leads 5; stand-ins 0 1 2 3 4 2 2 3 3"
}

test "saving a copy of a trip that's on the page only swaps the two" {
  rows = six_trips + [six_trips[1]]
  expect answer(rows, 4) == "0 1 2 5 | 6 3 4"
  expect answer(rows, 4, saved_source: 6) == "0 6 2 5 | 1 3 4; saved at 1"
  expect answer(rows, 4, usual_margins, saved_source: 6)
    == "0 6 2 5 | 3 4 1; saved at 1; leads 6; stand-ins 0 1 2 3 4 5 1"
}

test "a saved copy of the cheapest trip is the first row" {
  expect answer(three_copies_and_one_beaten, 1, saved_source: 2) == "2 | 0 1 3; saved at 0"
  expect answer(three_copies_and_one_beaten, 1, usual_margins, saved_source: 2)
    == "2 | 0 1 3; saved at 0; leads 1; stand-ins 0 0 0 0"
}

test "copies can fill the page ahead of a saved trip that they beat" {
  expect answer(three_copies_and_one_beaten, 3, usual_margins, saved_source: 3)
    == "0 1 2 | 3; saved at 3; leads 1; stand-ins 0 0 0 0"
}

// ---- The saved trip as a lead ----

test "the saved trip is a lead, whatever the page size" {
  expect answer(nine_unbeaten, 5, usual_margins, saved_source: 7)
    == "0 4 2 1 7 | 6 5 8 3; saved at 4; leads 6; stand-ins 0 1 2 3 4 5 2 2 3"
  expect answer(nine_unbeaten, 3, usual_margins, saved_source: 7)
    == "0 2 1 | 4 6 7 5 8 3; saved at 5; leads 6; stand-ins 0 1 2 3 4 5 1 1 2"
}

test "the saved trip stands in for another" {
  expect answer(four_with_small_gains, 3, margins_of(30, 0, 0))
    == "0 2 3 | 1; leads 3; stand-ins 0 1 2 0"
  expect answer(four_with_small_gains, 3, margins_of(30, 0, 0), saved_source: 1)
    == "0 1 3 | 2; saved at 1; leads 3; stand-ins 0 1 2 1"
}

test "a trip that becomes a lead by being saved has a place, if it would miss the page as one" {
  rows = six_trips + [(420, 390, 0, 0)]
  expect answer(rows, 4, usual_margins) == "0 1 2 5 | 3 4 6; leads 6; stand-ins 0 1 2 3 4 5 2"
  expect answer(rows, 4, usual_margins, saved_source: 6)
    == "0 1 6 5 | 2 3 4; saved at 2; leads 7; stand-ins 0 1 2 3 4 5 6"
}

// A kept place would have given 0 1 6 5 | 2 3 4.
test "a trip that becomes a lead by being saved may need no kept place" {
  rows = six_trips + [(610, 280, 0, 0)]
  expect answer(rows, 4, usual_margins) == "0 1 2 5 | 3 4 6; leads 6; stand-ins 0 1 2 3 4 5 4"
  expect answer(rows, 4, usual_margins, saved_source: 6)
    == "0 2 6 5 | 1 3 4; saved at 2; leads 7; stand-ins 0 1 2 3 4 5 6"
}

test "a saved trip can be on the page and not among the leads" {
  var rows = copy nine_unbeaten
  rows[5] = (301, 700, 1, 0)
  got = checked_call(rows.map(to_trip), 9, usual_margins, saved_source: 5)
  expect got.saved_position == 8 and got.lead_count == 5
}

// ---- Drawn searches ----

type PageSize = Int where 1 <= it <= 12

type Count = Int where 0 <= it

// Drawn lists seldom have a large layer, so here the price falls as the other counts rise. Ranges
// that aren't powers of two make ties that rounding would miss, and the larger unit needs a Wide.
fn draw_trade_offs(edit rng: random.Rng) -> (List<Trip>, Margins) {
  limit = [4, 6, 11, 1000][rng.below(4)]
  unit = [1, 1_000_000_000_000_037][rng.below(2)]
  trips = List.filled_by(4 + rng.below(24), _ => {
    (duration, stops, gap) = (rng.below(limit), rng.below(4), rng.below(limit))
    price = 2 * limit + 3 - duration - stops - gap + rng.below(3)
    trip_of(price * unit, duration * unit, stops, gap * unit)
  })

  (trips, margins_of(rng.below(limit / 2) * unit, rng.below(2), rng.below(limit / 2) * unit))
}

test "every rule holds of trips that often tie" (samples: List<Sample>, page_size: PageSize) {
  trips = trips_of(samples)
  after = rearranged(trips, checked_call(trips, page_size))
  if after.size <= page_size { return }

  layers = peeled_layers(after)
  start = layers.count(layer => layer < layers[page_size])
  end = layers.count(layer => layer <= layers[page_size])

  // The earlier layers and the kept places weren't choices.
  kept = plainly_kept(after, page_size)
  on_page = List.filled_by(page_size, at => at)
  given = on_page.filter(at => at < start or kept.has(at))
  page = given + on_page.filter(at => not given.has(at))
  expect is_well_spaced(page.map(at => after[at]), given.size, after[page_size..end])
}

test "with margins, every rule holds of trips that often tie" (
  samples: List<Sample>,
  sizes: (Few, Few, Few),
  page_size: PageSize,
) {
  _ = checked_call(trips_of(samples), page_size, margins_of(sizes.0, sizes.1, sizes.2))
}

test "whichever trip is saved, every rule holds of trips that often tie" (
  samples: ShortSearch,
  sizes: (Few, Few, Few),
  page_size: PageSize,
) {
  trips = trips_of(samples)
  for saved_source in 0..trips.size {
    _ = checked_call(trips, page_size, none, saved_source)
    _ = checked_call(trips, page_size, margins_of(sizes.0, sizes.1, sizes.2), saved_source)
  }
}

test "the rules hold of counts of any size" (
  samples: List<(Count, Count, Count, Count)>,
  page_size: PageSize,
) {
  _ = checked_call(samples.map(sample => to_trip(sample)), page_size)
}

test "the rules hold of counts and margins of any size" (
  samples: List<(Count, Count, Count, Count)>,
  sizes: (Count, Count, Count),
  page_size: PageSize,
) {
  _ = checked_call(
    samples.map(sample => to_trip(sample)),
    page_size,
    margins_of(sizes.0, sizes.1, sizes.2),
  )
}

test "the rules hold of trade-offs, which crowd a layer" (seed: u64, page_size: PageSize) {
  var rng = random.new(seed)
  (trips, margins) = draw_trade_offs(edit rng)
  _ = checked_call(trips, page_size)
  _ = checked_call(trips, page_size, margins)

  saved_source = rng.below(trips.size)
  _ = checked_call(trips, page_size, none, saved_source)
  _ = checked_call(trips, page_size, margins, saved_source)
}

test "the order that trips come in doesn't change the columns" (
  samples: List<Sample>,
  page_size: PageSize,
) {
  trips = trips_of(samples)
  reversed = trips.reversed()
  expect rearranged(trips, checked_call(trips, page_size))
    == rearranged(reversed, checked_call(reversed, page_size))
}

// This is the traveler's view, so it compares two calls and doesn't rely on the plain version.
test "saving a trip that's on the page, or its equal, changes no column" (
  seed: u64,
  page_size: PageSize,
  is_beaten: Bool,
) {
  var rng = random.new(seed)
  (drawn, margins) = draw_trade_offs(edit rng)
  var trips = drawn + [drawn[rng.below(drawn.size)]]
  if is_beaten { trips.push(trip_of(0, 0, 0, 0)) }

  var unsaved = Columns.of(trips), unsaved_with_margins = Columns.of(trips)
  page = page_of(unsaved.arranged(page_size)).map(source => trips[source])
  got = unsaved_with_margins.arranged(page_size, margins)
  page_with_margins = page_of(got).map(source => trips[source])
  lead_trips = got.sources[..got.lead_count].map(source => trips[source])

  for saved_source, trip in trips {
    if page.has(trip) {
      var columns = Columns.of(trips)
      _ = columns.arranged(page_size, none, saved_source)
      expect columns == unsaved
    }

    becomes_lead = not lead_trips.has(trip) and not trips.any(other => plainly_beats(other, trip))
    if page_with_margins.has(trip) and not becomes_lead {
      var columns = Columns.of(trips)
      _ = columns.arranged(page_size, margins, saved_source)
      expect columns == unsaved_with_margins
    }
  }
}
