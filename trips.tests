import random
import ./model {
  Few, Sample, ShortSearch, counts, is_well_spaced, margins_of, peeled_layers, plain_leads,
  plain_order, plain_stand_ins, plainly_beats, plainly_kept, plainly_stands_in, trip_of, trips_of,
}

type Columns { prices: List<Int>, durations: List<Int>, stops: List<Int>, gaps: List<Int> }

fn Columns.of(trips: [Trip]) -> Columns {
  Columns {
    prices: trips.map(trip => trip.price),
    durations: trips.map(trip => trip.duration),
    stops: trips.map(trip => trip.stops),
    gaps: trips.map(trip => trip.departure_gap),
  }
}

fn Columns.arranged(edit self, page_size: Int = 2) -> Arrangement {
  arrange(edit @prices, edit @durations, edit @stops, edit @gaps, page_size)
}

fn Columns.arranged_with(edit self, margins: Margins, page_size: Int = 2) -> ArrangementWithLeads {
  arrange_with_margins(edit @prices, edit @durations, edit @stops, edit @gaps, page_size, margins)
}

fn Columns.arranged_saving(edit self, saved: Int, page_size: Int = 2) -> ArrangementWithSaved {
  arrange_with_saved(edit @prices, edit @durations, edit @stops, edit @gaps, page_size, saved)
}

fn Columns.arranged_saving_with(
  edit self,
  margins: Margins,
  saved: Int,
  page_size: Int = 2,
) -> ArrangementWithLeadsAndSaved {
  arrange_with_margins_and_saved(
    edit @prices,
    edit @durations,
    edit @stops,
    edit @gaps,
    page_size,
    margins,
    saved,
  )
}

type PageSize = Int where 1 <= it <= 12

// Checks the whole answer against the plain version, and then the spec's rules by themselves.
// Returns the trips in their new order.
fn expect_rules(before: [Trip], page_size: PageSize) -> List<Trip> {
  var columns = Columns.of(before)
  arrangement = columns.arranged(page_size)
  expect arrangement.sources == plain_order(before, page_size)
  expect_common_rules(before, page_size, columns, arrangement)
}

// These rules hold with margins or without.
fn expect_common_rules(
  before: [Trip],
  page_size: PageSize,
  columns: Columns,
  arrangement: Arrangement,
) -> List<Trip> {
  after = arrangement.sources.map(source => before[source])
  expect arrangement.sources.sorted() == List.filled_by(before.size, i => i)
  expect columns == Columns.of(after)
  expect arrangement.layers == peeled_layers(after)
  expect arrangement.layers.is_sorted()
  for at, trip in after {
    expect not after[at..].any(later => plainly_beats(later, trip))
  }

  expect arrangement.shown == min(page_size, before.size)
  expect after[..arrangement.shown].map(trip => trip.price).min() == columns.prices.min()
  for k in 0..min(page_size, 4) {
    expect after[..arrangement.shown].map(trip => counts(trip)[k]).min()
      == before.map(trip => counts(trip)[k]).min()
  }

  after
}

// Returns the sources of all the rows, with a bar where the page ends.
fn answer(rows: [(Int, Int, Int, Int)], page_size: PageSize) -> Text {
  trips = rows.map(row => trip_of(row.0, row.1, row.2, row.3))
  _ = expect_rules(trips, page_size)

  var columns = Columns.of(trips)
  sources_text(columns.arranged(page_size))
}

fn sources_text(arrangement: Arrangement) -> Text {
  var words = arrangement.sources.map(source => "{source}")
  words.insert(arrangement.shown, "|")
  words.join(" ")
}

test "the columns move together" {
  var columns = Columns {
    prices: [400, 300, 100],
    durations: [410, 90, 310],
    stops: [2, 0, 1],
    gaps: [60, 20, 30],
  }

  expect columns.arranged() == Arrangement { sources: [2, 1, 0], layers: [0, 0, 1], shown: 2 }
  expect columns.prices == [100, 300, 400] and columns.durations == [310, 90, 410]
  expect columns.stops == [1, 0, 2] and columns.gaps == [30, 20, 60]
}

test "a search that found nothing isn't an error" {
  var columns = Columns.of([])
  expect columns.arranged() == Arrangement { sources: [], layers: [], shown: 0 }
}

test "a page with no room for the cheapest trip is refused, and nothing moves" {
  var columns = Columns.of([trip_of(2, 2, 2, 2), trip_of(1, 1, 1, 1)])
  before = columns
  expect columns.arranged(each(0, -1, Int.min_value())) fails :no_room_on_page
  expect columns == before
}

test "a column of another length is refused, and nothing moves" {
  var columns = Columns.of([trip_of(2, 2, 2, 2), trip_of(1, 1, 1, 1)])
  odd: List<Int> = each([2], [2, 1, 0])
  match each(0..4) {
    0 => columns.prices = odd
    1 => columns.durations = odd
    2 => columns.stops = odd
    else => columns.gaps = odd
  }

  before = columns
  expect columns.arranged() fails :uneven_columns
  expect columns == before
}

test "a negative count is refused by its row, and nothing moves" {
  bad = each(trip_of(-1, 0, 0, 0), trip_of(0, -1, 0, 0), trip_of(0, 0, -1, 0), trip_of(0, 0, 0, -1))
  before = Columns.of([trip_of(2, 2, 2, 2), trip_of(0, 0, 0, 0), bad, bad])
  var columns = copy before
  expect columns.arranged() fails :negative_count(2)
  expect columns == before
}

test "every rule holds of trips that often tie" (samples: List<Sample>, page_size: PageSize) {
  after = expect_rules(trips_of(samples), page_size)
  if after.size <= page_size { return }

  layers = peeled_layers(after)
  start = layers.count(layer => layer < layers[page_size])
  end = layers.count(layer => layer <= layers[page_size])

  // The earlier layers and the kept places weren't choices.
  kept = plainly_kept(after, page_size)
  on_page = List.filled_by(page_size, at => at)
  given = on_page.filter(at => at < start or kept.has(at))
  page = given + on_page.filter(at => not given.has(at))
  expect is_well_spaced(page.map(at => after[at]), given.size, after[page_size..end])
}

test "the order that trips come in doesn't change the columns" (
  samples: List<Sample>,
  page_size: PageSize,
) {
  trips = trips_of(samples)
  expect expect_rules(trips, page_size) == expect_rules(trips.reversed(), page_size)
}

type Count = Int where 0 <= it

test "the rules hold of counts of any size" (
  samples: List<(Count, Count, Count, Count)>,
  page_size: PageSize,
) {
  _ = expect_rules(samples.map(s => trip_of(s.0, s.1, s.2, s.3)), page_size)
}

// Both middle trips are 0.8 from the kept ones, as 1/10 + 1/5 + 2/4 and as 4/10 + 2/5.
test "of two trips that are exactly as far from the page, the cheaper is shown" {
  trips = [trip_of(0, 5, 0, 0), trip_of(1, 4, 0, 2), trip_of(4, 3, 0, 0), trip_of(10, 0, 0, 4)]
  expect expect_rules(trips, 3).map(trip => trip.price) == [0, 1, 10, 4]
}

test "the cheapest nonstop is shown before a nonstop that's farther from the page" {
  trips = [trip_of(0, 5, 1, 0), trip_of(5, 0, 1, 0), trip_of(6, 5, 0, 2), trip_of(10, 2, 0, 4)]
  expect expect_rules(trips, 3).map(trip => trip.price) == [0, 5, 6, 10]
}

// Drawn lists seldom have a large layer, so here the price falls as the other counts rise. Ranges
// that aren't powers of two make ties that rounding would miss, and the larger unit needs a Wide.
fn draw_trade_offs(edit rng: random.Rng) -> (List<Trip>, Margins) {
  limit = [4, 6, 11, 1000][rng.below(4)]
  unit = [1, 1_000_000_000_000_037][rng.below(2)]
  trips = List.filled_by(4 + rng.below(24), _ => {
    (duration, stops, gap) = (rng.below(limit), rng.below(4), rng.below(limit))
    price = 2 * limit + 3 - duration - stops - gap + rng.below(3)
    trip_of(price * unit, duration * unit, stops, gap * unit)
  })

  (trips, margins_of(rng.below(limit / 2) * unit, rng.below(2), rng.below(limit / 2) * unit))
}

test "the rules hold of trade-offs, which crowd a layer" (seed: u64, page_size: PageSize) {
  var rng = random.new(seed)
  (trips, margins) = draw_trade_offs(edit rng)
  _ = expect_rules(trips, page_size)
  _ = expect_rules_with(margins, trips, page_size)

  saved = rng.below(trips.size)
  _ = expect_rules_saving(saved, trips, page_size)
  _ = expect_rules_saving_with(margins, saved, trips, page_size)
}

const seven_unbeaten: List<(Int, Int, Int, Int)> = [
  (200, 900, 2, 120),
  (520, 430, 0, 60),
  (450, 460, 0, 90),
  (300, 700, 1, 0),
  (1200, 440, 0, 30),
  (210, 600, 1, 600),
  (260, 800, 2, 20),
]

test "places are kept for price, duration, stops and departure gap, in that order" {
  expect answer(seven_unbeaten, 1) == "0 | 5 6 3 2 1 4"
  expect answer(seven_unbeaten, 2) == "0 1 | 5 6 3 2 4"
  expect answer(seven_unbeaten, 3) == "0 2 1 | 5 6 3 4"
  expect answer(seven_unbeaten, 4) == "0 3 2 1 | 5 6 4"
}

test "the next place goes to the trip that's farthest from all the kept ones" {
  expect answer(seven_unbeaten, 5) == "0 5 3 2 1 | 6 4"
}

test "a tie for the best on a count goes to the cheaper, and then to the one that came first" {
  rows = [
    (500, 400, 0, 50),
    (100, 900, 1, 10),
    (500, 400, 0, 50),
    (600, 400, 0, 20),
    (300, 600, 1, 600),
  ]

  expect answer(rows, 2) == "1 0 | 4 2 3"
  expect answer(rows, 3) == "1 4 0 | 2 3"
}

test "a trip that's best on two counts uses one place" {
  rows = [(100, 300, 1, 50), (900, 800, 1, 0), (120, 400, 0, 50), (500, 310, 1, 40)]
  expect answer(rows, 2) == "0 2 | 3 1"
}

test "the fastest trip gets its place, however like the cheapest it is" {
  rows = [(100, 500, 1, 100), (110, 490, 1, 100), (900, 495, 1, 0), (400, 499, 1, 50)]
  expect answer(rows, 2) == "0 1 | 3 2"
}

test "one huge count mutes that count in the spacing" {
  rows = [(100, 900, 0, 0), (110, 600, 0, 0), (400, 310, 0, 0), (500, 300, 0, 0)]
  expect answer(rows, 3) == "0 1 3 | 2"
  expect answer(rows.list() + [(99, Int.max_value(), 0, 0)], 4) == "4 0 2 3 | 1"
}

test "a later layer gets no kept places" {
  expect answer([(100, 60, 0, 0), (110, 70, 0, 30), (900, 900, 3, 20)], 2) == "0 2 | 1"
}

// Checks the whole answer against the plain version, and then the rules for margins by themselves.
fn expect_rules_with(
  margins: Margins,
  before: [Trip],
  page_size: PageSize,
) -> ArrangementWithLeads {
  var columns = Columns.of(before)
  got = columns.arranged_with(margins, page_size)
  expect_lead_rules(before, page_size, margins, none, columns, got)

  if got.arrangement.layers.count(layer => layer == 0) <= page_size {
    var plain = Columns.of(before)
    expect page_of(got.arrangement) == page_of(plain.arranged(page_size))
  }

  got
}

// These rules hold with a saved trip or without.
fn expect_lead_rules(
  before: [Trip],
  page_size: PageSize,
  margins: Margins,
  saved: Int?,
  columns: Columns,
  got: ArrangementWithLeads,
) {
  sources = got.arrangement.sources
  lead_sources = plain_leads(before, margins, saved)
  expect sources == plain_order(before, page_size, lead_sources, saved)
  expect sources[..got.leads].sorted() == lead_sources.sorted()

  expected = plain_stand_ins(before, margins, saved)
  expect got.stand_ins.map(at => sources[at]) == sources.map(source => expected[source])

  after = expect_common_rules(before, page_size, columns, got.arrangement)
  for at, lead in got.stand_ins {
    expect lead < got.leads and plainly_stands_in(after[lead], after[at], margins)
  }
}

// Says which rows are on the page, whatever their order.
fn page_of(arrangement: Arrangement) -> List<Int> {
  arrangement.sources[..arrangement.shown].sorted()
}

// Returns the sources with a bar where the page ends, the number of leads, and the stand-ins.
fn answer_with(
  sizes: (Int, Int, Int),
  rows: [(Int, Int, Int, Int)],
  page_size: PageSize,
) -> (Text, Int, Text) {
  trips = rows.map(row => trip_of(row.0, row.1, row.2, row.3))
  got = expect_rules_with(margins_of(sizes.0, sizes.1, sizes.2), trips, page_size)
  (sources_text(got.arrangement), got.leads, got.stand_ins.map(at => "{at}").join(" "))
}

test "with margins, every rule holds of trips that often tie" (
  samples: List<Sample>,
  sizes: (Few, Few, Few),
  page_size: PageSize,
) {
  _ = expect_rules_with(margins_of(sizes.0, sizes.1, sizes.2), trips_of(samples), page_size)
}

test "the rules hold of counts and margins of any size" (
  samples: List<(Count, Count, Count, Count)>,
  sizes: (Count, Count, Count),
  page_size: PageSize,
) {
  trips = samples.map(s => trip_of(s.0, s.1, s.2, s.3))
  _ = expect_rules_with(margins_of(sizes.0, sizes.1, sizes.2), trips, page_size)
}

const nine_trips: List<(Int, Int, Int, Int)> = [
  (200, 900, 2, 300),
  (500, 420, 0, 200),
  (300, 700, 1, 0),
  (1100, 440, 0, 150),
  (250, 760, 1, 400),
  (300, 700, 1, 0),
  (400, 560, 1, 100),
  (1200, 450, 0, 160),
  (310, 680, 1, 40),
]

test "a lead gets the place of a trip that costs far more for a small gain" {
  expect answer(nine_trips, 5) == "0 4 2 1 3 | 5 8 6 7"
  expect answer_with((30, 0, 60), nine_trips, 5) == ("0 4 2 6 1 | 5 8 3 7", 5, "0 1 2 3 4 2 2 4 4")
}

test "page two goes on with the leads that are left" {
  expect answer_with((30, 0, 60), nine_trips, 4) == ("0 4 2 1 | 6 5 8 3 7", 5, "0 1 2 3 4 2 2 3 3")
}

test "once every lead has a place, the other rows follow them on the page" {
  expect answer_with((30, 0, 60), nine_trips, 6) == ("0 4 2 6 1 3 | 5 8 7", 5, "0 1 2 3 4 4 2 2 4")
  expect answer_with((30, 0, 60), nine_trips, 9) == ("0 4 2 6 1 5 8 3 7 |", 5, "0 1 2 3 4 2 2 4 4")
}

test "margins of 0 put a copy after all the different trips" {
  expect answer_with((0, 0, 0), nine_trips, 5) == ("0 4 2 1 3 | 8 6 5 7", 7, "0 1 2 3 4 5 6 2 4")
}

test "a gain of just the margin is too small, and only a lead stands in" {
  rows = [(100, 500, 1, 0), (200, 470, 1, 50), (300, 440, 1, 50), (900, 300, 0, 50)]
  expect answer_with((29, 0, 0), rows, 3) == ("0 2 3 | 1", 4, "0 1 2 3")
  expect answer_with((30, 0, 0), rows, 3) == ("0 2 3 | 1", 3, "0 1 2 0")
  expect answer_with((60, 0, 0), rows, 3) == ("0 3 2 | 1", 2, "0 1 0 0")
}

test "the fastest trip is a lead, and keeps its own copies" {
  rows = [(100, 500, 1, 0), (700, 495, 1, 0), (705, 495, 1, 0), (400, 498, 1, 0), (700, 495, 1, 0)]
  expect answer_with((30, 0, 60), rows, 2) == ("0 1 | 3 4 2", 2, "0 1 0 1 1")
}

test "the largest margins are exact" {
  most = Int.max_value()
  rows = [(100, most, 2, most), (200, most - 1, 1, 5), (300, 1, 0, 0)]
  expect answer_with((most, most, most), rows, 2) == ("0 2 | 1", 2, "0 1 0")
  expect answer_with((most, 0, most), rows, 2) == ("0 2 | 1", 3, "0 1 2")
}

fn nine_columns() -> Columns {
  Columns.of(nine_trips.map(row => trip_of(row.0, row.1, row.2, row.3)))
}

test "a negative margin is refused even with no trips, and nothing moves" {
  margins = each(margins_of(30, -1, 60), margins_of(-1, 0, 0), margins_of(0, 0, Int.min_value()))
  before = each(nine_columns(), Columns.of([]))
  var columns = copy before
  expect columns.arranged_with(margins) fails :negative_margin
  expect columns == before
}

test "every other refusal comes before a negative margin" {
  margins = margins_of(30, each(-1, 0), 60)
  var columns = nine_columns()
  columns.stops[6] = -1
  before = columns
  expect columns.arranged_with(margins) fails :negative_count(6)
  expect columns == before

  columns.gaps.push(0)
  expect columns.arranged_with(margins) fails :uneven_columns
  expect columns.arranged_with(margins, 0) fails :no_room_on_page
}

test "with margins, a search that found nothing has an empty page and no leads" {
  expect answer_with((30, 0, 60), [], 5) == ("|", 0, "")
}

// Checks the whole answer against the plain version, and then the rules by themselves.
fn expect_rules_saving(saved: Int, before: [Trip], page_size: PageSize) -> ArrangementWithSaved {
  var columns = Columns.of(before)
  got = columns.arranged_saving(saved, page_size)
  expect got.arrangement.sources == plain_order(before, page_size, saved: saved)
  _ = expect_common_rules(before, page_size, columns, got.arrangement)
  expect_saved_rules(before, page_size, saved, got)
  got
}

fn expect_rules_saving_with(
  margins: Margins,
  saved: Int,
  before: [Trip],
  page_size: PageSize,
) -> ArrangementWithLeadsAndSaved {
  var columns = Columns.of(before)
  got = columns.arranged_saving_with(margins, saved, page_size)
  arrangement = got.with_leads.arrangement
  expect_lead_rules(before, page_size, margins, saved, columns, got.with_leads)
  expect_saved_rules(before, page_size, saved, ArrangementWithSaved {
    arrangement,
    saved: got.saved,
  })

  expect got.saved is some(at) and (at < got.with_leads.leads) == (arrangement.layers[at] == 0)
  got
}

// These rules hold with margins or without.
fn expect_saved_rules(before: [Trip], page_size: PageSize, saved: Int, got: ArrangementWithSaved) {
  Arrangement { sources, layers, shown } = got.arrangement
  position = got.saved else panic("the answer has no position")
  expect sources[position] == saved
  expect not sources[..position].any(source => before[source] == before[saved])

  // The trips that have kept places when nothing is saved still do.
  best = plainly_kept(before, page_size).map(source => before[source])
  page = sources[..shown].map(source => before[source])
  expect best.all(trip => page.has(trip))

  if position >= shown {
    for at, trip in page { expect best.has(trip) or layers[at] < layers[position] }
  }
}

// Returns the sources with a bar where the page ends, and the saved trip's position.
fn answer_saving(saved: Int, rows: [(Int, Int, Int, Int)], page_size: PageSize) -> (Text, Int?) {
  got = expect_rules_saving(saved, rows.map(row => trip_of(row.0, row.1, row.2, row.3)), page_size)
  (sources_text(got.arrangement), got.saved)
}

// Also returns the number of leads, and the stand-ins.
fn answer_saving_with(
  sizes: (Int, Int, Int),
  saved: Int,
  rows: [(Int, Int, Int, Int)],
  page_size: PageSize,
) -> (Text, Int?, Int, Text) {
  trips = rows.map(row => trip_of(row.0, row.1, row.2, row.3))
  got = expect_rules_saving_with(margins_of(sizes.0, sizes.1, sizes.2), saved, trips, page_size)
  ArrangementWithLeads { arrangement, leads: count, stand_ins: found } = got.with_leads
  (sources_text(arrangement), got.saved, count, found.map(at => "{at}").join(" "))
}

test "whichever trip is saved, every rule holds of trips that often tie" (
  samples: ShortSearch,
  sizes: (Few, Few, Few),
  page_size: PageSize,
) {
  trips = trips_of(samples)
  for saved in 0..trips.size {
    _ = expect_rules_saving(saved, trips, page_size)
    _ = expect_rules_saving_with(margins_of(sizes.0, sizes.1, sizes.2), saved, trips, page_size)
  }
}

// Nothing beats any of these, and row 5 is a copy of row 2.
const nine_unbeaten: List<(Int, Int, Int, Int)> = [
  (200, 900, 2, 300),
  (500, 420, 0, 200),
  (300, 700, 1, 0),
  (1100, 440, 0, 150),
  (250, 760, 1, 400),
  (300, 700, 1, 0),
  (400, 560, 1, 100),
  (520, 430, 0, 180),
  (310, 680, 1, 40),
]

test "the saved trip has a place, and uses just one if it's the best on a count" {
  expect answer(nine_unbeaten, 5) == "0 4 2 1 3 | 5 8 6 7"
  expect answer_saving(8, nine_unbeaten, 5) == ("0 4 2 8 1 | 5 6 7 3", 3)
  expect answer_saving(1, nine_unbeaten, 5) == ("0 4 2 1 3 | 5 8 6 7", 3)
}

test "the saved trip has no place if the best on each count fill the page" {
  expect answer_saving(6, nine_unbeaten, 4) == ("0 2 6 1 | 4 5 8 7 3", 2)
  expect answer_saving(6, nine_unbeaten, 3) == ("0 2 1 | 4 5 8 6 7 3", 6)
}

test "a saved copy counts as the first of its equals" {
  expect answer_saving(5, nine_unbeaten, 4) == ("0 4 5 1 | 2 8 6 7 3", 2)
  expect answer_saving_with((30, 0, 60), 5, nine_unbeaten, 4)
    == ("0 4 5 1 | 6 2 8 7 3", 2, 5, "0 1 2 3 4 2 2 3 3")
}

test "the saved trip is a lead, whatever the page size" {
  expect answer_saving_with((30, 0, 60), 7, nine_unbeaten, 5)
    == ("0 4 2 1 7 | 6 5 8 3", 4, 6, "0 1 2 3 4 5 2 2 3")
  expect answer_saving_with((30, 0, 60), 7, nine_unbeaten, 3)
    == ("0 2 1 | 4 6 7 5 8 3", 5, 6, "0 1 2 3 4 5 1 1 2")
}

test "the other picks keep away from the saved trip" {
  rows = [
    (100, 900, 0, 0),
    (500, 500, 0, 0),
    (490, 510, 0, 0),
    (900, 100, 0, 0),
    (300, 700, 0, 0),
    (700, 300, 0, 0),
  ]
  expect answer(rows, 4) == "0 4 1 3 | 2 5"
  expect answer_saving(2, rows, 4) == ("0 2 5 3 | 4 1", 1)
}

test "the saved trip stands in for another" {
  rows = [(100, 500, 1, 0), (200, 470, 1, 50), (300, 440, 1, 50), (900, 300, 0, 50)]
  expect answer_with((30, 0, 0), rows, 3) == ("0 2 3 | 1", 3, "0 1 2 0")
  expect answer_saving_with((30, 0, 0), 1, rows, 3) == ("0 1 3 | 2", 1, 3, "0 1 2 1")
}

// Row 1 beats row 7.
test "a saved trip that's beaten waits for its layer, and isn't a lead" {
  expect answer_saving(7, nine_trips, 5) == ("0 4 2 1 3 | 5 8 6 7", 8)
  expect answer_saving_with((30, 0, 60), 7, nine_trips, 5)
    == ("0 4 2 6 1 | 5 8 3 7", 8, 5, "0 1 2 3 4 2 2 4 4")
}

test "a saved trip can be on the page and not among the leads" {
  var rows = copy nine_unbeaten
  rows[5] = (301, 700, 1, 0)
  (_, position, lead_count, _) = answer_saving_with((30, 0, 60), 5, rows, 9)
  expect position == 8 and lead_count == 5
}

test "a saved position that isn't in the input is refused, and nothing moves" {
  nine = Columns.of(nine_unbeaten.map(row => trip_of(row.0, row.1, row.2, row.3)))
  (before, saved) = each((nine, 9), (nine, -1), (nine, Int.min_value()), (Columns.of([]), 0))
  var columns = copy before
  expect columns.arranged_saving(saved) fails :saved_not_in_input
  expect columns.arranged_saving_with(margins_of(30, 0, 60), saved) fails :saved_not_in_input
  expect columns.arranged_saving_with(margins_of(30, -1, 60), saved) fails :negative_margin
  expect columns == before
}

test "every other refusal comes before a saved position that isn't in the input" {
  margins = margins_of(30, 0, 60)
  var columns = nine_columns()
  columns.stops[6] = -1
  expect columns.arranged_saving(9) fails :negative_count(6)
  expect columns.arranged_saving_with(margins, 9) fails :negative_count(6)

  columns.gaps.push(0)
  expect columns.arranged_saving(9) fails :uneven_columns
  expect columns.arranged_saving_with(margins, 9) fails :uneven_columns
  expect columns.arranged_saving(9, 0) fails :no_room_on_page
  expect columns.arranged_saving_with(margins, 9, 0) fails :no_room_on_page
}

const six_trips: List<(Int, Int, Int, Int)> = [
  (100, 800, 0, 0),
  (300, 600, 0, 0),
  (400, 400, 0, 0),
  (600, 300, 0, 0),
  (800, 200, 0, 0),
  (900, 100, 0, 0),
]

test "saving a trip that's on the page pushes no other off it" {
  expect answer(six_trips, 4) == "0 1 2 5 | 3 4"
  expect answer_saving(1, six_trips, 4) == ("0 1 2 5 | 3 4", 1)
  expect answer_saving(2, six_trips, 4) == ("0 1 2 5 | 3 4", 2)
}

test "a saved trip that would miss the page has a place kept for it" {
  expect answer_saving(3, six_trips, 4) == ("0 1 3 5 | 2 4", 2)
  expect answer_saving(4, six_trips, 4) == ("0 2 4 5 | 1 3", 2)
}

test "saving a lead that's on the page pushes no other off it" {
  expect answer_saving_with((30, 0, 60), 1, six_trips, 4) == ("0 1 2 5 | 3 4", 1, 6, "0 1 2 3 4 5")
}

test "saving a copy of a trip that's on the page only swaps the two" {
  rows = six_trips + [six_trips[1]]
  expect answer(rows, 4) == "0 1 2 5 | 6 3 4"
  expect answer_saving(6, rows, 4) == ("0 6 2 5 | 1 3 4", 1)
  expect answer_saving_with((30, 0, 60), 6, rows, 4) == ("0 6 2 5 | 3 4 1", 1, 6, "0 1 2 3 4 5 1")
}

test "saving a beaten trip that's on the page pushes no other off it" {
  rows = six_trips + [(50, 50, 0, 0)]
  expect answer(rows, 4) == "6 0 2 4 | 1 3 5"
  expect answer_saving(2, rows, 4) == ("6 0 2 4 | 1 3 5", 2)
}

test "a trip that becomes a lead by being saved has a place, if it would miss the page as one" {
  rows = six_trips + [(420, 390, 0, 0)]
  expect answer_with((30, 0, 60), rows, 4) == ("0 1 2 5 | 3 4 6", 6, "0 1 2 3 4 5 2")
  expect answer_saving_with((30, 0, 60), 6, rows, 4) == ("0 1 6 5 | 2 3 4", 2, 7, "0 1 2 3 4 5 6")
}

// This is the traveler's view, so it compares two calls and doesn't rely on the plain version.
test "saving a trip that's on the page, or its equal, changes no column" (
  seed: u64,
  page_size: PageSize,
  is_beaten: Bool,
) {
  var rng = random.new(seed)
  (drawn, margins) = draw_trade_offs(edit rng)
  var trips = drawn + [drawn[rng.below(drawn.size)]]
  if is_beaten { trips.push(trip_of(0, 0, 0, 0)) }

  var unsaved = Columns.of(trips), unsaved_with_margins = Columns.of(trips)
  page = page_of(unsaved.arranged(page_size)).map(source => trips[source])
  got = unsaved_with_margins.arranged_with(margins, page_size)
  page_with_margins = page_of(got.arrangement).map(source => trips[source])
  lead_trips = got.arrangement.sources[..got.leads].map(source => trips[source])

  for saved, trip in trips {
    if page.has(trip) {
      var columns = Columns.of(trips)
      _ = columns.arranged_saving(saved, page_size)
      expect columns == unsaved
    }

    becomes_lead = not lead_trips.has(trip) and not trips.any(other => plainly_beats(other, trip))
    if page_with_margins.has(trip) and not becomes_lead {
      var columns = Columns.of(trips)
      _ = columns.arranged_saving_with(margins, saved, page_size)
      expect columns == unsaved_with_margins
    }
  }
}
