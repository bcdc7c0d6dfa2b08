# Trips Worth Showing First

A library for a Go search service, written in Stet. It rearranges itineraries in place into layers
of unbeaten trade-offs, and picks a varied first page.

You pass four integer columns: price, duration, stops, and distance from the preferred departure
time. Lower is better, in whatever units you like. One trip *beats* another if it's at least as good
on every count and better on one. Layer 0 has the trips that nothing beats, layer 1 has those that
only layer 0 beats, and so on.

The first page begins with a cheapest trip, and takes whole layers while they fit. From the layer
that doesn't fit, it keeps adding the trip that's least like any that it already has. But first,
while it has room, it keeps a place for the best on each count: the cheapest trip, the fastest, the
one with the fewest stops and the one that's nearest the preferred time, in that order. A tie goes
to the cheaper, so if there's a nonstop, a page of three or more has the cheapest one.

Left to itself, such a page loves extremes, and will offer a far dearer trip that saves five
minutes. [Margins](#margins) say what gain is too small to pay for. The demo uses them. A call can
also keep a place for [a trip that the traveler saved](#a-saved-trip).

## Build it, and try the demo
You need Go 1.22 or later, and a C compiler for cgo. On Linux, the tests need glibc 2.33 or later.
```sh
stet release trips.stet --lib c -o hosts/go/lib
cd hosts/go
go test ./...
go run ./cmd/demo
```
```text
8 of 5000 itineraries, for a departure near 09:00
leads: 23
flight    price  duration  stops  departs  layer  stands in for
ST0020   260.41    16h00m      2    13:25      0            404
ST1779   265.34    11h20m      2    22:30      0              1
ST4665   276.05    12h05m      2    09:00      0            128
ST1653   343.40    10h20m      2    05:00      0             28
ST1955   452.66    14h00m      1    09:50      0             80
ST1342   458.63     9h40m      1    15:50      0             60
ST2379   640.21     7h30m      0    21:25      0             40
ST0301   642.11     7h00m      0    07:05      0            648
```

## Call it
In your service's module, with the path to this folder in place of `../trips`:
```sh
go mod edit -require trips@v0.0.0 -replace trips=../trips/hosts/go
```
A workspace works too, and so does `go mod vendor`, once you've built the library.
```go
package main

import (
	"fmt"
	"log"

	"trips"
)

func main() {
	fares := []string{"beaten", "nonstop", "cheap"}
	columns := trips.Columns{
		Prices:        []int64{400, 300, 100},
		Durations:     []int64{410, 90, 310},
		Stops:         []int64{2, 0, 1},
		DepartureGaps: []int64{60, 20, 30},
	}

	arranged, err := trips.Arrange(columns, 2)
	if err != nil {
		log.Fatal(err)
	}

	// The columns have moved, and Sources says where each row came from.
	for row, source := range arranged.Sources[:arranged.Shown] {
		fmt.Println(fares[source], columns.Prices[row]) // cheap 100, and then nonstop 300
	}
}
```
`Arrange` returns an error, and moves nothing, if the page size is under 1, a count is negative, or
the columns differ in length or overlap. Goroutines may call it at once, each with its own columns.

**No number means "unknown", so it's best to leave out a trip that lacks a count.** The spacing
takes each difference as a share of that count's range, so one huge count mutes that count. With
(100, 900, 0, 0), (110, 600, 0, 0), (400, 310, 0, 0) and (500, 300, 0, 0), a page of 3 has the trip
for 110, which saves five hours. Add (99, `math.MaxInt64`, 0, 0) and a fourth place, and it's gone.

## Margins
Call `trips.ArrangeWithMargins(columns, 5, trips.Margins{Duration: 30, Stops: 0, DepartureGap: 60})`
to say that it isn't worth paying more to save 30 minutes, or to leave an hour nearer the preferred
time. One trip then *can stand in for* another if it costs no more, and on each other count is worse
by no more than the margin.

Going through layer 0 by price, a trip is a *lead* if it's the best on a count, or if no earlier
lead can stand in for it. A traveler who sees only the leads misses no lower price, and nothing
that's better by more than a margin. The leads are the first rows, and get the page's places before
any other row does. If they don't all fit, page two goes on with them. If there's room to spare,
other trips fill it, so to show only the leads, stop at `Leads` rows.

The answer is an `Arrangement` with two more fields. `Leads` says how many leads there are, and
`StandIns` gives the row of the lead to list each row under. That's the first lead by price that
equals or beats it, or if there's none, the first that can stand in for it. The call above arranges
nine trips like this, with `Leads` and `Shown` both 5:

| Row | Price | Duration | Stops | Gap | Stand-in | Why |
|-:|-:|-:|-:|-:|-:|-|
| 0 | 200 | 900 | 2 | 300 | 0 | A lead, and the cheapest |
| 1 | 250 | 760 | 1 | 400 | 1 | A lead |
| 2 | 300 | 700 | 1 | 0 | 2 | A lead, and the nearest departure |
| 3 | 400 | 560 | 1 | 100 | 3 | A lead |
| 4 | 500 | 420 | 0 | 200 | 4 | A lead, and the fastest |
| 5 | 300 | 700 | 1 | 0 | 2 | A copy of row 2 |
| 6 | 310 | 680 | 1 | 40 | 2 | Only 20 minutes faster than row 2 |
| 7 | 1100 | 440 | 0 | 150 | 4 | Only 50 minutes nearer than row 4 |
| 8 | 1200 | 450 | 0 | 160 | 4 | In layer 1, and only 40 minutes nearer than row 4 |

Without margins, the trip for 1100 would be on the page in place of the one for 400.

Margins don't change the layers or how many rows the page has, and the page size doesn't change the
leads or which trip stands in for which. Margins of 0 aren't the same as none: they make one lead of
each different trip in layer 0. A negative margin gives `ErrNegativeMargin` and moves nothing,
unless one of `Arrange`'s errors applies first.

## A saved trip
If a trip that the traveler saved has left the first page, it looks sold out. To keep a place for
it, give its position in the input, as in `trips.ArrangeWithSaved(columns, 5, 8)`. The answer is an
`Arrangement` with one more field, `Saved`, which is that very row's position after the call. The
trip is on the page if `Saved < Shown`. A service that uses margins and shows only the leads has to
test `Saved < Shown && Saved < Leads`, since a beaten trip can be on the page but is never a lead.

The call above arranges nine trips like this, with `Saved` 3:

| Row | Source | Price | Duration | Stops | Gap | Why |
|-:|-:|-:|-:|-:|-:|-|
| 0 | 0 | 200 | 900 | 2 | 300 | The cheapest |
| 1 | 4 | 250 | 760 | 1 | 400 | The least like the other four |
| 2 | 2 | 300 | 700 | 1 | 0 | The nearest departure |
| 3 | 8 | 310 | 680 | 1 | 40 | Saved |
| 4 | 1 | 500 | 420 | 0 | 200 | The fastest, and the cheapest nonstop |
| 5 | 5 | 300 | 700 | 1 | 0 | Page two begins here |
| 6 | 6 | 400 | 560 | 1 | 100 | |
| 7 | 7 | 520 | 430 | 0 | 180 | |
| 8 | 3 | 1100 | 440 | 0 | 150 | |

With nothing saved, the trip for 1100 would be on the page in place of the one for 310.

If the saved trip would be on the page without a kept place, that's the page. Otherwise its place
comes after those for the best on each count, and the other picks keep away from it. Either way it
goes by price like any other row, but counts as the first of any trips that equal it on all four
counts. With `trips.ArrangeWithMarginsAndSaved(columns, 5, margins, 8)` it's also a lead, whatever
the page size, and so it may stand in for others.

So saving a trip that's on the page, or one that equals it, leaves all four columns as they'd be
with nothing saved. The one exception is when saving makes it a lead, and neither it nor an equal
was one.

It has no place in two cases. The call still succeeds, so you can show row `Saved` apart:
- The best on each count fill the page, as they can if it has four rows or fewer.
- Another trip beats it, and the layers before its own fill the page. Saving a trip never moves it
  out of its layer, where it could pass a better one. So a beaten trip is never a lead, either.

A position that isn't in the input, even -1, gives `ErrSavedNotInInput` and moves nothing, unless
another error applies first. If nothing is saved, call `Arrange` or `ArrangeWithMargins`.

## Speed
A page of 20 takes about 0.15 ms from 1,000 trips, 2 ms from 10,000 and 25 ms from 100,000, with
scratch memory in proportion to the number of trips. To time it yourself, run `go test -bench .` in
hosts/go, since some machines take twice as long. With margins and a few dozen leads, a usual search
takes about 1.2 times as long, and any of up to 100,000 trips takes at most about twice as long, or
0.2 ms more for each 1,000 trips if that's more. Saving a trip adds little to a usual search. But if
it needs its kept place then the page is picked twice, which can double the time for a large page.

There's no limit on size, and these are the slower cases that we know of:
- A page costs its size times that of the layer it's picked from: 0.1 s for 5,000 from 10,000, and
  several seconds for 25,000 from 50,000. The picking takes about five times as long if the four
  counts' ranges multiply to 2^61 or more. If whole layers fill the page exactly, nothing is picked,
  and the call takes about as long as one with a small page.
- Thousands of different numbers of stops take quadratic time: 40 ms for 10,000, and several seconds
  for 100,000.
- A huge layer in which duration trades against departure gap, as in the trips (i, n - i, 0, i),
  takes 3 ms for 10,000, 0.1 s for 100,000 and about 5 s for a million.
- With margins, the stand-ins cost up to the number of leads times the number of other rows. If half
  of the trips are leads, that's 15 ms for 10,000 and 2 s for 100,000. The two cases above can also
  take twice as long.

## What's proved, and what's tested
The proofs are of the four Stet functions in trips.stet, which Go's four calls wrap. They hold for
every input. They don't cover the C and Go around those functions, their speed, or a call that runs
out of memory.

Proved of the function behind `Arrange`:
- No trip is ahead of one that beats it.
- The layers are in order, and each trip is in the first layer after all the trips that beat it. So
  nothing in a layer beats another member.
- All columns move together, no row is lost or duplicated, and each row's source is right.
- The first row is a cheapest trip, and the page is full if there are enough trips.
- A page of four or more has the best trip of the whole search on every count, with ties settled as
  in NOTES.md. A smaller page has as many of them as fit, in the order of price, duration, stops and
  departure gap.
- The page takes whole layers while they fit. Apart from the kept places, each pick from the next
  layer is the trip that's farthest from all that are already on the page, by the exact distance in
  NOTES.md, and the cheaper wins a tie. That's what "well spaced" means here. It needn't be the most
  spread-out page there is, and two kept trips may be very alike.
- Each layer is in order of price, duration, stops and departure gap. If the page ends inside a
  layer, that order starts again after the page.
- Equal trips stay in the order that they came, even if the page ends between them.
- If the page shows the same trip twice, it leaves out no trip of that layer that's different from
  all that it shows. It may leave out a different trip of a later layer.
- It refuses a page size under 1, columns of different lengths and negative counts, and nothing
  else. A refused call moves nothing. The error names the first of those three that applies, and for
  a negative count, the first row that has one.
- It always ends, and never panics, though it can run out of memory.

The same is proved of the one behind `ArrangeWithMargins`, with these additions and changes:
- The first rows are exactly the leads, as [Margins](#margins) defines them, and the answer says how
  many there are.
- Every trip has a lead that can stand in for it, however large the counts and margins.
- Each row's stand-in is the one that [Margins](#margins) describes.
- After the kept places, the farthest lead is picked while there's any left, and only then the
  farthest of the other rows.
- Layer 0 is in four groups, each in that same order: the leads on the page, the other rows on it,
  the leads after it, and the rest.
- It also refuses a negative margin, if nothing else is wrong.

What's proved of each call is also proved of it with a saved trip (`ArrangeWithSaved` and
`ArrangeWithMarginsAndSaved`), with these additions and changes:
- The position in the answer is that of the very row that was named.
- The saved trip counts as the first of its equals wherever a tie is settled, and the sources still
  give the true positions.
- If the picks would include the saved trip without a kept place, those picks are the page.
  Otherwise, if the page reaches its layer, it gets a place before any trip of that layer is picked
  for being a lead or for being different.
- Saving a trip never takes a place from the best on a count.
- If nothing beats the saved trip, it's on the page unless the best on each count take every place.
- If another trip beats it, it's on the page only if the layers before its own leave room, and then
  it always is. So a saved trip can miss even a large page.
- With margins, it's a lead if nothing beats it, and otherwise it isn't.
- They also refuse a position that isn't in the input, if nothing else is wrong.

rules.stet, page_rules.stet and lead_rules.stet define the words of those claims.

Checked on every call, before all of those refusals: that the columns don't overlap, even in part.
If they do, the error is `ErrStopped`.

Only tested:
- That the whole answer matches a plain version of NOTES.md's rules, which has its own arithmetic.
- That the order of the input makes no difference to the columns.
- That the page size changes no lead or stand-in, and that margins don't change which rows are on a
  page that has room for layer 0. Both follow from proved rules, but no claim compares two calls.
- That saving a trip that's on the page leaves the columns as they'd be with nothing saved, apart
  from the exception [above](#a-saved-trip). That compares two calls too.
- That the finished page isn't crowded, in a call with no margins or saved trip. Each trip that was
  picked for being different is at least as far from the rest of the page as any trip that was left
  out of its layer is from the page.
- That a page which whole layers fill exactly takes about as long as a small one.
- That running out of memory moves nothing and leaks nothing. On some 12,000 searches, by each of
  the four calls, a test in C fails each allocation in turn, and sees that nothing, however small,
  is allocated once a column has moved. The compiler does check that nothing is allocated while the
  columns are being written.
- The Go package, including overlapping columns, calls from many goroutines at once and, on Linux,
  leaks. Its tests also run under cgo's pointer checks and the race detector, which sees only the Go
  side of a call.
- That the Go program above works from a module of its own, vendored or not.

`stet prove --thorough` checks the proofs, and `stet test --thorough --scripts` runs all the tests.
NOTES.md has the finer rules.
