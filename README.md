# Trips Worth Showing First

A travel search finds thousands of itineraries, and most of them are worse in every way than some
other. This library, written in Stet for a Go service to call, rearranges them in place so that the
ones worth showing come first, and picks a varied first page. Fares and rendering stay with the
service.

You pass four integer columns, or *counts*: price, duration, stops, and the departure gap, which is
the distance from the preferred departure time. Lower is better, in whatever units you like. One
trip *beats* another if it's at least as good on every count and better on one. The library sorts
the trips into *layers*. Layer 0 has the trips that nothing beats, layer 1 has those that only
layer 0 beats, and so on.

There are four calls, and they differ only in whether you give [margins](#margins), which say what
gain is too small to pay for, and [a trip that the traveler saved](#a-saved-trip).

| | Nothing saved | A saved trip |
|-|-|-|
| **No margins** | `Arrange` | `ArrangeWithSaved` |
| **Margins** | `ArrangeWithMargins` | `ArrangeWithMarginsAndSaved` |

## Build it, and try the demo
You need Go 1.22 or later, and a C compiler for cgo. On Linux, the tests need glibc 2.33 or later.
```sh
stet release trips.stet --lib c -o hosts/go/lib
cd hosts/go
go test ./...
go run ./cmd/demo
```
```text
8 of 5000 itineraries, for a departure near 09:00
leads: 23
flight    price  duration  stops  departs  layer  stands in for
ST0020   260.41    16h00m      2    13:25      0            404
ST1779   265.34    11h20m      2    22:30      0              1
ST4665   276.05    12h05m      2    09:00      0            128
ST1653   343.40    10h20m      2    05:00      0             28
ST1955   452.66    14h00m      1    09:50      0             80
ST1342   458.63     9h40m      1    15:50      0             60
ST2379   640.21     7h30m      0    21:25      0             40
ST0301   642.11     7h00m      0    07:05      0            648
```

## Call it
Build the library as above. Then run this in your service's module, with the path to this folder in
place of `../trips`:
```sh
go mod edit -require trips@v0.0.0 -replace trips=../trips/hosts/go
```
A workspace works too, and so does `go mod vendor`, once you've built the library. This program
prints `cheap 100` and then `nonstop 300`.
```go
package main

import (
	"fmt"
	"log"

	"trips"
)

func main() {
	fares := []string{"beaten", "nonstop", "cheap"}
	columns := trips.Columns{
		Prices:        []int64{400, 300, 100},
		Durations:     []int64{410, 90, 310},
		Stops:         []int64{2, 0, 1},
		DepartureGaps: []int64{60, 20, 30},
	}

	arranged, err := trips.Arrange(columns, 2)
	if err != nil {
		log.Fatal(err)
	}

	// The columns have moved, and Sources says where each row came from.
	for row, source := range arranged.Sources[:arranged.Shown] {
		fmt.Println(fares[source], columns.Prices[row])
	}
}
```
The answer gives each row's old position in `Sources` and its layer in `Layers`, and `Shown` says
how many rows the page has. A search with no trips gives an empty page. Goroutines may make calls at
once, each with its own columns.

A call that returns an error moves nothing. If several things are wrong, it gives the first of
these errors that applies:

| Error | When it's returned |
|-|-|
| `ErrStopped` | The columns overlap, even in part. A call that runs out of memory gives this too. |
| `ErrNoRoomOnPage` | The page size is under 1. |
| `ErrUnevenColumns` | The columns differ in length. |
| `NegativeCountError` | A count is negative. The error names the first row that has one. |
| `ErrNegativeMargin` | A margin is negative, even if there are no trips. |
| `ErrSavedNotInInput` | The saved trip's position isn't in the input. That includes -1. |

## How the page is picked
The page takes whole layers while they fit. While it has room, it keeps a place for the *best on
each count*: the cheapest trip, the fastest, the one with the fewest stops and the one that's
nearest the preferred time, in that order. It fills its other places from the layer that doesn't
fit, each time with the trip that's least like any that it already has.

Ties are settled *by price*, which means by price, then duration, then stops and then departure gap.
So if there's a nonstop, a page of three or more has the cheapest one. The rows of a layer are in
that order too, with those on the page ahead of the rest. Only the first page is spaced out.

The examples below all arrange these nine trips, with a page of 5. Row 5 is a copy of row 2, and
row 1 beats row 7, which is the only trip in layer 1.

| Row | Price | Duration | Stops | Gap |
|-:|-:|-:|-:|-:|
| 0 | 200 | 900 | 2 | 300 |
| 1 | 500 | 420 | 0 | 200 |
| 2 | 300 | 700 | 1 | 0 |
| 3 | 1100 | 440 | 0 | 150 |
| 4 | 250 | 760 | 1 | 400 |
| 5 | 300 | 700 | 1 | 0 |
| 6 | 400 | 560 | 1 | 100 |
| 7 | 1200 | 450 | 0 | 160 |
| 8 | 310 | 680 | 1 | 40 |

`trips.Arrange(columns, 5)` shows the trips for 200, 250, 300, 500 and 1100. As the last of those
suggests, a page without margins favors the extremes, and will offer a far dearer trip that saves
five minutes.

**No number means "unknown", so it's best to leave out a trip that lacks a count.** The spacing
takes each difference as a share of that count's range, so one huge count mutes that count. With
(100, 900, 0, 0), (110, 600, 0, 0), (400, 310, 0, 0) and (500, 300, 0, 0), a page of 3 has the trip
for 110, which saves five hours. Add (99, `math.MaxInt64`, 0, 0) and a fourth place, and it's gone.

### Margins
Call `trips.ArrangeWithMargins(columns, 5, trips.Margins{Duration: 30, Stops: 0, DepartureGap: 60})`
to say that it isn't worth paying more to save 30 minutes, or to leave an hour nearer the preferred
time. One trip then *can stand in for* another if it costs no more, and on each other count is worse
by no more than the margin.

Going through layer 0 by price, a trip is a *lead* if it's the best on a count or the saved trip, or
if no earlier lead can stand in for it. A traveler who sees only the leads misses no lower price,
and nothing that's better by more than a margin. The leads are the first rows, and get the page's
places before any other row does. If they don't all fit, page two goes on with them. If there's room
to spare, other trips fill it, so to show only the leads, stop at `Leads` rows.

The answer has two more fields. `Leads` says how many leads there are, and `StandIns` gives the new
row of the lead to list each row under, which may be after the page. A lead's stand-in is itself.
Another row's is the first lead by price that equals or beats it, or if there's none, the first that
can stand in for it. The call above arranges the nine trips like this, with `Leads` and `Shown`
both 5:

| Row | Source | Price | Duration | Stops | Gap | Stand-in | Why |
|-:|-:|-:|-:|-:|-:|-:|-|
| 0 | 0 | 200 | 900 | 2 | 300 | 0 | A lead, and the cheapest |
| 1 | 4 | 250 | 760 | 1 | 400 | 1 | A lead |
| 2 | 2 | 300 | 700 | 1 | 0 | 2 | A lead, and the nearest departure |
| 3 | 6 | 400 | 560 | 1 | 100 | 3 | A lead, in the place of the trip for 1100 |
| 4 | 1 | 500 | 420 | 0 | 200 | 4 | A lead, and the fastest |
| 5 | 5 | 300 | 700 | 1 | 0 | 2 | A copy of row 2 |
| 6 | 8 | 310 | 680 | 1 | 40 | 2 | Only 20 minutes faster than row 2 |
| 7 | 3 | 1100 | 440 | 0 | 150 | 4 | Only 50 minutes nearer than row 4 |
| 8 | 7 | 1200 | 450 | 0 | 160 | 4 | In layer 1, and only 40 minutes nearer than row 4 |

The layers and the number of rows on the page don't depend on the margins, and the leads and the
stand-ins don't depend on the page size. Margins of 0 aren't the same as none: they make one lead of
each different trip in layer 0.

### A saved trip
If a trip that the traveler saved has left the first page, it looks sold out. To keep a place for
it, give its position in the input, as in `trips.ArrangeWithSaved(columns, 5, 8)`. The answer has
one more field, `Saved`, which is that very row's position after the call. The trip is on the page
if `Saved < Shown`. That call arranges the nine trips like this, with `Saved` 3:

| Row | Source | Price | Duration | Stops | Gap | Why |
|-:|-:|-:|-:|-:|-:|-|
| 0 | 0 | 200 | 900 | 2 | 300 | The cheapest |
| 1 | 4 | 250 | 760 | 1 | 400 | The least like the other four |
| 2 | 2 | 300 | 700 | 1 | 0 | The nearest departure |
| 3 | 8 | 310 | 680 | 1 | 40 | Saved, in the place of the trip for 1100 |
| 4 | 1 | 500 | 420 | 0 | 200 | The fastest, and the cheapest nonstop |
| 5 | 5 | 300 | 700 | 1 | 0 | Page two begins here |
| 6 | 6 | 400 | 560 | 1 | 100 | |
| 7 | 3 | 1100 | 440 | 0 | 150 | |
| 8 | 7 | 1200 | 450 | 0 | 160 | In layer 1 |

If the saved trip would be on the page without a kept place, that's the page. Otherwise its place
comes after those for the best on each count, and the other picks keep away from it. Either way it
isn't moved to the top. It goes by price like any other row, but counts as the first of any trips
that equal it on all four counts.

It has no place in two cases. The call still succeeds, so you can show row `Saved` apart.
- The best on each count fill the page, as they can if it has four rows or fewer.
- Another trip beats it, and the layers before its own fill the page. Saving a trip never moves it
  out of its layer, where it could pass a better one.

With `trips.ArrangeWithMarginsAndSaved(columns, 5, margins, 8)` the saved trip is also a lead,
whatever the page size, and so it may stand in for others. A beaten trip is never a lead, though it
can be on the page. So a service that shows only the leads has to test
`Saved < Shown && Saved < Leads`.

Saving a trip that's on the page, or one that equals it, leaves all four columns as they'd be with
nothing saved. The one exception is when saving makes it a lead, and neither it nor an equal was
one.

## Speed
A page of 20 takes about 0.15 ms from 1,000 trips, 2 ms from 10,000 and 25 ms from 100,000. To time
it yourself, run `go test -bench .` in hosts/go, since some machines take twice as long. With
margins and a few dozen leads, a usual search takes about 1.2 times as long, and any of up to
100,000 trips takes at most about twice as long, or 0.2 ms more for each 1,000 trips if that's more.
Saving a trip adds little to a usual search. But if it needs its kept place then the page is picked
twice, which can double the time for a large page.

A call needs about 130 to 300 bytes for each trip, beyond the columns. Most of that is outside Go's
heap, so `GOMEMLIMIT` doesn't count it.

There's no limit on the size of a search or a page, and **a call can't be canceled, so a service
that takes the page size from a request should cap it.** These are the slower cases that we know of:
- A page costs its size times that of the layer it's picked from: 0.1 s for 5,000 from 10,000, and
  several seconds for 25,000 from 50,000. The picking takes about five times as long if the four
  counts' ranges multiply to 2^61 or more. If whole layers fill the page exactly, nothing is picked,
  and the call takes about as long as one with a small page.
- Thousands of different numbers of stops take quadratic time: 40 ms for 10,000, and several seconds
  for 100,000.
- A huge layer in which duration trades against departure gap, as in the trips (i, n - i, 0, i),
  takes 3 ms for 10,000, 0.1 s for 100,000 and about 5 s for a million.
- With margins, the stand-ins cost up to the number of leads times the number of other rows. If half
  of the trips are leads, that's 15 ms for 10,000 and 2 s for 100,000, and it can be four times as
  long, or more, if the trips are shuffled. With margins, the two cases above can also take twice as
  long.

## What's proved, and what's tested
All four Go calls go through one Stet function, `arrange` in trips.stet. The proofs are of that
function, and hold for every input. They don't cover the C and Go around it, its speed, or a call
that runs out of memory.

**These rules about the rows are proved:**
- All columns move together, no row is lost or duplicated, and each row's source is right.
- No trip is ahead of one that beats it.
- The layers are in order, and each trip is in the first layer after all the trips that beat it. So
  nothing in a layer beats another member.
- Each layer goes by price, and that order starts again only where the page ends and where the leads
  do. So layer 0 has up to four groups: the leads on the page, the other rows on it, the leads after
  it, and the rest.
- Equal trips stay in the order that they came, even if the page ends between them, except that a
  saved trip is the first of its equals. It also counts as the first wherever a tie is settled.
- The saved trip's position in the answer is that of the very row that was named.

**So are these about the page:**
- The first row is a cheapest trip, and the page is full if there are enough trips.
- A page of four or more has the best trip of the whole search on every count, whatever is saved. A
  smaller page has as many of them as fit, in the order of price, duration, stops and departure gap.
- The page takes whole layers while they fit. In the next layer, its places go first to the best on
  each count, then to a saved trip that the picks would otherwise pass over, then to any leads, and
  then to the other rows.
- Among the leads, and then among the other rows, each pick is the trip that's farthest from all
  that are already on the page, by the exact distance in NOTES.md, and the cheaper wins a tie.
  That's what "well spaced" means here. It needn't be the most spread-out page there is, and two
  kept trips may be very alike.
- A saved trip that nothing beats is on the page, unless the best on each count take every place. A
  beaten one is on it just if the layers before its own leave room, so it can miss even a large
  page.
- If the page shows the same trip twice, it leaves out no trip of that layer that's different from
  all that it shows. It may leave out a different trip of a later layer.

**So are these about margins:**
- The first rows are exactly the leads, as [Margins](#margins) defines them, and the answer says how
  many there are. A saved trip is a lead just if nothing beats it. A call without margins has none.
- Every trip has a lead that can stand in for it, however large the counts and margins.
- Each row's stand-in is the one that [Margins](#margins) describes.

**And so are these about refusals:**
- It refuses a page size under 1, columns of different lengths, a negative count, a negative margin
  and a saved position that isn't in the input, and nothing else. The error names the first of those
  that applies, and for a negative count, the first row that has one.
- A refused call moves nothing.
- It always ends, and never panics, though it can run out of memory.

**It's checked on every call** that the columns don't overlap, before any of those refusals.

**These are only tested:**
- The whole answer matches a plain version of the rules, which has its own arithmetic.
- The order of the input makes no difference to the columns.
- The page size changes no lead or stand-in, and margins don't change which rows are on a page that
  has room for layer 0. Both follow from proved rules, but no claim compares two calls.
- Saving a trip that's on the page leaves the columns as they'd be with nothing saved, apart from
  the exception [above](#a-saved-trip). That compares two calls too.
- The finished page isn't crowded, in a call with no margins or saved trip. Each trip that was
  picked for being different is at least as far from the rest of the page as any trip that was left
  out of its layer is from the page.
- A page that whole layers fill exactly takes about as long as a small one.
- Running out of memory moves nothing and leaks nothing. On some 12,000 searches, with and without
  margins and a saved trip, a test in C fails each allocation in turn, and sees that nothing,
  however small, is allocated once a column has moved. The compiler does check that nothing is
  allocated while the columns are being written.
- The Go package passes each call's arguments on, and its answer or error back. Its tests include
  overlapping columns, calls from many goroutines at once and, on Linux, leaks. They also run under
  cgo's pointer checks and the race detector, which sees only the Go side of a call.
- The Go program above works from a module of its own, vendored or not.

`stet prove --thorough` checks the proofs, and `stet test --thorough --scripts` runs all the tests.

## Which file holds what
| File | What it holds |
|-|-|
| trips.stet | `arrange`, with all that it promises. Start reading here. |
| trip.stet, margins.stet | What it means for a trip to beat another, or to stand in for it |
| layering.stet, frontier.stet | The first step, which sorts the trips into layers |
| leads.stet, stand_ins.stet | The two steps for margins, which find the leads and the stand-ins |
| first_page.stet | The step that picks the page |
| kept.stet, moving.stet | Finding the best on each count, and moving rows to the front of a layer |
| spacing.stet, distance.stet, length.stet, wide.stet | Picking the farthest trip, in exact arithmetic |
| rules.stet, page_rules.stet, lead_rules.stet, kept_rules.stet | The words that the claims use, apart from the code that they check |
| proofs/ | The longer lemmas, and the searches that the prover has saved |
| *.tests | Each module's tests, and in model.tests, the plain version of the rules |
| hosts/go/ | The Go package, its tests and the demo |
| test/ | The scripts that run the tests in Go and C, and the program above |
| SPEC.md, NOTES.md | The owner's brief, and the rules that must always hold, with a few finer ones |
