# Trips Worth Showing First

A library for a Go search service, written in Stet. It rearranges itineraries in place into layers
of unbeaten trade-offs, and picks a varied first page.

You pass four integer columns: price, duration, stops, and distance from the preferred departure
time. Lower is better, in whatever units you like. One trip *beats* another if it's at least as good
on every count and better on one. Layer 0 has the trips that nothing beats, layer 1 has those that
only layer 0 beats, and so on.

The first page begins with a cheapest trip, and takes whole layers while they fit. From the layer
that doesn't fit, it keeps adding the trip that's least like any that it already has.

## Build it, and try the demo
You need Go 1.22 or later, and a C compiler for cgo.
```sh
stet release trips.stet --lib c -o hosts/go/lib
cd hosts/go
go test ./...
go run ./cmd/demo
```
```text
8 of 5000 itineraries, for a departure near 09:00
flight    price  duration  stops  departs  layer
ST0020   260.41    16h00m      2    13:25      0
ST1779   265.34    11h20m      2    22:30      0
ST2705   452.62     8h40m      1    20:20      0
ST1955   452.66    14h00m      1    09:50      0
ST1602   454.25    10h45m      1    14:05      0
ST3765   471.93    10h55m      2    09:10      0
ST2187   641.27     7h05m      0    16:15      0
ST3048  1194.10     7h10m      0    09:00      0
```

## Call it
In your service's module, with the path to this folder in place of `../trips`:
```sh
go mod edit -require trips@v0.0.0 -replace trips=../trips/hosts/go
```
```go
package main

import (
	"fmt"
	"log"

	"trips"
)

func main() {
	fares := []string{"beaten", "nonstop", "cheap"}
	columns := trips.Columns{
		Prices:        []int64{400, 300, 100},
		Durations:     []int64{410, 90, 310},
		Stops:         []int64{2, 0, 1},
		DepartureGaps: []int64{60, 20, 30},
	}

	arranged, err := trips.Arrange(columns, 2)
	if err != nil {
		log.Fatal(err)
	}

	// The columns have moved, and Sources says where each row came from.
	for row, source := range arranged.Sources[:arranged.Shown] {
		fmt.Println(fares[source], columns.Prices[row]) // cheap 100, and then nonstop 300
	}
}
```
`Arrange` returns an error, and moves nothing, if the page size is under 1, a count is negative, or
the columns differ in length or overlap. Goroutines may call it at once, each with its own columns.

A page of 20 takes about 0.3 ms from 1,000 trips and 5 ms from 10,000, with scratch memory in
proportion to the number of trips. A larger page costs its size times that of the layer it's picked
from. Thousands of different numbers of stops are slow too: 70 ms for 10,000. To time it yourself,
run `go test -bench .` in hosts/go.

## What's proved, and what's tested
Proved for every input, of `arrange` in trips.stet:
- No trip is ahead of one that beats it.
- The layers are in order, and each trip is in the first layer after all the trips that beat it. So
  nothing in a layer beats another member.
- All columns move together, no row is lost or duplicated, and each row's source is right.
- The first row is a cheapest trip, and the page is full if there are enough trips.
- It refuses just a page size under 1, uneven columns and negative counts, and then moves nothing.
- It always ends, and never panics, though it can run out of memory.

Only tested:
- That the page is well spaced, and the order of the trips within a layer.
- Which error a refusal gives.
- The Go package, including calls from many goroutines at once.

Overlapping columns are checked for on every call. NOTES.md has the finer rules, and the questions
that the spec left open.
