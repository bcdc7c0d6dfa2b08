// Demo plays the search service. It makes up a day's itineraries, and prints their first page.
package main

import (
	"bufio"
	"flag"
	"fmt"
	"io"
	"log"
	"math/rand"
	"os"

	"trips"
)

const preferredDeparture = 9 * 60

// It isn't worth paying more to save half an hour, or to leave an hour nearer the preferred time.
var margins = trips.Margins{Duration: 30, Stops: 0, DepartureGap: 60}

// An itinerary is the service's own record, of which the library only sees four numbers.
type itinerary struct {
	flight                         string
	cents, minutes, stops, departs int64
}

// search makes up itineraries in which each stop saves money and costs time.
func search(count uint) []itinerary {
	rng := rand.New(rand.NewSource(1))
	found := make([]itinerary, count)
	for i := range found {
		stops := rng.Int63n(3)
		found[i] = itinerary{
			flight:  fmt.Sprintf("ST%04d", i),
			cents:   64_000 - 19_000*stops + rng.Int63n(90_000),
			minutes: 420 + 100*stops + 5*rng.Int63n(8+60*stops),
			stops:   stops,
			departs: 5*60 + 5*rng.Int63n(18*12),
		}
	}
	return found
}

func printFirstPage(to io.Writer, found []itinerary, pageSize int) error {
	var columns trips.Columns
	for _, it := range found {
		gap := max(it.departs-preferredDeparture, preferredDeparture-it.departs)
		columns.Prices = append(columns.Prices, it.cents)
		columns.Durations = append(columns.Durations, it.minutes)
		columns.Stops = append(columns.Stops, it.stops)
		columns.DepartureGaps = append(columns.DepartureGaps, gap)
	}

	arranged, err := trips.ArrangeWithMargins(columns, pageSize, margins)
	if err != nil {
		return err
	}

	// A service could list these under their lead.
	standsInFor := make([]int, len(found))
	for _, lead := range arranged.StandIns[arranged.Leads:] {
		standsInFor[lead]++
	}

	out := bufio.NewWriter(to)
	fmt.Fprintf(out, "%d of %d itineraries, for a departure near 09:00\n", arranged.Shown, len(found))
	fmt.Fprintf(out, "leads: %d\n", arranged.Leads)
	fmt.Fprintln(out, "flight    price  duration  stops  departs  layer  stands in for")
	for row, source := range arranged.Sources[:arranged.Shown] {
		it := found[source]
		fmt.Fprintf(out, "%s  %4d.%02d  %4dh%02dm  %5d    %02d:%02d  %5d  %13d\n", it.flight,
			it.cents/100, it.cents%100, it.minutes/60, it.minutes%60, it.stops,
			it.departs/60, it.departs%60, arranged.Layers[row], standsInFor[row])
	}
	return out.Flush()
}

func main() {
	count := flag.Uint("trips", 5000, "how many itineraries to make up")
	pageSize := flag.Int("page", 8, "how many of them the first page holds")
	flag.Parse()

	log.SetFlags(0)
	if err := printFirstPage(os.Stdout, search(*count), *pageSize); err != nil {
		log.Fatal(err)
	}
}
