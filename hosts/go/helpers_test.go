package trips

import (
	"math/rand"
	"slices"
)

// A request has what the calls take besides the columns. Each call uses only its own parts.
type request struct {
	pageSize    int
	margins     Margins
	savedSource int
}

// An answer has room for what any call returns.
type answer = ArrangementWithLeadsAndSaved

// A call is one of the package's four, in a form that lets a test treat them alike.
type call struct {
	name                     string
	takesMargins, takesSaved bool
	run                      func(Columns, request) (answer, error)
}

var (
	plainCall = call{
		name: "Arrange",
		run: func(c Columns, r request) (got answer, err error) {
			got.Arrangement, err = Arrange(c, r.pageSize)
			return got, err
		},
	}
	marginsCall = call{
		name:         "ArrangeWithMargins",
		takesMargins: true,
		run: func(c Columns, r request) (got answer, err error) {
			got.ArrangementWithLeads, err = ArrangeWithMargins(c, r.pageSize, r.margins)
			return got, err
		},
	}
	savedCall = call{
		name:       "ArrangeWithSaved",
		takesSaved: true,
		run: func(c Columns, r request) (answer, error) {
			got, err := ArrangeWithSaved(c, r.pageSize, r.savedSource)
			return answer{ArrangementWithLeads{Arrangement: got.Arrangement}, got.Saved}, err
		},
	}
	marginsAndSavedCall = call{
		name:         "ArrangeWithMarginsAndSaved",
		takesMargins: true,
		takesSaved:   true,
		run: func(c Columns, r request) (answer, error) {
			return ArrangeWithMarginsAndSaved(c, r.pageSize, r.margins, r.savedSource)
		},
	}

	calls = []call{plainCall, marginsCall, savedCall, marginsAndSavedCall}
)

var usualMargins = Margins{Duration: 30, Stops: 0, DepartureGap: 60}

type row = [4]int64

// Nothing beats any of these, and row 5 is a copy of row 2.
var nineUnbeaten = []row{
	{200, 900, 2, 300}, {500, 420, 0, 200}, {300, 700, 1, 0}, {1100, 440, 0, 150}, {250, 760, 1, 400},
	{300, 700, 1, 0}, {400, 560, 1, 100}, {520, 430, 0, 180}, {310, 680, 1, 40},
}

// The same but for row 7, which row 1 beats.
var nineWithOneBeaten = slices.Replace(slices.Clone(nineUnbeaten), 7, 8, row{1200, 450, 0, 160})

func columnsOf(rows ...row) Columns {
	var c Columns
	for _, r := range rows {
		c.Prices = append(c.Prices, r[0])
		c.Durations = append(c.Durations, r[1])
		c.Stops = append(c.Stops, r[2])
		c.DepartureGaps = append(c.DepartureGaps, r[3])
	}
	return c
}

func rowsOf(size int, at func(i int64) row) []row {
	rows := make([]row, size)
	for i := range rows {
		rows[i] = at(int64(i))
	}
	return rows
}

// search makes up itineraries in which each stop saves money and costs time.
func search(size int, seed int64) []row {
	rng := rand.New(rand.NewSource(seed))
	return rowsOf(size, func(int64) row {
		stops := rng.Int63n(4)
		price := 60_000 - 12_000*stops + rng.Int63n(90_000)
		return row{price, 420 + 90*stops + rng.Int63n(40+300*stops), stops, 5 * rng.Int63n(144)}
	})
}
