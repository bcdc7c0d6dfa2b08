package trips

import (
	"errors"
	"fmt"
	"testing"
	"time"
)

// Each shape of input is the hardest for some part of the library, apart from the first.
var shapes = []struct {
	name string
	rows func(size int) []row
}{
	{"search", func(size int) []row { return search(size, 1) }},
	{"all-equal", func(size int) []row {
		return rowsOf(size, func(int64) row { return row{1, 1, 1, 1} })
	}},
	{"a-layer-each", func(size int) []row {
		return rowsOf(size, func(i int64) row { return row{i, i, 0, i} })
	}},
	{"price-against-duration", func(size int) []row {
		return rowsOf(size, func(i int64) row { return row{i, int64(size) - i, 0, 0} })
	}},
	{"duration-against-gap", func(size int) []row {
		return rowsOf(size, func(i int64) row { return row{i, i, 0, int64(size) - i} })
	}},
	// Each of these goes at the front of a staircase, where those above go at the end.
	{"gap-against-duration", func(size int) []row {
		return rowsOf(size, func(i int64) row { return row{i, int64(size) - i, 0, i} })
	}},
	// These ranges are too large for a distance to fit in 64 bits.
	{"huge-counts", func(size int) []row {
		return rowsOf(size, func(i int64) row { return row{i << 40, (int64(size) - i) << 40, 0, 0} })
	}},
	// No real search has so many different numbers of stops. This takes quadratic time.
	{"duration-against-stops", func(size int) []row {
		return rowsOf(size, func(i int64) row { return row{i, i, int64(size) - i, 0} })
	}},
}

func TestThousandsOfTripsOfEachShape(t *testing.T) {
	for _, shape := range shapes {
		for _, pageSize := range []int{20, 4999} {
			if err := brokenRule(plainCall, shape.rows(5000), request{pageSize: pageSize}); err != nil {
				t.Errorf("%s: %v", shape.name, err)
			}
		}
	}
}

func BenchmarkArrange(b *testing.B) {
	for _, shape := range shapes {
		for _, size := range []int{1000, 10_000} {
			b.Run(fmt.Sprintf("%s/%d", shape.name, size), func(b *testing.B) {
				rows := shape.rows(size)
				for range b.N {
					b.StopTimer()
					columns := columnsOf(rows...)
					b.StartTimer()
					if _, err := Arrange(columns, 20); err != nil {
						b.Fatal(err)
					}
				}
			})
		}
	}
}

// Each of these has a few dozen leads. In the last three, nearly every row needs the last of them.
var shapesWithMargins = []struct {
	name string
	make func(size int64) ([]row, Margins)
}{
	{"search", func(size int64) ([]row, Margins) {
		return search(int(size), 1), Margins{Duration: 15, DepartureGap: 30}
	}},
	{"price-against-duration", func(size int64) ([]row, Margins) {
		rows := rowsOf(int(size), func(i int64) row { return row{i, size - i, 0, 0} })
		return rows, Margins{Duration: size / 48}
	}},
	{"copies", func(size int64) ([]row, Margins) {
		return afterLeads(size, func(int64) row { return row{47, 0, 0, size} }), Margins{}
	}},
	{"a-layer-each", func(size int64) ([]row, Margins) {
		return afterLeads(size, func(i int64) row { return row{i, i, 0, size} }), Margins{}
	}},
	{"small-gains", func(size int64) ([]row, Margins) {
		rows := afterLeads(size, func(i int64) row { return row{i, 0, 0, size - i} })
		return rows, Margins{DepartureGap: size}
	}},
}

// afterLeads begins with 48 trips that each gain far more than a margin on the one before.
func afterLeads(size int64, at func(i int64) row) []row {
	return rowsOf(int(size), func(i int64) row {
		if i < 48 {
			return row{i, 0, 0, size + 2*size*(47-i)}
		}
		return at(i)
	})
}

func TestThousandsOfTripsOfEachShapeWithMargins(t *testing.T) {
	for _, shape := range shapesWithMargins {
		rows, margins := shape.make(2000)
		for _, pageSize := range []int{20, 1999} {
			if err := brokenRule(marginsCall, rows, request{pageSize: pageSize, margins: margins}); err != nil {
				t.Errorf("%s: %v", shape.name, err)
			}
		}
	}
}

// Calls with and without margins take turns, so that a busy machine slows them alike.
func BenchmarkMargins(b *testing.B) {
	for _, shape := range shapesWithMargins {
		for _, size := range []int64{1000, 10_000, 100_000} {
			b.Run(fmt.Sprintf("%s/%d", shape.name, size), func(b *testing.B) {
				rows, margins := shape.make(size)
				var without, with time.Duration
				for range b.N {
					columns := columnsOf(rows...)
					start := time.Now()
					_, plainErr := Arrange(columns, 20)
					without += time.Since(start)

					columns = columnsOf(rows...)
					start = time.Now()
					got, err := ArrangeWithMargins(columns, 20, margins)
					with += time.Since(start)
					if err := errors.Join(plainErr, err); err != nil {
						b.Fatal(err)
					}
					b.ReportMetric(float64(got.Leads), "leads")
				}
				b.ReportMetric(float64(with)/float64(b.N), "ns/op")
				b.ReportMetric(float64(with)/float64(without), "times-as-long")
			})
		}
	}
}
