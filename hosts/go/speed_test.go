package trips

import (
	"fmt"
	"testing"
)

// Each shape of input is the hardest for some part of the library, apart from the first.
var shapes = []struct {
	name string
	rows func(size int) []row
}{
	{"search", func(size int) []row { return search(size, 1) }},
	{"all-equal", func(size int) []row {
		return rowsOf(size, func(int64) row { return row{1, 1, 1, 1} })
	}},
	{"a-layer-each", func(size int) []row {
		return rowsOf(size, func(i int64) row { return row{i, i, 0, i} })
	}},
	{"price-against-duration", func(size int) []row {
		return rowsOf(size, func(i int64) row { return row{i, int64(size) - i, 0, 0} })
	}},
	{"duration-against-gap", func(size int) []row {
		return rowsOf(size, func(i int64) row { return row{i, i, 0, int64(size) - i} })
	}},
	// Each of these goes at the front of a staircase, where those above go at the end.
	{"gap-against-duration", func(size int) []row {
		return rowsOf(size, func(i int64) row { return row{i, int64(size) - i, 0, i} })
	}},
	// These ranges are too large for a distance to fit in 64 bits.
	{"huge-counts", func(size int) []row {
		return rowsOf(size, func(i int64) row { return row{i << 40, (int64(size) - i) << 40, 0, 0} })
	}},
	// No real search has so many different numbers of stops. This takes quadratic time.
	{"duration-against-stops", func(size int) []row {
		return rowsOf(size, func(i int64) row { return row{i, i, int64(size) - i, 0} })
	}},
}

func TestThousandsOfTripsOfEachShape(t *testing.T) {
	for _, shape := range shapes {
		for _, pageSize := range []int{20, 4999} {
			if err := brokenRule(shape.rows(5000), pageSize); err != nil {
				t.Errorf("%s, with a page of %d: %v", shape.name, pageSize, err)
			}
		}
	}
}

func BenchmarkArrange(b *testing.B) {
	for _, shape := range shapes {
		for _, size := range []int{1000, 10_000} {
			b.Run(fmt.Sprintf("%s/%d", shape.name, size), func(b *testing.B) {
				rows := shape.rows(size)
				for range b.N {
					b.StopTimer()
					columns := columnsOf(rows...)
					b.StartTimer()
					if _, err := Arrange(columns, 20); err != nil {
						b.Fatal(err)
					}
				}
			})
		}
	}
}
