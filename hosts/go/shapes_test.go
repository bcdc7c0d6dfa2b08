package trips

import "testing"

// Each shape of input is the hardest for some part of the library, apart from the first. Its
// margins leave a few dozen leads at most.
var shapes = []struct {
	name string
	make func(size int64) ([]row, Margins)
}{
	{"search", func(size int64) ([]row, Margins) {
		return search(int(size), 1), Margins{Duration: 15, DepartureGap: 30}
	}},
	{"all-equal", func(size int64) ([]row, Margins) {
		return rowsOf(int(size), func(int64) row { return row{1, 1, 1, 1} }), Margins{}
	}},
	{"a-layer-each", func(size int64) ([]row, Margins) {
		return rowsOf(int(size), func(i int64) row { return row{i, i, 0, i} }), Margins{}
	}},
	{"price-against-duration", func(size int64) ([]row, Margins) {
		rows := rowsOf(int(size), func(i int64) row { return row{i, size - i, 0, 0} })
		return rows, Margins{Duration: size / 48}
	}},
	{"duration-against-gap", func(size int64) ([]row, Margins) {
		rows := rowsOf(int(size), func(i int64) row { return row{i, i, 0, size - i} })
		return rows, Margins{DepartureGap: size / 48}
	}},
	// Each of these goes at the front of a staircase, where those above go at the end.
	{"gap-against-duration", func(size int64) ([]row, Margins) {
		rows := rowsOf(int(size), func(i int64) row { return row{i, size - i, 0, i} })
		return rows, Margins{Duration: size / 48}
	}},
	// These ranges are too large for a distance to fit in 64 bits.
	{"huge-counts", func(size int64) ([]row, Margins) {
		rows := rowsOf(int(size), func(i int64) row { return row{i << 40, (size - i) << 40, 0, 0} })
		return rows, Margins{Duration: (size / 48) << 40}
	}},
	// No real search has so many different numbers of stops. This takes quadratic time.
	{"duration-against-stops", func(size int64) ([]row, Margins) {
		rows := rowsOf(int(size), func(i int64) row { return row{i, i, size - i, 0} })
		return rows, Margins{Stops: size / 48}
	}},
	// In these three, nearly every row needs the last of the leads as its stand-in.
	{"leads-then-copies", func(size int64) ([]row, Margins) {
		return afterLeads(size, func(int64) row { return row{47, 0, 0, size} }), Margins{}
	}},
	{"leads-then-a-layer-each", func(size int64) ([]row, Margins) {
		return afterLeads(size, func(i int64) row { return row{i, i, 0, size} }), Margins{}
	}},
	{"leads-then-small-gains", func(size int64) ([]row, Margins) {
		rows := afterLeads(size, func(i int64) row { return row{i, 0, 0, size - i} })
		return rows, Margins{DepartureGap: size}
	}},
}

// afterLeads begins with 48 trips that each gain far more than a margin on the one before.
func afterLeads(size int64, at func(i int64) row) []row {
	return rowsOf(int(size), func(i int64) row {
		if i < 48 {
			return row{i, 0, 0, size + 2*size*(47-i)}
		}
		return at(i)
	})
}

func TestThousandsOfTripsOfEachShape(t *testing.T) {
	for _, shape := range shapes {
		t.Run(shape.name, func(t *testing.T) {
			t.Parallel()
			for _, c := range []struct {
				call call
				size int64
			}{{plainCall, 5000}, {marginsCall, 2000}} {
				rows, margins := shape.make(c.size)
				for _, pageSize := range []int{20, len(rows) - 1} {
					if err := brokenRule(c.call, rows, request{pageSize, margins, 0}); err != nil {
						t.Error(err)
					}
				}
			}
		})
	}
}
