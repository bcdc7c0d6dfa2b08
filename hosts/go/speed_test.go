package trips

import (
	"errors"
	"fmt"
	"math/rand"
	"slices"
	"testing"
	"time"
)

func TestAPageThatIsExactlyAHugeLayerIsQuick(t *testing.T) {
	const size, pageSize = 100_000, 50_000
	rows := rowsOf(size, func(i int64) row { return row{i, pageSize - i%pageSize, 0, 0} })
	sources, layers := make([]int, size), make([]int, size)
	for i := range size {
		sources[i], layers[i] = i, i/pageSize
	}

	for _, call := range calls {
		// A call takes about a hundredth of a second, so this leaves room for a busy machine.
		columns, start := columnsOf(rows...), time.Now()
		got, err := call.run(columns, request{pageSize, Margins{Duration: 1000}, size - 1})
		if took := time.Since(start); err != nil || took > time.Second {
			t.Fatalf("%s took %v, and gave the error %v", call.name, took, err)
		}

		if got.Shown != pageSize || !slices.Equal(got.Layers, layers) {
			t.Errorf("%s: the layers are wrong, or the page of %d is", call.name, got.Shown)
		}
		if !call.takesMargins && !slices.Equal(got.Sources, sources) {
			t.Errorf("%s: the trips aren't in the order that they came", call.name)
		}
		if call.takesMargins && (got.Leads != 51 || slices.Max(got.Sources[:pageSize]) != pageSize-1) {
			t.Errorf("%s: the page has other trips, or %d leads is wrong", call.name, got.Leads)
		}
		if call.takesSaved && got.Saved != size-1 {
			t.Errorf("%s: the saved trip is row %d", call.name, got.Saved)
		}
	}
}

// drawLayers returns shuffled trips in a few layers of thousands, and where each layer ends.
func drawLayers(rng *rand.Rand) (rows []row, ends []int) {
	for layer := range 2 + rng.Int63n(3) {
		size, least := 4000+rng.Int63n(6000), 10_000*layer
		rows = append(rows, rowsOf(int(size), func(i int64) row {
			return row{least + i, least + size - i, 0, 0}
		})...)
		ends = append(ends, len(rows))
	}
	rng.Shuffle(len(rows), func(i, j int) { rows[i], rows[j] = rows[j], rows[i] })
	return rows, ends
}

func TestAPageOfWholeLayersTakesAboutAsLongAsASmallOne(t *testing.T) {
	for seed := range int64(6) {
		rng := rand.New(rand.NewSource(seed))
		rows, ends := drawLayers(rng)
		margins, savedSource := Margins{Duration: 200 + rng.Int63n(1000)}, rng.Intn(len(rows))
		for _, call := range calls {
			timeOf := func(pageSize int) time.Duration {
				columns := columnsOf(rows...)
				start := time.Now()
				if _, err := call.run(columns, request{pageSize, margins, savedSource}); err != nil {
					t.Fatal(err)
				}
				return time.Since(start)
			}

			for _, pageSize := range ends {
				// The two take turns, and the best times count, so that a busy machine matters little.
				small, whole := timeOf(20), timeOf(pageSize)
				for try := 0; try < 20 && whole > 2*small; try++ {
					small, whole = min(small, timeOf(20)), min(whole, timeOf(pageSize))
				}
				if whole > 2*small {
					t.Fatalf("%s, seed %d: a page of %d took %v, and one of 20 took %v",
						call.name, seed, pageSize, whole, small)
				}
			}
		}
	}
}

func BenchmarkArrange(b *testing.B) {
	for _, shape := range shapes {
		for _, size := range []int64{1000, 10_000} {
			b.Run(fmt.Sprintf("%s/%d", shape.name, size), func(b *testing.B) {
				rows, _ := shape.make(size)
				for range b.N {
					b.StopTimer()
					columns := columnsOf(rows...)
					b.StartTimer()
					if _, err := Arrange(columns, 20); err != nil {
						b.Fatal(err)
					}
				}
			})
		}
	}
}

// Calls with and without margins take turns, so that a busy machine slows them alike.
func BenchmarkMargins(b *testing.B) {
	for _, shape := range shapes {
		for _, size := range []int64{1000, 10_000, 100_000} {
			b.Run(fmt.Sprintf("%s/%d", shape.name, size), func(b *testing.B) {
				rows, margins := shape.make(size)
				var without, with time.Duration
				for range b.N {
					columns := columnsOf(rows...)
					start := time.Now()
					_, plainErr := Arrange(columns, 20)
					without += time.Since(start)

					columns = columnsOf(rows...)
					start = time.Now()
					got, err := ArrangeWithMargins(columns, 20, margins)
					with += time.Since(start)
					if err := errors.Join(plainErr, err); err != nil {
						b.Fatal(err)
					}
					b.ReportMetric(float64(got.Leads), "leads")
				}
				b.ReportMetric(float64(with)/float64(b.N), "ns/op")
				b.ReportMetric(float64(with)/float64(without), "times-as-long")
			})
		}
	}
}
