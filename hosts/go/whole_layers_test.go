package trips

import (
	"errors"
	"math/rand"
	"slices"
	"testing"
	"time"
)

func TestAPageThatIsExactlyAHugeLayerIsQuick(t *testing.T) {
	const size, pageSize = 100_000, 50_000
	rows := rowsOf(size, func(i int64) row { return row{i, pageSize - i%pageSize, 0, 0} })
	sources, layers := make([]int, size), make([]int, size)
	for i := range size {
		sources[i], layers[i] = i, i/pageSize
	}

	// All three take a few hundredths of a second, so this leaves room for a busy machine.
	start := time.Now()
	plain, plainErr := Arrange(columnsOf(rows...), pageSize)
	saving, savingErr := ArrangeWithSaved(columnsOf(rows...), pageSize, size-1)
	got, err := ArrangeWithMargins(columnsOf(rows...), pageSize, Margins{Duration: 1000})
	if took := time.Since(start); took > 3*time.Second {
		t.Errorf("the three calls took %v", took)
	}
	if err := errors.Join(plainErr, savingErr, err); err != nil {
		t.Fatal(err)
	}

	for _, each := range []Arrangement{plain, saving.Arrangement, got.Arrangement} {
		if each.Shown != pageSize || !slices.Equal(each.Layers, layers) {
			t.Errorf("the layers are wrong, or the page of %d is", each.Shown)
		}
	}
	if !slices.Equal(plain.Sources, sources) || !slices.Equal(saving.Sources, sources) {
		t.Error("the trips aren't in the order that they came")
	}
	if saving.Saved != size-1 {
		t.Errorf("the saved trip is row %d", saving.Saved)
	}
	if got.Leads != 51 || slices.Max(got.Sources[:pageSize]) != pageSize-1 {
		t.Errorf("the page has other trips, or %d leads is wrong", got.Leads)
	}
}

// drawLayers returns shuffled trips in a few layers of thousands, and where each layer ends.
func drawLayers(rng *rand.Rand) (rows []row, ends []int) {
	for layer := range 2 + rng.Int63n(3) {
		size, least := 4000+rng.Int63n(6000), 10_000*layer
		rows = append(rows, rowsOf(int(size), func(i int64) row {
			return row{least + i, least + size - i, 0, 0}
		})...)
		ends = append(ends, len(rows))
	}
	rng.Shuffle(len(rows), func(i, j int) { rows[i], rows[j] = rows[j], rows[i] })
	return rows, ends
}

func TestAPageOfWholeLayersTakesAboutAsLongAsASmallOne(t *testing.T) {
	for seed := range int64(6) {
		rng := rand.New(rand.NewSource(seed))
		rows, ends := drawLayers(rng)
		margins, saved := Margins{Duration: 200 + rng.Int63n(1000)}, rng.Intn(len(rows))
		for name, call := range map[string]func(Columns, int) (any, error){
			"Arrange": func(c Columns, size int) (any, error) { return Arrange(c, size) },
			"ArrangeWithMargins": func(c Columns, size int) (any, error) {
				return ArrangeWithMargins(c, size, margins)
			},
			"ArrangeWithSaved": func(c Columns, size int) (any, error) {
				return ArrangeWithSaved(c, size, saved)
			},
			"ArrangeWithMarginsAndSaved": func(c Columns, size int) (any, error) {
				return ArrangeWithMarginsAndSaved(c, size, margins, saved)
			},
		} {
			timeOf := func(pageSize int) time.Duration {
				columns := columnsOf(rows...)
				start := time.Now()
				if _, err := call(columns, pageSize); err != nil {
					t.Fatal(err)
				}
				return time.Since(start)
			}

			for _, pageSize := range ends {
				// The two take turns, and the best times count, so that a busy machine matters little.
				small, whole := timeOf(20), timeOf(pageSize)
				for try := 0; try < 20 && whole > 2*small; try++ {
					small, whole = min(small, timeOf(20)), min(whole, timeOf(pageSize))
				}
				if whole > 2*small {
					t.Fatalf("%s, seed %d: a page of %d took %v, and one of 20 took %v",
						name, seed, pageSize, whole, small)
				}
			}
		}
	}
}
