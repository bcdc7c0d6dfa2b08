package trips

import (
	"errors"
	"slices"
	"testing"
	"time"
)

func TestAPageThatIsExactlyAHugeLayerIsQuick(t *testing.T) {
	const size, pageSize = 100_000, 50_000
	rows := rowsOf(size, func(i int64) row { return row{i, pageSize - i%pageSize, 0, 0} })
	sources, layers := make([]int, size), make([]int, size)
	for i := range size {
		sources[i], layers[i] = i, i/pageSize
	}

	// All three take a few hundredths of a second, so this leaves room for a busy machine.
	start := time.Now()
	plain, plainErr := Arrange(columnsOf(rows...), pageSize)
	saving, savingErr := ArrangeWithSaved(columnsOf(rows...), pageSize, size-1)
	got, err := ArrangeWithMargins(columnsOf(rows...), pageSize, Margins{Duration: 1000})
	if took := time.Since(start); took > 3*time.Second {
		t.Errorf("the three calls took %v", took)
	}
	if err := errors.Join(plainErr, savingErr, err); err != nil {
		t.Fatal(err)
	}

	for _, each := range []Arrangement{plain, saving.Arrangement, got.Arrangement} {
		if each.Shown != pageSize || !slices.Equal(each.Layers, layers) {
			t.Errorf("the layers are wrong, or the page of %d is", each.Shown)
		}
	}
	if !slices.Equal(plain.Sources, sources) || !slices.Equal(saving.Sources, sources) {
		t.Error("the trips aren't in the order that they came")
	}
	if saving.Saved != size-1 {
		t.Errorf("the saved trip is row %d", saving.Saved)
	}
	if got.Leads != 51 || slices.Max(got.Sources[:pageSize]) != pageSize-1 {
		t.Errorf("the page has other trips, or %d leads is wrong", got.Leads)
	}
}
