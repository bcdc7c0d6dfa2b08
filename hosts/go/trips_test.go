package trips

import (
	"cmp"
	"errors"
	"fmt"
	"math/rand"
	"reflect"
	"slices"
	"strings"
	"sync"
	"testing"
)

type row = [4]int64

func columnsOf(rows ...row) Columns {
	var c Columns
	for _, r := range rows {
		c.Prices = append(c.Prices, r[0])
		c.Durations = append(c.Durations, r[1])
		c.Stops = append(c.Stops, r[2])
		c.DepartureGaps = append(c.DepartureGaps, r[3])
	}
	return c
}

func rowsOf(size int, at func(i int64) row) []row {
	rows := make([]row, size)
	for i := range rows {
		rows[i] = at(int64(i))
	}
	return rows
}

// search makes up itineraries in which each stop saves money and costs time.
func search(size int, seed int64) []row {
	rng := rand.New(rand.NewSource(seed))
	return rowsOf(size, func(int64) row {
		stops := rng.Int63n(4)
		price := 60_000 - 12_000*stops + rng.Int63n(90_000)
		return row{price, 420 + 90*stops + rng.Int63n(40+300*stops), stops, 5 * rng.Int63n(144)}
	})
}

func beats(a, b row) bool {
	return a[0] <= b[0] && a[1] <= b[1] && a[2] <= b[2] && a[3] <= b[3] && a != b
}

// brokenRule arranges the rows, and checks the outcome by comparing every pair.
func brokenRule(before []row, pageSize int) error {
	columns := columnsOf(before...)
	got, err := Arrange(columns, pageSize)
	if err != nil {
		return err
	}
	return brokenCommonRule(before, pageSize, noneSaved, columns, got)
}

const noneSaved = -1

// brokenCommonRule checks the rules that hold with margins or without.
func brokenCommonRule(before []row, pageSize, saved int, columns Columns, got Arrangement) error {
	if len(got.Sources) != len(before) || len(got.Layers) != len(before) {
		return errors.New("the number of rows changed")
	}

	after := rowsOf(len(before), func(i int64) row { return before[got.Sources[i]] })
	if !reflect.DeepEqual(columns, columnsOf(after...)) {
		return errors.New("the columns didn't move together")
	}
	if !slices.IsSorted(got.Layers) {
		return errors.New("the layers are out of order")
	}
	if got.Shown != min(pageSize, len(before)) {
		return fmt.Errorf("the page has %d rows", got.Shown)
	}
	if slices.Min(columns.Prices[:got.Shown]) != slices.Min(columns.Prices) {
		return errors.New("the page lacks a cheapest trip")
	}
	for count := range min(pageSize, 4) {
		best := slices.MinFunc(before, func(a, b row) int {
			return cmp.Or(cmp.Compare(a[count], b[count]), slices.Compare(a[:], b[:]))
		})
		source := slices.Index(before, best)
		if saved != noneSaved && before[saved] == best {
			source = saved
		}
		if !slices.Contains(got.Sources[:got.Shown], source) {
			return fmt.Errorf("the page lacks %v, which is the best on count %d", best, count)
		}
	}

	seen := make([]bool, len(before))
	for i, trip := range after {
		if seen[got.Sources[i]] {
			return fmt.Errorf("row %d is a duplicate", i)
		}
		seen[got.Sources[i]] = true

		layer := 0
		for j, other := range after {
			if beats(other, trip) {
				if j > i {
					return fmt.Errorf("row %d is ahead of row %d, which beats it", i, j)
				}
				layer = max(layer, got.Layers[j]+1)
			}
		}
		if got.Layers[i] != layer {
			return fmt.Errorf("row %d is in layer %d, not %d", i, got.Layers[i], layer)
		}
	}
	return nil
}

func TestColumnsMoveInPlace(t *testing.T) {
	beaten, fast, cheap := row{400, 410, 2, 60}, row{300, 90, 0, 20}, row{100, 310, 1, 30}
	columns := columnsOf(beaten, fast, cheap)
	got, err := Arrange(columns, 2)
	want := Arrangement{Sources: []int{2, 1, 0}, Layers: []int{0, 0, 1}, Shown: 2}
	if err != nil || !reflect.DeepEqual(got, want) {
		t.Errorf("got %v, %v", got, err)
	}
	if !reflect.DeepEqual(columns, columnsOf(cheap, fast, beaten)) {
		t.Errorf("the columns are %v", columns)
	}
}

// Only this order treats the last three counts differently, so nothing else would notice if two of
// those columns were passed in each other's place.
func TestALayerGoesByPriceThenDurationThenStops(t *testing.T) {
	columns := columnsOf(row{1, 1, 1, 0}, row{1, 1, 0, 1}, row{1, 0, 1, 1}, row{0, 1, 1, 1})
	got, err := Arrange(columns, 4)
	if err != nil || !slices.Equal(got.Sources, []int{3, 2, 1, 0}) {
		t.Errorf("got %v, %v", got, err)
	}
}

func TestThePageIsSpreadOut(t *testing.T) {
	columns := columnsOf(rowsOf(9, func(i int64) row { return row{108 - i, 100 + i, 0, 0} })...)
	got, err := Arrange(columns, 3)
	if page := columns.Prices[:got.Shown]; err != nil || !slices.Equal(page, []int64{100, 104, 108}) {
		t.Errorf("got %v, %v", page, err)
	}
}

func TestColumnsMayBeNeighborsInOneArray(t *testing.T) {
	all := []int64{2, 1, 4, 3, 6, 5, 8, 7, 99}
	_, err := Arrange(Columns{all[0:2], all[2:4], all[4:6], all[6:8]}, 2)
	if err != nil || !slices.Equal(all, []int64{1, 2, 3, 4, 5, 6, 7, 8, 99}) {
		t.Errorf("got %v, %v", all, err)
	}
}

// Slides each column across each other one, from just before it to just after.
func TestColumnsThatShareAnyRowAreRefused(t *testing.T) {
	const size = 3
	for fixed := range 4 {
		for sliding := range 4 {
			if sliding == fixed {
				continue
			}
			for shift := -size; shift <= size; shift++ {
				all := []int64{9, 8, 7, 6, 5, 4, 3, 2, 1}
				c := [4][]int64{{3, 2, 1}, {3, 2, 1}, {3, 2, 1}, {3, 2, 1}}
				c[fixed], c[sliding] = all[size:][:size], all[size+shift:][:size]
				before := fmt.Sprint(all, c)

				_, err := Arrange(Columns{c[0], c[1], c[2], c[3]}, 2)
				moved := fmt.Sprint(all, c) != before
				ok := errors.Is(err, ErrStopped) && strings.Contains(err.Error(), "overlaps") && !moved
				if shift == -size || shift == size {
					ok = err == nil && moved
				}
				if !ok {
					t.Errorf("column %d at %+d from column %d: got %v, %v", sliding, shift, fixed, c, err)
				}
			}
		}
	}
}

func TestNoTrips(t *testing.T) {
	for _, none := range [][]int64{nil, {}} {
		got, err := Arrange(Columns{none, none, none, none}, 2)
		if err != nil || len(got.Sources) != 0 || len(got.Layers) != 0 || got.Shown != 0 {
			t.Errorf("got %v, %v", got, err)
		}
	}
}

func TestRefusalsChangeNothing(t *testing.T) {
	two := func() []int64 { return []int64{2, 1} }
	shared := two()
	for _, c := range []struct {
		columns  Columns
		pageSize int
		want     error
	}{
		{Columns{two(), two(), two(), two()}, 0, ErrNoRoomOnPage},
		{Columns{two(), two(), nil, two()}, 2, ErrUnevenColumns},
		{Columns{two(), two(), two(), []int64{2, -30}}, 2, NegativeCountError{Row: 1}},
		{Columns{two(), two(), shared, shared}, 2, ErrStopped},
	} {
		before := fmt.Sprint(c.columns)
		if _, err := Arrange(c.columns, c.pageSize); !errors.Is(err, c.want) {
			t.Errorf("got %v, want %v", err, c.want)
		}

		// Each of these comes before a negative margin.
		for _, margins := range []Margins{usualMargins, {Stops: -1}} {
			if _, err := ArrangeWithMargins(c.columns, c.pageSize, margins); !errors.Is(err, c.want) {
				t.Errorf("with margins %v: got %v, want %v", margins, err, c.want)
			}
		}

		// And before a saved position that isn't in the input.
		for _, saved := range []int{1, 2} {
			_, plainErr := ArrangeWithSaved(c.columns, c.pageSize, saved)
			_, err := ArrangeWithMarginsAndSaved(c.columns, c.pageSize, usualMargins, saved)
			if !errors.Is(plainErr, c.want) || !errors.Is(err, c.want) {
				t.Errorf("saving row %d: got %v and %v, want %v", saved, plainErr, err, c.want)
			}
		}
		if after := fmt.Sprint(c.columns); after != before {
			t.Errorf("%s became %s", before, after)
		}
	}
}

func TestThousandsOfTrips(t *testing.T) {
	if err := brokenRule(search(10_000, 1), 20); err != nil {
		t.Error(err)
	}
}

func TestManyGoroutinesAtOnce(t *testing.T) {
	var group sync.WaitGroup
	for worker := range int64(16) {
		group.Add(1)
		go func() {
			defer group.Done()
			for round := range int64(20) {
				if err := brokenRule(search(300, 100*worker+round), 1+3*int(round)); err != nil {
					t.Error(err)
				}
				margins := Margins{Duration: 5 * worker, DepartureGap: 5 * round}
				if err := brokenRuleWith(margins, search(100, round), 1+int(worker)); err != nil {
					t.Error(err)
				}
				if err := brokenRuleSaving(int(5*round), search(100, worker), 1+int(worker)); err != nil {
					t.Error(err)
				}

				// A stopped call must not disturb this thread's next call, or another thread's.
				shared := []int64{2, 1}
				_, err := Arrange(Columns{shared, shared, shared, shared}, 2)
				if !errors.Is(err, ErrStopped) {
					t.Errorf("got %v", err)
				}
			}
		}()
	}
	group.Wait()
}
