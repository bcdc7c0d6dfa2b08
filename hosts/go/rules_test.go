package trips

import (
	"cmp"
	"errors"
	"fmt"
	"reflect"
	"slices"
)

// brokenRule makes the call, and checks its outcome against the rules that must always hold. It
// compares every pair of rows.
func brokenRule(call call, before []row, r request) error {
	columns := columnsOf(before...)
	got, err := call.run(columns, r)
	if err == nil {
		err = brokenCommonRule(call, before, r, columns, got)
	}
	if err == nil && call.takesMargins {
		err = brokenLeadRule(r.margins, before, got)
	}
	if err == nil && call.takesSaved {
		err = brokenSavedRule(call, r.savedSource, got)
	}
	if err != nil {
		return fmt.Errorf("%s, given %+v: %w", call.name, r, err)
	}
	return nil
}

// brokenCommonRule checks the rules that hold of every call.
func brokenCommonRule(call call, before []row, r request, columns Columns, got answer) error {
	if len(got.Sources) != len(before) || len(got.Layers) != len(before) {
		return errors.New("the number of rows changed")
	}

	after := rowsOf(len(before), func(i int64) row { return before[got.Sources[i]] })
	if !reflect.DeepEqual(columns, columnsOf(after...)) {
		return errors.New("the columns didn't move together")
	}
	if !slices.IsSorted(got.Layers) {
		return errors.New("the layers are out of order")
	}
	if got.Shown != min(r.pageSize, len(before)) {
		return fmt.Errorf("the page has %d rows", got.Shown)
	}
	if slices.Min(columns.Prices[:got.Shown]) != slices.Min(columns.Prices) {
		return errors.New("the page lacks a cheapest trip")
	}
	for count := range min(r.pageSize, 4) {
		best := slices.MinFunc(before, func(a, b row) int {
			return cmp.Or(cmp.Compare(a[count], b[count]), slices.Compare(a[:], b[:]))
		})
		source := slices.Index(before, best)
		if call.takesSaved && before[r.savedSource] == best {
			source = r.savedSource
		}
		if !slices.Contains(got.Sources[:got.Shown], source) {
			return fmt.Errorf("the page lacks %v, which is the best on count %d", best, count)
		}
	}

	seen := make([]bool, len(before))
	for i, trip := range after {
		if seen[got.Sources[i]] {
			return fmt.Errorf("row %d is a duplicate", i)
		}
		seen[got.Sources[i]] = true

		layer := 0
		for j, other := range after {
			if beats(other, trip) {
				if j > i {
					return fmt.Errorf("row %d is ahead of row %d, which beats it", i, j)
				}
				layer = max(layer, got.Layers[j]+1)
			}
		}
		if got.Layers[i] != layer {
			return fmt.Errorf("row %d is in layer %d, not %d", i, got.Layers[i], layer)
		}
	}
	return nil
}

func brokenLeadRule(margins Margins, before []row, got answer) error {
	if len(got.StandIns) != len(before) {
		return fmt.Errorf("there are %d stand-ins", len(got.StandIns))
	}
	for i, lead := range got.StandIns {
		if lead >= got.Leads || (lead == i) != (i < got.Leads) ||
			!canStandIn(before[got.Sources[lead]], before[got.Sources[i]], margins) {
			return fmt.Errorf("row %d has the stand-in %d, of %d leads", i, lead, got.Leads)
		}
	}
	return nil
}

func brokenSavedRule(call call, savedSource int, got answer) error {
	if got.Sources[got.Saved] != savedSource {
		return fmt.Errorf("the position %d isn't that of row %d", got.Saved, savedSource)
	}
	if call.takesMargins && (got.Saved < got.Leads) != (got.Layers[got.Saved] == 0) {
		return fmt.Errorf("the saved trip is row %d, with %d leads", got.Saved, got.Leads)
	}

	// The best on each count take four places at most.
	placesTaken := max(4, slices.Index(got.Layers, got.Layers[got.Saved]))
	if got.Saved >= got.Shown && got.Shown > placesTaken {
		return fmt.Errorf("the page has room for row %d, and lacks it", savedSource)
	}
	return nil
}

func beats(a, b row) bool {
	return a[0] <= b[0] && a[1] <= b[1] && a[2] <= b[2] && a[3] <= b[3] && a != b
}

func canStandIn(a, b row, m Margins) bool {
	return a[0] <= b[0] && a[1]-b[1] <= m.Duration && a[2]-b[2] <= m.Stops &&
		a[3]-b[3] <= m.DepartureGap
}
