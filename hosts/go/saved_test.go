package trips

import (
	"errors"
	"fmt"
	"math"
	"reflect"
	"slices"
	"testing"
)

// Nothing beats any of these, and row 5 is a copy of row 2.
var nineUnbeaten = []row{
	{200, 900, 2, 300}, {500, 420, 0, 200}, {300, 700, 1, 0}, {1100, 440, 0, 150}, {250, 760, 1, 400},
	{300, 700, 1, 0}, {400, 560, 1, 100}, {520, 430, 0, 180}, {310, 680, 1, 40},
}

// brokenRuleSaving saves a row, with margins and without, and checks the rules that must always
// hold.
func brokenRuleSaving(saved int, before []row, pageSize int) error {
	plainColumns, columns := columnsOf(before...), columnsOf(before...)
	plain, plainErr := ArrangeWithSaved(plainColumns, pageSize, saved)
	got, err := ArrangeWithMarginsAndSaved(columns, pageSize, usualMargins, saved)
	if err := errors.Join(plainErr, err); err != nil {
		return err
	}
	if (got.Saved < got.Leads) != (got.Layers[got.Saved] == 0) {
		return fmt.Errorf("the saved trip is row %d, with %d leads", got.Saved, got.Leads)
	}
	return errors.Join(
		brokenCommonRule(before, pageSize, saved, plainColumns, plain.Arrangement),
		brokenSavedRule(saved, plain.Arrangement, plain.Saved),
		brokenCommonRule(before, pageSize, saved, columns, got.Arrangement),
		brokenSavedRule(saved, got.Arrangement, got.Saved),
		brokenLeadRule(usualMargins, before, got.ArrangementWithLeads),
	)
}

func brokenSavedRule(saved int, got Arrangement, position int) error {
	if got.Sources[position] != saved {
		return fmt.Errorf("the position %d isn't that of row %d", position, saved)
	}

	// The best on each count take four places at most.
	placesTaken := max(4, slices.Index(got.Layers, got.Layers[position]))
	if position >= got.Shown && got.Shown > placesTaken {
		return fmt.Errorf("the page has room for row %d, and lacks it", saved)
	}
	return nil
}

func TestTheSavedTripHasAPlace(t *testing.T) {
	got, err := ArrangeWithSaved(columnsOf(nineUnbeaten...), 5, 8)
	sources := []int{0, 4, 2, 8, 1, 5, 6, 7, 3}
	want := ArrangementWithSaved{Arrangement{sources, make([]int, 9), 5}, 3}
	if err != nil || !reflect.DeepEqual(got, want) {
		t.Errorf("got %v, %v", got, err)
	}
}

func TestTheSavedTripIsALeadEvenOffThePage(t *testing.T) {
	got, err := ArrangeWithMarginsAndSaved(columnsOf(nineUnbeaten...), 3, usualMargins, 7)
	want := ArrangementWithLeadsAndSaved{
		ArrangementWithLeads: ArrangementWithLeads{
			Arrangement: Arrangement{[]int{0, 2, 1, 4, 6, 7, 5, 8, 3}, make([]int, 9), 3},
			Leads:       6,
			StandIns:    []int{0, 1, 2, 3, 4, 5, 1, 1, 2},
		},
		Saved: 5,
	}
	if err != nil || !reflect.DeepEqual(got, want) {
		t.Errorf("got %v, %v", got, err)
	}
}

func TestAPositionThatIsNotInTheInputIsRefused(t *testing.T) {
	for _, rows := range [][]row{nineUnbeaten, nil} {
		for _, saved := range []int{len(rows), -1, math.MaxInt, math.MinInt} {
			columns := columnsOf(rows...)
			_, plainErr := ArrangeWithSaved(columns, 5, saved)
			_, err := ArrangeWithMarginsAndSaved(columns, 5, usualMargins, saved)
			_, marginErr := ArrangeWithMarginsAndSaved(columns, 5, Margins{30, -1, 60}, saved)
			if !errors.Is(plainErr, ErrSavedNotInInput) || !errors.Is(err, ErrSavedNotInInput) ||
				!errors.Is(marginErr, ErrNegativeMargin) {
				t.Errorf("saving row %d: got %v, %v and %v", saved, plainErr, err, marginErr)
			}
			if !reflect.DeepEqual(columns, columnsOf(rows...)) {
				t.Errorf("saving row %d: the columns are %v", saved, columns)
			}
		}
	}
}

// The pages end in layer 0 and in later layers, and the last 20 trips are copies.
func TestEachTripOfASearchCanBeSaved(t *testing.T) {
	rows := append(search(60, 1), search(20, 1)...)
	for saved := range rows {
		for _, pageSize := range []int{1, 4, 5, 20, 50, 80} {
			if err := brokenRuleSaving(saved, rows, pageSize); err != nil {
				t.Errorf("saving row %d, with a page of %d: %v", saved, pageSize, err)
			}
		}
	}
}
