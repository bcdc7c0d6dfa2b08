package trips

import (
	"errors"
	"fmt"
	"math"
	"strings"
	"testing"
)

// expectRefusal checks that the call gives this error, and moves nothing.
func expectRefusal(t *testing.T, call call, columns Columns, r request, want error) {
	t.Helper()
	before := fmt.Sprint(columns)
	if _, err := call.run(columns, r); !errors.Is(err, want) {
		t.Errorf("%s, given %+v: got %v, want %v", call.name, r, err, want)
	}
	if after := fmt.Sprint(columns); after != before {
		t.Errorf("%s, given %+v: %s became %s", call.name, r, before, after)
	}
}

func TestABadPageSizeOrBadColumnsAreRefusedFirst(t *testing.T) {
	two := func() []int64 { return []int64{2, 1} }
	shared := two()
	for _, c := range []struct {
		columns  Columns
		pageSize int
		want     error
	}{
		{Columns{two(), two(), two(), two()}, 0, ErrNoRoomOnPage},
		{Columns{two(), two(), nil, two()}, 2, ErrUnevenColumns},
		{Columns{two(), two(), two(), []int64{2, -30}}, 2, NegativeCountError{Row: 1}},
		{Columns{two(), two(), shared, shared}, 2, ErrStopped},
	} {
		// Each of these comes before a negative margin, and a saved position that isn't in the input.
		for _, call := range calls {
			for _, margins := range []Margins{usualMargins, {Stops: -1}} {
				for _, savedSource := range []int{1, 2} {
					expectRefusal(t, call, c.columns, request{c.pageSize, margins, savedSource}, c.want)
				}
			}
		}
	}
}

func TestANegativeMarginIsRefused(t *testing.T) {
	for _, rows := range [][]row{nineWithOneBeaten, nil} {
		for _, margins := range []Margins{{-1, 0, 60}, {30, -1, 60}, {30, 0, math.MinInt64}} {
			for _, call := range []call{marginsCall, marginsAndSavedCall} {
				expectRefusal(t, call, columnsOf(rows...), request{5, margins, 0}, ErrNegativeMargin)
			}
		}
	}
}

func TestAPositionThatIsNotInTheInputIsRefused(t *testing.T) {
	for _, rows := range [][]row{nineUnbeaten, nil} {
		for _, savedSource := range []int{len(rows), -1, math.MaxInt, math.MinInt} {
			columns, r := columnsOf(rows...), request{5, usualMargins, savedSource}
			expectRefusal(t, savedCall, columns, r, ErrSavedNotInInput)
			expectRefusal(t, marginsAndSavedCall, columns, r, ErrSavedNotInInput)

			// A negative margin comes first.
			r.margins.Stops = -1
			expectRefusal(t, marginsAndSavedCall, columns, r, ErrNegativeMargin)
		}
	}
}

// Slides each column across each other one, from just before it to just after.
func TestColumnsThatShareAnyRowAreRefused(t *testing.T) {
	const size = 3
	for fixed := range 4 {
		for sliding := range 4 {
			if sliding == fixed {
				continue
			}
			for shift := -size; shift <= size; shift++ {
				all := []int64{9, 8, 7, 6, 5, 4, 3, 2, 1}
				c := [4][]int64{{3, 2, 1}, {3, 2, 1}, {3, 2, 1}, {3, 2, 1}}
				c[fixed], c[sliding] = all[size:][:size], all[size+shift:][:size]
				before := fmt.Sprint(all, c)

				_, err := Arrange(Columns{c[0], c[1], c[2], c[3]}, 2)
				moved := fmt.Sprint(all, c) != before
				ok := errors.Is(err, ErrStopped) && strings.Contains(err.Error(), "overlaps") && !moved
				if shift == -size || shift == size {
					ok = err == nil && moved
				}
				if !ok {
					t.Errorf("column %d at %+d from column %d: got %v, %v", sliding, shift, fixed, c, err)
				}
			}
		}
	}
}
