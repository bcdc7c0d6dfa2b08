package trips

import (
	"math"
	"reflect"
	"slices"
	"testing"
)

func TestTheLeadsComeFirst(t *testing.T) {
	got, err := ArrangeWithMargins(columnsOf(nineWithOneBeaten...), 4, usualMargins)
	want := ArrangementWithLeads{
		Arrangement: Arrangement{
			Sources: []int{0, 4, 2, 1, 6, 5, 8, 3, 7},
			Layers:  []int{0, 0, 0, 0, 0, 0, 0, 0, 1},
			Shown:   4,
		},
		Leads:    5,
		StandIns: []int{0, 1, 2, 3, 4, 2, 2, 3, 3},
	}
	if err != nil || !reflect.DeepEqual(got, want) {
		t.Errorf("got %v, %v", got, err)
	}
}

// The third trip gains on one count over the second, so only that count's margin can hide it.
func TestEachMarginIsForItsOwnCount(t *testing.T) {
	const most = math.MaxInt64
	for count := 1; count < 4; count++ {
		gainer := row{3, 50, 50, 50}
		gainer[count] = 40
		for at, margins := range []Margins{{Duration: most}, {Stops: most}, {DepartureGap: most}} {
			columns := columnsOf(row{1, 99, 99, 99}, row{2, 50, 50, 50}, gainer, row{4, 0, 0, 0})
			got, err := ArrangeWithMargins(columns, 4, margins)
			if err != nil || slices.Contains(got.Sources[:got.Leads], 2) == (at+1 == count) {
				t.Errorf("%v with margins %v: got %v, %v", gainer, margins, got, err)
			}
		}
	}
}

func TestThousandsOfTripsWithMargins(t *testing.T) {
	r := request{pageSize: 20, margins: usualMargins}
	if err := brokenRule(marginsCall, search(5000, 1), r); err != nil {
		t.Error(err)
	}
}
