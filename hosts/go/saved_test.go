package trips

import (
	"reflect"
	"testing"
)

func TestTheSavedTripHasAPlace(t *testing.T) {
	got, err := ArrangeWithSaved(columnsOf(nineUnbeaten...), 5, 8)
	sources := []int{0, 4, 2, 8, 1, 5, 6, 7, 3}
	want := ArrangementWithSaved{Arrangement{sources, make([]int, 9), 5}, 3}
	if err != nil || !reflect.DeepEqual(got, want) {
		t.Errorf("got %v, %v", got, err)
	}
}

func TestTheSavedTripIsALeadEvenOffThePage(t *testing.T) {
	got, err := ArrangeWithMarginsAndSaved(columnsOf(nineUnbeaten...), 3, usualMargins, 7)
	want := ArrangementWithLeadsAndSaved{
		ArrangementWithLeads: ArrangementWithLeads{
			Arrangement: Arrangement{[]int{0, 2, 1, 4, 6, 7, 5, 8, 3}, make([]int, 9), 3},
			Leads:       6,
			StandIns:    []int{0, 1, 2, 3, 4, 5, 1, 1, 2},
		},
		Saved: 5,
	}
	if err != nil || !reflect.DeepEqual(got, want) {
		t.Errorf("got %v, %v", got, err)
	}
}

// The pages end in layer 0 and in later layers, and the last 20 trips are copies.
func TestEachTripOfASearchCanBeSaved(t *testing.T) {
	rows := append(search(60, 1), search(20, 1)...)
	for _, call := range []call{savedCall, marginsAndSavedCall} {
		for savedSource := range rows {
			for _, pageSize := range []int{1, 4, 5, 20, 50, 80} {
				if err := brokenRule(call, rows, request{pageSize, usualMargins, savedSource}); err != nil {
					t.Error(err)
				}
			}
		}
	}
}
