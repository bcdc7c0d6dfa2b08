package trips

import (
	"errors"
	"fmt"
	"math"
	"reflect"
	"slices"
	"testing"
)

var usualMargins = Margins{Duration: 30, Stops: 0, DepartureGap: 60}

var nineTrips = []row{
	{200, 900, 2, 300}, {500, 420, 0, 200}, {300, 700, 1, 0}, {1100, 440, 0, 150}, {250, 760, 1, 400},
	{300, 700, 1, 0}, {400, 560, 1, 100}, {1200, 450, 0, 160}, {310, 680, 1, 40},
}

func canStandIn(a, b row, m Margins) bool {
	return a[0] <= b[0] && a[1]-b[1] <= m.Duration && a[2]-b[2] <= m.Stops &&
		a[3]-b[3] <= m.DepartureGap
}

// brokenRuleWith arranges the rows with margins, and checks the rules that must always hold.
func brokenRuleWith(margins Margins, before []row, pageSize int) error {
	columns := columnsOf(before...)
	got, err := ArrangeWithMargins(columns, pageSize, margins)
	if err != nil {
		return err
	}
	if err := brokenLeadRule(margins, before, got); err != nil {
		return err
	}
	return brokenCommonRule(before, pageSize, noneSaved, columns, got.Arrangement)
}

func brokenLeadRule(margins Margins, before []row, got ArrangementWithLeads) error {
	if len(got.StandIns) != len(before) {
		return fmt.Errorf("there are %d stand-ins", len(got.StandIns))
	}
	for i, lead := range got.StandIns {
		if lead >= got.Leads || (lead == i) != (i < got.Leads) ||
			!canStandIn(before[got.Sources[lead]], before[got.Sources[i]], margins) {
			return fmt.Errorf("row %d has the stand-in %d, of %d leads", i, lead, got.Leads)
		}
	}
	return nil
}

func TestTheLeadsComeFirst(t *testing.T) {
	got, err := ArrangeWithMargins(columnsOf(nineTrips...), 4, usualMargins)
	want := ArrangementWithLeads{
		Arrangement: Arrangement{
			Sources: []int{0, 4, 2, 1, 6, 5, 8, 3, 7},
			Layers:  []int{0, 0, 0, 0, 0, 0, 0, 0, 1},
			Shown:   4,
		},
		Leads:    5,
		StandIns: []int{0, 1, 2, 3, 4, 2, 2, 3, 3},
	}
	if err != nil || !reflect.DeepEqual(got, want) {
		t.Errorf("got %v, %v", got, err)
	}
}

// The third trip gains on one count over the second, so only that count's margin can hide it.
func TestEachMarginIsForItsOwnCount(t *testing.T) {
	const most = math.MaxInt64
	for count := 1; count < 4; count++ {
		gainer := row{3, 50, 50, 50}
		gainer[count] = 40
		for at, margins := range []Margins{{Duration: most}, {Stops: most}, {DepartureGap: most}} {
			columns := columnsOf(row{1, 99, 99, 99}, row{2, 50, 50, 50}, gainer, row{4, 0, 0, 0})
			got, err := ArrangeWithMargins(columns, 4, margins)
			if err != nil || slices.Contains(got.Sources[:got.Leads], 2) == (at+1 == count) {
				t.Errorf("%v with margins %v: got %v, %v", gainer, margins, got, err)
			}
		}
	}
}

func TestANegativeMarginIsRefused(t *testing.T) {
	for _, rows := range [][]row{nineTrips, nil} {
		for _, margins := range []Margins{{-1, 0, 60}, {30, -1, 60}, {30, 0, math.MinInt64}} {
			columns := columnsOf(rows...)
			_, err := ArrangeWithMargins(columns, 5, margins)
			if !errors.Is(err, ErrNegativeMargin) || !reflect.DeepEqual(columns, columnsOf(rows...)) {
				t.Errorf("with margins %v: got %v, %v", margins, columns, err)
			}
		}
	}
}

func TestNoTripsHaveNoLeads(t *testing.T) {
	got, err := ArrangeWithMargins(Columns{}, 5, usualMargins)
	if err != nil || got.Shown != 0 || got.Leads != 0 || len(got.StandIns) != 0 {
		t.Errorf("got %v, %v", got, err)
	}
}

func TestThousandsOfTripsWithMargins(t *testing.T) {
	if err := brokenRuleWith(usualMargins, search(5000, 1), 20); err != nil {
		t.Error(err)
	}
}
