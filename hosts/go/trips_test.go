package trips

import (
	"errors"
	"reflect"
	"slices"
	"sync"
	"testing"
)

func TestColumnsMoveInPlace(t *testing.T) {
	beaten, fast, cheap := row{400, 410, 2, 60}, row{300, 90, 0, 20}, row{100, 310, 1, 30}
	columns := columnsOf(beaten, fast, cheap)
	got, err := Arrange(columns, 2)
	want := Arrangement{Sources: []int{2, 1, 0}, Layers: []int{0, 0, 1}, Shown: 2}
	if err != nil || !reflect.DeepEqual(got, want) {
		t.Errorf("got %v, %v", got, err)
	}
	if !reflect.DeepEqual(columns, columnsOf(cheap, fast, beaten)) {
		t.Errorf("the columns are %v", columns)
	}
}

// Only this order treats the last three counts differently, so nothing else would notice if two of
// those columns were passed in each other's place.
func TestALayerGoesByPriceThenDurationThenStops(t *testing.T) {
	columns := columnsOf(row{1, 1, 1, 0}, row{1, 1, 0, 1}, row{1, 0, 1, 1}, row{0, 1, 1, 1})
	got, err := Arrange(columns, 4)
	if err != nil || !slices.Equal(got.Sources, []int{3, 2, 1, 0}) {
		t.Errorf("got %v, %v", got, err)
	}
}

func TestThePageIsSpreadOut(t *testing.T) {
	columns := columnsOf(rowsOf(9, func(i int64) row { return row{108 - i, 100 + i, 0, 0} })...)
	got, err := Arrange(columns, 3)
	if page := columns.Prices[:got.Shown]; err != nil || !slices.Equal(page, []int64{100, 104, 108}) {
		t.Errorf("got %v, %v", page, err)
	}
}

func TestColumnsMayBeNeighborsInOneArray(t *testing.T) {
	all := []int64{2, 1, 4, 3, 6, 5, 8, 7, 99}
	_, err := Arrange(Columns{all[0:2], all[2:4], all[4:6], all[6:8]}, 2)
	if err != nil || !slices.Equal(all, []int64{1, 2, 3, 4, 5, 6, 7, 8, 99}) {
		t.Errorf("got %v, %v", all, err)
	}
}

func TestNoTrips(t *testing.T) {
	for _, call := range []call{plainCall, marginsCall} {
		for _, none := range [][]int64{nil, {}} {
			got, err := call.run(Columns{none, none, none, none}, request{2, usualMargins, 0})
			rows := len(got.Sources) + len(got.Layers) + len(got.StandIns)
			if err != nil || rows != 0 || got.Shown != 0 || got.Leads != 0 {
				t.Errorf("%s: got %v, %v", call.name, got, err)
			}
		}
	}
}

func TestThousandsOfTrips(t *testing.T) {
	if err := brokenRule(plainCall, search(10_000, 1), request{pageSize: 20}); err != nil {
		t.Error(err)
	}
}

func TestManyGoroutinesAtOnce(t *testing.T) {
	var group sync.WaitGroup
	for worker := range int64(16) {
		group.Add(1)
		go func() {
			defer group.Done()
			for round := range int64(20) {
				margins := Margins{Duration: 5 * worker, DepartureGap: 5 * round}
				r := request{1 + 3*int(round), margins, 5 * int(round)}
				for _, call := range calls {
					if err := brokenRule(call, search(300, 100*worker+round), r); err != nil {
						t.Error(err)
					}
				}

				// A stopped call must not disturb this thread's next call, or another thread's.
				shared := []int64{2, 1}
				_, err := Arrange(Columns{shared, shared, shared, shared}, 2)
				if !errors.Is(err, ErrStopped) {
					t.Errorf("got %v", err)
				}
			}
		}()
	}
	group.Wait()
}
