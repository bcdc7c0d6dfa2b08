package trips

import (
	"errors"
	"runtime"
	"testing"

	"trips/internal/cmemory"
)

// Malloc's smallest block is 32 bytes, so a call that leaks keeps at least that. Less than half of
// it is a one-time cost, such as a thread that Go started meanwhile.
const leastLeak = 16

// leakPerCall returns how many bytes of C's memory each call keeps, on average.
func leakPerCall(run func()) int {
	const repeats = 2000

	// Each thread has its own cache of freed blocks, so fill one and stay with it.
	runtime.LockOSThread()
	defer runtime.UnlockOSThread()
	for range repeats {
		run()
	}

	before := cmemory.InUse()
	for range repeats {
		run()
	}
	return (cmemory.InUse() - before) / repeats
}

func TestALeakWouldBeSeen(t *testing.T) {
	if leakPerCall(func() { cmemory.Leak(1) }) < leastLeak {
		t.Error("a byte a call went unnoticed")
	}
}

func TestNoCallLeaks(t *testing.T) {
	rows := search(300, 1)
	usual := columnsOf(rows...)
	uneven, overlapping := usual, usual
	uneven.Stops = nil
	overlapping.Stops = usual.Prices

	for _, c := range []struct {
		name     string
		columns  Columns
		pageSize int
		want     error
	}{
		{"a usual search", usual, 20, nil},
		{"no trips", Columns{}, 20, nil},
		{"no room", usual, 0, ErrNoRoomOnPage},
		{"uneven columns", uneven, 20, ErrUnevenColumns},
		{"a negative count", columnsOf(append(rows, row{-1})...), 20, NegativeCountError{Row: 300}},
		{"overlapping columns", overlapping, 20, ErrStopped},
	} {
		for _, call := range calls {
			// With no trips, there's none to save.
			want := c.want
			if call.takesSaved && len(c.columns.Prices) == 0 {
				want = ErrSavedNotInInput
			}

			leaked := leakPerCall(func() {
				if _, err := call.run(c.columns, request{c.pageSize, usualMargins, 7}); !errors.Is(err, want) {
					t.Fatalf("%s, with %s: got %v, want %v", call.name, c.name, err, want)
				}
			})
			if leaked >= leastLeak {
				t.Errorf("%s, with %s: each call leaks about %d bytes", call.name, c.name, leaked)
			}
		}
	}
}
