package trips

import (
	"errors"
	"runtime"
	"testing"

	"trips/internal/cmemory"
)

// Malloc's smallest block is 32 bytes, so a call that leaks keeps at least that. Less than half of
// it is a one-time cost, such as a thread that Go started meanwhile.
const leastLeak = 16

// leakPerCall returns how many bytes of C's memory each call keeps, on average.
func leakPerCall(call func()) int {
	const calls = 2000

	// Each thread has its own cache of freed blocks, so fill one and stay with it.
	runtime.LockOSThread()
	defer runtime.UnlockOSThread()
	for range calls {
		call()
	}

	before := cmemory.InUse()
	for range calls {
		call()
	}
	return (cmemory.InUse() - before) / calls
}

func TestALeakWouldBeSeen(t *testing.T) {
	if leakPerCall(func() { cmemory.Leak(1) }) < leastLeak {
		t.Error("a byte a call went unnoticed")
	}
}

func TestNoCallLeaks(t *testing.T) {
	rows := search(300, 1)
	usual := columnsOf(rows...)
	uneven, overlapping := usual, usual
	uneven.Stops = nil
	overlapping.Stops = usual.Prices

	for _, c := range []struct {
		name     string
		columns  Columns
		pageSize int
		want     error
	}{
		{"a usual search", usual, 20, nil},
		{"no trips", Columns{}, 20, nil},
		{"no room", usual, 0, ErrNoRoomOnPage},
		{"uneven columns", uneven, 20, ErrUnevenColumns},
		{"a negative count", columnsOf(append(rows, row{-1})...), 20, NegativeCountError{Row: 300}},
		{"overlapping columns", overlapping, 20, ErrStopped},
	} {
		leaked := leakPerCall(func() {
			if _, err := Arrange(c.columns, c.pageSize); !errors.Is(err, c.want) {
				t.Fatalf("%s: got %v, want %v", c.name, err, c.want)
			}
			if _, err := ArrangeWithMargins(c.columns, c.pageSize, usualMargins); !errors.Is(err, c.want) {
				t.Fatalf("%s, with margins: got %v, want %v", c.name, err, c.want)
			}

			// With no trips, these two are refused.
			want := c.want
			if len(c.columns.Prices) == 0 {
				want = ErrSavedNotInInput
			}
			_, plainErr := ArrangeWithSaved(c.columns, c.pageSize, 7)
			_, err := ArrangeWithMarginsAndSaved(c.columns, c.pageSize, usualMargins, 7)
			if !errors.Is(plainErr, want) || !errors.Is(err, want) {
				t.Fatalf("%s, with a saved trip: got %v and %v, want %v", c.name, plainErr, err, want)
			}
		})
		if leaked >= leastLeak {
			t.Errorf("%s: each call leaks about %d bytes", c.name, leaked)
		}
	}
}
