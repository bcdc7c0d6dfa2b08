// Package trips rearranges itineraries in place into layers of unbeaten trade-offs, and picks a
// varied first page.
package trips

// #cgo LDFLAGS: ${SRCDIR}/lib/libtrips.a
// #include <stdlib.h>
// #include "lib/trips.h"
import "C"

import (
	"embed"
	"errors"
	"fmt"
	"runtime"
	"unsafe"
)

// Go's build cache and `go mod vendor` overlook the archive and the C files in a subfolder, unless
// they're embedded. The linker drops this unused copy.
//
//go:embed lib
var _ embed.FS

// Columns has a row for each itinerary. Lower is better in every column, and the units are the
// caller's. The slices must be the same length, and must not overlap.
//
// No number means "unknown". One huge count mutes that count in the spacing of the page, so it is
// best to leave out an itinerary that lacks one.
type Columns struct {
	Prices    []int64
	Durations []int64
	Stops     []int64
	// DepartureGaps is how far each departure is from the preferred time, whether early or late.
	DepartureGaps []int64
}

// Arrangement says what is in each row, once the columns have been rearranged.
type Arrangement struct {
	// Sources is the position that each row had before the call. Use it to find the row's fare.
	Sources []int
	// Layers is each row's layer. Nothing beats a trip in layer 0.
	Layers []int
	// Shown is how many of the first rows make the first page. It is the page size, unless there
	// are fewer rows than that.
	Shown int
}

// Margins say what difference is too small to pay for, in the columns' units. One trip can stand in
// for another if it costs no more, and on each other count is worse by no more than the margin.
type Margins struct {
	Duration     int64
	Stops        int64
	DepartureGap int64
}

// ArrangementWithLeads also says which trips are worth showing, and which of those each row belongs
// under.
type ArrangementWithLeads struct {
	Arrangement
	// Leads is how many of the first rows are leads. There may be more or fewer than the page has.
	Leads int
	// StandIns is the position of each row's stand-in, in the rearranged columns. A lead's is
	// itself. Another row's is the first lead by price that equals or beats it, or if there is none,
	// the first lead by price that can stand in for it.
	StandIns []int
}

// ArrangementWithSaved also says where the saved trip went.
type ArrangementWithSaved struct {
	Arrangement
	// Saved is the saved trip's position in the rearranged columns. The trip is on the first page if
	// this is less than Shown.
	Saved int
}

// ArrangementWithLeadsAndSaved says which trips are leads, and where the saved trip went.
type ArrangementWithLeadsAndSaved struct {
	ArrangementWithLeads
	// Saved is the saved trip's position in the rearranged columns. The trip is on the first page if
	// this is less than Shown, and is a lead if this is less than Leads. A service that shows only
	// the leads has to test both.
	Saved int
}

var (
	// ErrNoRoomOnPage means that the page size is less than 1.
	ErrNoRoomOnPage = errors.New("trips: the page size must be at least 1")
	// ErrUnevenColumns means that the columns are not all the same length.
	ErrUnevenColumns = errors.New("trips: the columns differ in length")
	// ErrNegativeMargin means that a margin is less than 0, though the page size and columns are fine.
	ErrNegativeMargin = errors.New("trips: a margin is negative")
	// ErrSavedNotInInput means that no row has the saved trip's position, and nothing else is wrong.
	ErrSavedNotInInput = errors.New("trips: the saved trip's position is not in the input")
	// ErrStopped means that the library gave up on the call, as it does if columns overlap or
	// memory runs out. It is wrapped in an error that gives the reason.
	ErrStopped = errors.New("trips: the call was stopped")
)

// NegativeCountError names the first row that has a negative number in it.
type NegativeCountError struct{ Row int }

func (e NegativeCountError) Error() string {
	return fmt.Sprintf("trips: row %d has a negative count", e.Row)
}

// Arrange reorders the columns together, in place, so that no trip is ahead of one that is at least
// as good on every count and better on one. The first pageSize rows are then a varied page, which
// begins with a cheapest trip. While it has room, the page keeps a place for the best trip on
// price, duration, stops and departure gap, in that order. If it returns an error, the columns are
// unchanged.
//
// Any number of goroutines may call it at once, each with columns of its own.
func Arrange(columns Columns, pageSize int) (Arrangement, error) {
	arranged, err := arrange(columns, pageSize, nil, nil)
	return arranged.Arrangement, err
}

// ArrangeWithMargins does as Arrange does, but puts the leads first, and gives them the page's
// places before any other row. A trip in layer 0 is a lead if it is the best on a count, or if no
// earlier lead by price can stand in for it. Every trip has a lead that can stand in for it.
//
// Margins of 0 are not the same as none. They make one lead of each different trip in layer 0.
func ArrangeWithMargins(
	columns Columns, pageSize int, margins Margins,
) (ArrangementWithLeads, error) {
	arranged, err := arrange(columns, pageSize, &margins, nil)
	return arranged.ArrangementWithLeads, err
}

// ArrangeWithSaved does as Arrange does, but if the saved trip would miss the page, keeps a place
// for it after those for the best on each count. savedSource is that trip's position before the
// call. It counts as the first of any trips that equal it. If another trip beats it, it only has a
// place if the page reaches its layer. A call succeeds whether or not the trip has a place.
func ArrangeWithSaved(columns Columns, pageSize, savedSource int) (ArrangementWithSaved, error) {
	arranged, err := arrange(columns, pageSize, nil, &savedSource)
	return ArrangementWithSaved{Arrangement: arranged.Arrangement, Saved: arranged.Saved}, err
}

// ArrangeWithMarginsAndSaved does as ArrangeWithMargins does, and treats the saved trip as
// ArrangeWithSaved does. That trip is also a lead, unless another trip beats it.
func ArrangeWithMarginsAndSaved(
	columns Columns, pageSize int, margins Margins, savedSource int,
) (ArrangementWithLeadsAndSaved, error) {
	return arrange(columns, pageSize, &margins, &savedSource)
}

// arrange makes each of the four calls. It takes nil for no margins, or for no saved trip, and then
// leaves that part of the answer empty.
func arrange(
	columns Columns, pageSize int, margins *Margins, savedSource *int,
) (ArrangementWithLeadsAndSaved, error) {
	var none ArrangementWithLeadsAndSaved

	// The reason that a call stopped is kept by the thread, so stay on one.
	runtime.LockOSThread()
	defer runtime.UnlockOSThread()

	// The library keeps pointers to its heap, so that has to be in C's memory. Freeing the heap
	// frees the result's lists too, so they are copied first.
	heap := (*C.trips_Heap)(C.calloc(1, C.sizeof_trips_Heap))
	if heap == nil {
		return none, fmt.Errorf("%w: out of memory", ErrStopped)
	}
	defer C.free(unsafe.Pointer(heap))
	defer C.trips_free_heap(heap)

	var result C.trips_ArrangementOrProblem
	status := C.trips_try_arrange(heap, lend(columns.Prices), lend(columns.Durations),
		lend(columns.Stops), lend(columns.DepartureGaps), C.int64_t(pageSize),
		fromMargins(margins), fromPosition(savedSource), &result)
	if status != C.trips_RETURNED {
		return none, fmt.Errorf("%w: %s", ErrStopped, C.GoString(C.trips_stopped()))
	}

	// cgo shows a C union as bytes, in the field anon0.
	union := unsafe.Pointer(&result.anon0)
	if result.kind == C.trips_ArrangementOrProblem_failed {
		return none, toError((*C.trips_Problem)(union))
	}
	return toArrangement((*C.trips_Arrangement)(union)), nil
}

func lend(column []int64) C.trips_MutableIntSlice {
	data := (*C.int64_t)(unsafe.SliceData(column))
	return C.trips_MutableIntSlice{data: data, size: C.size_t(len(column))}
}

func fromMargins(margins *Margins) C.trips_MarginsOrNone {
	if margins == nil {
		return C.trips_MarginsOrNone{}
	}
	return C.trips_MarginsOrNone{is_some: true, value: C.trips_Margins{
		duration:      C.int64_t(margins.Duration),
		stops:         C.int64_t(margins.Stops),
		departure_gap: C.int64_t(margins.DepartureGap),
	}}
}

func fromPosition(position *int) C.trips_IntOrNone {
	if position == nil {
		return C.trips_IntOrNone{}
	}
	return C.trips_IntOrNone{is_some: true, value: C.int64_t(*position)}
}

func toArrangement(arranged *C.trips_Arrangement) ArrangementWithLeadsAndSaved {
	var to ArrangementWithLeadsAndSaved
	to.Sources = toInts(arranged.sources)
	to.Layers = toInts(arranged.layers)
	to.Shown = int(arranged.shown)
	to.Leads = int(arranged.lead_count)
	to.StandIns = toInts(arranged.stand_ins)
	if arranged.saved_position.is_some {
		to.Saved = int(arranged.saved_position.value)
	}
	return to
}

func toInts(list C.trips_IntList) []int {
	ints := make([]int, list.size)
	for i, n := range unsafe.Slice(list.data, list.size) {
		ints[i] = int(n)
	}
	return ints
}

func toError(problem *C.trips_Problem) error {
	switch problem.kind {
	case C.trips_Problem_no_room_on_page:
		return ErrNoRoomOnPage
	case C.trips_Problem_uneven_columns:
		return ErrUnevenColumns
	case C.trips_Problem_negative_count:
		return NegativeCountError{Row: int(*(*C.int64_t)(unsafe.Pointer(&problem.anon0)))}
	case C.trips_Problem_negative_margin:
		return ErrNegativeMargin
	case C.trips_Problem_saved_not_in_input:
		return ErrSavedNotInInput
	}
	panic(fmt.Sprintf("trips: the library has a problem of unknown kind %d", problem.kind))
}
