package main

import (
	"errors"
	"io"
	"log"
	"os"
	"testing"
)

// README.md shows this page too.
func Example() {
	if err := printFirstPage(os.Stdout, search(5000), 8); err != nil {
		log.Fatal(err)
	}
	// Output:
	// 8 of 5000 itineraries, for a departure near 09:00
	// leads: 23
	// flight    price  duration  stops  departs  layer  stands in for
	// ST0020   260.41    16h00m      2    13:25      0            404
	// ST1779   265.34    11h20m      2    22:30      0              1
	// ST4665   276.05    12h05m      2    09:00      0            128
	// ST1653   343.40    10h20m      2    05:00      0             28
	// ST1955   452.66    14h00m      1    09:50      0             80
	// ST1342   458.63     9h40m      1    15:50      0             60
	// ST2379   640.21     7h30m      0    21:25      0             40
	// ST0301   642.11     7h00m      0    07:05      0            648
}

func TestAPageThatCannotBeWrittenIsAnError(t *testing.T) {
	reader, writer := io.Pipe()
	reader.Close()
	if err := printFirstPage(writer, search(10), 8); !errors.Is(err, io.ErrClosedPipe) {
		t.Errorf("got %v", err)
	}
}
