#!/bin/sh
# Builds the library for Go, and runs the Go tests against it.
set -e
. test/scratch.sh

build_go_package
cd "$scratch/trips"
go vet ./...
go test -count=1 ./...

# Again under the race detector, and with cgo's full checks on the pointers that cross over.
GOEXPERIMENT=cgocheck2 go test -count=1 -race ./...
