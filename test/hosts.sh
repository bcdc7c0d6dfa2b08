#!/bin/sh
# Builds the library for Go, and runs the Go tests against it.
set -e

# A service links the release in hosts/go/lib, so a test must leave that as it was.
release=$PWD/hosts/go/lib
checksums() { cksum "$release"/* 2>/dev/null || true; }
before=$(checksums)
trap '[ "$(checksums)" = "$before" ] || { echo "the test changed hosts/go/lib" >&2; exit 1; }' EXIT

stet build --lib c trips.stet -o hosts/go/lib
cd hosts/go
go vet ./...
go test -count=1 ./...

# Again under the race detector, and with cgo's full checks on the pointers that cross over.
GOEXPERIMENT=cgocheck2 go test -count=1 -race ./...
