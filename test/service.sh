#!/bin/sh
# Runs README.md's example as a service with a module of its own, once for each way that such a
# service can take the Go package.
set -e
. test/scratch.sh

build_go_package
example=$(sed -n '/^```go$/,/^```$/p' README.md | sed '/^```/d')
failed=

# Makes a service in the folder $1, and goes there.
new_service() {
  mkdir "$scratch/$1"
  cd "$scratch/$1"
  printf '%s\n' "$example" > main.go
  printf 'module service\n\ngo 1.22\n' > go.mod
}

require_trips() { go mod edit -require trips@v0.0.0 -replace trips=../trips; }

expect_page() {
  page=$(cd "$scratch/$1" && go run .) && [ "$page" = "$(printf 'cheap 100\nnonstop 300')" ] \
    || failed="$failed $1"
}

new_service replaced
require_trips
expect_page replaced

new_service workspace
go work init . ../trips
expect_page workspace

new_service vendored
require_trips
go mod vendor

new_service vendored_workspace
require_trips
go work init .
go work vendor

# A service that has vendored the package has to build without the original.
rm -r "$scratch/trips"
expect_page vendored
expect_page vendored_workspace

[ -z "$failed" ] || { echo "these services failed:$failed" >&2; exit 1; }
