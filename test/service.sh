#!/bin/sh
# Builds a service that vendors the Go package.
set -e
. test/scratch.sh

build_go_package
mkdir "$scratch/service"
cd "$scratch/service"
printf 'package main\nimport _ "trips"\nfunc main() {}\n' > main.go
go mod init service
go mod edit -require trips@v0.0.0 -replace trips=../trips
go mod vendor
go run .
