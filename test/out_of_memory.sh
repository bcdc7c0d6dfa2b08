#!/bin/sh
# Builds the library for C, and runs out_of_memory.c against it.
set -e
. test/scratch.sh

stet build --lib c trips.stet -o "$scratch"
cc -O1 -iquote "$scratch" test/out_of_memory.c "$scratch"/*.c "$scratch/libtrips.a" \
  -pthread -o "$scratch/test"
"$scratch/test"
