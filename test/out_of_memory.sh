#!/bin/sh
# Runs out_of_memory.c against a build of its own, since scripts run side by side.
set -e

out=tmp/out_of_memory
stet build --lib c trips.stet -o $out
cc -O1 -iquote $out test/out_of_memory.c $out/trips_rt.c $out/trips_try.c $out/libtrips.a \
  -pthread -o $out/test
$out/test
