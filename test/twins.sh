#!/bin/sh
# Tests run vector code a lane at a time, so this compares what each processor really runs.
set -e
mkdir -p tmp
stet build slow/twins.stet -v -o tmp/twins 2> tmp/twins.log || { cat tmp/twins.log; exit 1; }
stet build slow/twins.stet --no-avx512 -o tmp/twins-narrow
tmp/twins 30
tmp/twins-narrow 30

# A small edit can make the compiler give up on the vector code, which is then 7 times slower.
if grep -E '^(less optimized code|no version for AVX-512|one item at a time)' tmp/twins.log; then
  exit 1
fi
