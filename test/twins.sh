#!/bin/sh
# Tests run vector code a lane at a time, so this compares what each processor really runs.
set -e
stet build slow/twins.stet -o tmp/twins
stet build slow/twins.stet --no-avx512 -o tmp/twins-narrow
tmp/twins 30
tmp/twins-narrow 30
