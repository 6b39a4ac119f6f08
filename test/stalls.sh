#!/bin/sh
# Fails if a review stalls. A script in Stet isn't optimized, so this builds the programs to time.
set -e
stet build tests/stalls.stet -o tmp/stalls
tmp/stalls
stet build bench/shapes.stet -o tmp/shapes
tmp/shapes 1000 9
