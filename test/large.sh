#!/bin/sh
# Runs the built program, $PROGRAM, on the 1,200 systems that it's timed on. The checksum is that of
# the quote from the plain search, which ran every timer through the whole year.
set -eu
examples=$(dirname "$0")/../examples
"$examples/weather.sh" > weather.csv
"$examples/large-catalog.sh" > catalog.json

"$PROGRAM" --weather weather.csv --household "$examples/large-family.json" --catalog catalog.json > out
test "$(cksum < out)" = '2034562516 147672'
