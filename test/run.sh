#!/bin/sh
# Runs the built program, $PROGRAM, on the example files.
set -eu
examples=$(dirname "$0")/../examples

"$PROGRAM" --catalog "$examples/catalog.json" > out
test "$(wc -l < out)" = 24
