#!/bin/sh
# Runs the built program, $PROGRAM, on the example. It starts in an empty folder.
set -e

"$PROGRAM" "$(dirname "$0")/../examples/harbour-cross.station"
"$PROGRAM" --help | grep -q usage
