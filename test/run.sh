#!/bin/sh
# Runs the built program, $PROGRAM, on the example. It starts in an empty folder.
set -e

example="$(dirname "$0")/../examples/harbour-cross.station"
"$PROGRAM" "$example" first > printed
diff - printed <<END
platform-1-to-platform-3.svg
  Step-free route: This transfer leaves the fare gates.
market-street-to-platform-4.svg
platform-2-to-ferry-pier.svg
END

# The same file always gives the same handouts.
"$PROGRAM" "$example" second > /dev/null
diff -r first second

# Every handout is saved even if nobody reads what's printed, as after `| head` or `| grep -q`.
"$PROGRAM" "$example" unread | true
diff -r first unread
