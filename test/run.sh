#!/bin/sh
# Runs the built program, $PROGRAM, on the example. It starts in an empty folder.
set -e

example="$(dirname "$0")/../examples/harbour-cross.station"
"$PROGRAM" "$example" first > printed
diff - printed <<END
platform-1-to-platform-3.svg
  Step-free route: This transfer leaves the fare gates.
market-street-to-platform-4.svg
platform-2-to-ferry-pier.svg
END

# The same file always gives the same handouts.
"$PROGRAM" "$example" second > /dev/null
diff -r first second

# Every handout is saved even if nobody reads what's printed, as after `| head` or `| grep -q`.
"$PROGRAM" "$example" unread | true
diff -r first unread

# A dropped journey's handout stays as it was, and is named. So is a link that leaves the folder.
sed -e '/^journey Market Street/d' -e 's/^closed Elevator D/closed Elevator A/' "$example" > changed
ln -s ../first/platform-2-to-ferry-pier.svg second/linked.svg
"$PROGRAM" changed second > printed 2>&1
diff - printed <<END
platform-1-to-platform-3.svg
platform-2-to-ferry-pier.svg
  Step-free route: There is no step-free route.
Not from this run, so it may be out of date: linked.svg
Not from this run, so it may be out of date: market-street-to-platform-4.svg
END
cmp first/market-street-to-platform-4.svg second/market-street-to-platform-4.svg

exits_with() {
  code=0
  "$PROGRAM" "$example" "$2" 2> /dev/null || code=$?
  [ "$code" = "$1" ]
  diff -r first "$2" >&2
}

# Lost output has its own exit codes. Descriptor 4 is a pipe whose reader has already gone.
mkfifo pipe
exec 3<> pipe 4> pipe 3<&-
exits_with 141 closed >&4
exits_with 101 full > /dev/full

# Pages are the same each time too, and are all saved even if nobody reads what's printed.
"$PROGRAM" --paper a4 "$example" pages > /dev/null
"$PROGRAM" --paper a4 "$example" unread-pages | true
diff -r pages unread-pages

# The longest name that a page can have is one that a real disk allows.
long=$(printf '%0300d' 0)
printf 'station S\nfloor G\ninside a%s\ninside b%s\njourney a%s -> b%s\n' $long $long $long $long > long
"$PROGRAM" --paper a4 long long-names > /dev/null
