#!/bin/sh
# Runs 200,000 orders with a scribble among them, through a cache that's smaller than the store.
set -eu

"$PROGRAM" create db --pages 2000
awk 'BEGIN {
  print "order prices: 0:0 = 3; 0:64 = 5"
  for (i = 0; i < 200000; i++) {
    if (i == 199990) print "scribble 0:0 ff"
    page = 1 + int(i / 101)
    print "order o" i ": " page ":" (i % 2) * 64 " += 0:" (i % 2) * 64
  }
}' > script
"$PROGRAM" run db --cache 500 < script > out 2> err
test "$(grep -c '^committed' out)" = 200001

# Of the last ten orders, the five at the first price are dropped.
"$PROGRAM" dropped db > list
test "$(wc -l < list)" -eq 5
awk '{ print "reenter", $2 }' list | "$PROGRAM" run db > out
test -z "$("$PROGRAM" dropped db)"
test "$("$PROGRAM" dump db | awk '!/^0:/ { sum += $3 } END { print sum }')" = 800000
