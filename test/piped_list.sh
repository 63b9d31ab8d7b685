#!/bin/sh
# Pipes the dropped list back in: one order many times over, and then far more than a pipe holds.
set -eu

# Drops this many orders, each of which adds the price to 1:0, and then reenters them.
check() {
  rm -rf db
  "$PROGRAM" create db
  awk -v count="$1" -v ending="$2" 'BEGIN {
    print "order open: 0:0 = 1"
    print "scribble 0:0 05"
    for (i = 0; i < count; i++) print "order sale: 1:0 += 0:0"
    print ending
  }' | "$PROGRAM" run db > /dev/null 2>&1

  "$PROGRAM" dropped db | awk '{ print "reenter", $2 }' | "$PROGRAM" run db > out
  test "$(grep -c '^committed' out)" = "$1"
  "$PROGRAM" dump db | grep -qx "1:0 = $1"
}

for _ in $(seq 15); do
  check 1 audit
  check 1 crash
done

check 100000 audit
check 100000 crash
