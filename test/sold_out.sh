#!/bin/sh
# Refuses 200,000 sales with 4,000 pages in memory, all of whose regions have been read. That takes
# under a second, and would take minutes if each refusal checked them all.
set -eu

"$PROGRAM" create db --pages 4000
awk 'BEGIN {
  for (page = 0; page < 4000; page++) print "order look: read " page ":0 3840"
  for (i = 0; i < 200000; i++) print "order sale: need 1:0 >= 1; 1:0 -= 1"
}' > script
timeout 30 "$PROGRAM" run db < script > out
test "$(grep -c '^refused sale: 0 is less than 1$' out)" = 200000
