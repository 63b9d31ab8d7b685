#!/bin/sh
# Kills a real repair at several moments, and checks that the store always ends up the same.
set -eu

"$PROGRAM" create crashed --pages 3000
awk 'BEGIN {
  print "order prices: 0:0 = 3; 0:64 = 5"
  for (i = 0; i < 30000; i++) {
    if (i == 15000) print "scribble 0:0 ff"
    total = 1 + i % 2999 ":0"
    print "order o" i ": " total " += 0:" (i % 7 == 0 ? 0 : 64) (i % 5 == 0 ? "; show " total : "")
  }
  print "crash"
}' | "$PROGRAM" run crashed > /dev/null

state() {
  "$PROGRAM" dump "$1" 2> /dev/null
  "$PROGRAM" dropped "$1"
}

cp -R crashed calm
"$PROGRAM" run calm < /dev/null 2> /dev/null | grep '^repaired: .* adjusted' > /dev/null
state calm > expected
grep -q 'read stray bytes in 0:0-63' expected
grep -q 'wrote there' expected

for delay in 0.005 0.02 0.04 0.06 0.08 0.12; do
  rm -rf db
  cp -R crashed db
  for _ in 1 2; do
    "$PROGRAM" run db < /dev/null > /dev/null 2>&1 &
    sleep "$delay"
    kill -9 $! 2> /dev/null || true  # It may have finished.
    wait $! 2> /dev/null || true
  done

  state db | cmp - expected
  test "$(ls -A db | tr '\n' ' ')" = "pages.db pages.log "
done
