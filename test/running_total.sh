#!/bin/sh
# Adjusts 100,000 sales that follow one at a stray price, and then one order of 100,000 steps. Each
# repair takes under a second.
set -eu

# Prints a script that makes the first sale at a stray price, and then adds this program's lines.
day() {
  echo "order open: 0:0 = 250; 0:64 = 400; 1:0 = 100001"
  echo "scribble 0:0 01"
  echo "order wrong: 1:0 -= 1; 3:0 += 0:0"
  awk "BEGIN { $1 }"
  echo crash
}

check() {
  rm -rf db
  "$PROGRAM" create db
  "$PROGRAM" run db < script > /dev/null
  timeout 10 "$PROGRAM" run db < /dev/null > out 2> /dev/null
  test "$(tail -n 1 out)" = "repaired: 1 replayed, $1 adjusted, 1 dropped"
  "$PROGRAM" dump db > out 2> /dev/null
  grep -qx '1:0 = 1' out
  grep -qx '3:0 = 40000000' out
}

sale='need 1:0 >= 1; 1:0 -= 1; 2:0 = 0:64; 3:0 += 2:0; show 2:0'
day "for (i = 0; i < 100000; i++) print \"order sale: $sale\"" > script
check 100000

day 'printf "order bulk: 1:0 -= 100000"
  for (i = 0; i < 100000; i++) printf "; 3:0 += 0:64"
  print ""' > script
check 1

# The same again, with steps after a false `if` that would spoil the takings or refuse the order.
day "for (i = 0; i < 100000; i++) print \"order sale: $sale; if 1:0 >= 200000; 3:0 = 0; 999:0 = 1\"" > script
check 100000

day 'printf "order bulk: 1:0 -= 100000"
  for (i = 0; i < 200000; i++) printf "; 3:0 += 0:64; 4:0 += 1; if 99999 >= 4:0"
  print ""' > script
check 1
