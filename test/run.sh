#!/bin/sh
# Tries the built program, $PROGRAM, at a size that the simulated tests don't reach.
set -eu
. "$(dirname "$0")/helpers.sh"

# Runs a rush of $1 tickets at $2 stations, and checks that all confirm the same allocations, and
# that each drink that isn't sold out is poured once.
expect_agreement() {
  tickets=$1
  stations=$2
  shift 2
  "$PROGRAM" --tickets "$tickets" --stations "$stations" "$@" > out
  expect_confirmed_alike "$tickets" "$stations"
  grep -v 'SOLD OUT' confirmed.1 | cut -d ' ' -f 1 | sort -n > granted
  grep -F 'POUR' out | cut -d '#' -f 2 | cut -d ' ' -f 1 | sort -n | cmp granted -
}

expect_agreement 50000 3
expect_agreement 10000 3 --gap 0s
expect_agreement 100 51
expect_agreement 20000 5 --loss 30 --repeats 20 --cut 1,2@1m-20m --cut 3@10m-25m
expect_agreement 1000 5 --delay 0s --gap 1h --cut 1,2@0s-1y

# A station that's cut off for a year takes a third of the orders, and none is lost.
"$PROGRAM" --quiet --tickets 50000 --gap 1m --cut 3@0s-1y \
  --stock beans=0 --stock milk=0 --stock oat-milk=0 --stock tea-leaves=0 > out
cmp out - <<END
station  confirmed  sold out  reversals  time saved  time misled
      1      50000     50000          0      0.000s       0.000s
      2      50000     50000          0      0.000s       0.000s
      3      50000     50000          0      0.000s       0.000s
No drinks were poured.
END
