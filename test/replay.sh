#!/bin/sh
# Replays files through the built program, $PROGRAM, at sizes that the simulated tests don't reach.
set -eu
. "$(dirname "$0")/helpers.sh"

# Prints $1 tickets, a tenth of a second apart on average. About a third are changes to the bar.
# $2 is how portions are written off: spoil or count.
tickets() {
  awk -v count="$1" -v write_off="$2" 'function pick(n) { return int(rand() * n) + 1 }
  BEGIN {
    split("espresso latte oat-latte cocoa tea smoothie", drinks)
    split("beans milk oat-milk chocolate tea-leaves fruit", ingredients)
    split("espresso-machine steamer kettle blender", machines)
    for (line = 0; line < count; line++) {
      time += pick(200)
      kind = pick(15)
      change = kind == 1 ? "restock" : write_off
      if (kind <= 2) request = change " " ingredients[pick(6)] " " pick(9)
      else if (kind <= 5) request = (kind == 3 ? "stop " : "start ") machines[pick(4)]
      else request = drinks[pick(6)]
      print time "ms", pick(3), request
    }
  }'
}

for write_off in spoil count; do
  # On a bad network, all stations confirm the same details, and some changes are overtaken.
  tickets 20000 "$write_off" > rush.txt
  "$PROGRAM" --replay rush.txt --stock milk=0 --loss 30 --repeats 20 --cut 1@1m-10m > out
  expect_confirmed_alike 20000 3
  grep -q overtaken confirmed.1
  if [ "$write_off" = count ]; then grep -q '[0-9] missing' confirmed.1; fi

  # A million lines are all confirmed, and the table has all the milk that the file restocks.
  tickets 1000000 "$write_off" > rush.txt
  "$PROGRAM" --replay rush.txt --quiet > out
  [ "$(awk '$1 ~ /^[123]$/ && $2 == 1000000' out | wc -l)" -eq 3 ]
  restocked=$(awk '$3 == "restock" && $4 == "milk" { sum += $5 } END { print sum }' rush.txt)
  [ "$(awk '$1 == "milk" { print $3 }' out)" -eq "$restocked" ]
done

# A folder can't be read as a file.
code=0
"$PROGRAM" --replay . > out 2> err || code=$?
[ "$code" -eq 2 ]
[ ! -s out ]
