#!/bin/sh
# This rush makes just enough progress to go on for longer than the simulated clock does. It has to
# give up there. About one seed in a hundred gets so far, and this one takes too long for a test.
# A change to what the stations send changes which packets are lost, and so needs another seed.
set -eu

code=0
"$PROGRAM" --delay 1y --gap 0s --tickets 300 --stations 151 --loss 93 --repeats 4 --seed 10 \
  > out 2> err || code=$?
[ "$code" -eq 1 ]
grep -q 'gave up' err

# It was still confirming tickets in its last 10,000 ticks, which are 2,500 years.
seconds=$(grep -F ' confirms ' out | tail -n 1 | cut -d . -f 1)
years=$((seconds / (365 * 24 * 3600)))
[ "$years" -ge 33500 ] && [ "$years" -lt 36000 ]
