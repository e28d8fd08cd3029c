# rush

Simulates a rush at a coffee bar whose stations start planning drinks before they agree on the order of the tickets.

Each station gives a ticket numbered portions and machine turns as soon as it arrives. Meanwhile a majority log fixes the official order. Where the two differ, the station undoes just the plans that compete for an ingredient or a machine, and makes them again. The command prints the confirmations, the reversals and the time saved.

## Running it

    stet build
    tmp/main                                        # 12 random drinks at 3 stations
    tmp/main --cut 1@500ms-5s --loss 20             # the leader is cut off, and packets are lost
    tmp/main --tickets 10000 --stations 5 --quiet   # only the totals
    tmp/main --help

Here two lattes race for the last of the milk. Station 2 guesses wrong about them, and the tea isn't disturbed:

    $ tmp/main latte latte tea --gap 0s --stock milk=2 --screen 2 --plans
      0.000s  station 2 plans    #2 latte       beans 1, milk 1-2, espresso machine 1, steamer 1
      0.034s  station 2 plans    #3 tea         tea leaves 1, kettle 1
      0.081s  station 2 plans    #1 latte       on hold for milk
      0.412s  station 2 reverses #1 latte       on hold for milk -> beans 1, milk 1-2, espresso machine 1, steamer 1
      0.412s  station 2 reverses #2 latte       beans 1, milk 1-2, espresso machine 1, steamer 1 -> on hold for milk
      0.412s  station 2 confirms #1 latte       beans 1, milk 1-2, espresso machine 1, steamer 1 (saved 0.000s)
      0.412s  station 2 confirms #2 latte       SOLD OUT: not enough milk
      0.412s  station 2 confirms #3 tea         tea leaves 1, kettle 1 (saved 0.378s)

    station  confirmed  sold out  reversals  time saved  time misled
          1          3         1          0      0.467s       0.000s
          2          3         1          2      0.378s       0.743s
          3          3         1          0      0.693s       0.000s
    On average, a drink's final plan was on screen 0.256s before it was confirmed.

`milk 1-2` means the first two portions of milk, and `kettle 1` the first turn at the kettle. *Time saved* is how long drinks' final plans were on screen before they were confirmed. *Time misled* is how long plans were on screen before they were reversed.

The exit code is 0 if every station confirmed every ticket, 1 if the network was too bad for that, and 2 for a wrong command line.

## What's proved

- A station confirms just the tickets that its log calls agreed, in that order and each once, and never takes a confirmation back.
- Whatever one station's log calls agreed, more than half of the logs hold, and no two logs agree on different orders. That's so for any number of stations, however the logs' messages are lost, delayed, repeated or misdirected, and whenever elections are called.
- The confirmed allocations are those from serving the agreed tickets one at a time. That never gives out a portion or a turn twice, or more than the stock.
- A plan is undone only if the competing plans ahead of it have changed. Swapping two neighboring tickets that share nothing undoes nothing. Every change to a plan is reported as a reversal.

## What's only tested

- That every ticket is confirmed in the end, once the stations can reach each other, and that nothing panics on the way.
- That the stations and the simulated network pass the logs' messages on unaltered, as the proof of agreement assumes.
- The printing, including that only a confirmed ticket is worded as `POUR` or `SOLD OUT`.
- The time saved, the network's faults and the command line.

## Where things are

| In src/ | |
|-|-|
| menu, bar | recipes, and serving one ticket at a time |
| planner | tentative plans and their repair |
| majority_log | elections and the official order |
| station | the rules of one node, which join those two |
| network, rush | the simulation |
| score, report, options, main | the command |
| rivals, agreement/ | the proofs about undoing and about agreement |
