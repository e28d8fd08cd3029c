# rush

Simulates a rush at a coffee bar whose stations start planning drinks before they agree on the order of the tickets.

Each station gives a ticket numbered portions and machine turns as soon as it arrives. Meanwhile a majority log fixes the official order. Where the two differ, the station undoes just the plans that compete for an ingredient or a machine, and makes them again. The command prints the confirmations, the reversals and the time saved.

## Running it

    stet build
    tmp/main                                        # 12 random drinks at 3 stations
    tmp/main --cut 1@500ms-5s --loss 20             # the leader is cut off, and packets are lost
    tmp/main --tickets 10000 --stations 5 --quiet   # only the totals
    tmp/main --replay rush.txt                      # the tickets of a real rush
    tmp/main --help

Here two lattes race for the last of the milk. Station 2 guesses wrong about them, and the tea isn't disturbed:

    $ tmp/main latte latte tea --gap 0s --stock milk=2 --screen 2 --plans
      0.000s  station 2 plans    #2 latte       beans 1, milk 1-2, espresso machine 1, steamer 1
      0.034s  station 2 plans    #3 tea         tea leaves 1, kettle 1
      0.081s  station 2 plans    #1 latte       on hold for milk
      0.412s  station 2 reverses #1 latte       on hold for milk -> beans 1, milk 1-2, espresso machine 1, steamer 1
      0.412s  station 2 reverses #2 latte       beans 1, milk 1-2, espresso machine 1, steamer 1 -> on hold for milk
      0.412s  station 2 confirms #1 latte       beans 1, milk 1-2, espresso machine 1, steamer 1 (saved 0.000s)
      0.412s  station 2 confirms #2 latte       SOLD OUT: not enough milk
      0.412s  station 2 confirms #3 tea         tea leaves 1, kettle 1 (saved 0.378s)

    station  confirmed  sold out  reversals  time saved  time misled
          1          3         1          0      0.467s       0.000s
          2          3         1          2      0.378s       0.743s
          3          3         1          0      0.693s       0.000s
    On average, a drink's final plan was on screen 0.256s before it was confirmed.

`milk 1-2` means the first two portions of milk, and `kettle 1` the first turn at the kettle. *Time saved* is how long drinks' final plans were on screen before they were confirmed. *Time misled* is how long plans were on screen before they were reversed.

The exit code is 0 if every station confirmed every ticket, 1 if the network was too bad for that, and 2 for a wrong command line, or a replay's file that's unreadable or has a bad line.

## Replaying a real rush

`--replay FILE` takes the tickets from a file, in place of drinks, `--tickets` and `--gap`. Each line has a time since opening, the station that takes the ticket, and a drink or a change to the bar. Times never decrease. Blank lines and lines that begin with `#` are skipped. Lines end only in LF or CR LF, and one that holds any other CR is a bad line, even if it's a comment.

| A change | What it does | Its detail in the timeline |
|-|-|-|
| `restock milk 4` | adds from 1 to 1,000,000 portions | `milk +4` |
| `spoil milk 3` | throws away the next portions, or as many as are left | `milk 3-5`, `milk 3` or `no milk` |
| `count milk 3` | lowers what's left to the number on the shelf, from 0 to 1,000,000, and finds the next portions missing | `3 left, milk 3-5 missing`, `3 left, milk 3 missing` or `3 left, no milk missing` |
| `stop steamer`, `start steamer` | switches a machine, unless a higher-numbered stop or start of it is ahead | `steamer` or `steamer (overtaken)` |

A count never adds portions. If the bar has 2, `count milk 5` changes nothing and reads `2 left, but milk counted as 5`, so enter a `restock` for the other 3.

A count is overtaken if a higher-numbered restock of its ingredient is ahead of it. It then changes nothing, whatever was counted, and reads `milk (overtaken)`, so count again. Nothing else overtakes a count.

A count makes no allowance for drinks that are agreed ahead of it, even if they're ordered or poured after it. So more can be poured after a count than was on the shelf.

A change is planned, repaired and confirmed as a drink is, and acts from its place in the agreed order. Here station 2 counts on a restock, but the latte is agreed ahead of it:

    $ cat rush.txt
    0s 1 latte
    0s 2 restock milk 4
    0s 3 cocoa
    $ tmp/main --replay rush.txt --stock milk=1 --screen 2 --plans
      0.000s  station 2 plans    #2 restock     milk +4
      0.034s  station 2 plans    #3 cocoa       milk 1, chocolate 1, steamer 1
      0.081s  station 2 plans    #1 latte       beans 1, milk 2-3, espresso machine 1, steamer 2
      0.412s  station 2 reverses #1 latte       beans 1, milk 2-3, espresso machine 1, steamer 2 -> on hold for milk
      0.412s  station 2 confirms #1 latte       SOLD OUT: not enough milk
      0.412s  station 2 confirms #2 restock     milk +4
      0.412s  station 2 confirms #3 cocoa       milk 1, chocolate 1, steamer 1 (saved 0.378s)

    station  confirmed  sold out  reversals  time saved  time misled
          1          3         1          0      0.207s       0.000s
          2          3         1          1      0.378s       0.331s
          3          3         1          0      0.488s       0.000s
    On average, a drink's final plan was on screen 0.358s before it was confirmed.

    ingredient  opening  restocked  used  spoiled  left
         beans        1          0     0        0     1
          milk        1          4     1        0     4
      oat milk        0          0     0        0     0
     chocolate        1          0     1        0     0
    tea leaves        0          0     0        0     0
         fruit        0          0     0        0     0

The stock table is from the confirmations of the station that has confirmed most. Portions that a count finds missing go under spoiled. An ingredient without `--stock` opens with just enough for the file's drinks.

## What's proved

These are proved of the stations and the network that the command runs, for any number of stations and any delays, losses, repeats and cuts. A ticket may be a drink or a change to the bar.

On agreeing:

- No two stations confirm different orders or different allocations, though one may be behind. A station confirms a ticket at most once, and never takes a confirmation back.
- A station confirms just the tickets that its log calls agreed, and more than half of the logs hold those in the same places.
- The confirmed allocations are those from serving the agreed tickets one at a time.

On the stock and the machines, where *ahead* and *behind* mean in the agreed order:

- No portion or turn goes to two tickets, whether they use it, spoil it or find it missing.
- A ticket draws only on the opening stock and the restocks that are ahead of it.
- A count is overtaken just when a higher-numbered restock of its ingredient is ahead of it. It then finds nothing missing, and changes no total.
- Any other count leaves the number counted, or what the bar had if that's less. The difference goes under spoiled, and no other total changes. It's reported as a match just when it equals what the bar had.
- The drinks behind a count that isn't overtaken get no more of its ingredient than was counted, plus what's restocked behind it.
- A stop that isn't overtaken keeps its machine from every drink behind it, until a start with a higher ticket number.
- Restocked, used and spoiled are the sums over the tickets served. Opening plus restocked equals used plus spoiled plus left, and left is never negative.

On planning and undoing:
- A station plans a ticket as soon as it takes the order or is passed the ticket, behind its other plans and without changing them. Tickets that are passed on together are planned in their order.
- A station reports each new plan and each change of plan once, and reports no others. So a screen that follows its reports shows the plans that it has, and a plan that was on screen is confirmed as it was last shown.
- A plan is undone only if a ticket that shares an ingredient or a machine with it has moved ahead of it or behind it, or is ahead of it and was undone too. The one that moves ahead may be new to the station. So if only tickets that share nothing change places, however many, nothing is undone. NOTES.md says what that means for a pair that swaps while others move.

The logs are also proved to agree if their messages go to the wrong stations, and whenever elections are called.

## Where the proofs stop

- They don't say which order is agreed. It can differ from the order in which the tickets were taken, even at one station. So a count that's agreed late doesn't limit the drinks that got ahead of it.
- They take the tickets and the opening stock as given, and assume that the stock isn't negative. Getting those from the command line or a replay's file is only tested.
- They end at what the stations report. That the timeline prints those reports, unchanged and with no others, is only tested.
- The stock table comes from serving the confirmed tickets again, and it's checked at run time that each gets the same allocation. That none is left out, and that each total is printed in its column, is only tested.
- Tickets that a station first sees in the leader's log are proved to be planned at once, but not in any particular order.
- They say what never happens, and not that anything is confirmed or that nothing panics. That a log's message comes from another station that exists is checked at run time.
- They take the recipes in src/menu.stet as given, and so does the tests' model.

## What's only tested

Rushes with drawn orders, changes to the bar, losses, repeats and cuts test these:

- Every ticket that's ordered, and no other, is confirmed in the end, once the stations can reach each other. Nothing panics on the way.
- Only a confirmed drink is worded as `POUR` or `SOLD OUT`. Each drink that's granted is poured once, by the station that took its order.
- The printed lines lead from each plan through its reversals to its confirmation, and the time saved, the time misled and the counts add up from them.
- The stock table accounts for each portion once, even after giving up.
- In a rush that lasts for months, a station confirms a ticket that it has heard of within minutes of reaching a majority, and any other within minutes of reaching all the stations. The work stays in proportion to the orders and cuts.
- With no loss, the default delay and three to five stations, those waits are under 30 s, whatever cuts came before. Such a rush takes at most twice the events that it would uncut, plus a few elections for each cut.
- The exit code is 1 just when some station missed a ticket, and the message counts those tickets.

Examples test the network's faults, the command line and the reading of a replay's file. A script replays a million lines with spoils, and a million with counts. Another takes 50,000 orders during a cut of a year.

## Where things are

| In src/ | |
|-|-|
| menu, bar | recipes and changes to the bar, and serving one ticket at a time |
| planner | tentative plans and their repair |
| majority_log | elections and the official order |
| station | the rules of one node, which join those two |
| network, shop, rush | the simulation: the network, the stations on it, and the clock |
| chance, standoff | the simulation's random numbers, and when it may skip ahead |
| score, report, stocktake, options, replay, main | the command |
| rivals, agreement/ | the proofs about undoing and about agreement |
