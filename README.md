# rush

This command simulates a rush at a coffee bar, to show what's gained and what has to be undone when the bar's stations start planning drinks before they agree on which comes first.

A *station* is a screen where orders are taken and drinks are made. The stations share one stock of ingredients and one of each machine. Each order becomes a numbered *ticket*, which its station sends to the others over a network that delays, reorders, loses and repeats messages. So they may each see the tickets in a different order, and agreeing on one takes time.

A station doesn't wait for that. It *plans* every ticket as it arrives, by giving it numbered portions of ingredients and turns at machines. Meanwhile one station, the *leader*, lists the tickets in a *log*, which the others copy. Once more than half of the stations hold a ticket in its place, that place is agreed, and the stations *confirm* the ticket. Only then is a drink poured or declared sold out.

One ticket is *ahead* of another if it comes earlier in the order, and *behind* it if it comes later. Two tickets *compete* if they share an ingredient or a machine. If tickets that compete are agreed in another order than a station planned for, it *reverses* the plans that no longer hold, and makes them again. Its other plans stand.

## Running a rush

Build the command with `stet build`, which writes tmp/main. In this rush, three stations take two lattes and a tea at the same moment, with milk for just one latte. The timeline shows station 2, which guesses wrong about the lattes, though the tea isn't disturbed.

    $ tmp/main latte latte tea --gap 0s --stock milk=2 --screen 2 --plans
      0.000s  station 2 plans    #2 latte       beans 1, milk 1-2, espresso machine 1, steamer 1
      0.034s  station 2 plans    #3 tea         tea leaves 1, kettle 1
      0.081s  station 2 plans    #1 latte       on hold for milk
      0.412s  station 2 reverses #1 latte       on hold for milk -> beans 1, milk 1-2, espresso machine 1, steamer 1
      0.412s  station 2 reverses #2 latte       beans 1, milk 1-2, espresso machine 1, steamer 1 -> on hold for milk
      0.412s  station 2 confirms #1 latte       beans 1, milk 1-2, espresso machine 1, steamer 1 (saved 0.000s)
      0.412s  station 2 confirms #2 latte       SOLD OUT: not enough milk
      0.412s  station 2 confirms #3 tea         tea leaves 1, kettle 1 (saved 0.378s)

    station  confirmed  sold out  reversals  time saved  time misled
          1          3         1          0      0.467s       0.000s
          2          3         1          2      0.378s       0.743s
          3          3         1          0      0.693s       0.000s
    On average, a drink's final plan was on screen 0.256s before it was confirmed.

`milk 1-2` means the first two portions of milk, and `kettle 1` the first turn at the kettle. *Time saved* is how long drinks' final plans were on screen before they were confirmed. *Time misled* is how long plans were on screen before they were reversed.

If you list no drinks, twelve are ordered at random. You can also make the network worse. During a *cut*, the stations that you name can reach only each other, and a majority that has lost its leader elects another.

    tmp/main                                        # twelve random drinks at three stations
    tmp/main --cut 1@500ms-5s --loss 20             # station 1 is cut off, and 20% of messages are lost
    tmp/main --tickets 10000 --stations 5 --quiet   # only the totals
    tmp/main --help                                 # all the options

The exit code is 0 if every station confirmed every ticket, and 1 if the network was so bad that the run gave up. It's 2 for a wrong command line, or a file that's unreadable or has a bad line.

## Replaying a real rush

`--replay FILE` takes the tickets from a file, in place of drinks, `--tickets` and `--gap`. Each line has a time since opening, the station that takes the ticket, and a drink or a change to the bar. Times never decrease. Blank lines and lines that begin with `#` are skipped. Lines end only in LF or CR LF, and one that holds any other CR is a bad line, even if it's a comment.

A change is planned, reversed and confirmed as a drink is, and acts from its place in the agreed order. Here station 2 relies on a restock, but that can't rescue the latte that's agreed ahead of it.

    $ printf '%s\n' '0s 1 latte' '0s 2 restock milk 4' '0s 3 cocoa' > tmp/rush.txt
    $ tmp/main --replay tmp/rush.txt --stock milk=1 --screen 2 --plans
      0.000s  station 2 plans    #2 restock     milk +4
      0.034s  station 2 plans    #3 cocoa       milk 1, chocolate 1, steamer 1
      0.081s  station 2 plans    #1 latte       beans 1, milk 2-3, espresso machine 1, steamer 2
      0.412s  station 2 reverses #1 latte       beans 1, milk 2-3, espresso machine 1, steamer 2 -> on hold for milk
      0.412s  station 2 confirms #1 latte       SOLD OUT: not enough milk
      0.412s  station 2 confirms #2 restock     milk +4
      0.412s  station 2 confirms #3 cocoa       milk 1, chocolate 1, steamer 1 (saved 0.378s)

    station  confirmed  sold out  reversals  time saved  time misled
          1          3         1          0      0.207s       0.000s
          2          3         1          1      0.378s       0.331s
          3          3         1          0      0.488s       0.000s
    On average, a drink's final plan was on screen 0.358s before it was confirmed.

    ingredient  opening  restocked  used  spoiled  left
         beans        1          0     0        0     1
          milk        1          4     1        0     4
      oat milk        0          0     0        0     0
     chocolate        1          0     1        0     0
    tea leaves        0          0     0        0     0
         fruit        0          0     0        0     0

A replay ends with that stock table, which follows the station that has confirmed most. An ingredient without `--stock` opens with just enough for the file's drinks, whatever changes the file has.

These are the changes that a file may have. A count, a stop or a start can be agreed too late to be true. It's then *overtaken*, and changes nothing.

| A change | What it does | Its detail in the timeline |
|-|-|-|
| `restock milk 4` | adds from 1 to 1,000,000 portions | `milk +4` |
| `spoil milk 3` | throws away the next portions, or as many as are left | `milk 3-5`, `milk 3` or `no milk` |
| `count milk 3` | lowers what's left to the number on the shelf, from 0 to 1,000,000, and finds the next portions missing | `3 left, milk 3-5 missing`, `3 left, milk 3 missing` or `3 left, no milk missing` |
| `stop steamer`, `start steamer` | switches a machine, unless a higher-numbered stop or start of it is ahead | `steamer` or `steamer (overtaken)` |

Portions that a count finds missing go under spoiled. A count has three limits:

- It never adds portions. If the bar has 2, `count milk 5` changes nothing and reads `2 left, but milk counted as 5`, so enter a `restock` for the other 3.
- It's overtaken if a higher-numbered restock of its ingredient is ahead of it. It then changes nothing, whatever was counted, and reads `milk (overtaken)`, so count again. Nothing else overtakes a count.
- It makes no allowance for drinks that are agreed ahead of it, even if they're ordered or poured after it. So more can be poured after a count than was on the shelf.

## What's proved

`stet prove` proves these things of the stations that the command runs, for any number of them and any delays, losses, repeats and cuts. It takes the recipes in src/menu.stet as given, and assumes that the opening stock isn't negative.

**The stations agree.** They confirm the same tickets in the same order, though some may lag, and each ticket gets just what it would if they were served one at a time. A station confirms a ticket only when more than half of the logs hold it in that place. It does so at most once, and never takes that back. The proofs don't say which order is agreed, and it can differ from the order in which the tickets were taken, even at one station.

**The bar never gives out what it doesn't have.** No portion or turn goes to two tickets, and a ticket draws only on the opening stock and the restocks ahead of it. Opening plus restocked equals used plus spoiled plus left, and left is never negative. A stop that isn't overtaken keeps its machine from every drink behind it, until a higher-numbered start.

**A count only writes portions off.** It's overtaken just when a higher-numbered restock of its ingredient is ahead of it, and then changes nothing. Otherwise it leaves the number counted, or what the bar had if that's less, and is reported as a match just when the two are equal. The drinks behind it then get no more than was counted, plus what's restocked behind it.

**A station plans at once, and reports what it plans.** When it takes an order or is passed a ticket, it plans that behind the others, without changing them. It also plans at once the tickets that it first sees in the leader's log, though their order isn't proved. It reports each new plan and each reversal once, and no others, so a plan is confirmed as it was last reported.

**Only competition reverses a plan.** A ticket that competes with it must have come ahead of it or gone behind it, or be ahead of it and have been reversed too. So if only tickets that share nothing change places, however many, nothing is reversed.

## What's only tested

`stet test --scripts` tests the rest, on examples and on rushes with random orders, changes, losses, repeats and cuts. Its scripts run the built command on up to a million tickets.

**Every ticket gets through.** The proofs don't say that anything is ever confirmed, or that the command never crashes. The tests check that every ticket that's ordered, and no other, is confirmed once the stations can reach each other. A station confirms a ticket that it has heard of within minutes of reaching a majority, and any other within minutes of reaching all the stations. With no loss, the default delay and three to five stations, those waits are under 30 s. A rush that lasts for months takes work only in proportion to its orders and cuts.

**The input is read correctly.** The proofs start from the tickets and the opening stock. Getting those from the command line or a file is only tested, and so is giving the network the faults that you ask for.

**The output is true.** The proofs end at what the stations report. The tests check that the timeline prints those reports, that only a confirmed drink reads `POUR` or `SOLD OUT`, and that each drink that isn't sold out is poured once, by the station that took it. They check that the totals add up from the timeline, that the stock table accounts for each portion once, and that the exit code is 1 just when some station missed a ticket.

Two things are also checked on every run: that a message about the log comes from another station that exists, and that each confirmed ticket gets the same again when it's served for the stock table.

## Where things are

NOTES.md has the rules that must always hold, and the finer points of the simulation. A module's tests are beside it, in a file that ends in .tests.

| In src/ | What's there |
|-|-|
| menu | the recipes, and what else a ticket can ask for |
| bar | serving one ticket at a time |
| bar/due, bar/proofs | what each ticket is due, and the proofs about the stock and the machines |
| planner | tentative plans and their repair |
| majority_log | elections and the agreed order |
| station | the rules of one station, which join its planner and its log |
| rivals, sequence, agreement/ | the proofs about reversing, about sequences of tickets and about agreement |
| network, shop, rush | the simulated network, the stations on it, and running them through a rush |
| timetable, skipping, chance | what happens next in a rush, when it may skip time, and its random numbers |
| main, options, replay, notation | the command, and reading its command line and a replay's file |
| report, score, stocktake | the timeline, the totals and the stock table |
| samples, storms | the tests' tickets and their model of the bar, and their random rushes |
| end_to_end/ | the tests of the whole command, in a file for each subject |

The scripts that run the built command are in test/.
