# Reviews

## 2027-01-08, at 6ae48de
I found one bug, which is slowness, and no wrong allocation, lost ticket or panic.

### Bug: a long cut takes minutes if orders keep coming
This replays a latte a minute at stations 1 and 2, while station 3 is out of service:

    python3 -c "for i in range(200000): print(f'{i}m {i%2+1} latte')" > rush.txt
    tmp/main --quiet --replay rush.txt --cut 3@0s-1y

It should take seconds, since NOTES.md says that "a cut of a year costs no more than one of a few minutes". It took over two minutes, and then exited with 0. These are single timings, with other runs going on:

| Orders | `--cut 3@0s-5m` | `--cut 3@0s-1y` |
|-|-|-|
| that file | 3 s | 129 s |
| `--tickets 1000000 --gap 30s` | 14 s | 392 s |

At the default gap, a million tickets with the year's cut take 11 s.

### For the owner to decide
The first three are replays, with `;` for the end of a line.

1. **Should a count be able to raise what's left?** The ticket says that it "sets what's left", but it only lowers it, as NOTES.md's open question says. So a recount can't mend a miscount. With `--stock milk=8`, `0s 1 count milk 0; 1s 1 count milk 8; 2s 1 latte` sells the latte out. The recount reads `0 left, no milk missing`, just as if it had matched, and nothing warns that 8 were counted.
2. **Should a late count write off a newer delivery?** With `--stock milk=0`, `1s 2 count milk 0; 1s 2 restock milk 20; 30s 1 latte` finds `milk 1-20 missing` and sells the latte out. That takes no loss or cut: even one station's tickets can be agreed in another order, as here for 63 of the first 200 seeds, including the default. It follows the ticket, but a late stop or start is overtaken, and a late count isn't.
3. **Should a late count allow for the drinks ordered since?** With `--stock milk=20 --cut 3@0s-5s`, `1s 3 count milk 6; 2s 1 latte; 10s 1 latte; 11s 1 latte; 12s 1 latte` pours 8 portions after 6 were counted. The proved rule holds, since the first latte is agreed ahead of the count.
4. **Should a lone CR end a line?** It doesn't, so if a file with such line ends begins with a comment, all of it is skipped. `# rush\r0s 1 latte\r1s 2 tea\r` replays no tickets, and exits with 0.

NOTES.md names these too, and earlier sessions left them as built:
- A confirmed drink waits for the station that took it. `tea tea --gap 0s --cut 2@250ms-1h` confirms #2 at 0.182s, and pours it after an hour.
- A station that missed a ticket waits for a leader. In `tea tea --cut 3@0s-10s --cut 1@5s-1h`, station 3 confirms nothing for an hour, though it's in a majority from 10s on.
- Near-total loss is slow. `tea --loss 99 --delay 5ms --cut 3@0s-1y` takes two minutes to give up.

### What I tried
- 20,000 drawn replays, with every kind of ticket, 1 to 9 stations, losses, repeats, overlapping cuts and gaps of up to a day. A separate model agreed with the printed plans, reversals, confirmations, pours, savings, both tables and the exit code. It took a count only to lower what's left. Nothing gave up at a loss of 85% or less.
- The 16 given cases, which match, and 500 runs without counts, which print the same as the build before counts.
- The edges of counts, times, stock, seeds and cuts.
- Files that are empty, missing, linked, piped or in UTF-16, or have a byte-order mark, CR LF, an unfinished line or a 50 MB comment, and the program's own output as its file.
- A million mixed lines (9 s and 555 MB), 2,000 stations, and a cut-off leader during 100,000 tickets.

## 2027-01-08, again, at 2566103
I looked where the review above didn't, and found one more bug. The code is the same, so its findings still stand.

### Bug: a majority can leave a ticket waiting for hours
Station 3 is cut off for eight hours, and then catches up. Station 2 takes a latte during a short cut of its own. From 490m (29400s), stations 2 and 3 can reach each other, with no loss:

    python3 -c "for i in range(480): print(f'{i}m {i%3+1} tea')" > rush.txt
    echo '489m 2 latte' >> rush.txt
    tmp/main --replay rush.txt --cut 3@0s-8h --cut 2@479m-490m --cut 1@485m-24h

The latte should be poured soon after 29400s, since README.md says that "a station confirms a ticket that it has heard of within minutes of reaching a majority". Without the first cut, which is over before the latte is ordered, it's poured at 29403.121s.

The program pours it at 53322.580s, over six and a half hours late, reports that as `saved 23982.580s`, and exits with 0. Each of the first 100 seeds waits about as long. With a first cut of half an hour, and the rest moved up to match, the wait is 23 minutes. An order at station 3 ends the wait.

This isn't the wait that NOTES.md allows, which is for a station that missed a ticket. Station 2 took this one itself.

### For the owner to decide
**Should a count allow for drinks that are agreed but not yet poured?** NOTES.md lets a confirmed drink wait for its station, so its milk can still be on the shelf at a count. With `--stock milk=8 --cut 2@250ms-1h`, replay `0s 1 tea; 0s 2 latte; 10s 1 count milk 4; 20s 1 latte; 30s 1 latte; 40s 1 stop steamer`. Station 1 pours the 4 portions that were counted. An hour later, station 2 is told to pour 2 more, on a steamer that has stopped. The proved rules hold, since that latte is ahead of the count and the stop. Unlike in question 3 above, every ticket is agreed in the order taken.

### What I tried
- 3,000 drawn replays of 20 to 120 spaced-out tickets, with 2 to 7 stations and 3 to 12 cuts, timing each confirmation. All confirmed every ticket, and within a minute of all the stations being in reach. In three, a station in a majority waited over five minutes on a ticket that it had heard of.
- 300 of those with `--quiet`, with `--screen`, and with and without `--plans`. Those options only leave lines out.
- Other ways to write times and counts, numbers that overflow, repeated options, odd file names, a folder as the file, and a full disk for the output.
- Delays from 0s to a year, an even split of 100 stations, 90% loss at up to 30 stations, and a million tickets with 1,000 cuts (35 s).
- A backlog on the smaller side of a cut. `--tickets 1000000 --gap 0s --stations 5 --cut 1,2@0s-1h` takes 112 s, against 28 s with a cut of a second. I don't count that as a bug, since no real bar takes so many at once, and 100,000 take 4 s.
