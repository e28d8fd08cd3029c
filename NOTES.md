# Notes

## Rules that must always hold
A ticket is a drink or a change to the bar, and these cover both.

1. Nothing is poured or declared sold out until a majority has settled the ticket's place.
2. No two stations confirm different orders. No ticket is confirmed twice, and a confirmation is never taken back.
3. Each ticket is confirmed with just what it would get if the agreed tickets were served one at a time. So no drink is confirmed on the strength of a restock or a start that isn't agreed ahead of it, or is granted a stopped machine.
4. A plan is undone only if the tickets ahead of it that compete with it have changed: one has come or gone, or was itself undone. Swapping two tickets that share nothing undoes neither, and if no tickets that compete change places, nothing is undone.
5. No portion, whether used or spoiled, and no machine turn goes to two tickets. For every ingredient, opening plus restocked equals used plus spoiled plus left, and left is never negative, so the bar never pours more than it has.
6. A count changes nothing if it's above what's left, or is overtaken by a higher-numbered restock of its ingredient that's ahead of it. The drinks behind a count that isn't overtaken get no more of its ingredient than was counted, plus what's restocked behind it.
7. No ticket is lost once the stations can reach each other. With no loss and the default delay, a station that has heard of a ticket confirms it within minutes of being in a majority, whatever cuts came before.

## Other rules
### The bar
- Only the station that took an order pours it. So if that station is then cut off, the drink waits for it, even though the others have confirmed it.
- `POUR` releases a drink for its machine turns. How long it takes to make isn't simulated.
- Two tickets compete even over an ingredient that's plentiful, since swapping their places swaps their numbered portions.
- "Swapping two tickets that share nothing undoes neither" means that their crossing is never the cause. One of the two is still undone if it also crosses a ticket that it competes with, or if such a ticket ahead of it is undone. Latte, espresso, tea becoming tea, espresso, latte undoes the latte, which is now behind the espresso.
- A drink that's short of one ingredient, or needs a stopped machine, takes nothing, so a later drink that needs less may still be made. Either way, it's shown as on hold until it's confirmed, and then counts as sold out. A missing ingredient is named before a machine, and the espresso machine before the steamer.
- A repair can spread. If a ticket loses the last of an ingredient, it gives up its machine turn too, and the tickets behind it at that machine are planned again.
- Without `--stock`, the bar has just enough for the drinks that are listed, and the average need of random ones.

### Changes to the bar
- Portion numbers carry on after a restock, and turn numbers after a stop.
- There's no limit on how many portions a count can find missing.
- Every machine runs at opening. A stop or a start that only repeats a machine's state still overtakes the lower-numbered ones behind it.
- A plan that comes out the same isn't reversed, so a restock never is. A count is reversed just when its detail changes.
- A change is never poured or sold out, and saves no time. It does count as confirmed, in the reversals, in the time misled and in the exit code.

### A replay's file
- Tickets with the same time are taken in the file's order.
- A station that's above `--stations` makes a bad line.
- Spaces and tabs at either end of a line are ignored, even before a `#`. A comment can't follow a ticket on its line.
- Names take `_` for `-`, as they do on the command line.
- `--screen` has no effect on the stock table.

### The simulation
- A plan that's reversed saves no time, and nor does a drink that's sold out.
- A station never lies or loses its memory.
- The stations take the orders in turn, or as a replay's file says, even while they're cut off.
- Station 1 leads at opening. A leader's tickets are agreed in the order that it saw them, so it seldom reverses a plan.
- A packet takes from a tenth of `--delay` to all of it. The leader sends its log four times in each `--delay`, and at most once a millisecond. Waiting for that is part of agreeing, so it counts in the time saved.
- A station that's waiting calls an election after 24 of those intervals with no progress, plus up to 8 for each station. A majority may need a few elections and has to last through them, which takes seconds at three stations, and can take minutes at hundreds.
- After the last order and the last cut, a run gives up once 10,000 of those intervals pass with no confirmation. At three stations, that begins at a loss of about 92%. With the default rush and seeds 1 to 100, none gives up at 91%, 3 do at 92%, 14 at 93% and 64 at 95%.
- Time in which no station can get any further is skipped, so a cut of a year costs no more than one of a few minutes, even if orders keep coming on either side of it. A network that loses nearly every packet, but not all, still has every interval simulated.
- Only a leader passes on what was agreed. A station that missed a ticket altogether learns of it when it next hears from one, and calls no election for it.
- Times on the command line or in a replay's file, and `--tickets` times `--gap`, are at most a year. A run that's still going after 36,000 simulated years gives up, since the clock ends soon after.
- Only memory limits the number of stations and tickets, and a run that exhausts it exits with 102. It grows with stations times tickets (about 600 MB for a million tickets at three stations, or 2 GB if they're all ordered at once), and with the square of the stations.
- Each repair looks at every waiting plan. So where a backlog only trickles through, as at 97% loss, time grows with the square of the tickets (about 6 s for 40,000).
