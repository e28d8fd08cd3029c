# Notes

## Open questions
None.

## Rules that must always hold
A ticket is a drink or a change to the bar, and these cover both.

1. Nothing is poured or declared sold out until a majority has settled the ticket's place.
2. No two stations confirm different orders, and a confirmation is never taken back.
3. Each ticket is confirmed with just what it would get if the agreed tickets were served one at a time.
4. A plan is undone only if the tickets ahead of it that compete with it have changed: one has come or gone, or was itself undone. Swapping two tickets that share nothing undoes neither, and if no tickets that compete change places, nothing is undone.
5. No portion or machine turn is given out twice, and the bar never pours more than it has.
6. No ticket is confirmed twice, and none is lost once the stations can reach each other.
7. For every ingredient, opening plus restocked equals used plus spoiled plus left, and left is never negative. A spoiled portion goes to no other ticket.
8. No drink is confirmed on the strength of a restock or a start that isn't agreed ahead of it, or is granted a stopped machine.
9. The drinks behind a count that isn't overtaken get no more of its ingredient than was counted, plus what's restocked behind it.
10. With no loss and the default delay, a station that has heard of a ticket confirms it within minutes of being in a majority, whatever cuts came before.
11. A count never finds anything missing when a higher-numbered restock of its ingredient is ahead of it.
12. A count that's above what's left changes nothing.

## Other rules
### The bar
- The stations share one bar, with one stock and one of each machine, and every station plans every ticket. Only the station that took an order pours it, so if that station is then cut off, the drink waits for it even though the others have confirmed it.
- The six drinks and their recipes are in src/menu.stet.
- Two tickets compete if they involve the same ingredient or machine, even one that's plentiful. Portions are numbered, like machine turns, so two tickets that swap places also swap portions.
- "Swapping two tickets that share nothing undoes neither" means that their crossing is never the cause. One of the two is still undone if it also crosses a ticket that it competes with, or if such a ticket ahead of it is undone. Latte, espresso, tea becoming tea, espresso, latte undoes the latte, which is now behind the espresso.
- A drink that's short of one ingredient, or needs a stopped machine, takes nothing, so a later drink that needs less may still be made. It's shown as on hold until it's confirmed, and then counts as sold out. A missing ingredient is named before a machine, and the espresso machine before the steamer.
- A repair can spread. If a ticket loses the last of an ingredient, it gives up its machine turn too, and the tickets behind it at that machine are planned again.
- `POUR` releases a drink for its machine turns. How long it takes to make isn't simulated.
- Without `--stock`, the bar has just enough for the drinks that are listed or in the replay's file, whatever that restocks, spoils or counts, and the average need of random ones.

### Changes to the bar
- A change acts from its place in the order, so a restock doesn't rescue a drink that's ahead of it.
- Portion numbers carry on after a restock, and turn numbers after a stop. A spoil takes the next portions, or as many as are left.
- A count that isn't overtaken lowers what's left to the number counted, which is from 0 to 1,000,000. The difference, however large, is missing. Those are the next portions by number, and they count as spoiled.
- Every machine runs at opening. A stop or a start does nothing if a higher-numbered one for that machine is ahead of it, even one that only repeated the machine's state.
- A plan that comes out the same isn't reversed, so a restock never is. A count is reversed just when its detail changes.
- A change is never poured or sold out, and saves no time. It does count as confirmed, in the reversals, in the time misled and in the exit code.

### A replay's file
- Times never decrease, and tickets with the same time are taken in the file's order.
- A station that's above `--stations` makes a bad line.
- Spaces and tabs at either end of a line are ignored, even before a `#`. A comment can't follow a ticket on its line.
- Names take `_` for `-`, as they do on the command line.
- The stock table is from the station that has confirmed most, whatever `--screen` shows.

### The simulation
- Time saved is how long a screen had been showing the very plan that was confirmed. A plan that's reversed saves nothing, and nor does a drink that's sold out.
- Messages are delayed, reordered, lost and repeated, and stations are cut off. A station never lies or loses its memory.
- The stations take the orders in turn, or as a replay's file says, even while they're cut off.
- Station 1 leads at opening. A leader's tickets are agreed in the order that it saw them, so it seldom reverses a plan.
- A packet takes from a tenth of `--delay` to all of it. The leader sends its log four times in each `--delay`, and at most once a millisecond. Waiting for that is part of agreeing, so it counts in the time saved.
- A station that's waiting calls an election after 24 of those intervals with no progress, plus up to 8 for each station. A majority may need a few elections and has to last through them, which takes seconds at three stations, and can take minutes at hundreds.
- After the last order and the last cut, a run gives up once 10,000 of those intervals pass with no confirmation. At three stations, that takes a loss of about 95%.
- Time in which no station can get any further is skipped, so a cut of a year costs no more than one of a few minutes, even if orders keep coming on either side of it. A network that loses nearly every packet, but not all, still has every interval simulated.
- Only a leader passes on what was agreed. A station that missed a ticket altogether learns of it when it next hears from one, and calls no election for it.
- Times on the command line or in a replay's file, and `--tickets` times `--gap`, are at most a year. A run that's still going after 36,000 simulated years gives up, since the clock ends soon after.
- Only memory limits the number of stations and tickets, and a run that exhausts it exits with 102. It grows with stations times tickets (about 600 MB for a million tickets at three stations, or 2 GB if they're all ordered at once), and with the square of the stations.
- Each repair looks at every waiting plan. So where a backlog only trickles through, as at 97% loss, time grows with the square of the tickets (about 6 s for 40,000).
