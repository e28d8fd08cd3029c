# Notes

## Open questions
SPEC.md is a brief, so these were decided here.

- **What is "time saved"?** It's taken to be how long a screen had been showing the very plan that was confirmed, since a screen that waits for agreement would have been blank until then. A plan that's reversed saves nothing, and nor does a ticket that's sold out.
- **Do the stations share one bar?** Yes. There's one stock and one of each machine, and every station plans every ticket. Only the station that took an order pours it, so if that station is then cut off, the drink waits for it even though the others have confirmed it.
- **Do two tickets compete for an ingredient that's plentiful?** Yes. Portions are numbered, like machine turns, so two tickets that swap places also swap portions.
- **Does "swapping two tickets that share nothing undoes neither" hold when other tickets move too?** It's taken to mean that their crossing is never the cause. One of the two is still undone if it also crosses a ticket that it competes with, or if such a ticket ahead of it is undone. Latte, espresso, tea becoming tea, espresso, latte undoes the latte, which is now behind the espresso. Keeping its plan would break the spec's other rule, on serving one at a time.
- **What's on the menu?** The six drinks and their recipes in src/menu.stet were made up here.
- **Which faults matter?** Messages are delayed, reordered, lost and repeated, and stations are cut off. A station never lies or loses its memory.

## Rules that must always hold
1. Nothing is poured or declared sold out until a majority has settled the ticket's place.
2. No two stations confirm different orders, and a confirmation is never taken back.
3. Each ticket is confirmed with just what it would get if the agreed tickets were served one at a time.
4. A plan is undone only if the tickets ahead of it that compete with it have changed: one has come or gone, or was itself undone. Swapping two tickets that share nothing undoes neither, and if no tickets that compete change places, nothing is undone.
5. No portion or machine turn is given out twice, and the bar never pours more than it has.
6. No ticket is confirmed twice, and none is lost once the stations can reach each other.

## Other rules
- A ticket that's short of one ingredient takes nothing, so a later drink that needs less may still be made. Until it's confirmed, it's shown as on hold.
- A repair can spread. If a ticket loses the last of an ingredient, it gives up its machine turn too, and the tickets behind it at that machine are planned again.
- `POUR` releases a drink for its machine turns. How long it takes to make isn't simulated.
- The stations take the orders in turn, even while they're cut off.
- Without `--stock`, the bar has just enough for listed drinks, and the average need of random ones.
- Station 1 leads at opening. A leader's tickets are agreed in the order that it saw them, so it seldom reverses a plan.
- A packet takes from a tenth of `--delay` to all of it. The leader sends its log four times in each `--delay`, and at most once a millisecond. Waiting for that is part of agreeing, so it counts in the time saved.
- After the last order and the last cut, a run gives up once 10,000 of those intervals pass with no confirmation. At three stations, that takes a loss of about 95%.
- Time in which no station can get any further is skipped, after 1,000 intervals, so a cut of a year costs no more than one of a few minutes. A network that loses nearly every packet, but not all, still has every interval simulated.
- Only a leader passes on what was agreed. A station that missed a ticket altogether learns of it when it next hears from one, and calls no election for it.
- Times on the command line, and `--tickets` times `--gap`, are at most a year. A run that's still going after 36,000 simulated years gives up, since the clock ends soon after.
- Only memory limits the number of stations and tickets, and a run that exhausts it exits with 102. It grows with stations times tickets (about 500 MB for a million tickets at three stations, or 2 GB if they're all ordered at once), and with the square of the stations.
- Each repair looks at every waiting plan. So where a backlog only trickles through, as at 97% loss, time grows with the square of the tickets (about 6 s for 40,000).
