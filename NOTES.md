# Notes

## Open questions
SPEC.md is a brief, so these were decided here.

- **What is "time saved"?** It's taken to be how long a screen had been showing the very plan that was confirmed, since a screen that waits for agreement would have been blank until then. A plan that's reversed saves nothing, and nor does a ticket that's sold out.
- **Do the stations share one bar?** Yes. There's one stock and one of each machine, and every station plans every ticket. Only the station that took an order pours it.
- **Do two tickets compete for an ingredient that's plentiful?** Yes. Portions are numbered, like machine turns, so two tickets that swap places also swap portions.
- **Which faults matter?** Messages are delayed, reordered, lost and repeated, and stations are cut off. A station never lies or loses its memory.

## Rules that must always hold
1. Nothing is poured or declared sold out until a majority has settled the ticket's place.
2. No two stations confirm different orders, and a confirmation is never taken back.
3. Each ticket is confirmed with just what it would get if the agreed tickets were served one at a time.
4. A plan is undone only if the tickets ahead of it that compete with it have changed. Swapping two tickets that share nothing undoes neither.
5. No portion or machine turn is given out twice, and the bar never pours more than it has.
6. No ticket is confirmed twice, and none is lost once the stations can reach each other.
