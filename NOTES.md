# Notes

## Open questions about the spec
- **What may a cord total?** The spec gives only examples. Here a llama has one of three coats and one of three loads, and a cord totals any choice of coats with any choice of loads.
- **What is "the whole caravan"?** Here it's the number of llamas of each of those nine kinds, and not the route that each took.
- **What does "settle" mean?** Here cords settle a question if one formula over them gives its answer for every caravan that the road allows. Luck in the numbers, such as a cord that happens to hold 0, doesn't count.
- **May a player come back?** The spec has no accounts. Here anyone who knows a table's name may take an empty station at it, with the cords that were left there.

## Rules that must always hold
1. My cord holds the exact count of the matching llamas that passed my station.
2. No llama appears or disappears at a fork.
3. The inspector asks only what our cords can settle, and never what one cord counted directly.
4. Every sum or difference that the server shows uses our cords, and gives the true count.
5. Nobody reveals or answers out of turn, and while I'm at the table, only I can reveal my cords.
6. Every road can be won: some choice of cords determines the whole caravan.
7. The same seed and number of counters give the same road and the same caravan.

## Other rules
