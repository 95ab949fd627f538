# Notes

## Rules that must always hold
1. My cord holds the exact count of the matching llamas that passed my station.
2. No llama appears or disappears at a fork.
3. The inspector asks only what our cords can settle, and never what one cord counted directly. In an audit, that's just the listed questions that `check` calls `settled` for our final cords.
4. Every count that the server works out for us is the true one for this game's caravan, whether in a sum or difference, which uses our cords, or in a recap, whose points are those that the verdicts gave.
5. Nobody reveals or answers out of turn, and while I'm at the table, only I can reveal my cords.
6. Every game can be won. In a plain game, some choice of cords determines the whole caravan. In an audit, some choice gets all five questions asked.
7. The same seed and number of counters give the same road and the same caravan in either game, and the same list in every audit.
8. Until the game ends, I'm sent no count but my own, those that are revealed, and those in the verdict on an answer. Nor am I sent a seed that the server chose. Neither an audit's list nor a check depends on any count, and a visitor's call shows them none.
9. Calling, being timed out, dropping out and coming back, even to a kept table, never change a cord, a count, a question or a mark. A mistake or a recap changes nothing at all, except that it answers a call to me.
10. While I keep reading, and send a line within 60 seconds of each call to me, nothing that anyone else sends can cost me my station. The limit is my own 30 minutes of silence, which lines that are waiting to be run don't break. So if others' talk backs my connection up, and 16 replies are waiting, I have to read enough in that time for my next line to run.
11. A silent player never holds us up for more than 60 seconds after we call them, except while a busy or paused server catches up. That lasts until it has had a turn at their connection and read what had arrived there, so nobody's traffic can put it off indefinitely.

## Other rules

### Planning
- "The whole caravan" is the number of llamas of each of the nine kinds, and not the route that each took.
- At each fork, one coat or load never takes one side. Everyone is told, and a sum may rely on it.
- Changing a cord or leaving takes back that player's `ready`, and nobody else's.
- A check takes any trail, and goes by an empty station's cords too. If several cords count just those llamas, it names the first in `look`'s order.
- A check takes back no `ready`. It's a mistake away from a table, or once the caravan has passed.

### Questions
- Cords settle a question if one formula over them gives its answer for every caravan that the road allows. Luck in the numbers, such as a cord that happens to hold 0, doesn't count.
- A few questions need more than adding and subtracting, as in `(gate1 + gate2 - gate3) / 2`.
- If fewer than five questions are asked, the points for the rest are lost.
- Revealing, passing and answering each end a turn.
- An empty station's turn is skipped, and whoever has the turn may reveal its cords, as in `reveal ford2`.
- After an answer, the six shortest ways that have no cord to spare are shown, with a count of any others.
- A recap is a mistake away from a table, or with anything after it.

### Audits
- No two questions on an audit's list count the same llamas.
- No plan with one kind on each cord settles a whole list, even if a question that one cord counts is taken as settled.
- An audit's winning plan settles each question by adding and subtracting at most four cords. At least two answers need a difference, however they're worked out. Without any one counter's cords, some question can't be worked out at all.
- A recap lists every struck-off question from the moment that the caravan passes, even one whose number is after the open question's.
- An audit's ending shows a winning plan just if a question was struck off. Wrong answers alone don't bring it.

### Tables and seeds
- A table's name is 1 to 32 letters, digits or hyphens, and `tables` lists the first 50 by name that have room.
- A newcomer who names no station takes the first empty one along the road. It's a mistake to name one that's taken, or that the road doesn't have.
- Coming back to a kept table that was planning takes a fresh `ready` from everyone.
- Once a game is over, any of its players may start the next.
- A seed is a whole number from 0 to 2^63 - 1. It's shown when the game ends. One that the server chooses is below a million, so that it's easy to pass on, though a player who deals them all can find it, and so learn every count. An audit's list gives them enough to do that while planning.

### Calls
- Any seated player may call another at any stage, in or out of turn. It uses no turn, and takes back no `ready`. It's a mistake to call yourself, an empty station, a place with no station, or a player who is already being called.
- Several players may be called at once, even by one visitor, and each has their own 60 seconds.
- A call is to a player. It ends if their connection does, and never touches whoever takes the station next. It outlasts its caller, whether seated or a visitor, and `again`, after which its lines name the player's new station.
- A visitor hears how their call ends if they're at no table at that moment. If the called player's connection ends, the visitor reads `The ford didn't answer.` at once, while the table reads only that the ford leaves.
- Only a whole line answers a call, and one that's too long does so when it ends.
- A line that arrives after the 60 seconds still answers a call if the server is later still, since it can't tell when the line came.

### Lines
- Commands, table names and station names ignore case.
- A blank line does nothing but answer a call. A mistake gets one line that begins with `! `. That includes a line with a control character other than a tab, and one over 1,024 bytes, none of which runs.
- A message may contain the marks U+200E, U+200F and U+061C, which are passed on as sent. They're mistakes anywhere else, and other characters that change the direction of text are mistakes everywhere.

### Slow and silent connections
- Even part of a line breaks a silence, unless it's behind lines that are waiting. A waiting line breaks it when it's run. A silent player who is still reading a backlog may get more than the 30 minutes. A backed-up connection is then reset, with no goodbye.
- While a player's connection is backed up, their lines still run as they arrive, until 16 replies are waiting. A call then lets the next one through, and it counts as the answer.
- A player who falls more than 64 KB behind misses the older half of it, and gets a line that begins with `! ` in its place.
- A `quit` frees its player's station at once, even on a backed-up connection. Their minute to read something is counted from the `quit` at the earliest. A `quit` that's waiting to be run doesn't count yet.
