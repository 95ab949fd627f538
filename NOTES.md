# Notes

## Open questions about the spec
- Should a visitor be told if the called player's connection ends during the call? The table then reads only that the ford leaves, which a visitor mustn't hear. So that they aren't left waiting, they read `The ford didn't answer.` at once.
- Rule 10 was asked for with no exception, but so was the limit that waiting lines don't break a silence. The limit is kept. So others' talk can still cost a station to a player with 16 replies waiting, who reads too little in 30 minutes for their next line to run.

## Rules that must always hold
1. My cord holds the exact count of the matching llamas that passed my station.
2. No llama appears or disappears at a fork.
3. The inspector asks only what our cords can settle, and never what one cord counted directly.
4. Every sum or difference that the server shows uses our cords, and gives the true count.
5. Nobody reveals or answers out of turn, and while I'm at the table, only I can reveal my cords.
6. Every game can be won. In a plain game, some choice of cords determines the whole caravan. In an audit, some choice gets all five questions asked.
7. The same seed and number of counters give the same road and the same caravan in either game, and the same list in every audit.
8. Until the game ends, I'm sent no count but my own, those that are revealed, and those in the verdict on an answer. Nor am I sent a seed that the server chose.
9. A mistake changes nothing, except that it answers a call to me.
10. While I keep reading, and send a line within 60 seconds of each call to me, nothing that anyone else sends can cost me my station. My own 30 minutes of silence still can, and lines of mine that are waiting to be run don't break a silence.
11. A silent player never holds us up for more than 60 seconds after we call them, except while a busy or paused server catches up. That lasts until it has had a turn at their connection and read what had arrived there, so nobody's traffic can put it off indefinitely.
12. Calling, being timed out, dropping out and coming back, even to a kept table, never change a cord, a count, a question or a mark.
13. An audit's inspector asks just the listed questions that `check` calls `settled` for our final cords.
14. Neither the list nor a check depends on any count in the caravan.
15. Every count in a recap is the true one for this game's caravan, and its points are those that the verdicts gave.
16. Asking for a recap changes nothing, except that it answers a call to me.
17. A visitor's call shows them no count.

## Other rules
- A llama has one of three coats and one of three loads, and a cord totals any choice of coats with any choice of loads.
- "The whole caravan" is the number of llamas of each of those nine kinds, and not the route that each took.
- Cords settle a question if one formula over them gives its answer for every caravan that the road allows. Luck in the numbers, such as a cord that happens to hold 0, doesn't count.
- In a plain game, three counters have four cords each, and four or five have three each. In an audit, everyone has two.
- No two questions on an audit's list count the same llamas, and the customs make none of them 0.
- No plan with one kind on each cord settles a whole list, even if a question that one cord counts is taken as settled.
- An audit's winning plan counts no question directly, and settles each by adding and subtracting at most four cords. At least two answers need a difference, however they're worked out. Without any one counter's cords, some question can't be worked out at all.
- A check goes by the cords chosen so far, including an empty station's, and takes any trail. If several cords count just those llamas, it names the first in `look`'s order.
- Only the asker hears a check, and it takes back no `ready`. It's a mistake away from a table, or once the caravan has passed.
- A recap lists every struck-off question from the moment that the caravan passes, even one whose number is after the open question's. It's a mistake away from a table, or with anything after it.
- Until an audit ends, a recap shows `?` for a struck-off question's count, since that count can give away an answer that's still to come. It's shown sooner only if `look` already shows it to the asker, on their own or a revealed cord that counts just those llamas.
- At each fork, one coat or load never takes one side. Everyone is told, and a sum may rely on it.
- Anyone may take an empty station, and there are no passwords. A newcomer who names none takes the first along the road. It's a mistake to name one that's taken, or that the road doesn't have.
- A `quit` frees its player's station at once, even if their connection has backed up.
- A table is kept after 30 minutes of silence too. Coming back to one that was planning takes a fresh `ready` from everyone.
- The caravan passes when every station has a player who is ready, with every cord chosen. Changing a cord or leaving takes back that player's `ready`, and nobody else's.
- Everyone sees what every cord totals.
- Turns go along the road, from the first station. Revealing, passing and answering each end a turn, and one turn may reveal several cords.
- An empty station's turn is skipped, and whoever has the turn may reveal its cords, as in `reveal ford2`.
- Any seated player may call another at any stage, in or out of turn. It uses no turn, and takes back no `ready`. It's a mistake to call yourself, an empty station, a place with no station, or a player who is already being called.
- A call is to a player. It ends if their connection does, and never touches whoever takes the station next. It outlasts the caller's leaving, and `again`, after which its lines name the player's new station. Several players may be called at once, each with their own 60 seconds.
- A visitor hears how their call ends if they're at no table at that moment. A visitor may call several players at once, and a call outlasts its visitor.
- A line that arrives after the 60 seconds still answers a call if the server is later still, since it can't tell when the line came.
- Only a whole line answers a call, and one that's too long does so when it ends. None of such a line runs, and output keeps coming while it's unfinished.
- A player who answers calls can't be removed, and neither turns nor `say` have a limit.
- The inspector never asks for a count that the road's customs make 0. If fewer than five questions are asked, the points for the rest are lost.
- An audit's ending shows a winning plan just if a question was struck off. Wrong answers alone don't bring it.
- A few questions need more than adding and subtracting, as in `(gate1 + gate2 - gate3) / 2`.
- After an answer, the six shortest ways that have no cord to spare are shown, with a count of any others.
- A seed is a whole number from 0 to 2^63 - 1. It's shown when the game ends. One that the server chooses is below a million, so that it's easy to pass on, though a player who deals them all can find it, and so learn every count. An audit's list gives them enough to do that while planning.
- Once a game is over, any of its players may start the next with `again`. It's the same sort of game unless they name the other.
- Commands, table names and station names ignore case. A table's name is 1 to 32 letters, digits or hyphens, and `tables` lists the first 50 that have room.
- A blank line does nothing but answer a call. A mistake gets one line that begins with `! `. That includes a line over 1,024 bytes, or with a control character other than a tab.
- A message may contain the marks U+200E, U+200F and U+061C, which are passed on as sent. They're mistakes anywhere else, and other characters that change the direction of text are mistakes everywhere.
- Even part of a line breaks a silence, unless it's behind lines that are waiting. A waiting line breaks it when it's run. A silent player who is still reading a backlog may get more than the 30 minutes. A backed-up connection is then reset, with no goodbye.
- After a `quit`, a player whose connection has backed up is cut off once they've read nothing for a minute, counted from the `quit` at the earliest. A `quit` that's waiting to be run doesn't count yet.
- A player who falls more than 64 KB behind misses the older half of it, and gets a line that begins with `! ` in its place.
- While a player's connection is backed up, their lines still run as they arrive, until 16 replies are waiting. Later lines wait for the player to read. A call lets the next one through, and it counts as the answer.
- There are no quotas, since the server is for people who trust each other.
