# Reviews

## 2027-01-07, second review (e46e04a)

One bug found. It takes a deliberate flood or a very busy server, so a few friends won't meet it.

### Bug: other connections' commands can cost a player their station, though they answered a call in time
**Input**, on the built server and the real clock:
1. Three players type `new cusco 3 1`, `join cusco` and `join cusco`. Someone opens 4,000 more connections, which read the welcome and wait.
2. The gate types `call ford`. The ford reads it at once, and keeps reading.
3. At 56 seconds, each of the 4,000 sends one line: `audit t0 5`, `audit t1 5` and so on.
4. At 56.5 seconds, the ford sends a blank line.

**Right answer:** `The ford is here.`, however late it comes, and the ford keeps the station. Rule 10 in NOTES.md says, "While I keep reading, and send a line within 60 seconds of each call to me, nothing that another player sends can cost me my station."

**What it did:** at 60.2 seconds the ford read `The ford didn't answer.`, `You leave the table.` and `Type "join cusco ford" to come back.` The ford's connection was never backed up, and the server turned nobody away and logged nothing.

The more connections there are, the earlier an answer can be lost. Here each sent `audit tN 5` and `leave` six times, except where it says "one line":

| Other connections | They send at | The ford answers at | Result |
|-|-|-|-|
| none | | 59.5 s | kept |
| 500 | 59 s | 59.1 s | kept, and heard at 59.85 s |
| 1,000, one line | 59 s | 59.2 s | **lost** |
| 4,000 | 54 s | 55 s | **lost** |
| 10,000 | 44 s | 45 s | **lost** |
| 10,000 | 29 s | 30 s | kept, and heard at 48.4 s |

A stall does the same with no flood. At each of 200 tables the gate called the ford. The server was paused by SIGSTOP from 57 to 62 seconds, and every ford answered at 58. 72 of them lost their stations. With 100 tables and a longer pause, none did.

### Also tried, with nothing wrong
- 310,000 random commands from twelve players who moved among three tables, against a separate model of seats, readiness and turns. That took in 530 games and 1,500 reset connections. Each mistake got one line, changed nothing and reached nobody else, and `look` showed each player just the counts that they may see.
- A full server, with 14,936 players who each had a table (280 MB), and one limited to 64 files. Newcomers were told that it was full, and seated players stayed.
- Restarts on the same port after SIGINT, SIGTERM, SIGHUP and SIGKILL, each of which then chose a different seed, and a second copy on a port in use.
- First lines in capitals that resemble HTTP, a line sent a byte at a time, clients that close their sending side early, lines after `quit`, and messages that imitate the server's.
- 200 MB of `say` to five prompt readers, who missed none of it. `quit` and `leave` from a backed-up connection.
- On the real clock, 30 minutes at a table where another player kept talking. The silent player was dropped on time, and those who sent a blank line, a mistake or one byte every ten minutes stayed.

### For the owner to decide
The seven gaps in the review below are still open, since no code has changed. One more is small:

8. **A message with a right-to-left mark is refused.** `say` with U+200F, which pasted Hebrew or Arabic can contain unseen, gets `! Send plain UTF-8 text, with no control characters.`

## 2027-01-07, after `recap` (6632b0c)

No bug found.

### Tried, on the built server
- About 2,800 games of both sorts, at all three sizes, against a separate model that read only the players' text. Half had random cords, and half the plan shown after a lost game, which always got full marks. Checks, strikes, points, sums, the number of ways, the kinds and each seat's recap all agreed.
- A search for the cords that make the most work. The slowest `ready` took about 50 ms. 76,000 audits in a row started in at most 7 ms each, and left the server using 4 MB.
- Odd lines: CRLF, tabs, Unicode spaces, emoji, bad UTF-8, telnet codes, huge numbers, 1,024 and 1,025 bytes, and 3 MB. 5,000 commands piped in at once all got their replies.
- Six players racing for two stations, two pasting 900 KB at once, leaving and rejoining during a question, and a shutdown during a game.
- On the real clock: calls answered at 58 seconds, with half a line, from a backed-up connection and not at all, and 30 minutes of silence.

### For the owner to decide
Each of these was seen. The first five follow from rules in NOTES.md or README.md.

1. **`recap` departs from its ticket during an audit.** With case 5's cords, before any answer, the gate reads `3. ford white maize: ?, struck off`, where the ticket gives the count, 6. This is the open question in NOTES.md.
2. **A table can be lost, or locked, when all of its players drop out.** If their connections close, the game is gone, and `join` says there's no such table. If the old connections stay open, as after a shared network fails, the players can't get back in: `join` finds every station taken, and `call` is refused away from a table. They have to wait for the 30-minute limit on silence.
3. **A secret seed can be found in two minutes.** After `audit t 3`, dealing all million seeds on three other copies of the server matched just one road and list, and that was the seed shown at the end. It gives every count while the table is still planning.
4. **Anyone can take an empty station, and read its counts.** That includes a player at the same table, by `leave` and then `join TABLE ford`, who then knows two stations' counts with no reveal.
5. **A player can be timed out by a call that they haven't seen.** One who read 4 KB a second, after another had said 8 MB, lost their station before the call reached them.
6. **Rule 10 fails for a very slow reader.** Another player said 6 MB and kept talking. A player who read 500 bytes a second, and sent four blank lines a second, was disconnected after 60 seconds. At 1,000 bytes a second they stayed. NOTES.md drops only those who "read nothing for a minute". It isn't counted as a bug, since it takes a flood and a link that slow, and the server library documents the same of its own `write_timeout`.
7. **Part of an overlong line stops a player's output.** A client that had sent 2,000 bytes with no newline was sent nothing, not even a call, until it ended the line, and by then had lost its station. A client that sends whole lines can't meet this.
