# Reviews

## 2027-01-07, after `recap` (6632b0c)

No bug found.

### Tried, on the built server
- About 2,800 games of both sorts, at all three sizes, against a separate model that read only the players' text. Half had random cords, and half the plan shown after a lost game, which always got full marks. Checks, strikes, points, sums, the number of ways, the kinds and each seat's recap all agreed.
- A search for the cords that make the most work. The slowest `ready` took about 50 ms. 76,000 audits in a row started in at most 7 ms each, and left the server using 4 MB.
- Odd lines: CRLF, tabs, Unicode spaces, emoji, bad UTF-8, telnet codes, huge numbers, 1,024 and 1,025 bytes, and 3 MB. 5,000 commands piped in at once all got their replies.
- Six players racing for two stations, two pasting 900 KB at once, leaving and rejoining during a question, and a shutdown during a game.
- On the real clock: calls answered at 58 seconds, with half a line, from a backed-up connection and not at all, and 30 minutes of silence.

### For the owner to decide
Each of these was seen. The first five follow from rules in NOTES.md or README.md.

1. **`recap` departs from its ticket during an audit.** With case 5's cords, before any answer, the gate reads `3. ford white maize: ?, struck off`, where the ticket gives the count, 6. This is the open question in NOTES.md.
2. **A table can be lost, or locked, when all of its players drop out.** If their connections close, the game is gone, and `join` says there's no such table. If the old connections stay open, as after a shared network fails, the players can't get back in: `join` finds every station taken, and `call` is refused away from a table. They have to wait for the 30-minute limit on silence.
3. **A secret seed can be found in two minutes.** After `audit t 3`, dealing all million seeds on three other copies of the server matched just one road and list, and that was the seed shown at the end. It gives every count while the table is still planning.
4. **Anyone can take an empty station, and read its counts.** That includes a player at the same table, by `leave` and then `join TABLE ford`, who then knows two stations' counts with no reveal.
5. **A player can be timed out by a call that they haven't seen.** One who read 4 KB a second, after another had said 8 MB, lost their station before the call reached them.
6. **Rule 10 fails for a very slow reader.** Another player said 6 MB and kept talking. A player who read 500 bytes a second, and sent four blank lines a second, was disconnected after 60 seconds. At 1,000 bytes a second they stayed. NOTES.md drops only those who "read nothing for a minute". It isn't counted as a bug, since it takes a flood and a link that slow, and the server library documents the same of its own `write_timeout`.
7. **Part of an overlong line stops a player's output.** A client that had sent 2,000 bytes with no newline was sent nothing, not even a call, until it ended the line, and by then had lost its station. A client that sends whole lines can't meet this.
