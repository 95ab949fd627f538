# Counting the Llama Train

This is a server for a cooperative game of counting and deduction. Three to five players connect to it with a line-by-line client, such as `nc` or telnet.

Each of you is a counter at a station on a forking mountain road. You have a few knotted cords, and you choose what each of them will total. A caravan of llamas passes. Then an inspector asks about groups that nobody counted, and you reveal cords in turn to work out the answers.

The server is for people who trust each other. It has no accounts, passwords, encryption or quotas, and it saves nothing.

## A first game

Build the server and start it:

    stet build
    tmp/main --listen 127.0.0.1:9000

Open three more terminals, and run `nc 127.0.0.1 9000` in each. In the first, start a table called cusco for three counters, and choose your cords. The last number is a seed, which deals the same road and caravan each time. You can leave it out in later games.

    new cusco 3 1
    cord 1 brown
    cord 2 white
    cord 3 black
    cord 4 salt
    ready

That player counts at the gate, and is shown the road and its customs:

                  .-- ridge ---.    .-- bridge --.    .-- shrine --.
      --[gate]----<            >----<            >----<            >----> market
                  '-- river ---'    '--[ford]----'    '--[lake]----'

      A counter stands at each [station].
      No brown llamas go by the ridge.
      No llamas carrying salt go by the bridge.
      No white llamas go by the shrine.

In the second terminal, take the ford:

    join cusco
    cord 1 salt
    cord 2 white
    cord 3 black
    cord 4 brown
    ready

In the third, take the lake:

    join cusco
    cord 1 white salt
    cord 2 white wool
    cord 3 white maize
    cord 4 all
    ready

The caravan passes, each player sees the counts on their own cords, and everyone reads this:

    Question 1 of 5. The inspector asks:
      How many brown or black llamas went by the lake?

No white llamas go by the shrine, so all those that the gate counted went by the lake. The answer is therefore the lake's total, less the gate's white llamas. The gate types `reveal 2`, the ford types `pass`, and the lake types `reveal 4`. Among the prompts, everyone reads:

    The gate reveals gate2, white: 30
    The ford passes.
    The lake reveals lake4, all: 63

It's the gate's turn again, and the gate types `answer 33`:

    The gate answers 33.
    Right, and with no cord to spare! 3 points.
    What would have worked:
      lake4 - gate2 = 63 - 30 = 33
      lake4 - lake1 - lake2 - lake3 = 63 - 8 - 13 - 9 = 33

Four questions remain. At any time, `recap` shows how far you've got:

      1. lake brown/black: 33, 3 points
    Points for answers: 3.

## How to play

On the server, `rules` teaches the game and `help` lists the commands. You can find a table with `tables`, see the road and the cords with `look`, and talk to the others with `say`.

### Planning

Every llama is brown, white or black, and carries salt, wool or maize, so there are nine kinds. A cord totals any choice of coats with any choice of loads, as in `cord 2 white/black wool`, and it counts only the llamas that pass your station. Three counters have four cords each, and four or five have three each. Everyone sees what every cord totals.

Until the caravan passes, you can test the cords that the table has chosen so far. `check TRAIL GROUP`, as in `check bridge brown`, tells you alone what they say of that count. It gives the first finding that applies: `always 0` by the customs, `counted by gate1`, `settled` or `not settled`. `check` by itself judges the nine kinds, or an audit's five questions.

The caravan passes once every station has a player who has chosen all of their cords and typed `ready`.

### Answering and scoring

The inspector asks up to five questions. No one cord answers any of them, but your cords together settle each one. Turns go along the road from the first station, and in yours you can `reveal` one or more cords, `pass` or `answer`. A right answer earns 1 point, or 2 if the revealed cords settle it, or 3 if no fewer cords could have.

At the end, you also get a point for each kind whose number in the whole caravan follows from your cords. Every road has a plan that makes all 24 points possible.

`recap` shows you alone each question that has been answered or struck off in this game, even before you sat down, with its true count and its points. Its total leaves out the points for kinds.

After a game, `again [SEED]` starts another of the same sort, and `again audit [SEED]` or `again plain [SEED]` chooses the sort.

### Audits

An audit is a harder game. If you type `audit cusco 3 1` in place of `new cusco 3 1`, you get the same road and caravan, but each counter has only two cords, and the five questions are posted first:

    The inspector's list:
      1. How many brown or black llamas carrying maize went by the ford?
      2. How many brown or black llamas carrying salt were in the caravan?
      3. How many white llamas carrying maize went by the ford?
      4. How many brown or black llamas carrying maize went by the bridge?
      5. How many llamas carrying salt or maize went by the shrine?

Plan until `check` calls all five `settled`. Some plan always does it, but never one with a single kind on each cord. When the caravan passes, any question that isn't `settled` is struck off and earns nothing, even if one cord counted it. The rest are asked as usual. There are no points for kinds, so the best score is 15.

A struck-off question's count could give another answer away. So until the audit ends, a recap shows it as `?`, unless your own or a revealed cord counts just those llamas.

## When a player goes silent or drops out

Turns have no time limit, but `call STATION`, as in `call ford`, gives that player 60 seconds to press Enter. Any line will do. If none comes, the game goes on as if they'd typed `leave`, and they stay connected. The seconds run from the call, so a player whose client is far behind can lose their station to a call that they haven't seen.

A line that arrives within the 60 seconds counts, however late the server gets to it. So on a busy or paused server, a time-out waits until the server has read what had arrived from that player. Other people's traffic can't put it off indefinitely.

Anyone may take an empty station. `join TABLE STATION`, as in `join cusco lake`, takes just that one, with the cords that were left there. If your old connection is left hanging at your station, type `call TABLE STATION` from a new one, and take the station back a minute later. As a visitor, you hear whether the player answered, and nothing else of the table's.

If a table's last player is timed out or disconnected, the table is kept for 10 minutes. `tables` lists it, and `join` resumes it. During questions, the first player back has the turn. At most 100 tables are kept, and the one that's been empty longest goes first. A `new` or `audit` of its name replaces a kept table, and the last player's `leave` or `quit` clears a table at once.

A player is disconnected after 30 minutes of silence. Reading slowly, or not at all, disconnects nobody, except that a player who has typed `quit` is cut off if they read nothing for a minute. But once 16 replies are waiting on a connection that has backed up, its later lines wait to be run, and **waiting lines don't break a silence**. So that player has 30 minutes to read enough for them to run.

## What's proved and what's only tested

The rules of the game are proved, and the work around them is only tested. So no proof below covers reading a typed line and passing it to the sender's table and station, which llamas a group means, which trails a route takes, or writing text correctly and sending it to the right player. Nor is it proved that a command finishes without crashing.

### Proved

- **The counts are exact.** A cord holds the number of matching llamas that passed its station, no llama appears or disappears at a fork, and the caravan keeps its road's customs.
- **Your cords are yours.** Only you can choose them, and only before the caravan passes. The inspector sees just those choices, and nobody else can reveal them while you're at the table.
- **The questions are fair.** They don't depend on the caravan, and none asks for just what one cord counted. An answer is marked wrong exactly when it isn't the true count. An audit asks just the listed questions that `check` calls `settled` for the final cords.
- **Turns are kept.** Only the player in turn can reveal, pass or answer, and the turn then goes to the next station that has a player. Nobody is given a station that's taken.
- **Checks and recaps tell the truth.** `check` is right when it says `always 0` or `counted by`. A recap's counts are true, and it has each answered question once, with its points, and no question that's still to be answered.
- **Interruptions leave the game alone.** A move that it refuses changes nothing in it, and nor does asking for a recap, making a call or answering one. Taking a station, being timed out or being disconnected changes no cord, count, question or points, even for a table's last player. Nobody is timed out before their deadline.
- **A plain game's caravan can be determined.** Some choice of cords gives the number of each of the nine kinds.
- **Hidden counts stay hidden.** Until the game ends, its text gives away only your own cords' counts, the revealed ones, and each verdict's true count and sums. A recap repeats those true counts, even to a newcomer.

The last of these has two limits. It doesn't cover how long a reply takes. And although the text tells nothing of the seed except what it dealt, that's enough to find a seed that the server chose, by trying them all (see NOTES.md).

### Checked every time

The server checks two things as it runs, and would drop the sender's connection rather than give a wrong result. It's proved that neither check is skipped, and that whatever passes is right.

- **Nobody has to guess.** Each question, and each count that `check` calls `settled`, has a sum or difference of the table's cords that gives it in any caravan that keeps the customs.
- **An audit can be won.** Two cords at each station can settle all five questions without counting any directly, and the customs make none of them 0.

### Only tested

| Subject | What is only tested |
|-|-|
| Finding sums | Every sum that settles a count is found, and is written out correctly. The points depend on that, and so does `not settled`. `check` names the first cord that fits. |
| Dealing | Each seed gives a road whose plan earns 24 points, and an audit that meets the other rules in NOTES.md. Audits are tried by brute force for 201 seeds at each size of table. Seeds deal what they always have, which is tried for 41 at each size, and for the lists of 40. |
| Asking | The inspector asks five questions if the cords settle that many, and never one whose answer has to be 0. |
| Recaps | Just the right questions are listed as struck off, each count appears as soon as you can read it on a cord, and the lines are numbered in order. |
| Mistakes | A mistyped line, or a refused `new`, `audit`, `join` or `call`, does nothing but answer a call. |
| Other text | No hidden count shows in a refusal, or in a fixed line such as `You leave the table.` A visitor is sent just the call and how it ended. |
| Time limits | A call lasts 60 seconds, any line answers it even on a paused or flooded server, and a time-out frees the station as `leave` does. The 30 minutes and the minute after `quit` hold, however a connection has backed up. A table is cleared only in the ways given above. |
| Connections | Each line gets one reply however the input is cut up, output keeps coming during an unfinished line, and a message holds only the allowed characters. Players may act at once, drop out, fall behind or stop reading. |

The tests run whole sessions on a simulated network, play random commands against plain models, and fill forty tables on the built server. To run the proofs and the tests, type `stet prove --thorough` and `stet test --thorough --scripts`. Floods, a pause and a very slow reader are tried on the real clock by slow/busy_server.stet, which takes minutes and is run by hand.
