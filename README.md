# Counting the Llama Train

A cooperative game for three to five players, served over TCP. Each of you stands somewhere along a forking mountain road with a few cords, and chooses what each cord will total. A caravan passes. Then an inspector asks about groups that nobody counted, and you reveal cords in turn to work them out.

## Running it

    stet build
    tmp/main --listen 127.0.0.1:9000

Each player connects with a line-by-line client, such as `nc 127.0.0.1 9000` or telnet. There are no accounts and no encryption, and nothing is saved. The server is for people who trust each other, so there are no quotas, and anyone may take an empty station.

One player types `new cusco 3` to start a table for three, and the others type `join cusco`. `rules` teaches the game, and `help` lists the commands. A seed, as in `new cusco 3 1`, gives the same road and caravan each time:

                  .-- ridge ---.    .-- bridge --.    .-- shrine --.
      --[gate]----<            >----<            >----<            >----> market
                  '-- river ---'    '--[ford]----'    '--[lake]----'

      A counter stands at each [station].
      No brown llamas go by the ridge.
      No llamas carrying salt go by the bridge.
      No white llamas go by the shrine.

Talk with `say`, choose each cord as in `cord 1 brown` or `cord 2 white/black wool`, and type `ready`. On your turn you can `reveal 1`, `pass` or `answer 11`. What's asked depends on your cords, but it goes like this:

    Question 1 of 5. The inspector asks:
      How many brown llamas went by the bridge?
    The gate reveals gate1, brown: 31
    The ford reveals ford4, brown: 20
    The lake answers 11.
    Right, and with no cord to spare! 3 points.
    What would have worked:
      gate1 - ford4 = 31 - 20 = 11

Each of five questions is worth up to 3 points, and each of the nine kinds of llama that your cords determine is worth 1. Every road has a plan that makes all 24 possible.

## Checking a plan

Until the caravan passes, `check TRAIL GROUP`, as in `check bridge brown`, tells you alone what the table's cords so far say of that count. It gives the first finding that applies: `always 0` by the customs, `counted by gate1`, `settled` or `not settled`. `check` by itself judges the nine kinds, or an audit's five questions.

## Audits

`audit cusco 3 1` starts a harder game, on the same road and with the same caravan as `new cusco 3 1`. Each counter has only two cords, and the five questions are posted first:

    The inspector's list:
      1. How many brown or black llamas carrying maize went by the ford?
      2. How many brown or black llamas carrying salt were in the caravan?
      ...

Plan until `check` calls all five `settled`. Some plan always does it, but never one with a single kind on each cord. When the caravan passes, any other question is struck off and earns nothing, even if one cord counted it. The rest are asked as usual. There are no points for kinds, so the best score is 15.

After a game, `again [SEED]` starts another of the same sort, and `again audit [SEED]` or `again plain [SEED]` chooses.

## Catching up

At any stage, `recap` shows you alone each question that has been answered or struck off in this game, even before you sat down, with its true count and its points:

      1. ford brown/black maize: 3, struck off
      2. gate brown/black salt: 28, 3 points
      3. ford white maize: 6, struck off
      4. bridge brown/black maize: 13, 0 points
      5. shrine salt/maize: 21, struck off
    Points for answers: 3.

Until an audit ends, a struck-off question's count is `?`, unless your own or a revealed cord counts just those llamas. The total leaves out a plain game's points for kinds.

## When a player goes silent or drops out

`call STATION`, as in `call ford`, gives that player 60 seconds to press Enter. Any line will do. If none comes, the game goes on as if they'd typed `leave`, and they stay connected. The seconds run from the call, whether or not it has been read, so a player whose client is far behind can lose their station to a call that they haven't seen.

Away from a table, `call TABLE STATION`, as in `call cusco ford`, does the same. So if your old connection is left hanging, call it from a new one, and take the station back a minute later. You hear whether the player answered, and nothing else of the table's.

A line that arrives within the 60 seconds counts, however late the server gets to it. So on a busy or paused server, a time-out can be late, but only while the server catches up: it comes once the server has read what was waiting on that player's connection. Other people's traffic can't put it off indefinitely.

`join TABLE STATION`, as in `join cusco lake`, takes just that station if it's empty, with the cords that were left there.

If a table's last player is timed out or disconnected, it's kept for 10 minutes. `tables` lists it, and `join` resumes it. During questions, the first player back has the turn. The last player's `leave` or `quit` clears a table at once, and a `new` or `audit` of its name replaces a kept one. At most 100 are kept, and the one that's been empty longest goes first.

A player is disconnected after 30 minutes of silence. Reading slowly, or not at all, disconnects nobody, except that a player who has typed `quit` is cut off if they read nothing for a minute. But once 16 replies are waiting on a connection that has backed up, its later lines wait to be run, and **waiting lines don't break a silence**. So that player has 30 minutes to read enough for them to run.

## What's proved, checked and tested

The proofs cover the game's rules, and not the work around them. So for every rule below, these parts are only tested:
- reading a typed line, and passing it to the sender's own table and station
- which llamas a group such as `brown salt` means, and which trails a route takes
- writing counts, questions and customs out correctly, and sending each player the right text
- that a command finishes, and doesn't crash

Proved:
- **Cords.** The inspector sees just the cords that the counters chose, each at its counter's station. Only the counter at a station can change its choices, and only before the caravan passes. A cord holds the exact number of matching llamas that passed its station.
- **Forks.** Of any group, the llamas on the two sides of a fork add up to those in the whole caravan.
- **Customs.** The caravan keeps its road's customs. Questions are settled against just the routes that those customs allow.
- **Questions.** The inspector never asks for just the llamas that one cord counted, and what's asked doesn't depend on the caravan. An answer is marked wrong exactly when it isn't the true count. Only an answer closes a question or earns points.
- **Checks.** `check` goes by just the cords that have been chosen. It says `always 0` exactly when the customs make it so. Otherwise, if any cord counts just those llamas, it names one that does. An audit asks just the listed questions that `check` calls `settled` for the final cords, in order.
- **Recaps.** Every count in a recap is true. The only count that it can hide is a struck-off question's, and only until the game ends. Each answered question is there once, with the points that it earned, and the total adds those up. No question that's open or still to come is there. A recap changes no game, and moves nobody.
- **Turns.** Nobody reveals, passes or answers out of turn, and nobody reveals the cords of another player who is at the table. In your turn you can pass, answer, or reveal any of your cords that isn't out. The turn then goes to the next station that has a player, as it does if you leave.
- **Stations.** If you ask for an empty station you get that one, and nobody is given one that's taken. Giving up or taking a station changes no cord, count, question or points. When you're disconnected or timed out, your table is still there with its game, even if you were its last player. That a table is cleared only by its last player's `leave` or `quit`, after 10 minutes, to make room or by a new game of its name is only tested.
- **Calls.** Calling a player, from their table or from outside, changes no game. Nor does their reply, which ends the call. A time-out takes a player from their table if their deadline has passed, and otherwise changes nothing.
- **Mistakes.** A move that the game refuses changes nothing in it.
- **Winning.** Every plain game has a choice of cords that gives the number of each of the nine kinds, in any caravan that keeps the customs.
- **Hidden counts.** Until the game is over, its text gives away no count but those on your station's cords, those that are revealed, and those shown after an answer: the true count, and the cords in the sums that would have worked. A recap repeats the true counts, even to a newcomer. Neither an audit's list nor a check depends on any count. The text tells nothing of the seed except what it dealt, but that's enough to find a seed that the server chose, by trying them all (see NOTES.md). How long a reply takes isn't covered.

Checked by the server every time, so that it would drop the sender's connection rather than give a wrong result:
- **Sums.** Each question has at least one sum or difference that settles it, and so does each count that `check` calls `settled`. Each sum is checked against every kind of llama, on every route that the road allows. It's proved that none skips the check, and that one which passes uses only the table's cords and comes to the true count. So nobody has to guess: any caravan that keeps the customs and leaves the same counts on the cords has the same answers.
- **Audits.** Each audit has a plan that settles all five questions without counting any directly, and the customs make none of them 0. It's proved that no audit skips the check, and that the plan needs just two cords at each station.

Only tested:
- That every sum that settles a count is found. The points for a right answer and for the kinds depend on that, and so does `check` being right when it says `not settled`. That `check` names the first cord that fits.
- That a road is found for each seed, and that its plan earns all 24 points. That the inspector asks five questions if the cords settle that many, and that no question's answer has to be 0.
- That an audit is found for each shape of road, and the other rules for its list and plan in NOTES.md, such as that one kind on each cord can't win. Tests try these by brute force, for 201 seeds at each size of table, and time each on the built server.
- The sums as they're written. Tests read the customs, questions and sums from the text of drawn games, and work each sum out.
- That a recap lists just the right questions as struck off, each with its count as soon as you can read it on a cord, and that its lines are numbered and in order.
- That a time-out comes 60 seconds after the call and frees the station as `leave` does, and that any line answers a call, even if the server is paused or flooded.
- That a visitor is sent just the call and how it ended. The first of those lines is written without the game, and the proof of hidden counts covers the second.
- That a mistyped line, or a refused `new`, `audit`, `join` or `call`, does nothing but answer a call.
- That no hidden count shows in the reason for a refusal, or in the few fixed lines such as `You leave the table.`
- That a seed deals what it always has, for 41 seeds at each size of table, and the lists of 40. The compiler checks that dealing uses nothing but the seed and the number of counters.
- That output keeps coming during an unfinished line, and that each line gets one reply, however the input is cut up.
- Which characters a message may hold, by trying every one.
- The commands and the rest of the text, with tables of three to five played against a plain model.
- The 30 minutes of silence, a call's 60 seconds and the minute after `quit`, in each state that a backed-up connection can be in.
- Players who act at once, drop out, fall behind, stop reading or are called while their connection is backed up, and forty full tables on the built server.

Floods, a pause and a very slow reader are tried on the real clock by slow/busy_server.stet, which takes minutes and is run by hand.
