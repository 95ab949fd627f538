# Counting the Llama Train

A cooperative game for three to five players, served over TCP. Each of you stands somewhere along a forking mountain road with a few cords, and chooses what each cord will total. A caravan passes. Then an inspector asks about groups that nobody counted, and you reveal cords in turn to work them out.

## Running it

    stet build
    tmp/main --listen 127.0.0.1:9000

Each player connects with a line-by-line client, such as `nc 127.0.0.1 9000` or telnet. There are no accounts and no encryption, and nothing is saved. The server is for people who trust each other, so there are no quotas, and anyone may take an empty station.

One player types `new cusco 3` to start a table for three, and the others type `join cusco`. `rules` teaches the game, and `help` lists the commands. A seed, as in `new cusco 3 1`, gives the same road and caravan each time:

                  .-- ridge ---.    .-- bridge --.    .-- shrine --.
      --[gate]----<            >----<            >----<            >----> market
                  '-- river ---'    '--[ford]----'    '--[lake]----'

      A counter stands at each [station].
      No brown llamas go by the ridge.
      No llamas carrying salt go by the bridge.
      No white llamas go by the shrine.

Talk with `say`, choose each cord as in `cord 1 brown` or `cord 2 white/black wool`, and type `ready`. On your turn you can `reveal 1`, `pass` or `answer 11`. What's asked depends on your cords, but it goes like this:

    Question 1 of 5. The inspector asks:
      How many brown llamas went by the bridge?
    The gate reveals gate1, brown: 31
    The ford reveals ford4, brown: 20
    The lake answers 11.
    Right, and with no cord to spare! 3 points.
    What would have worked:
      gate1 - ford4 = 31 - 20 = 11

Each of five questions is worth up to 3 points, and each of the nine kinds of llama that your cords determine is worth 1. Every road has a plan that makes all 24 possible.

## Checking a plan

Until the caravan passes, `check TRAIL GROUP`, as in `check bridge brown`, tells you alone what the table's cords so far say of that count. It gives the first finding that applies: `always 0` by the customs, `counted by gate1`, `settled` or `not settled`. `check` by itself judges the nine kinds, or an audit's five questions.

## Audits

`audit cusco 3 1` starts a harder game, on the same road and with the same caravan as `new cusco 3 1`. Each counter has only two cords, and the five questions are posted first:

    The inspector's list:
      1. How many brown or black llamas carrying maize went by the ford?
      2. How many brown or black llamas carrying salt were in the caravan?
      ...

Plan until `check` calls all five `settled`. Some plan always does it, but never one with a single kind on each cord. When the caravan passes, any other question is struck off and earns nothing, even if one cord counted it. The rest are asked as usual. There are no points for kinds, so the best score is 15.

After a game, `again [SEED]` starts another of the same sort, and `again audit [SEED]` or `again plain [SEED]` chooses.

## Catching up

At any stage, `recap` shows you alone each question that has been answered or struck off in this game, even before you sat down, with its true count and its points:

      1. ford brown/black maize: 3, struck off
      2. gate brown/black salt: 28, 3 points
      3. ford white maize: 6, struck off
      4. bridge brown/black maize: 13, 0 points
      5. shrine salt/maize: 21, struck off
    Points for answers: 3.

Until an audit ends, a struck-off question's count is `?`, unless your own or a revealed cord counts just those llamas. The total leaves out a plain game's points for kinds.

## When a player goes silent or drops out

`call STATION`, as in `call ford`, gives that player 60 seconds to press Enter. Any line will do. If none comes, the game goes on as if they'd typed `leave`, and they stay connected. The seconds run from the call, whether or not it has been read, so a player whose client is far behind can lose their station to a call that they haven't seen.

`join TABLE STATION`, as in `join cusco lake`, takes just that station if it's empty, with the cords that were left there.

## What's proved, checked and tested

The proofs are about one table's game, for calls that return. Reading a typed line, finding the sender's table and sending each player the right text are only tested.

Proved:
- **Cords.** The cords before the inspector are just those that the counters chose, each at its counter's station, and a choice changes only when that counter makes another before the caravan passes. The count that's read from one is the exact number of matching llamas that passed there, in that game's caravan. What a group's words mean, and which trails a route takes, are only tested.
- **Forks.** Of any group, the llamas on the two sides of a fork add up to those in the whole caravan.
- **Customs.** The caravan keeps its road's customs, and questions are settled against just the routes that those customs allow. The wording of the customs is only tested.
- **Questions.** The inspector never asks for just the llamas that one cord counted, and what's asked doesn't depend on the caravan. An answer is marked wrong exactly when it isn't the open question's true count. Only an answer closes a question or earns a mark.
- **Checks.** A check goes by just the cords that have been chosen. It finds `always 0` exactly when the customs make it so. A cord that it names counts just those llamas, and a count that it calls `settled` follows from the cords, though none of them holds it. An audit's inspector asks just the listed questions that a check of the final cords calls `settled`, in order. That `not settled` is never said of a count that could be worked out, and that the first cord is the one named, are only tested.
- **Recaps.** Every count in a recap is the true one for this game's caravan, and none is kept back but a struck-off question's, until the game ends. Each answered question is there once, with the mark that its verdict gave, and the total is those marks' points. No question that's open or still to come is there. A recap changes no game, and moves nobody. That every struck-off question is listed, with its count as soon as the asker can read it on a cord, and the lines' numbers, order and wording, are only tested.
- **Turns.** Nobody reveals, passes or answers out of turn, and nobody reveals a cord whose counter is another player at the table. In your turn you can pass, answer, or reveal any of your cords that isn't out. The turn then goes to the next station that has a player, as it does if you leave.
- **Stations.** A player who asks for an empty station gets just that one, and nobody is given one that's taken. Leaving or taking a station changes no cord, count, question or mark.
- **Calls.** Making a call changes no game, and nor does hearing its answer, which ends it. A time-out takes a player from their table if their deadline has passed, and otherwise changes nothing. That it comes 60 seconds after the call, that it does just what `leave` does, and that every line is heard, are only tested.
- **Mistakes.** A move that the game refuses changes nothing in it. That a mistyped line, or a refused `new`, `audit`, `join` or `call`, does nothing but answer a call is only tested.
- **Winning.** Every plain game that's dealt has a plan that fits its stations and their cords, and adds up to the number of each of the nine kinds, in any caravan that keeps the customs. That a road is found for each seed, and that the plan earns all 24 points, are only tested.
- **Hidden counts.** Until the game is over, nothing that src/view.stet writes about it depends on a count, except the reader's own, those that are revealed, and a verdict's answer and listed sums. A recap repeats those answers, even to a newcomer. Nor does it depend on the seed, except through the road, the caravan, the list and the questions that the seed dealt. Neither an audit's list nor a check depends on any count. That the reason for a refusal, and the few lines in src/hall.stet, give nothing away is only tested. Timing isn't covered, and a seed that the server chose can be found by trying them all (see NOTES.md).

Checked on every call:
- Each question has at least one sum or difference that settles it. Each that's found is checked against every kind of llama on every route that the road allows. It's proved that none skips the check, and that one which passes uses only the table's cords and comes to the true count. So any caravan that keeps the customs and leaves the same counts on the cords has the same answers.
- Each audit's plan settles all five of its questions without counting any directly, and the customs make none of them 0. It's proved that no audit skips the check, and that the plan fits its stations and their two cords.

Only tested:
- That a way is found whenever one exists, that all of them are found, and so the points for a right answer and for the kinds. That the inspector asks five questions if the cords settle that many, and that no question's answer has to be 0.
- That an audit is found for each shape of road, and the other rules for its list and plan in NOTES.md, such as that one kind on each cord can't win. Tests try these by brute force, for 201 seeds at each size of table, and time each on the built server.
- The sums as they're written. Tests read the customs, questions and sums from the text of drawn games, and work each sum out.
- That a seed deals what it always has, for 41 seeds at each size of table, and the lists of 40. The compiler checks that dealing uses nothing but the seed and the number of counters.
- The commands and the rest of the text, with tables of three to five played against a plain model.
- Players who act at once, drop out, fall behind, stop reading or are called while their connection is backed up, and forty full tables on the built server.
