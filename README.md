# Counting the Llama Train

A cooperative game for three to five players, served over TCP. Each of you stands somewhere along a forking mountain road with a few cords, and chooses what each cord will total. A caravan passes. Then an inspector asks about groups that nobody counted, and you reveal cords in turn to work them out.

## Running it

    stet build
    tmp/main --listen 127.0.0.1:9000

Each player connects with a line-by-line client, such as `nc 127.0.0.1 9000` or telnet. There are no accounts and no encryption, and nothing is saved.

One player types `new cusco 3` to start a table for three, and the others type `join cusco`. `rules` teaches the game, and `help` lists the commands. A seed, as in `new cusco 3 1`, gives the same road and caravan each time:

                  .-- ridge ---.    .-- bridge --.    .-- shrine --.
      --[gate]----<            >----<            >----<            >----> market
                  '-- river ---'    '--[ford]----'    '--[lake]----'

      A counter stands at each [station].
      No brown llamas go by the ridge.
      No llamas carrying salt go by the bridge.
      No white llamas go by the shrine.

Talk with `say`, choose each cord as in `cord 1 brown` or `cord 2 white/black wool`, and type `ready`. On your turn you can `reveal 1`, `pass` or `answer 11`. What's asked depends on your cords, but it goes like this:

    Question 1 of 5. The inspector asks:
      How many brown llamas went by the bridge?
    The gate reveals gate1, brown: 31
    The ford reveals ford4, brown: 20
    The lake answers 11.
    Right, and with no cord to spare! 3 points.
    What would have worked:
      gate1 - ford4 = 31 - 20 = 11

Each of five questions is worth up to 3 points, and each of the nine kinds of llama that your cords determine is worth 1. Every road has a plan that makes all 24 possible.

## What's proved, checked and tested

Proved:
- The count that's read from a cord is the exact number of matching llamas that passed its station. What a group's words mean, which trails a route takes, and that a cord gets the group its counter typed are only tested.
- Of any group, the llamas on the two sides of a fork add up to those in the whole caravan.
- The inspector never asks for just the llamas that one cord counted.
- An answer is marked wrong exactly when it isn't the true count.
- No cord is chosen once the caravan has passed, nobody reveals, passes or answers out of turn, and nobody reveals a cord whose counter is another player at the table. Matching a connection to its seat, and whose turn comes next, are only tested.

Checked on every call:
- Each question has at least one sum or difference that settles it. Each that's found is checked against every kind of llama on every route that the road allows. It's proved that none skips the check, and that one which passes uses only the table's cords and comes to the true count. Listing those routes, and writing the sum out, are only tested.

Only tested:
- That a way is found whenever one exists, that all of them are found, and so the points for a right answer and for the kinds.
- That every road can be won, and that a seed repeats.
- The commands and all the text, players who act at once, drop out or stop reading, and forty full tables on the built server.
