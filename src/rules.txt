
You and your fellow counters stand along a mountain road, with a few cords each.
A caravan is coming. Each llama is brown, white or black, and carries salt, wool
or maize. The road forks and rejoins three times, and no llama is lost on it.

1. PLAN. Talk it over with say, and choose what each of your cords will total:
     cord 1 brown              brown llamas
     cord 2 salt               llamas carrying salt
     cord 3 white/black wool   white or black llamas carrying wool
     cord 1 all                every llama
   A cord counts only what passes your station, so mind the map. If no salt goes
   by the river, then the ridge sees all of the salt. When you're done, type
   ready. The caravan passes once everyone has.
   Until then, you can test the cords that the table has chosen so far:
     check bridge brown        can we work out the brown llamas on the bridge?
     check                     the same for each kind, or for an audit's list
   It finds always 0, counted by one cord, settled by several, or not settled.

2. ANSWER. The inspector asks up to five questions. No one cord answers any of
   them, but some sum or difference does: the brown llamas at the gate, less
   those on the ridge, are those that took the river. On your turn, reveal one
   or more of your cords, or pass, or answer for the table.
     1 point    for the right count
     2 points   if the revealed cords settle it
     3 points   if no fewer cords could have
   You take your cords back after each question.

3. ACCOUNT. There are nine kinds of llama, from brown salt to black maize. You
   get a point for each kind whose number in the whole caravan follows from your
   cords. There's always a plan that gets all nine, and it needs every one of you.

AN AUDIT is a harder game. Start one with audit in place of new, or switch with
"again audit" and "again plain". You have only two cords each, and the five
questions are posted first. Plan until check calls all five settled. When the
caravan passes, any other is struck off and earns nothing, even if one cord
counted it. There's no step 3, so the best score is 15. Some plan always gets
all five asked, but never one with a single kind on each cord.

