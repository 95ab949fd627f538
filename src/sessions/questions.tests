// A plain game from its first question to its score, and what's kept secret until then.
import tasks
import server/scenarios { close }
import ./scene {
  exchange, full_plan, out_of_turn, receive, seed_told, send, start_game, take_turns, useless_plan,
  with_server,
}

// Plays a game at a new table, and returns what each player and one onlooker are sent, up to the
// last answer and then after it.
fn play_through(opening: Str, counters: Int) -> (List<Text>, List<Text>) {
  players = List.filled_by(counters, i => "guest-{i}")
  var script: List<(Text, Text)> = [(players[0], opening), ("di", "tables")]
  for player in players[1..] { script.push((player, "join cusco")) }
  for player in players {
    for i, coat in ["brown", "white", "black", "salt"] {
      script.push((player, "cord {i + 1} {coat}"))
    }

    script.append([(player, "look"), (player, "check"), (player, "ready")])
  }

  for _ in 0..5 {
    for player in players { script.append([(player, "look"), (player, "reveal 1")]) }
    script.append([
      (players[0], "answer 1"),
      (players[1], "leave"),
      ("di", "tables"),
      (players[1], "join cusco"),
    ])
    for player in players[1..] { script.push((player, "pass")) }
  }

  everyone = players + ["di"]
  var heard = List.filled(everyone.size, Text())
  for (sender, line) in script {
    reply = exchange(sender, "{line}\n")
    latest = everyone.map(player => if player == sender { reply } else { receive(player) })
    if latest[0].contains("Score: ") { return (heard, latest) }
    for i, text in latest { heard[i].add(text) }
  }

  panic("the game didn't end")
}

test "a question is asked, worked out in turns, and explained" with scenarios {
  with_server(() => {
    start_game(full_plan)
    expect receive("cy") == ""
    expect receive("ann").ends_with("""
      Question 1 of 5. The inspector asks:
        How many brown llamas went by the bridge?
      Your turn: reveal NUMBER..., pass, or answer COUNT.

      """)
    expect send("bo", "reveal 4") == out_of_turn
    expect send("ann", "reveal 1").starts_with("The gate reveals gate1, brown: 31\n")
    expect send("bo", "reveal 4").starts_with("The ford reveals ford4, brown: 20\n")
    expect send("cy", "pass") == "The lake passes.\nIt's the gate's turn.\n"
    expect send("ann", "answer 11") == """
      The gate answers 11.
      Right, and with no cord to spare! 3 points.
      What would have worked:
        gate1 - ford4 = 31 - 20 = 11

      Question 2 of 5. The inspector asks:
        How many white llamas carrying wool or maize were in the caravan?
      It's the ford's turn.

      """
  })
}

test "of two answers sent at once, only the one in turn is taken" with scenarios {
  with_server(() => {
    start_game(full_plan)
    _ = simulate(only: [], () => tasks.map(["ann", "cy"], player => send(player, "answer 22")))
    heard = receive("bo")
    expect heard.count("answers 22") == 1 and heard.contains("The gate answers 22.")
  })
}

test "a counter sees their own counts, and another's only while it's revealed" with scenarios {
  with_server(() => {
    start_game(full_plan)
    opening = receive("bo")
    expect opening.contains("ford2  white salt  8\n") and opening.count("  ?") == 8
    _ = send("ann", "reveal 2")
    expect send("bo", "look").contains("gate2  black       33  revealed\n")
    _ = send("bo", "answer 0")
    expect send("bo", "look").count("  ?") == 8
  })
}

test "a game ends with the whole caravan and the score, and the table plays again" with scenarios {
  with_server(() => {
    start_game(full_plan)
    expect send("ann", "again") == "! This game isn't over yet.\n"
    take_turns(["answer 22"; 4])
    ending = send("bo", "answer 41")
    expect ending.contains("  brown wool   gate3 = 7\n")
    expect ending.contains("  white maize  lake1 - ford2 - lake2 = ")
    expect ending.contains("Score: 2 for answers + 9 for kinds = 11 of 24.\n")
    expect ending.contains("That was seed 1.") and not ending.contains("would have determined")
    expect send("cy", "pass") == "! The inspector isn't asking anything now.\n"

    expect send("bo", "again 2").contains("You count at the river.")
    expect receive("cy").contains("lake1   -  (you)\n")
  })
}

test "cords that settle nothing end the game at once, with a better plan" with scenarios {
  with_server(() => {
    start_game(useless_plan(4))
    ending = receive("ann")
    expect ending.contains("Your cords combine to settle 0 questions")
    expect ending.count("not determined") == 8
    expect ending.contains("These cords would have determined it all:\n  gate  brown ")
    expect ending.contains("Score: 0 for answers + 1 for kinds = 1 of 24.\n")
  })
}

test "a seed that the server chose is told only at the end, and deals that game again"
    with scenarios {
  (verb, counters) = (each("new", "audit"), each(3..6))
  with_server(() => {
    (before, ending) = play_through("{verb} cusco {counters}", counters)
    seed = seed_told(ending[0])
    expect seed.size >= 4  // A shorter one could pass for a count.
    expect before.all(text => not text.contains(seed))

    for i in 0..counters { close("guest-{i}") }
    close("di")
    expect play_through("{verb} cusco {counters} {seed}", counters) == (before, ending)
  })
}
