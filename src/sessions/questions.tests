// A plain game from its first question to its score, and what's kept secret until then.
import tasks
import server/scenarios { close }
import ./scene {
  drop_out, exchange, full_plan, knot, out_of_turn, play_question, receive, seed_told, send,
  simple_plan, start_game, take_turns, useless_plan, with_server,
}

// Plays a game at a new table, and returns what each player and one onlooker are sent, up to the
// last answer and then after it.
fn play_through(opening: Str, counters: Int) -> (List<Text>, List<Text>) {
  players = List.filled_by(counters, i => "guest-{i}")
  var script: List<(Text, Text)> = [(players[0], opening), ("di", "tables")]
  for player in players[1..] { script.push((player, "join cusco")) }
  for player in players {
    for i, coat in ["brown", "white", "black", "salt"] {
      script.push((player, "cord {i + 1} {coat}"))
    }

    script.append([(player, "look"), (player, "check"), (player, "ready")])
  }

  for _ in 0..5 {
    for player in players { script.append([(player, "look"), (player, "reveal 1")]) }
    script.append([
      (players[0], "answer 1"),
      (players[1], "leave"),
      ("di", "tables"),
      (players[1], "join cusco"),
    ])
    for player in players[1..] { script.push((player, "pass")) }
  }

  everyone = players + ["di"]
  var heard = List.filled(everyone.size, Text())
  for (sender, line) in script {
    reply = exchange(sender, "{line}\n")
    latest = everyone.map(player => if player == sender { reply } else { receive(player) })
    if latest[0].contains("Score: ") { return (heard, latest) }
    for i, text in latest { heard[i].add(text) }
  }

  panic("the game didn't end")
}

test "the first game in README.md goes as shown" with scenarios {
  with_server(() => {
    // Each player gets ready before the next arrives.
    for (player, groups) in simple_plan {
      _ = send(player, if player == "ann" { "new cusco 3 1" } else { "join cusco" })
      knot([(player, groups)])
    }

    expect receive("ann").contains("""
      Question 1 of 5. The inspector asks:
        How many brown or black llamas went by the lake?

      """)
    expect send("ann", "reveal 2").starts_with("The gate reveals gate2, white: 30\n")
    expect send("bo", "pass").starts_with("The ford passes.\n")
    expect send("cy", "reveal 4").starts_with("The lake reveals lake4, all: 63\n")
    expect send("ann", "answer 33").starts_with("""
      The gate answers 33.
      Right, and with no cord to spare! 3 points.
      What would have worked:
        lake4 - gate2 = 63 - 30 = 33
        lake4 - lake1 - lake2 - lake3 = 63 - 8 - 13 - 9 = 33


      """)
    expect send("ann", "recap") == "  1. lake brown/black: 33, 3 points\nPoints for answers: 3.\n"
  })
}

test "a question is asked, worked out in turns, and explained" with scenarios {
  with_server(() => {
    start_game(full_plan)
    expect receive("cy") == ""
    expect receive("ann").ends_with("""
      Question 1 of 5. The inspector asks:
        How many brown llamas went by the bridge?
      Your turn: reveal NUMBER..., pass, or answer COUNT.

      """)
    expect send("bo", "reveal 4") == out_of_turn
    expect send("ann", "reveal 1").starts_with("The gate reveals gate1, brown: 31\n")
    expect send("bo", "reveal 4").starts_with("The ford reveals ford4, brown: 20\n")
    expect send("cy", "pass") == "The lake passes.\nIt's the gate's turn.\n"
    expect send("ann", "answer 11") == """
      The gate answers 11.
      Right, and with no cord to spare! 3 points.
      What would have worked:
        gate1 - ford4 = 31 - 20 = 11

      Question 2 of 5. The inspector asks:
        How many white llamas carrying wool or maize were in the caravan?
      It's the ford's turn.

      """
  })
}

test "of two answers sent at once, only the one in turn is taken" with scenarios {
  with_server(() => {
    start_game(full_plan)
    _ = simulate(only: [], () => tasks.map(["ann", "cy"], player => send(player, "answer 22")))
    heard = receive("bo")
    expect heard.count("answers 22") == 1 and heard.contains("The gate answers 22.")
  })
}

test "a counter sees their own counts, and another's only while it's revealed" with scenarios {
  with_server(() => {
    start_game(full_plan)
    opening = receive("bo")
    expect opening.contains("ford2  white salt  8\n") and opening.count("  ?") == 8
    _ = send("ann", "reveal 2")
    expect send("bo", "look").contains("gate2  black       33  revealed\n")
    _ = send("bo", "answer 0")
    expect send("bo", "look").count("  ?") == 8
  })
}

test "a game ends with the whole caravan and the score, and the table plays again" with scenarios {
  with_server(() => {
    start_game(full_plan)
    expect send("ann", "again") == "! This game isn't over yet.\n"
    take_turns(["answer 22"; 4])
    ending = send("bo", "answer 41")
    expect ending.contains("  brown wool   gate3 = 7\n")
    expect ending.contains("  white maize  lake1 - ford2 - lake2 = ")
    expect ending.contains("Score: 2 for answers + 9 for kinds = 11 of 24.\n")
    expect ending.contains("That was seed 1.") and not ending.contains("would have determined")
    expect send("cy", "pass") == "! The inspector isn't asking anything now.\n"

    expect send("bo", "again 2").contains("You count at the river.")
    expect receive("cy").contains("lake1   -  (you)\n")
  })
}

test "a right answer earns less with a cord to spare or too few, and the score is kept"
    with scenarios {
  with_server(() => {
    start_game(simple_plan)
    expect send("ann", "reveal 2 1")
      .starts_with("The gate reveals gate2, white: 30\nThe gate reveals gate1, brown: 31\n")
    _ = send("bo", "pass")
    _ = send("cy", "reveal 4")
    expect send("ann", "answer 33").contains("\nRight, but 2 cords were enough. 2 points.\n")
    for (player, count) in [("bo", 17), ("cy", 24), ("ann", 31), ("bo", 12)] {
      expect send(player, "answer {count}")
        .contains("\nRight, but the revealed cords don't settle it. 1 point.\n")
    }

    ending = """
      Score: 6 for answers + 3 for kinds = 9 of 24.
      The inspector sighs. Even the llamas look doubtful.

      """
    expect receive("cy").contains(ending)

    _ = drop_out(["ann", "bo", "cy"])
    expect send("di", "tables") == "  cusco: 0 of 3 counters, between games\n"
    expect send("di", "join cusco ford").contains(ending)
    next = send("di", "again 2")
    expect next.contains("You count at the river.") and next.count("(empty)") == 2
  })
}

test "the inspector frowns at 10 to 17 points, and nods at 18" with scenarios {
  fewest_cords = [
    ["reveal 2", "pass", "reveal 4"],
    ["reveal 2", "pass", "reveal 2"],
    ["reveal 2 3", "reveal 2 3", "pass"],
    ["reveal 1 2 3", "pass", "reveal 4"],
    ["reveal 4", "reveal 3 4", "reveal 1"],
  ]

  (points, remark) = each(
    (7, "The inspector frowns, but lets the record stand."),
    (14, "The inspector frowns, but lets the record stand."),
    (15, "The inspector nods, and ties off the record."),
  )

  with_server(() => {
    start_game(simple_plan)
    for i, count in [33, 17, 24, 31, 12] {
      moves = match (points, i) {
        (7, 1..=4) => ["pass", "pass", "pass"]
        (14, 0) => ["reveal 1 2", "pass", "reveal 4"]
        else => fewest_cords[i]
      }

      play_question(i, moves, count)
    }

    expect receive("ann")
      .contains("Score: {points} for answers + 3 for kinds = {points + 3} of 24.\n{remark}\n")
  })
}

test "cords that settle nothing end the game at once, with a better plan" with scenarios {
  with_server(() => {
    start_game(useless_plan(4))
    ending = receive("ann")
    expect ending.contains("Your cords combine to settle 0 questions")
    expect ending.count("not determined") == 8
    expect ending.contains("These cords would have determined it all:\n  gate  brown ")
    expect ending.contains("Score: 0 for answers + 1 for kinds = 1 of 24.\n")
  })
}

test "a seed that the server chose is told only at the end, and deals that game again"
    with scenarios {
  (verb, counters) = (each("new", "audit"), each(3..6))
  with_server(() => {
    (before, ending) = play_through("{verb} cusco {counters}", counters)
    seed = seed_told(ending[0])
    expect seed.size >= 4  // A shorter one could pass for a count.
    expect before.all(text => not text.contains(seed))

    for i in 0..counters { close("guest-{i}") }
    close("di")
    expect play_through("{verb} cusco {counters} {seed}", counters) == (before, ending)
  })
}
