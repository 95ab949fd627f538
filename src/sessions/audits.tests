// Audits, and changing between the two sorts of game. An audit's recap is in recaps.tests.
import server/scenarios
import ../helpers
import ../journey { Journey }
import ./scene {
  audit_plan, choose_cords, choose_plan, counts_at, expect_mistake, full_plan, knot, play_question,
  receive, seat_three, seed_told, send, start_game, take_turns, useless_plan, with_server,
}

// The list for three counters and seed 1.
const first_list = """
  The inspector's list:
    1. How many brown or black llamas carrying maize went by the ford?
    2. How many brown or black llamas carrying salt were in the caravan?
    3. How many white llamas carrying maize went by the ford?
    4. How many brown or black llamas carrying maize went by the bridge?
    5. How many llamas carrying salt or maize went by the shrine?

  """

fn true_count(wanted: Str) -> Int { helpers.tally(wanted).count(Journey(3, 1).caravan) }

test "an audit posts its list, and has the plain game's caravan and two cords each" with scenarios {
  with_server(() => {
    expect send("ann", "audit cusco 3 1").contains(first_list)
    expect send("di", "tables") == "  cusco: 1 of 3 counters, planning, audit\n"
    for player in ["bo", "cy"] { expect send(player, "join cusco").contains(first_list) }
    expect_mistake("ann", "cord 3 brown")
    knot([("ann", ["brown", "all"]), ("bo", ["brown", "white"]), ("cy", ["white", "all"])])
    expect counts_at("gate", send("ann", "look")) == "31 94"
    expect counts_at("ford", send("bo", "look")) == "20 19"
    expect counts_at("lake", send("cy", "look")) == "30 63"
  })
}

test "an audit that's lost shows a plan, and that plan wins it" with scenarios {
  with_server(() => {
    seat_three("audit")
    choose_plan(useless_plan(2))
    findings = """
        1. ford brown/black maize: not settled
        2. gate brown/black salt: not settled
        3. ford white maize: not settled
        4. bridge brown/black maize: not settled
        5. shrine salt/maize: not settled

      """
    expect send("bo", "check") == findings
    expect send("bo", "check lake white salt") == "  lake white salt: counted by gate1\n"

    knot(useless_plan(2))
    ending = receive("ann")
    expect ending.count(" is struck off: not settled.\n") == 5
    expect ending.count("? (struck off)\n") == 5
    expect ending.ends_with("""
      The audit is over.

      These cords would have settled all five:
        gate  brown/black maize, brown/black salt/maize
        ford  maize, brown/black salt/maize
        lake  maize, brown/black salt/maize

      Score: 0 of 15.
      That was seed 1. Type again for a new road, or again SEED.

      """)

    expect send("ann", "again 1").contains(first_list)
    choose_plan(audit_plan)
    expect send("ann", "check") == findings.replace("not settled", "settled")
    for player in ["ann", "bo", "cy"] { expect not send(player, "ready").contains("struck off") }

    // What the gate, the ford and the lake do for each question, and what it asks for.
    rounds = [
      (["reveal 1 2", "reveal 2", "pass"], "ford brown/black maize"),
      (["reveal 1 2", "pass", "pass"], "gate brown/black salt"),
      (["reveal 1 2", "reveal 1 2", "pass"], "ford white maize"),
      (["reveal 2", "reveal 2", "pass"], "bridge brown/black maize"),
      (["reveal 2", "pass", "reveal 2"], "shrine salt/maize"),
    ]

    for i, (moves, wanted) in rounds { play_question(i, moves, true_count(wanted)) }
    expect receive("ann").contains("\nThe audit is over.\n\nScore: 15 of 15.\nThat was seed 1.")
  })
}

test "the questions that aren't struck off are asked in order, and keep their numbers"
    with scenarios {
  with_server(() => {
    seat_three("audit")
    choose_cords("ann", ["brown/black maize", "brown/black salt/maize"])
    choose_cords("bo", ["white wool", "white maize"])
    choose_cords("cy", ["white wool", "brown/black salt/maize"])
    findings = send("ann", "check").lines().map(line => "{line.cut_text(": ").1 else ""}")
    expect findings == ["not settled", "settled", "counted by ford2", "not settled", "settled"]

    for player in ["ann", "bo"] { _ = send(player, "ready") }
    for heard in [send("cy", "ready"), receive("ann"), receive("bo")] {
      expect heard.contains("""
        you knot your cords.
        Question 1 is struck off: not settled.
        Question 3 is struck off: counted by ford2.
        Question 4 is struck off: not settled.


        """)
      expect heard.contains("Question 2 of 5. The inspector asks:")
    }

    _ = send("cy", "leave")
    expect send("cy", "tables") == "  cusco: 2 of 3 counters, before the inspector, audit\n"
    seen = send("cy", "join cusco")
    expect seen.lines().filter(it => it.ends_with("? (struck off)")).map(it => "{it[..4]}")
      == ["  1.", "  3.", "  4."]

    _ = send("ann", "reveal 1 2")
    verdict = send("bo", "answer {true_count("gate brown/black salt")}")
    expect verdict.contains("3 points.\nWhat would have worked:\n  gate2 - gate1 = ")
    expect verdict.contains("Question 5 of 5. The inspector asks:")
    ending = send("cy", "answer 1000")
    expect ending.contains("The audit is over.\n\nThese cords would have settled all five:\n")
    expect ending.contains("\nScore: 3 of 15.\n")
  })
}

test "a mistaken audit gets one line, and changes nothing" with scenarios {
  with_server(() => {
    seat_three()
    for line in ["audit puno 2", "audit cusco 2", "audit cusco 3"] { expect_mistake("di", line) }
    expect_mistake("ann", "audit puno 3")
    expect send("di", "tables").starts_with("No table")
  })
}

test "again keeps the sort of game, unless it names the other" with scenarios {
  with_server(() => {
    start_game(full_plan)
    expect_mistake("ann", "again audit")
    take_turns(["answer 22"; 5])
    expect_mistake("ann", "again hard")

    first = send("ann", "again audit 1")
    expect first.contains(first_list) and first.contains("gate2") and not first.contains("gate3")
    knot(useless_plan(2))

    expect send("ann", "again").contains("The inspector's list:")
    knot(useless_plan(2))
    take_turns(["answer 0"; 5])
    second = send("ann", "look")
    seed = seed_told(second)
    expect second.contains("The audit is over.") and seed != "1"

    third = send("ann", "again plain 1")
    expect third.contains("gate4") and not third.contains("list")
    first_road = send("di", "new puno 3 1")
    expect third.starts_with("You set out for another road.\n{first_road.cut_text("gate1").0}")
  })
}
