// Recaps, in a plain game and in an audit.
import server/scenarios { wait }
import ./scene {
  audit_plan, choose_plan, expect_mistake, expect_no_news, ford_is_here, gate_calls, knot, receive,
  seat_three, send, simple_plan, skip_unread, start_game, take_turns, useless_plan, with_server,
}

const no_points = "Points for answers: 0.\n"

// Starts an audit in which only questions 2 and 4 are asked. The first is what ford1 counts.
fn audit_with_strikes() {
  seat_three("audit")
  knot([
    ("ann", ["brown/black maize", "brown/black salt/maize"]),
    ("bo", ["brown/black maize", "white"]),
    ("cy", ["white", "all"]),
  ])
}

test "while planning, a recap is one line for its asker, and takes back no ready" with scenarios {
  with_server(() => {
    seat_three()
    choose_plan(simple_plan)
    _ = send("ann", "ready")
    skip_unread(["bo", "cy"])

    expect send("ann", "recap") == no_points
    expect_no_news(["bo", "cy"])
    _ = send("bo", "ready")
    expect send("cy", "ready").contains("The caravan passes")
    expect send("ann", "recap") == no_points
  })
}

test "a recap lists the answered questions, for a newcomer too, until the next game"
    with scenarios {
  with_server(() => {
    start_game(simple_plan)
    take_turns(["reveal 2", "pass", "reveal 4", "answer 33", "answer 17", "answer 20"])
    first_three = """
        1. lake brown/black: 33, 3 points
        2. gate white salt/maize: 17, 1 point
        3. bridge white/black: 24, 0 points

      """
    so_far = "{first_three}Points for answers: 4.\n"
    for player in ["ann", "bo", "cy"] { expect send(player, "recap") == so_far }
    expect send("bo", "look").ends_with("It's the gate's turn.\n")
    _ = send("cy", "leave")
    _ = send("di", "join cusco")
    expect send("di", "recap") == so_far

    _ = send("ann", "reveal 1 2 3")
    expect send("ann", "recap") == so_far
    _ = send("bo", "pass")
    _ = send("di", "reveal 4")
    _ = send("ann", "answer 31")
    expect send("bo", "answer 12").contains("Score: 8 for answers + 3 for kinds")
    expect send("ann", "recap") == first_three + """
        4. shrine all: 31, 3 points
        5. ford brown/black wool/maize: 12, 1 point
      Points for answers: 8.

      """

    _ = send("ann", "again 1")
    expect send("ann", "recap") == no_points
  })
}

test "an audit's recap leaves out the questions that are still to be answered" with scenarios {
  with_server(() => {
    start_game(audit_plan, "audit")
    _ = send("ann", "answer 3")
    expect send("ann", "recap")
      == "  1. ford brown/black maize: 3, 1 point\nPoints for answers: 1.\n"
  })
}

// With question 1's count, the gate could answer question 4 alone: it's gate1 - ford1.
test "during an audit, a recap has a struck-off count only if the asker can read it on a cord"
    with scenarios {
  with_server(() => {
    audit_with_strikes()
    hidden = """
        1. ford brown/black maize: ?, struck off
        3. ford white maize: ?, struck off
        5. shrine salt/maize: ?, struck off
      Points for answers: 0.

      """
    with_first = hidden.replace("black maize: ?", "black maize: 3")
    for player in ["ann", "cy"] { expect send(player, "recap") == hidden }
    expect send("bo", "recap") == with_first

    take_turns(["reveal 1 2", "reveal 1"])
    expect send("ann", "recap") == with_first
    _ = send("cy", "answer 28")
    expect send("ann", "recap") == """
        1. ford brown/black maize: ?, struck off
        2. gate brown/black salt: 28, 2 points
        3. ford white maize: ?, struck off
        5. shrine salt/maize: ?, struck off
      Points for answers: 2.

      """
  })
}

test "after an audit, a recap has the counts of the questions that were struck off" with scenarios {
  with_server(() => {
    audit_with_strikes()
    take_turns(["reveal 1 2", "answer 28", "answer 12"])
    for player in ["ann", "bo", "cy"] {
      expect send(player, "recap") == """
          1. ford brown/black maize: 3, struck off
          2. gate brown/black salt: 28, 3 points
          3. ford white maize: 6, struck off
          4. bridge brown/black maize: 13, 0 points
          5. shrine salt/maize: 21, struck off
        Points for answers: 3.

        """
    }
  })
}

test "an audit that ends at the last ready has all five counts in its recap" with scenarios {
  with_server(() => {
    seat_three("audit")
    expect send("ann", "recap") == no_points
    knot(useless_plan(2))
    expect send("ann", "RECAP") == """
        1. ford brown/black maize: 3, struck off
        2. gate brown/black salt: 28, struck off
        3. ford white maize: 6, struck off
        4. bridge brown/black maize: 13, struck off
        5. shrine salt/maize: 21, struck off
      Points for answers: 0.

      """
  })
}

test "a recap answers a call" with scenarios {
  with_server(() => {
    start_game(simple_plan)
    _ = gate_calls("ford")
    expect send("bo", "recap") == ford_is_here + no_points
    wait(61s)
    expect receive("ann") == ford_is_here
  })
}

test "a mistaken recap gets one line, and changes nothing" with scenarios {
  with_server(() => {
    seat_three()
    expect_mistake("di", "recap")
    expect_mistake("ann", "recap 2")
    expect send("di", "help").contains("\n  recap ")
  })
}
