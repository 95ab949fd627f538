// Before the caravan passes: the road, choosing cords, and checking them.
import server/scenarios
import ./scene {
  choose_cords, choose_plan, drop_out, expect_mistake, expect_no_news, knot, not_your_cord, receive,
  seat_three, send, simple_plan, skip_unread, with_server,
}

test "a newcomer is shown the road, its customs and their station" with scenarios {
  with_server(() => {
    expect send("ann", "new cusco 3 1").starts_with("""

                    .-- ridge ---.    .-- bridge --.    .-- shrine --.
        --[gate]----<            >----<            >----<            >----> market
                    '-- river ---'    '--[ford]----'    '--[lake]----'

        A counter stands at each [station].
        No brown llamas go by the ridge.
        No llamas carrying salt go by the bridge.
        No white llamas go by the shrine.

        gate1  -  (you)
      """)
    expect send("bo", "join cusco").contains("You count at the ford.")
  })
}

test "a counter chooses their own cords, and the table sees the choices" with scenarios {
  with_server(() => {
    seat_three()
    expect send("bo", "cord 1 all") == "ford1 will total all llamas.\n"
    expect send("bo", "cord 1 salt brown") == "ford1 will total all brown llamas carrying salt.\n"
    expect receive("cy").ends_with("ford1 will total all brown llamas carrying salt.\n")
    expect send("bo", "cord gate1 all") == not_your_cord
    for number in [0, 5] {
      expect send("bo", "cord {number} all") == "! There's no such cord. Type look to see them.\n"
    }

    expect send("ann", "look").contains("  ford1  brown salt\n  ford2  -\n")
  })
}

test "a cord that can count nothing gets a warning, and stands" with scenarios {
  with_server(() => {
    _ = send("ann", "new puno 4 1")
    _ = send("bo", "join puno river")
    _ = receive("ann")
    warning = "river1 will total all brown llamas. None of those go that way!\n"
    expect send("bo", "cord 1 brown") == warning and receive("ann") == warning
    expect send("bo", "look").contains("\n  river1  brown  (you)\n")
    expect send("bo", "cord 2 brown/white") == "river2 will total all brown or white llamas.\n"
  })
}

test "a ready says who is awaited, and doesn't outlast its player" with scenarios {
  with_server(() => {
    seat_three()
    choose_plan(simple_plan)
    for _ in 0..2 {
      expect send("ann", "ready") == "The gate is ready. Waiting for the ford, the lake.\n"
    }

    expect send("bo", "ready") == "The ford is ready. Waiting for the lake.\n"
    _ = drop_out(["ann", "bo", "cy"])
    _ = send("di", "join cusco lake")
    expect send("di", "ready") == "The lake is ready. Waiting for the gate, the ford.\n"
  })
}

test "a check gives the first finding that applies, to its asker alone" with scenarios {
  with_server(() => {
    seat_three()
    choose_plan(simple_plan)
    _ = send("ann", "ready")
    skip_unread(["bo", "cy"])

    expect send("ann", "check bridge brown") == "  bridge brown: settled\n"
    expect send("ann", "check ford salt") == "  ford salt: counted by gate4\n"
    expect send("ann", "check river brown") == "  river brown: counted by gate1\n"
    expect send("ann", "check ridge brown") == "  ridge brown: always 0\n"
    expect send("ann", "check ridge all") == "  ridge all: not settled\n"
    expect send("ann", "check shrine all") == "  shrine all: settled\n"
    expect send("ann", "CHECK Gate maize wool") == "  gate wool/maize: settled\n"
    expect send("ann", "check") == """
        gate brown salt: not settled
        gate brown wool: not settled
        gate brown maize: not settled
        gate white salt: counted by lake1
        gate white wool: counted by lake2
        gate white maize: counted by lake3
        gate black salt: not settled
        gate black wool: not settled
        gate black maize: not settled

      """
    expect send("ann", "look").contains("(you, ready)")
    expect_no_news(["bo", "cy"])
  })
}

test "a check goes by the cords chosen so far, even at an empty station" with scenarios {
  with_server(() => {
    seat_three()
    expect send("ann", "check gate black") == "  gate black: not settled\n"
    choose_cords("ann", ["brown", "all"])
    choose_cords("cy", ["white"])
    expect send("ann", "check gate black") == "  gate black: settled\n"
    _ = send("cy", "leave")
    expect send("ann", "check gate black") == "  gate black: settled\n"
    _ = send("cy", "join cusco lake")
    choose_cords("cy", ["black"])
    expect send("ann", "check gate black") == "  gate black: not settled\n"

    // A cord keeps its number when those before it are unchosen.
    _ = send("bo", "cord 3 wool")
    expect send("ann", "check ford wool") == "  ford wool: counted by ford3\n"
  })
}

test "a mistaken check gets one line, and changes nothing" with scenarios {
  with_server(() => {
    seat_three()
    knot(simple_plan[..2])
    for line in ["check", "check bridge brown"] { expect_mistake("di", line) }
    for line in ["check bridge", "check market brown", "check bridge purple"] {
      expect_mistake("ann", line)
    }

    choose_cords("cy", simple_plan[2].1)
    expect send("cy", "ready").contains("Question 1 of 5")
    for line in ["check", "check bridge brown"] { expect_mistake("ann", line) }
  })
}
