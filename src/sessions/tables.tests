// Finding a table, taking and losing a station, and keeping a table that has lost its players.
import tasks
import server/scenarios { close, wait, write_bytes }
import ./scene {
  already_seated, counts_at, drop_out, ford_leaves, full_plan, no_such_table, not_seated, receive,
  seat_ann, seat_three, send, simple_plan, start_game, table_full, with_server,
}

test "a stranger can read the rules, and find a table with room" with scenarios {
  with_server(() => {
    expect send("di", "rules").contains("1. PLAN.")
    for word in ["audit", "check", "plain"] {
      expect send("di", "rules").contains(word) and send("di", "help").contains(word)
    }

    seat_three()
    expect send("di", "tables") == "No table has an empty station. Start one with new.\n"
    _ = send("ed", "new puno 5")
    close("cy")
    expect send("di", "tables")
      == "  cusco: 2 of 3 counters, planning\n  puno: 1 of 5 counters, planning\n"
  })
}

test "tables lists the first 50 by name, and counts the rest" with scenarios {
  with_server(() => {
    for number in reverse 1..=52 { _ = send("guest-{number}", "new t{number.zero_pad(2)} 3 1") }
    listed = List.filled_by(50, i => "  t{(i + 1).zero_pad(2)}: 1 of 3 counters, planning\n")
    expect send("di", "tables") == "{listed.join("")}  and 2 more\n"
  })
}

test "players who join at once never share a station" with scenarios {
  with_server(() => {
    seat_ann()
    replies = simulate(only: [], () => tasks.map_index(4, i => send("guest-{i}", "join cusco")))
    expect replies.count(reply => reply == table_full) == 2
    expect receive("ann") == "A counter arrives at the ford.\nA counter arrives at the lake.\n"
  })
}

test "a hang-up or a quit frees a station, and the last player's leave clears the table"
    with scenarios {
  with_server(() => {
    seat_three()
    close("bo")
    expect receive("ann") == ford_leaves
    expect write_bytes("cy", "quit\n", 1s).is_closed()
    close("cy")
    expect receive("ann") == "The counter at the lake leaves.\n"
    expect send("ann", "leave") == "You leave the table.\n"
    expect send("ann", "join cusco") == no_such_table
  })
}

test "the game goes on when a counter drops out, and a newcomer takes over" with scenarios {
  with_server(() => {
    start_game(full_plan)
    close("ann")
    expect receive("bo").ends_with("""
      The counter at the gate leaves.
      Your turn: reveal NUMBER..., pass, or answer COUNT.
      You may also reveal an empty station's cords, as in "reveal gate1".

      """)
    expect send("bo", "reveal gate2").starts_with("The ford reveals gate2, black: 33\n")
    expect send("di", "join cusco").contains("gate1  brown       31")
  })
}

test "a player who dropped out can ask for their own station" with scenarios {
  with_server(() => {
    start_game(simple_plan)
    _ = drop_out(["bo", "cy"])
    expect send("di", "join cusco gate") == "! That station is taken.\n"
    expect send("di", "join cusco ridge") == "! That road has no such station.\n"
    expect send("di", "look").starts_with(not_seated)

    seen = send("di", "join cusco lake")
    expect counts_at("lake", seen) == "8 13 9 63" and counts_at("ford", seen) == "? ? ? ?"
    expect counts_at("ford", send("ed", "join cusco")) == "36 19 20 20"
  })
}

test "a table is kept for 10 minutes each time that its last player drops out" with scenarios {
  with_server(() => {
    start_game(simple_plan)
    first = drop_out(["ann", "bo", "cy"])
    expect send("ed", "tables") == "  cusco: 0 of 3 counters, before the inspector\n"
    seen = send("di", "join cusco ford", at: first + 9m + 59s)
    expect counts_at("ford", seen) == "36 19 20 20" and seen.contains("Your turn: ")

    second = drop_out(["di"])
    expect send("ed", "tables", at: second + 9m + 58s).starts_with("  cusco: 0 of 3")
    expect send("ed", "join cusco", at: second + 10m + 10ms) == no_such_table
  })
}

test "the last player's leave or quit clears a table at once" with scenarios {
  line = each("leave", "quit")
  with_server(() => {
    start_game(simple_plan)
    _ = drop_out(["ann", "bo", "cy"])
    expect counts_at("ford", send("di", "join cusco ford")) == "36 19 20 20"
    _ = send("di", line)
    expect send("ed", "join cusco") == no_such_table
  })
}

test "a new game replaces a kept table, unless it's a mistake" with scenarios {
  verb = each("new", "audit")
  with_server(() => {
    seat_three()
    _ = drop_out(["ann", "bo", "cy"])
    _ = send("di", "new puno 3")
    expect send("di", "{verb} cusco 4") == already_seated
    expect send("di", "tables").starts_with("  cusco: 0 of 3 counters, planning\n")
    expect send("ed", "{verb} cusco 4").contains("You count at the ")
    wait(11m)
    expect send("di", "tables").starts_with("  cusco: 1 of 4 counters, planning")
  })
}

test "at most 100 tables are kept, and the one that's been empty longest goes first"
    with scenarios {
  with_server(() => {
    for number in 1..=101 {
      _ = send("ann", "new t{number} 3 1")
      close("ann")
    }

    expect send("bo", "join t1") == no_such_table
    expect send("bo", "join t2").contains("You count at the gate.")

    // Now t3 has been empty longest.
    close("bo")
    _ = send("ann", "new t102 3 1")
    close("ann")
    expect send("cy", "join t3") == no_such_table
    for number in [2, 4, 102] {
      expect send("guest-{number}", "join t{number}").contains("You count at the gate.")
    }
  })
}
