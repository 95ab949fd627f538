// Calls from a table and from a visitor, and answers that a late server still has to hear. Calls to
// a slow reader are in delivery.tests.
import net
import sim
import tasks
import server/scenarios { close, wait }
import ./backlog { Stall, connect_and_send, stalled_ford }
import ./scene {
  already_called, choose_plan, counts_at, exchange, expect_mistake, expect_no_news, ford_is_called,
  ford_is_here, ford_is_silent, ford_leaves, full_plan, gate_calls, glance, knot, not_seated,
  out_of_turn, receive, seat_ann, seat_three, send, simple_plan, skip_unread, start_game,
  take_turns, too_long, unknown_verb, wait_until, with_server,
}

fn visitor_calls(station: Str) -> Text {
  "A visitor calls the {station}, who has 60 seconds to press Enter.\n"
}

// Freezes the server from 57 to 62 seconds after the call, and has the ford send this at 58.
fn send_during_pause(ford: net.Conn, called: MonotonicTime, text: Str) {
  wait_until(called + 57s)
  scenarios.main_host().pause(5s)
  wait(1s)
  ford.add(text)

  // The server's tasks may wake in any order, and some of them late.
  sim.set_max_delay(100ms)
  simulate(only: [], () => wait(6s))
}

// Each thing that a called player may send, and whether it ends a line.
fn last_moment_sends() -> List<(Text, Bool)> {
  long = "x".repeat(60_000)
  [("", false), ("x", false), (long, false), ("\n", true), ("{long}\n", true)]
}

// Calls from the table.

test "a table goes on without a player who doesn't answer a call" with scenarios {
  with_server(() => {
    start_game(simple_plan)
    _ = send("ann", "reveal 1")
    called = gate_calls("ford")
    for player in ["bo", "cy"] { expect receive(player).ends_with(ford_is_called) }

    wait_until(called + 58s)
    expect send("cy", "pass") == out_of_turn
    wait_until(called + 59.9s)
    expect glance("ann") == ""

    wait_until(called + 60s)
    news = ford_is_silent + ford_leaves
    expect glance("ann") == "{news}It's the lake's turn.\n"
    expect glance("cy").starts_with("{news}Your turn: ")
    expect glance("bo") == """
      The ford didn't answer.
      You leave the table.
      Type "join cusco ford" to come back.

      """
    expect send("cy", "look").contains(" 31  revealed\n")
    expect send("cy", "reveal ford4").starts_with("The lake reveals ford4, brown: 20\n")
    expect counts_at("ford", send("bo", "join cusco ford")) == "36 19 20 20"
  })
}

test "any line answers a call, and then does what it always did" with scenarios {
  cases: List<(Text, Text)> = [
    ("", ""),
    ("xyzzy", unknown_verb),
    ("ready", "! The caravan has already passed.\n"),
    ("a".repeat(5000), too_long),
  ]

  (line, reply) = cases[each(0..4)]
  with_server(() => {
    start_game(simple_plan)
    _ = send("ann", "reveal 1")
    called = gate_calls("FORD")
    skip_unread(["cy", "bo"])
    wait_until(called + 59s)
    expect exchange("bo", "{line}\n") == ford_is_here + reply
    wait(5m)
    for player in ["ann", "cy"] { expect receive(player) == ford_is_here }
    expect send("ann", "look").ends_with("It's the ford's turn.\n")
  })
}

test "part of a line doesn't answer a call" with scenarios {
  size = each(3, 5000)
  with_server(() => {
    seat_three()
    called = gate_calls("ford")
    _ = exchange("bo", "a".repeat(size))
    wait_until(called + 60s)
    expect glance("ann") == ford_is_silent + ford_leaves
  })
}

test "a call takes back no cord and nobody else's ready, and can't be restarted" with scenarios {
  with_server(() => {
    seat_three()
    knot(simple_plan[..2])
    _ = send("cy", "cord 1 white salt")
    called = gate_calls("lake")
    wait_until(called + 30s)
    expect send("bo", "call lake") == already_called
    wait_until(called + 60s)
    expect glance("ann") == "The lake didn't answer.\nThe counter at the lake leaves.\n"
    seen = send("ann", "look")
    expect seen.contains("  lake1  white salt  (empty)\n")
    expect seen.contains("(you, ready)") and seen.contains("(ready)")
  })
}

test "a call ends with its player's connection, and spares whoever comes next" with scenarios {
  with_server(() => {
    seat_three()
    called = gate_calls("ford")
    wait_until(called + 10s)
    close("bo")
    wait_until(called + 20s)
    _ = send("di", "join cusco ford")
    wait_until(called + 120s)
    expect receive("ann") == "{ford_leaves}A counter arrives at the ford.\n"
    expect not receive("cy").contains("didn't answer") and receive("di") == ""
    expect send("di", "look").contains("You count at the ford.")
  })
}

test "each call has its own 60 seconds, and outlasts its caller" with scenarios {
  with_server(() => {
    seat_three()
    first = gate_calls("ford")
    wait_until(first + 19s)
    second = gate_calls("lake")
    _ = send("ann", "leave")
    wait_until(first + 60s)
    expect send("ann", "tables") == "  cusco: 1 of 3 counters, planning\n"
    wait_until(second + 60s)
    expect send("ann", "tables") == "  cusco: 0 of 3 counters, planning\n"
    expect send("ann", "new cusco 3").contains("You count at the ")
  })
}

test "a call outlasts again, and then names the player's new station" with scenarios {
  does_answer = each(true, false)
  with_server(() => {
    start_game(full_plan)
    take_turns(["answer 22"; 5])
    called = gate_calls("ford")
    _ = send("ann", "again 2")
    expect receive("bo").contains("You count at the river.")
    if does_answer {
      expect send("bo", "") == "The river is here.\n"
    } else {
      wait_until(called + 60s)
      expect receive("bo")
        == "The river didn't answer.\nYou leave the table.\nType \"join cusco river\" to come back.\n"
    }
  })
}

test "a mistaken call gets one line, and nobody else hears of it" with scenarios {
  with_server(() => {
    seat_three()
    _ = send("cy", "leave")
    _ = receive("bo")
    expect send("cy", "call gate") == not_seated
    expect send("ann", "call gate") == "! That's your own station.\n"
    expect send("ann", "call lake") == "! Nobody is at that station.\n"
    expect send("ann", "call ridge") == "! That road has no such station.\n"
    expect send("ann", "call ford lake")
      == "! You're at a table, so call with just a station, as in \"call ford\".\n"
    for line in ["call market", "call", "call cusco ford lake"] {
      expect send("ann", line)
        == "! Type \"call STATION\" to give a silent player 60 seconds to answer.\n"
    }

    wait(61s)
    expect_no_news(["ann", "bo", "cy"])
  })
}

test "of two calls to one player at once, only one is made" with scenarios {
  with_server(() => {
    seat_three()
    replies =
      simulate(only: [], () => tasks.map(["ann", "cy"], player => send(player, "call ford")))
    expect replies.count(reply => reply.contains(already_called)) == 1
    wait(60s)
    heard = receive("bo")
    expect heard.count(" calls the ford") == 1 and heard.count("didn't answer") == 1
  })
}

// Calls from a visitor.

test "visitors can free a table whose connections are all left hanging, and play on"
    with scenarios {
  with_server(() => {
    start_game(simple_plan)
    _ = send("ann", "reveal 1")
    skip_unread(["di", "ed", "flo"])
    start = Clock.monotonic()
    expect send("di", "call cusco gate", at: start + 2s) == visitor_calls("gate")
    expect send("ed", "call CUSCO Ford", at: start + 4s) == visitor_calls("ford")
    expect send("flo", "call cusco lake", at: start + 6s) == visitor_calls("lake")

    for i, (visitor, station) in [("di", "gate"), ("ed", "ford"), ("flo", "lake")] {
      wait_until(start + 61.9s + 2s * i)
      expect glance(visitor) == ""
      wait_until(start + 62s + 2s * i)
      expect glance(visitor) == "The {station} didn't answer.\n"
    }

    expect send("flo", "tables") == "  cusco: 0 of 3 counters, before the inspector\n"
    seen = send("flo", "join cusco lake")
    expect counts_at("lake", seen) == "8 13 9 63" and counts_at("gate", seen) == "31 ? ? ?"
    expect seen.contains(" 31  revealed") and seen.contains("Your turn: ")
    expect send("flo", "answer 33").starts_with("The lake answers 33.\nRight")
    expect_no_news(["di", "ed"])
  })
}

test "a visitor hears how their call ends, and nothing else of the table's" with scenarios {
  with_server(() => {
    start_game(simple_plan)
    skip_unread(["ann", "bo", "cy", "di"])
    called = Clock.monotonic() + 2s
    expect send("di", "call cusco ford", at: called) == visitor_calls("ford")
    for player in ["ann", "bo", "cy"] { expect receive(player) == visitor_calls("ford") }
    expect send("ann", "call ford") == already_called
    expect send("ed", "call cusco ford") == already_called
    _ = send("ann", "reveal 1")
    _ = receive("cy")
    expect send("bo", "", at: called + 59s) == ford_is_here
    for player in ["ann", "cy", "di"] { expect receive(player) == ford_is_here }

    _ = send("cy", "leave")
    for words in ["cusco lake", "cusco ridge", "quito gate", "gate", "cusco market", "a/b gate"] {
      expect_mistake("di", "call {words}")
    }

    expect_mistake("ann", "call cusco ford")
    expect send("di", "help").contains("\n  call TABLE STATION ")
  })
}

test "a visitor may call two players at once, and hears each answer as it comes" with scenarios {
  with_server(() => {
    seat_three()
    choose_plan(simple_plan)
    expect send("di", "call cusco market")
      == "! Type \"call TABLE STATION\" to call a player when you aren't at a table.\n"
    for station in ["ford", "lake"] {
      expect send("di", "call cusco {station}") == visitor_calls(station)
    }

    for player in ["cy", "bo"] { _ = send(player, "") }
    expect receive("di") == "The lake is here.\n{ford_is_here}"
  })
}

test "a visitor's call outlasts them, and they hear its end only if they're still unseated"
    with scenarios {
  (line, does_answer) = (each("join cusco", "new puno 3", "quit"), each(true, false))
  with_server(() => {
    seat_three()
    _ = send("cy", "leave")
    _ = send("di", "call cusco ford")
    _ = send("di", line)
    if does_answer { _ = send("bo", "") } else { wait(60s) }
    news = if does_answer { ford_is_here } else { ford_is_silent }
    expect receive("ann").count(news) == 1
    expect receive("di").count(news) == Int(line == "join cusco")
  })
}

test "a visitor isn't left waiting if the player's connection ends during the call" with scenarios {
  with_server(() => {
    seat_three()
    _ = send("di", "call cusco ford")
    _ = receive("ann")
    close("bo")
    expect receive("di") == ford_is_silent
    wait(61s)
    expect receive("di") == "" and receive("ann") == ford_leaves
  })
}

test "of several visitors who call one player at once, only one makes the call" with scenarios {
  with_server(() => {
    seat_three()
    replies =
      simulate(only: [], () => tasks.map_index(3, i => send("guest-{i}", "call cusco ford")))
    expect replies.count(reply => reply == visitor_calls("ford")) == 1
    wait(60s)
    for i, reply in replies {
      expect receive("guest-{i}") == if reply.starts_with("! ") { "" } else { ford_is_silent }
    }
  })
}

// Answers that come while the server is paused.

test "a line that comes in time answers a call, though the server is paused" with scenarios {
  with_server(() => {
    seat_ann()
    ford = connect_and_send("join cusco")
    send_during_pause(ford, gate_calls("ford"), "\n")
    expect receive("ann") == ford_is_here
  })
}

test "however late the server is, just a whole line answers a call, on any connection"
    with scenarios {
  set_time_limit(120s)
  stall = each(none, some(Stall.silent), some(Stall.long_part), some(Stall.lines_wait))
  (text, is_whole) = last_moment_sends()[each(0..5)]
  with_server(() => {
    ford = if stall is some(state) {
      stalled_ford(state)
    } else {
      seat_ann()
      connect_and_send("join cusco")
    }

    send_during_pause(ford, gate_calls("ford"), text)
    expect glance("ann") == if is_whole { ford_is_here } else { ford_is_silent + ford_leaves }
  })
}

test "a line of the greatest length answers a call and runs, wherever a pause cuts it"
    with scenarios {
  line = "say {"a".repeat(1020)}\r\n"
  cut = each(1023, 1024, 1025)
  with_server(() => {
    seat_ann()
    ford = connect_and_send("join cusco")
    called = gate_calls("ford")
    ford.add(line[..cut])
    send_during_pause(ford, called, line[cut..])
    expect glance("ann") == "{ford_is_here}<ford> {"a".repeat(1020)}\n"
  })
}
