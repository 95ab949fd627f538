// These tests run the real main on a simulated network and clock.
import net
import sim
import tasks
import server/scenarios { checkpoint, close, send_sigterm, wait }
import ./sessions/scene {
  already_called, counts_at, drop_out, exchange, expect_mistake, expect_no_news, ford_is_called,
  ford_is_here, ford_is_silent, ford_leaves, full_plan, gate_calls, glance, knot, not_seated,
  not_your_cord, out_of_turn, port, receive, seat_ann, seat_three, send, simple_plan, skip_unread,
  start_game, take_turns, too_long, unknown_verb, wait_until, with_server,
}

test "a player may think for a long time, but not forever" with scenarios {
  with_server(() => {
    seat_ann()
    wait(29m)
    expect receive("ann") == ""
    wait(2m)
    expect receive("ann") == "! You were silent for too long.\n"
  })
}

test "a shutdown tells the players, and doesn't wait for them" with scenarios {
  with_server(() => {
    seat_ann()
    since = checkpoint()
    send_sigterm()
    expect since.exit_codes() == [0]
    expect receive("ann") == "! The server is shutting down.\n"
  })
}

test "a player who stops reading stays, and holds nobody up" with scenarios {
  with_server(() => {
    seat_ann()
    _ = send("bo", "join cusco")
    for _ in 0..15 { expect ann_talks(10).count(long_message) == 10 }

    wait(5m)
    expect receive("ann") == ""
  })
}

const long_message = "a".repeat(1000)

// Has ann say that many long messages at once, and returns what she hears.
fn ann_talks(count: Size) -> Text { exchange("ann", "say {long_message}\n".repeat(count)) }

// In a few seconds, ann says more than the ford's connection and outbox hold.
fn flood_the_ford() {
  for _ in 0..25 {
    _ = ann_talks(10)
    _ = exchange("cy", "", 100ms)
  }
}

test "a player who is slow to read keeps their station and their cords, whatever others send"
    with scenarios {
  with_server(() => {
    start_game(full_plan)
    flood_the_ford()
    _ = send("ann", "say Are you there?")
    expect receive("bo").ends_with("<gate> Are you there?\n")
    expect send("ann", "reveal ford1") == not_your_cord
    expect send("bo", "say Yes") == "<ford> Yes\n"
  })
}

test "a table goes on without a player who doesn't answer a call" with scenarios {
  with_server(() => {
    start_game(simple_plan)
    _ = send("ann", "reveal 1")
    called = gate_calls("ford")
    for player in ["bo", "cy"] { expect receive(player).ends_with(ford_is_called) }

    wait_until(called + 58s)
    expect send("cy", "pass") == out_of_turn
    wait_until(called + 59.9s)
    expect glance("ann") == ""

    wait_until(called + 60s)
    news = ford_is_silent + ford_leaves
    expect glance("ann") == "{news}It's the lake's turn.\n"
    expect glance("cy").starts_with("{news}Your turn: ")
    expect glance("bo") == """
      The ford didn't answer.
      You leave the table.
      Type "join cusco ford" to come back.

      """
    expect send("cy", "look").contains(" 31  revealed\n")
    expect send("cy", "reveal ford4").starts_with("The lake reveals ford4, brown: 20\n")
    expect counts_at("ford", send("bo", "join cusco ford")) == "36 19 20 20"
  })
}

test "any line answers a call, and then does what it always did" with scenarios {
  cases: List<(Text, Text)> = [
    ("", ""),
    ("xyzzy", unknown_verb),
    ("ready", "! The caravan has already passed.\n"),
    ("a".repeat(5000), too_long),
  ]

  (line, reply) = cases[each(0..4)]
  with_server(() => {
    start_game(simple_plan)
    _ = send("ann", "reveal 1")
    called = gate_calls("FORD")
    skip_unread(["cy", "bo"])
    wait_until(called + 59s)
    expect exchange("bo", "{line}\n") == ford_is_here + reply
    wait(5m)
    for player in ["ann", "cy"] { expect receive(player) == ford_is_here }
    expect send("ann", "look").ends_with("It's the ford's turn.\n")
  })
}

test "part of a line doesn't answer a call" with scenarios {
  size = each(3, 5000)
  with_server(() => {
    seat_three()
    called = gate_calls("ford")
    _ = exchange("bo", "a".repeat(size))
    wait_until(called + 60s)
    expect glance("ann") == ford_is_silent + ford_leaves
  })
}

test "a call takes back no cord and nobody else's ready, and can't be restarted" with scenarios {
  with_server(() => {
    seat_three()
    knot(simple_plan[..2])
    _ = send("cy", "cord 1 white salt")
    called = gate_calls("lake")
    wait_until(called + 30s)
    expect send("bo", "call lake") == already_called
    wait_until(called + 60s)
    expect glance("ann") == "The lake didn't answer.\nThe counter at the lake leaves.\n"
    seen = send("ann", "look")
    expect seen.contains("  lake1  white salt  (empty)\n")
    expect seen.contains("(you, ready)") and seen.contains("(ready)")
  })
}

test "a call ends with its player's connection, and spares whoever comes next" with scenarios {
  with_server(() => {
    seat_three()
    called = gate_calls("ford")
    wait_until(called + 10s)
    close("bo")
    wait_until(called + 20s)
    _ = send("di", "join cusco ford")
    wait_until(called + 120s)
    expect receive("ann") == "{ford_leaves}A counter arrives at the ford.\n"
    expect not receive("cy").contains("didn't answer") and receive("di") == ""
    expect send("di", "look").contains("You count at the ford.")
  })
}

test "each call has its own 60 seconds, and outlasts its caller" with scenarios {
  with_server(() => {
    seat_three()
    first = gate_calls("ford")
    wait_until(first + 19s)
    second = gate_calls("lake")
    _ = send("ann", "leave")
    wait_until(first + 60s)
    expect send("ann", "tables") == "  cusco: 1 of 3 counters, planning\n"
    wait_until(second + 60s)
    expect send("ann", "tables") == "  cusco: 0 of 3 counters, planning\n"
    expect send("ann", "new cusco 3").contains("You count at the ")
  })
}

test "a call outlasts again, and then names the player's new station" with scenarios {
  does_answer = each(true, false)
  with_server(() => {
    start_game(full_plan)
    take_turns(["answer 22"; 5])
    called = gate_calls("ford")
    _ = send("ann", "again 2")
    expect receive("bo").contains("You count at the river.")
    if does_answer {
      expect send("bo", "") == "The river is here.\n"
    } else {
      wait_until(called + 60s)
      expect receive("bo")
        == "The river didn't answer.\nYou leave the table.\nType \"join cusco river\" to come back.\n"
    }
  })
}

test "a mistaken call gets one line, and nobody else hears of it" with scenarios {
  with_server(() => {
    seat_three()
    _ = send("cy", "leave")
    _ = receive("bo")
    expect send("cy", "call gate") == not_seated
    expect send("ann", "call gate") == "! That's your own station.\n"
    expect send("ann", "call lake") == "! Nobody is at that station.\n"
    expect send("ann", "call ridge") == "! That road has no such station.\n"
    expect send("ann", "call ford lake")
      == "! You're at a table, so call with just a station, as in \"call ford\".\n"
    for line in ["call market", "call", "call cusco ford lake"] {
      expect send("ann", line)
        == "! Type \"call STATION\" to give a silent player 60 seconds to answer.\n"
    }

    wait(61s)
    expect_no_news(["ann", "bo", "cy"])
  })
}

test "of two calls to one player at once, only one is made" with scenarios {
  with_server(() => {
    seat_three()
    replies =
      simulate(only: [], () => tasks.map(["ann", "cy"], player => send(player, "call ford")))
    expect replies.count(reply => reply.contains(already_called)) == 1
    wait(60s)
    heard = receive("bo")
    expect heard.count(" calls the ford") == 1 and heard.count("didn't answer") == 1
  })
}

test "a shutdown doesn't wait for a call" with scenarios {
  with_server(() => {
    seat_three()
    called = gate_calls("ford")
    since = checkpoint()
    send_sigterm()
    expect since.exit_codes() == [0] and Clock.monotonic() < called + 5s
  })
}

// Returns the ford's connection, which can be written to without being read, unlike a named one.
fn backed_up_ford() -> net.Conn {
  seat_three()
  close("bo")
  _ = receive("ann")
  ford = net.connect("127.0.0.1", port)
  ford.add("join cusco ford\n")
  expect receive("ann") == "A counter arrives at the ford.\n"
  flood_the_ford()
  ford
}

fn read_to_end(client: net.Conn) -> Text {
  var heard = ""
  while client.next() is some(bytes) { heard.add(bytes.utf8_lossy()) }
  heard
}

test "a player whose connection has backed up can still answer every call" with scenarios {
  line = "a".repeat(each(0, 5, 2000))
  with_server(() => {
    ford = backed_up_ford()
    for _ in 0..20 {
      _ = gate_calls("ford")
      ford.add("{line}\n")
      expect receive("ann") == ford_is_here
    }
  })
}

test "a player whose connection has backed up isn't saved by lines from before the call"
    with scenarios {
  with_server(() => {
    ford = backed_up_ford()
    ford.add("{"\n".repeat(50)}look\nlook\nloo")
    called = gate_calls("ford")
    wait_until(called + 30s)
    expect ford.next() is not none
    wait_until(called + 60s)
    expect glance("ann") == ford_is_silent + ford_leaves
  })
}

test "a client that sends many lines before it reads gets every reply" with scenarios {
  (count, does_quit) = (each(1, 50, 60, 100, 1000), each(true, false))
  with_server(() => {
    client = net.connect("127.0.0.1", port)
    client.add("rules\n".repeat(count))
    if does_quit { client.add("quit\nnew cusco 3\nrules\n") } else { Net.shutdown(client) }
    wait(10s)
    expect send("ann", "tables").starts_with("No table")
    expect read_to_end(client).count("1. PLAN.") == count
  })
}

test "a shutdown gives a player whose connection has backed up a moment to read" with scenarios {
  with_server(() => {
    ford = backed_up_ford()
    (_, heard) = tasks.all(
      () => send_sigterm(),
      () => {
        _ = tasks.sleep(1s)
        read_to_end(ford)
      },
    )

    expect heard.ends_with("\n! The server is shutting down.\n")
  })
}

test "a quit counts from when it's typed, even on a connection that has backed up" with scenarios {
  is_last = each(true, false)
  with_server(() => {
    ford = backed_up_ford()
    if is_last { _ = drop_out(["ann", "cy"]) }
    _ = receive("di")
    ford.add("quit\n")
    _ = receive("di")
    if not is_last { _ = drop_out(["ann", "cy"]) }
    for _ in 0..2 {
      expect send("di", "tables").starts_with(if is_last { "No table" } else { "  cusco: 0 of 3" })
      wait(2m)
    }
  })
}

fn visitor_calls(station: Str) -> Text {
  "A visitor calls the {station}, who has 60 seconds to press Enter.\n"
}

test "visitors can free a table whose connections are all left hanging, and play on"
    with scenarios {
  with_server(() => {
    start_game(simple_plan)
    _ = send("ann", "reveal 1")
    skip_unread(["di", "ed", "flo"])
    start = Clock.monotonic()
    expect send("di", "call cusco gate", at: start + 2s) == visitor_calls("gate")
    expect send("ed", "call CUSCO Ford", at: start + 4s) == visitor_calls("ford")
    expect send("flo", "call cusco lake", at: start + 6s) == visitor_calls("lake")

    for i, (visitor, station) in [("di", "gate"), ("ed", "ford"), ("flo", "lake")] {
      wait_until(start + 61.9s + 2s * i)
      expect glance(visitor) == ""
      wait_until(start + 62s + 2s * i)
      expect glance(visitor) == "The {station} didn't answer.\n"
    }

    expect send("flo", "tables") == "  cusco: 0 of 3 counters, before the inspector\n"
    seen = send("flo", "join cusco lake")
    expect counts_at("lake", seen) == "8 13 9 63" and counts_at("gate", seen) == "31 ? ? ?"
    expect seen.contains(" 31  revealed") and seen.contains("Your turn: ")
    expect send("flo", "answer 33").starts_with("The lake answers 33.\nRight")
    expect_no_news(["di", "ed"])
  })
}

test "a visitor hears how their call ends, and nothing else of the table's" with scenarios {
  with_server(() => {
    start_game(simple_plan)
    skip_unread(["ann", "bo", "cy", "di"])
    called = Clock.monotonic() + 2s
    expect send("di", "call cusco ford", at: called) == visitor_calls("ford")
    for player in ["ann", "bo", "cy"] { expect receive(player) == visitor_calls("ford") }
    expect send("ann", "call ford") == already_called
    expect send("ed", "call cusco ford") == already_called
    _ = send("ann", "reveal 1")
    _ = receive("cy")
    expect send("bo", "", at: called + 59s) == ford_is_here
    for player in ["ann", "cy", "di"] { expect receive(player) == ford_is_here }

    _ = send("cy", "leave")
    for words in ["cusco lake", "cusco ridge", "quito gate", "gate", "cusco market", "a/b gate"] {
      expect_mistake("di", "call {words}")
    }

    expect_mistake("ann", "call cusco ford")
    expect send("di", "help").contains("\n  call TABLE STATION ")
  })
}

test "a visitor's call outlasts them, and they hear its end only if they're still unseated"
    with scenarios {
  (line, does_answer) = (each("join cusco", "new puno 3", "quit"), each(true, false))
  with_server(() => {
    seat_three()
    _ = send("cy", "leave")
    _ = send("di", "call cusco ford")
    _ = send("di", line)
    if does_answer { _ = send("bo", "") } else { wait(60s) }
    news = if does_answer { ford_is_here } else { ford_is_silent }
    expect receive("ann").count(news) == 1
    expect receive("di").count(news) == Int(line == "join cusco")
  })
}

test "a visitor isn't left waiting if the player's connection ends during the call" with scenarios {
  with_server(() => {
    seat_three()
    _ = send("di", "call cusco ford")
    _ = receive("ann")
    close("bo")
    expect receive("di") == ford_is_silent
    wait(61s)
    expect receive("di") == "" and receive("ann") == ford_leaves
  })
}

test "of several visitors who call one player at once, only one makes the call" with scenarios {
  with_server(() => {
    seat_three()
    replies =
      simulate(only: [], () => tasks.map_index(3, i => send("guest-{i}", "call cusco ford")))
    expect replies.count(reply => reply == visitor_calls("ford")) == 1
    wait(60s)
    for i, reply in replies {
      expect receive("guest-{i}") == if reply.starts_with("! ") { "" } else { ford_is_silent }
    }
  })
}

// Connects a client that reads only when the test has it do so.
fn connect_and_send(line: Str) -> net.Conn {
  client = net.connect("127.0.0.1", port)
  client.add("{line}\n")
  wait(1s)
  client
}

// Has ann say 4 KB a second until that time, and returns all else that she hears.
fn talk_until(time: MonotonicTime, slow_reader: net.Conn) -> Text {
  var news = ""
  while Clock.monotonic() < time {
    next_second = Clock.monotonic() + 1s
    heard = ann_talks(4)
    for line in heard.lines().filter(it => not it.starts_with("<gate>")) { news.add("{line}\n") }
    var bytes = List<u8>()
    expect Net.read_some(slow_reader, edit bytes, 500) == :ok(500)
    wait_until(next_second)
  }

  news
}

test "another's talk disconnects nobody, though a call and the 30 minutes still apply"
    with scenarios {
  set_time_limit(120s)
  with_server(() => {
    seat_ann()
    ford = connect_and_send("join cusco")
    joined = Clock.monotonic()
    lake = connect_and_send("join cusco")
    for _ in 0..200 { _ = ann_talks(30) }

    expect talk_until(Clock.monotonic() + 3m, ford) == ""

    called = gate_calls("lake")
    expect talk_until(called + 59s, ford) == ""
    expect talk_until(called + 61s, ford)
      == "The lake didn't answer.\nThe counter at the lake leaves.\n"

    for time in [10m, 20m, 29m + 58s] {
      ford.add("\n")
      expect talk_until(joined + time, ford) == ""
      expect Net.peek(lake) is :has_input
    }

    expect talk_until(joined + 30m + 5s, ford) == ""
    expect is_cut_off(lake)
    ford.add("\n")
    expect talk_until(joined + 36m, ford) == ""
  })
}

// Reads all that's waiting, and returns whether the server has ended the connection.
fn is_cut_off(client: net.Conn) -> Bool {
  var bytes = List<u8>()
  loop {
    match tasks.limit_waits(1s, () => Net.read(client, edit bytes, 1 << 16)) {
      :ok(_) => {}
      :closed | :malformed => return true
      :timed_out | :canceled => return false
    }
  }
}

// Each state that a connection can be in while it's backed up.
type Stall = silent | part_of_a_line | long_part | few_replies | lines_wait | half_closed

fn stalled_ford(stall: Stall) -> net.Conn {
  ford = backed_up_ford()
  ford.add("\n")
  match stall {
    :silent => {}
    :part_of_a_line => ford.add("loo")
    :long_part => ford.add("x".repeat(5000))
    :few_replies => ford.add("look\n".repeat(15))
    :lines_wait => ford.add("look\n".repeat(16))
    :half_closed => Net.shutdown(ford)
  }

  ford
}

// Lets time pass until then, while ann and cy keep their own connections alive.
fn keep_company_until(time: MonotonicTime) {
  while Clock.monotonic() < time {
    for player in ["ann", "cy"] { expect exchange(player, "\n", 10ms) == "" }
    wait(min(9m, time - Clock.monotonic()))
  }
}

test "however it's backed up, a connection lasts for just 30 minutes of silence" with scenarios {
  stall = each(Stall.all)
  with_server(() => {
    ford = stalled_ford(stall)
    last_line = Clock.monotonic()
    keep_company_until(last_line + 20m)
    if stall is :lines_wait { ford.add("\nlook\n") }
    keep_company_until(last_line + 29m + 59s)
    expect glance("ann") == ""
    wait(2s)
    expect glance("ann") == ford_leaves
    expect Net.peek(ford) is :broken
  })
}

test "however it's backed up, a call gets just 60 seconds, and doesn't break the silence"
    with scenarios {
  stall = each(Stall.all)
  with_server(() => {
    ford = stalled_ford(stall)
    last_line = Clock.monotonic()
    keep_company_until(last_line + 5m)
    called = gate_calls("ford")
    wait_until(called + 59.9s)
    expect glance("ann") == ""
    wait_until(called + 60s)
    expect glance("ann") == ford_is_silent + ford_leaves
    _ = receive("cy")
    keep_company_until(last_line + 30m + 1s)
    expect is_cut_off(ford)
  })
}

test "however it's backed up, a player who keeps sending stays, if they read now and then"
    with scenarios {
  stall = each(Stall.all.filter(it => it is not :half_closed))
  with_server(() => {
    ford = stalled_ford(stall)
    for _ in 0..3 {
      ford.add("\n{"help\n".repeat(40)}")
      keep_company_until(Clock.monotonic() + 25m)
      var bytes = List<u8>()
      while bytes.size < 48 << 10 { expect Net.read(ford, edit bytes, 4096) is :ok(_) }
    }

    expect receive("ann") == ""
  })
}

test "a player who quits while backed up has a minute to read the rest" with scenarios {
  (stalled_for, reads_after) = (each(0s, 310s), each(59s, 62s))
  with_server(() => {
    ford = backed_up_ford()
    wait(stalled_for)
    ford.add("quit\n")
    wait(reads_after)
    heard = read_to_end(ford) catch _ { "" }
    expect heard.ends_with("Safe travels.\n") == (reads_after < 1m)
  })
}

// Freezes the server from 57 to 62 seconds after the call, and has the ford send this at 58.
fn send_during_pause(ford: net.Conn, called: MonotonicTime, text: Str) {
  wait_until(called + 57s)
  scenarios.main_host().pause(5s)
  wait(1s)
  ford.add(text)

  // The server's tasks may wake in any order, and some of them late.
  sim.set_max_delay(100ms)
  simulate(only: [], () => wait(6s))
}

test "a line that comes in time answers a call, though the server is paused" with scenarios {
  with_server(() => {
    seat_ann()
    ford = connect_and_send("join cusco")
    send_during_pause(ford, gate_calls("ford"), "\n")
    expect receive("ann") == ford_is_here
  })
}

// Each thing that a called player may send, and whether it ends a line.
fn last_moment_sends() -> List<(Text, Bool)> {
  long = "x".repeat(60_000)
  [("", false), ("x", false), (long, false), ("\n", true), ("{long}\n", true)]
}

test "however late the server is, just a whole line answers a call, on any connection"
    with scenarios {
  set_time_limit(120s)
  stall = each(none, some(Stall.silent), some(Stall.long_part), some(Stall.lines_wait))
  (text, is_whole) = last_moment_sends()[each(0..5)]
  with_server(() => {
    ford = if stall is some(state) {
      stalled_ford(state)
    } else {
      seat_ann()
      connect_and_send("join cusco")
    }

    send_during_pause(ford, gate_calls("ford"), text)
    expect glance("ann") == if is_whole { ford_is_here } else { ford_is_silent + ford_leaves }
  })
}

test "a line of the greatest length answers a call and runs, wherever a pause cuts it"
    with scenarios {
  line = "say {"a".repeat(1020)}\r\n"
  cut = each(1023, 1024, 1025)
  with_server(() => {
    seat_ann()
    ford = connect_and_send("join cusco")
    called = gate_calls("ford")
    ford.add(line[..cut])
    send_during_pause(ford, called, line[cut..])
    expect glance("ann") == "{ford_is_here}<ford> {"a".repeat(1020)}\n"
  })
}
