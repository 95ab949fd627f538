// Players who read slowly or not at all, and how calls, silence, quit and a shutdown treat a
// connection that has backed up.
import net
import tasks
import server/scenarios { send_sigterm, wait }
import ./backlog {
  Stall, ann_talks, backed_up_ford, connect_and_send, flood_the_ford, is_cut_off, long_message,
  read_to_end, stalled_ford,
}
import ./scene {
  drop_out, exchange, ford_is_here, ford_is_silent, ford_leaves, full_plan, gate_calls, glance,
  not_your_cord, port, receive, seat_ann, send, start_game, wait_until, with_server,
}

// Has ann say 4 KB a second until that time, and returns all else that she hears.
fn talk_until(time: MonotonicTime, slow_reader: net.Conn) -> Text {
  var news = ""
  while Clock.monotonic() < time {
    next_second = Clock.monotonic() + 1s
    heard = ann_talks(4)
    for line in heard.lines().filter(it => not it.starts_with("<gate>")) { news.add("{line}\n") }
    var bytes = List<u8>()
    expect Net.read_some(slow_reader, edit bytes, 500) == :ok(500)
    wait_until(next_second)
  }

  news
}

// Lets time pass until then, while ann and cy keep their own connections alive.
fn keep_company_until(time: MonotonicTime) {
  while Clock.monotonic() < time {
    for player in ["ann", "cy"] { expect exchange(player, "\n", 10ms) == "" }
    wait(min(9m, time - Clock.monotonic()))
  }
}

// Slow readers keep their place.

test "a player who stops reading stays, and holds nobody up" with scenarios {
  with_server(() => {
    seat_ann()
    _ = send("bo", "join cusco")
    for _ in 0..15 { expect ann_talks(10).count(long_message) == 10 }
    wait(5m)
    expect receive("ann") == ""
  })
}

test "a player who is slow to read keeps their station and their cords, whatever others send"
    with scenarios {
  with_server(() => {
    start_game(full_plan)
    flood_the_ford()
    _ = send("ann", "say Are you there?")
    expect receive("bo").ends_with("<gate> Are you there?\n")
    expect send("ann", "reveal ford1") == not_your_cord
    expect send("bo", "say Yes") == "<ford> Yes\n"
  })
}

test "a client that sends many lines before it reads gets every reply" with scenarios {
  (count, does_quit) = (each(1, 50, 60, 100, 1000), each(true, false))
  with_server(() => {
    client = net.connect("127.0.0.1", port)
    client.add("rules\n".repeat(count))
    if does_quit { client.add("quit\nnew cusco 3\nrules\n") } else { Net.shutdown(client) }
    wait(10s)
    expect send("ann", "tables").starts_with("No table")
    expect read_to_end(client).count("1. PLAN.") == count
  })
}

test "another's talk disconnects nobody, though a call and the 30 minutes still apply"
    with scenarios {
  set_time_limit(120s)
  with_server(() => {
    seat_ann()
    ford = connect_and_send("join cusco")
    joined = Clock.monotonic()
    lake = connect_and_send("join cusco")
    for _ in 0..200 { _ = ann_talks(30) }

    expect talk_until(Clock.monotonic() + 3m, ford) == ""

    called = gate_calls("lake")
    expect talk_until(called + 59s, ford) == ""
    expect talk_until(called + 61s, ford)
      == "The lake didn't answer.\nThe counter at the lake leaves.\n"

    for time in [10m, 20m, 29m + 58s] {
      ford.add("\n")
      expect talk_until(joined + time, ford) == ""
      expect Net.peek(lake) is :has_input
    }

    expect talk_until(joined + 30m + 5s, ford) == ""
    expect is_cut_off(lake)
    ford.add("\n")
    expect talk_until(joined + 36m, ford) == ""
  })
}

test "however it's backed up, a player who keeps sending stays, if they read now and then"
    with scenarios {
  stall = each(Stall.all.filter(it => it is not :half_closed))
  with_server(() => {
    ford = stalled_ford(stall)
    for _ in 0..3 {
      ford.add("\n{"help\n".repeat(40)}")
      keep_company_until(Clock.monotonic() + 25m)
      var bytes = List<u8>()
      while bytes.size < 48 << 10 { expect Net.read(ford, edit bytes, 4096) is :ok(_) }
    }

    expect receive("ann") == ""
  })
}

test "however it's backed up, a connection lasts for just 30 minutes of silence" with scenarios {
  stall = each(Stall.all)
  with_server(() => {
    ford = stalled_ford(stall)
    last_line = Clock.monotonic()
    keep_company_until(last_line + 20m)
    if stall is :lines_wait { ford.add("\nlook\n") }
    keep_company_until(last_line + 29m + 59s)
    expect glance("ann") == ""
    wait(2s)
    expect glance("ann") == ford_leaves
    expect Net.peek(ford) is :broken
  })
}

// Calls to a connection that has backed up.

test "a player whose connection has backed up can still answer every call" with scenarios {
  line = "a".repeat(each(0, 5, 2000))
  with_server(() => {
    ford = backed_up_ford()
    for _ in 0..20 {
      _ = gate_calls("ford")
      ford.add("{line}\n")
      expect receive("ann") == ford_is_here
    }
  })
}

test "a player whose connection has backed up isn't saved by lines from before the call"
    with scenarios {
  with_server(() => {
    ford = backed_up_ford()
    ford.add("{"\n".repeat(50)}look\nlook\nloo")
    called = gate_calls("ford")
    wait_until(called + 30s)
    expect ford.next() is not none
    wait_until(called + 60s)
    expect glance("ann") == ford_is_silent + ford_leaves
  })
}

test "however it's backed up, a call gets just 60 seconds, and doesn't break the silence"
    with scenarios {
  stall = each(Stall.all)
  with_server(() => {
    ford = stalled_ford(stall)
    last_line = Clock.monotonic()
    keep_company_until(last_line + 5m)
    called = gate_calls("ford")
    wait_until(called + 59.9s)
    expect glance("ann") == ""
    wait_until(called + 60s)
    expect glance("ann") == ford_is_silent + ford_leaves
    _ = receive("cy")
    keep_company_until(last_line + 30m + 1s)
    expect is_cut_off(ford)
  })
}

// Ending a connection that has backed up.

test "a quit counts from when it's typed, even on a connection that has backed up" with scenarios {
  is_last = each(true, false)
  with_server(() => {
    ford = backed_up_ford()
    if is_last { _ = drop_out(["ann", "cy"]) }
    _ = receive("di")
    ford.add("quit\n")
    _ = receive("di")
    if not is_last { _ = drop_out(["ann", "cy"]) }
    for _ in 0..2 {
      expect send("di", "tables").starts_with(if is_last { "No table" } else { "  cusco: 0 of 3" })
      wait(2m)
    }
  })
}

test "a player who quits while backed up has a minute to read the rest" with scenarios {
  (stalled_for, reads_after) = (each(0s, 310s), each(59s, 62s))
  with_server(() => {
    ford = backed_up_ford()
    wait(stalled_for)
    ford.add("quit\n")
    wait(reads_after)
    heard = read_to_end(ford) catch _ { "" }
    expect heard.ends_with("Safe travels.\n") == (reads_after < 1m)
  })
}

test "a shutdown gives a player whose connection has backed up a moment to read" with scenarios {
  with_server(() => {
    ford = backed_up_ford()
    (_, heard) = tasks.all(
      () => send_sigterm(),
      () => {
        _ = tasks.sleep(1s)
        read_to_end(ford)
      },
    )

    expect heard.ends_with("\n! The server is shutting down.\n")
  })
}
