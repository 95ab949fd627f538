// These tests run the real main on a simulated network and clock.
import tasks
import server/scenarios { checkpoint, close, send_sigterm, wait, write_bytes }

fn with_server(scenario: fn()) {
  scenarios.run(main, settings: ["--listen", "127.0.0.1:8090"], scenario)
}

// Returns what the named player has been sent and hasn't read yet.
fn receive(player: Str) -> Text { write_bytes(player, "", 1s).bytes().utf8_lossy() }

// Sends a line, and returns what arrives after it.
fn send(player: Str, line: Str) -> Text {
  _ = receive(player)
  write_bytes(player, "{line}\r\n", 1s).bytes().utf8_lossy()
}

// Seats ann, bo and cy at the table cusco, with nothing left to read.
fn seat_three() {
  _ = send("ann", "new cusco 3")
  for player in ["bo", "cy"] { _ = send(player, "join cusco") }
  for player in ["ann", "bo", "cy"] { _ = receive(player) }
}

test "a message reaches its own table and no other" with scenarios {
  with_server(() => {
    seat_three()
    _ = send("di", "new puno 4")
    expect send("bo", "say Hola") == "<counter 2> Hola\n"
    expect receive("ann") == "<counter 2> Hola\n"
    expect receive("di") == ""
  })
}

test "a mistake is explained, and changes nothing" with scenarios {
  with_server(() => {
    expect receive("di").starts_with("Counting the Llama Train\n")
    seat_three()
    expect send("di", "dance") == "! That isn't a command. Type help to list them.\n"
    expect send("di", "say {"a".repeat(5000)}") == "! A line can be at most 1024 bytes.\n"
    expect send("di", "say hi") == "! You aren't at a table. Start one with new, or join one.\n"
    expect send("di", "new cusco 5") == "! There's already a table of that name.\n"
    expect send("di", "join cusco") == "! Every station at that table is taken.\n"
    expect send("ann", "new puno 3") == "! You're already at a table. Type leave first.\n"
    expect send("di", "join puno") == "! There's no table of that name.\n"
    expect send("di", "help").contains("join TABLE")
  })
}

test "a station is freed however its player goes, and an empty table is cleared" with scenarios {
  with_server(() => {
    seat_three()
    close("bo")
    expect receive("ann") == "Counter 2 leaves.\n"
    expect write_bytes("cy", "quit\n", 1s).is_closed()
    close("cy")
    expect receive("ann") == "Counter 3 leaves.\n"
    expect send("ann", "leave") == "You leave the table.\n"
    expect send("ann", "join cusco") == "! There's no table of that name.\n"
  })
}

test "players who join at once never share a station" with scenarios {
  with_server(() => {
    _ = send("ann", "new cusco 3")
    replies = simulate(only: [], () => tasks.map_index(4, i => send("guest-{i}", "join cusco")))
    expect replies.count(reply => reply == "! Every station at that table is taken.\n") == 2
    expect receive("ann") == "Counter 2 arrives.\nCounter 3 arrives.\n"
  })
}

test "a player may think for a long time, but not forever" with scenarios {
  with_server(() => {
    _ = send("ann", "new cusco 3")
    wait(29m)
    expect receive("ann") == ""
    wait(2m)
    expect receive("ann") == "! You were silent for too long.\n"
  })
}

test "a shutdown tells the players, and doesn't wait for them" with scenarios {
  with_server(() => {
    _ = send("ann", "new cusco 3")
    since = checkpoint()
    send_sigterm()
    expect since.exit_codes() == [0]
    expect receive("ann") == "! The server is shutting down.\n"
  })
}
