// How the server ends its connections. The tests of whole sessions are in sessions/, by subject.
import server/scenarios { checkpoint, send_sigterm, wait }
import ./sessions/scene { gate_calls, receive, seat_ann, seat_three, with_server }

test "a player may think for a long time, but not forever" with scenarios {
  with_server(() => {
    seat_ann()
    wait(29m)
    expect receive("ann") == ""
    wait(2m)
    expect receive("ann") == "! You were silent for too long.\n"
  })
}

test "a shutdown tells the players, and doesn't wait for them" with scenarios {
  with_server(() => {
    seat_ann()
    since = checkpoint()
    send_sigterm()
    expect since.exit_codes() == [0]
    expect receive("ann") == "! The server is shutting down.\n"
  })
}

test "a shutdown doesn't wait for a call" with scenarios {
  with_server(() => {
    seat_three()
    called = gate_calls("ford")
    since = checkpoint()
    send_sigterm()
    expect since.exit_codes() == [0] and Clock.monotonic() < called + 5s
  })
}
