// Starts the built server in ways that can't work, and checks its exit codes.
import exec
import ./support/built_server { command, connect, listen_command, read_until }

fn expect_exit_code(attempt: exec.Command, code: Int) {
  if exec.run(attempt, timeout: 30s).status != :exited(code) { panic("it didn't exit with {code}") }
}

fn main() {
  expect_exit_code(command([]), 2)
  expect_exit_code(command(["--listen", "nonsense"]), 2)

  // The server that has the port carries on, for its players and for newcomers.
  server = built_server.start()
  gate = connect()
  gate.add("new cusco 3 1\n")
  _ = read_until(gate, "You count at the gate.")
  expect_exit_code(listen_command(), 1)

  ford = connect()
  ford.add("join cusco\n")
  _ = read_until(gate, "A counter arrives at the ford.\n")
  _ = exec.stop(server, :kill, 10s)
}
