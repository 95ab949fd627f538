// Handles one connection: it sends what's in the player's outbox, and runs each line that arrives.
import net
import shared_state
import tasks
import server/listener
import ./command
import ./game { Foul, PlayerId }
import ./hall { Refusal, Shared }

const max_line_size = 1024

pub const options: listener.Options = listener.Options {
  idle_timeout: 30m,  // Players think, and wait for each other.
  shutdown_timeout: 4s,
  files_per_connection: 0,
  memory_per_connection: 128 << 10,
  limits: tasks.Limits { cpu: :per_slice(10s), memory: 8 << 20 },
}

// However the connection ends, even in a panic, its Visit is dropped and its station is freed.
unique type Visit { id: PlayerId } cleanup depart(id)

fn depart(id: PlayerId) {
  shared_state.change(Shared, (state, tx) => state.depart(edit tx, id))
}

pub fn handle_connection(edit connection: listener.Connection) {
  visit = Visit { id: shared_state.change(Shared, (state, tx) => state.arrive(edit tx)) }
  loop {
    outbox = shared_state.change(Shared, (state, _) => state.take_outbox(visit.id))
    connection.send(outbox.text)
    if outbox.is_last { return }

    connection.mark_idle()
    line = connection.read_line_or(
      max_line_size,
      hall.doorbell(visit.id),
      () => shared_state.read(Shared, state => state.has_output(visit.id)),
    ) catch :too_long {
      connection.skip_line()
      hear_from(visit.id)
      refuse(visit.id, "A line can be at most {max_line_size} bytes.")
      continue
    }

    if line is some(bytes) { run_line(visit.id, bytes) }
  }
}

// A mistake doesn't close the connection, since it's people who type these lines.
fn run_line(id: PlayerId, line: [u8]) {
  hear_from(id)
  if line.trim().is_empty() { return }
  order = command.parse(line) catch bad { return refuse(id, bad.advice()) }
  shared_state.change(Shared, (state, tx) => state.run(edit tx, id, order)) catch e {
    match e {
      Refusal(refusal) => refuse(id, refusal.reason)
      Foul(foul) => refuse(id, foul.reason)
    }
  }
}

// This is a change of its own, so that it stands even if the line is then refused.
fn hear_from(id: PlayerId) {
  shared_state.change(Shared, (state, tx) => state.hear_from(edit tx, id))
}

fn refuse(id: PlayerId, reason: Str) {
  shared_state.change(Shared, (state, tx) => state.tell(edit tx, id, "! {reason}\n"))
}

// The listener calls this whenever a connection ends, unless handle_connection returned normally.
pub fn send_goodbye(socket: net.Conn, reason: listener.EndReason) {
  match reason {
    :full => _ = Net.write(socket, "! The server is full. Try again later.\n")
    :idle => _ = Net.write(socket, "! You were silent for too long.\n")
    :draining => _ = Net.write(socket, "! The server is shutting down.\n")
    :too_long | :stopped(_) | :closed | :aborted => {}
  }
}
