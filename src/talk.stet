// Handles one connection: it sends what's in the player's outbox, and runs each line that arrives.
import net
import shared_state
import tasks
import server/listener
import ./delivery { deliver, patience_after_quit }
import ./dispatch
import ./game { PlayerId }
import ./hall { Shared }
import ./input { Input, max_silence }
import ./timekeeper { read_line_or_time_out }

const batch_size = 32 << 10

pub const options: listener.Options = listener.Options {
  idle_timeout: max_silence,
  write_timeout: patience_after_quit,
  shutdown_timeout: 4s,
  files_per_connection: 0,
  memory_per_connection: 128 << 10,
  limits: tasks.Limits { cpu: :per_slice(10s), memory: 8 << 20 },
}

// However the connection ends, even in a panic, its Visit is dropped and its station is freed.
unique type Visit { id: PlayerId } cleanup depart(id)

fn depart(id: PlayerId) {
  shared_state.change(Shared, (state, tx) => state.depart(edit tx, id))
}

pub fn handle_connection(edit connection: listener.Connection) {
  visit = Visit { id: shared_state.change(Shared, (state, tx) => state.arrive(edit tx)) }
  var unsent = "", reader = Input(hall.doorbell(visit.id))
  loop {
    outbox = shared_state.change(Shared, (state, _) => state.take_outbox(visit.id))
    unsent.add(outbox.text)
    if outbox.is_last { return connection.send(unsent) }

    // The replies to a burst of lines go out together.
    if unsent.size >= batch_size or not connection.buffered().has('\n') {
      new_replies = deliver(edit connection, edit reader, visit.id, replace(edit unsent, ""))
      if new_replies > 0 { continue }  // They go out first, since a read may end the connection.
      connection.mark_idle()
    }

    line = read_line_or_time_out(edit connection, edit reader, visit.id, () => has_output(visit.id))
      else continue
    _ = dispatch.run_line(visit.id, line)
  }
}

fn has_output(id: PlayerId) -> Bool { shared_state.read(Shared, state => state.has_output(id)) }

// The listener calls this whenever a connection ends, unless handle_connection returned normally.
pub fn send_goodbye(socket: net.Conn, reason: listener.EndReason) {
  match reason {
    :full => _ = Net.write(socket, "! The server is full. Try again later.\n")
    :idle => _ = Net.write(socket, "! You were silent for too long.\n")
    :draining => _ = Net.write(socket, "! The server is shutting down.\n")
    :too_long | :stopped(_) | :closed | :aborted => {}
  }
}
