// Handles one connection: it sends what's in the player's outbox, and runs each line that arrives.
import net
import shared_state
import tasks
import server/listener
import ./dispatch
import ./game { PlayerId }
import ./hall { Shared }
import ./input { Input, max_silence }

const batch_size = 32 << 10
const shutdown_grace = 3s  // This has to fit in the listener's shutdown_timeout.

// A write that's waiting starts afresh this often, so that it notices if the player has quit.
const write_retry_time = 1s

// A client that sends lines faster than it reads the replies has to wait after this many, unless
// it's being called. That's too few to fill its outbox.
const max_replies_ahead = 16

pub const options: listener.Options = listener.Options {
  idle_timeout: max_silence,
  shutdown_timeout: 4s,
  files_per_connection: 0,
  memory_per_connection: 128 << 10,
  limits: tasks.Limits { cpu: :per_slice(10s), memory: 8 << 20 },
}

// However the connection ends, even in a panic, its Visit is dropped and its station is freed.
unique type Visit { id: PlayerId } cleanup depart(id)

fn depart(id: PlayerId) {
  shared_state.change(Shared, (state, tx) => state.depart(edit tx, id))
}

pub fn handle_connection(edit connection: listener.Connection) {
  visit = Visit { id: shared_state.change(Shared, (state, tx) => state.arrive(edit tx)) }
  var unsent = "", input = Input(hall.doorbell(visit.id))
  loop {
    outbox = shared_state.change(Shared, (state, _) => state.take_outbox(visit.id))
    unsent.add(outbox.text)
    if outbox.is_last { return connection.send(unsent) }

    // The replies to a burst of lines go out together.
    if unsent.size >= batch_size or not connection.buffered().has('\n') {
      new_replies = deliver(edit connection, edit input, visit.id, replace(edit unsent, ""))
      if new_replies > 0 { continue }  // They go out first, since a read may end the connection.
      connection.mark_idle()
    }

    _ = run_next_line(
      edit connection,
      edit input,
      visit.id,
      () => shared_state.read(Shared, state => state.has_output(visit.id)),
    )
  }
}

// Lets a connection's reading task know when its sending task has finished.
shared port Delivery = Progress { finish, is_finished }

type Progress { is_done: Bool = false }

fn Progress.finish(edit self, bell: tasks.Notify) {
  @is_done = true
  bell.wake_all()
}

fn Progress.is_finished(self) -> Bool { @is_done }

// Sends the text. If that has to wait, it runs the player's lines meanwhile, and returns how many
// got a reply. With `connection.send`, someone could talk until this connection backed up, and so
// keep an answer to their call from being heard.
fn deliver(
  edit connection: listener.Connection,
  edit input: Input,
  id: PlayerId,
  text: [u8],
) -> Int {
  if text.is_empty() { return 0 }
  socket = connection.socket
  :sent(size) = Net.write_some(socket, text) else fail listener.EndReason.aborted
  if size == text.size { return 0 }

  with Delivery = Progress {} {
    (replies, _) = tasks.all(
      () => run_lines_until_delivered(edit connection, edit input, id),
      () => {
        if not write_patiently(socket, id, text[size..]) { fail listener.EndReason.aborted }
        Delivery.finish(hall.doorbell(id))
      },
    ) catch :idle {
      // A goodbye or a plain close would wait behind all that they haven't read, so it's a reset.
      fail listener.EndReason.aborted
    }

    replies
  }
}

// Returns whether all of the text was sent. It's others who back a connection up, so there's no
// time limit until the player has quit.
fn write_patiently(socket: net.ConnId, id: PlayerId, text: [u8]) -> Bool {
  var size = 0
  loop {
    is_leaving = has_quit(id)
    patience = if is_leaving { options.write_timeout } else { write_retry_time }
    (outcome, count) = net.write_counted(socket, text[size..], patience)
    size += count
    if size == text.size { return true }
    if is_leaving or outcome is not :timed_out { break }
  }

  // The listener doesn't know of this write, so a shutdown cancels it at once.
  listener.is_draining()
    and tasks.uncanceled(shutdown_grace, () => Net.write(socket, text[size..])) is :sent
}

fn run_lines_until_delivered(
  edit connection: listener.Connection,
  edit input: Input,
  id: PlayerId,
) -> Int {
  var replies = 0
  while not is_sent() and not has_quit(id) {
    (has_room, has_ended) = (replies < max_replies_ahead, input.has_ended)
    if not has_ended and (has_room or is_called(id)) {
      has_reply = run_next_line(
        edit connection,
        edit input,
        id,
        () => is_sent() or not (has_room or is_called(id)),
      ) catch :closed | :draining {
        input.has_ended = true  // The text is still due. The next read will fail in the same way.
        false
      }

      if has_reply { replies += 1 }
    } else if is_overdue(id) {
      time_out(id)  // Their input has ended, so no answer can be waiting.
    } else {
      // The listener times a silence only during a read.
      time_left = input.silence_deadline() - Clock.monotonic()
      is_woken = hall.doorbell(id).wait_until(time_left, () => {
        is_sent() or if has_ended { is_overdue(id) } else { is_called(id) }
      })

      if tasks.is_canceled() { break }
      if not is_woken { fail listener.EndReason.idle }
    }
  }

  replies
}

fn is_sent() -> Bool { Delivery.is_finished() }
fn has_quit(id: PlayerId) -> Bool { shared_state.read(Shared, state => state.has_quit(id)) }
fn is_called(id: PlayerId) -> Bool { shared_state.read(Shared, state => state.is_called(id)) }

fn is_overdue(id: PlayerId) -> Bool {
  shared_state.read(Shared, state => state.is_overdue(id, Clock.monotonic()))
}

fn time_out(id: PlayerId) {
  shared_state.change(Shared, (state, tx) => state.time_out(edit tx, id, Clock.monotonic()))
}

// Waits for a line and runs it. It returns sooner if `should_stop` comes true, a call's time runs
// out or part of a long line has to be dropped. Returns whether there's a reply, as there is to any
// line that isn't blank.
fn run_next_line(
  edit connection: listener.Connection,
  edit input: Input,
  id: PlayerId,
  should_stop: concurrent nonblocking fn() -> Bool,
) -> Bool {
  // A busy server may get here long after an answer that came in time.
  if is_overdue(id) {
    if input.read_arrived_line(edit connection) is some(line) { return dispatch.run_line(id, line) }
    time_out(id)
    return false
  }

  line = input.read_line(edit connection, () => should_stop() or is_overdue(id)) else return false
  dispatch.run_line(id, line)
}

// The listener calls this whenever a connection ends, unless handle_connection returned normally.
pub fn send_goodbye(socket: net.Conn, reason: listener.EndReason) {
  match reason {
    :full => _ = Net.write(socket, "! The server is full. Try again later.\n")
    :idle => _ = Net.write(socket, "! You were silent for too long.\n")
    :draining => _ = Net.write(socket, "! The server is shutting down.\n")
    :too_long | :stopped(_) | :closed | :aborted => {}
  }
}
