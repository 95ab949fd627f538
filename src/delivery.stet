// Sends text to a player whose connection may have backed up. While a write waits, a second task
// goes on running their lines. With `connection.send`, someone could talk until this connection
// backed up, and so keep an answer to their call from being heard.
import net
import shared_state
import tasks
import server/listener
import ./dispatch
import ./game { PlayerId }
import ./hall { Shared }
import ./input { Input }
import ./timekeeper { is_overdue, read_line_or_time_out }

pub const patience_after_quit = 60s  // how long a player who has quit may go without reading
const shutdown_grace = 3s            // This has to fit in the listener's shutdown_timeout.

// A write that's waiting starts afresh this often, so that it notices if the player has quit.
const write_retry_time = 1s

// A client that sends lines faster than it reads the replies has to wait after this many, unless
// it's being called. That's too few to fill its outbox.
const max_replies_ahead = 16

// Lets a connection's reading task know when its sending task has finished.
shared port Delivery = Progress { finish, is_sent }

type Progress { is_done: Bool = false }

fn Progress.finish(edit self, bell: tasks.Notify) {
  @is_done = true
  bell.wake_all()
}

fn Progress.is_sent(self) -> Bool { @is_done }

// Sends the text. If that has to wait, it runs the player's lines meanwhile, and returns how many
// got a reply.
pub fn deliver(
  edit connection: listener.Connection,
  edit reader: Input,
  id: PlayerId,
  text: [u8],
) -> Int {
  if text.is_empty() { return 0 }
  socket = connection.socket
  :sent(size) = Net.write_some(socket, text) else fail listener.EndReason.aborted
  if size == text.size { return 0 }

  with Delivery = Progress {} {
    (replies, _) = tasks.all(
      () => run_lines_until_sent(edit connection, edit reader, id),
      () => {
        if not write_patiently(socket, id, text[size..]) { fail listener.EndReason.aborted }
        Delivery.finish(hall.doorbell(id))
      },
    ) catch :idle {
      // A goodbye or a plain close would wait behind all that they haven't read, so it's a reset.
      fail listener.EndReason.aborted
    }

    replies
  }
}

// Returns whether all of the text was sent. It's others who back a connection up, so there's no
// time limit until the player has quit.
fn write_patiently(socket: net.ConnId, id: PlayerId, text: [u8]) -> Bool {
  var size = 0
  loop {
    is_leaving = has_quit(id)
    patience = if is_leaving { patience_after_quit } else { write_retry_time }
    (outcome, count) = net.write_counted(socket, text[size..], patience)
    size += count
    if size == text.size { return true }
    if is_leaving or outcome is not :timed_out { break }
  }

  // The listener doesn't know of this write, so a shutdown cancels it at once.
  listener.is_draining()
    and tasks.uncanceled(shutdown_grace, () => Net.write(socket, text[size..])) is :sent
}

fn run_lines_until_sent(
  edit connection: listener.Connection,
  edit reader: Input,
  id: PlayerId,
) -> Int {
  var replies = 0
  while not Delivery.is_sent() and not has_quit(id) {
    // A wait's test can't look at `reader` while a read is editing it, so the tests go by this. It
    // can't go stale, since only this loop counts a reply or finds that the input has ended.
    intake = intake_for(replies, reader.has_ended)
    if intake.is_open(id) {
      line = read_line_or_time_out(
        edit connection,
        edit reader,
        id,
        () => Delivery.is_sent() or not intake.is_open(id),
      ) catch :closed | :draining {
        reader.has_ended = true  // The text is still due. The next read will fail in the same way.
        none
      }

      if line is some(next) and dispatch.run_line(id, next) { replies += 1 }
    } else {
      time_left = reader.silence_deadline() - Clock.monotonic()
      is_woken =
        hall.doorbell(id).wait_until(time_left, () => Delivery.is_sent() or intake.is_open(id))
      if tasks.is_canceled() { break }
      if not is_woken { fail listener.EndReason.idle }
    }
  }

  replies
}

// When a backed-up connection's input is attended to.
type Intake =
  | always
  | when_called   // Enough replies are waiting, so the only line to take is an answer.
  | when_overdue  // No line can come, so all that's left to do is to time the player out.

fn intake_for(replies: Int, has_input_ended: Bool) -> Intake {
  if has_input_ended { return :when_overdue }
  if replies < max_replies_ahead { :always } else { :when_called }
}

fn Intake.is_open(self, id: PlayerId) -> Bool {
  match self {
    :always => true
    :when_called => shared_state.read(Shared, state => state.is_called(id))
    :when_overdue => is_overdue(id)
  }
}

fn has_quit(id: PlayerId) -> Bool { shared_state.read(Shared, state => state.has_quit(id)) }
