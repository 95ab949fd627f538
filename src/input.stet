// Reads one connection's lines. A line that's too long is dropped as it arrives, so it takes no
// memory, and is reported when it ends.
import net
import tasks
import server/listener

pub const max_line_size = 1024
pub const max_silence = 30m  // Players think, and wait for each other.

// More than a system holds of one connection's unread input.
const max_unread_size = 64 << 20

pub type Line = typed(List<u8>) | too_long

// What has to be remembered from one read to the next.
pub type Input {
  doorbell: tasks.Notify,       // wakes a read, so that it asks again whether to stop
  last_line_at: MonotonicTime,  // when a line was last read, or else when the player connected
  dropped_size: Int = 0,        // how much of the line that's arriving has been dropped
  pub has_ended: Bool = false,  // set by a caller that carries on after the end of the input
}

pub fn Input.new(doorbell: tasks.Notify) -> Input {
  Input { doorbell, last_line_at: Clock.monotonic() }
}

// Waits for a line. Returns none if `should_stop` comes true first. It also does so each time that
// it drops part of a long line, so that an endless one holds up nothing else.
pub fn Input.read_line(
  edit self,
  edit connection: listener.Connection,
  should_stop: concurrent nonblocking fn() -> Bool,
) -> Line? {
  arrived = connection.read_line_or(max_line_size, @doorbell, should_stop) catch :too_long {
    // Any newline is left, so that the line ends at a later read like any other.
    size = connection.buffered().find_or_end('\n')
    connection.skip(size)
    @dropped_size += size
    return none
  }

  bytes = try arrived
  @last_line_at = Clock.monotonic()
  if replace(edit @dropped_size, 0) > 0 { :too_long } else { :typed(bytes) }
}

// Returns the next line if its end has already arrived, even if that's still in the system's
// buffers. It doesn't wait for the player, and it stops even if they keep sending.
pub fn Input.read_arrived_line(edit self, edit connection: listener.Connection) -> Line? {
  if @has_ended { return none }
  max_dropped_size = @dropped_size + max_unread_size
  loop {
    if not connection.buffered().has('\n') {
      if @dropped_size > max_dropped_size or net.read_would_block(connection.socket) { return none }
      connection.fill_buffer()
    }

    if @read_line(edit connection, () => true) is some(line) { return line }
  }
}

// The listener times a silence only during a read, so any other wait has to end by this time.
pub fn Input.silence_deadline(self) -> MonotonicTime { @last_line_at + max_silence }
