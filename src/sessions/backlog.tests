// Helpers for players who read slowly or not at all. A named connection reads whenever it writes,
// so these players have plain connections, which read only when a test has them do so.
import net
import tasks
import server/scenarios { close, wait }
import ./scene { exchange, port, receive, seat_three }

pub fn connect_and_send(line: Str) -> net.Conn {
  client = net.connect("127.0.0.1", port)
  client.add("{line}\n")
  wait(1s)
  client
}

pub fn read_to_end(client: net.Conn) -> Text {
  var heard = ""
  while client.next() is some(bytes) { heard.add(bytes.utf8_lossy()) }
  heard
}

// Reads all that's waiting, and returns whether the server has ended the connection.
pub fn is_cut_off(client: net.Conn) -> Bool {
  var bytes = List<u8>()
  loop {
    match tasks.limit_waits(1s, () => Net.read(client, edit bytes, 1 << 16)) {
      :ok(_) => {}
      :closed | :malformed => return true
      :timed_out | :canceled => return false
    }
  }
}

pub const long_message = "a".repeat(1000)

// Has ann say that many long messages at once, and returns what she hears.
pub fn ann_talks(count: Size) -> Text { exchange("ann", "say {long_message}\n".repeat(count)) }

// In a few seconds, ann says more than the ford's connection and outbox hold.
pub fn flood_the_ford() {
  for _ in 0..25 {
    _ = ann_talks(10)
    _ = exchange("cy", "", 100ms)
  }
}

// Seats three, backs up the ford's connection, and returns it.
pub fn backed_up_ford() -> net.Conn {
  seat_three()
  close("bo")
  _ = receive("ann")
  ford = net.connect("127.0.0.1", port)
  ford.add("join cusco ford\n")
  expect receive("ann") == "A counter arrives at the ford.\n"
  flood_the_ford()
  ford
}

// Each state that a connection can be in while it's backed up.
pub type Stall = silent | part_of_a_line | long_part | few_replies | lines_wait | half_closed

pub fn stalled_ford(stall: Stall) -> net.Conn {
  ford = backed_up_ford()
  ford.add("\n")
  match stall {
    :silent => {}
    :part_of_a_line => ford.add("loo")
    :long_part => ford.add("x".repeat(5000))
    :few_replies => ford.add("look\n".repeat(15))
    :lines_wait => ford.add("look\n".repeat(16))
    :half_closed => Net.shutdown(ford)
  }

  ford
}
