// Reading what a player types: mistakes, messages, and lines that are too long or come in pieces.
import server/scenarios { wait }
import ./scene {
  already_seated, choose_plan, exchange, expect_mistake, ford_is_called, ford_is_here, gate_calls,
  glance, no_such_table, not_seated, receive, seat_ann, seat_three, send, simple_plan, table_full,
  too_long, unknown_verb, with_server,
}

// A piece of what a client sends. The sizes lie around the limit on a line, and a buffer's.
table Piece    | text: Str | times: Int {
  letter       | "x"       | 1
  half_a_line  | "x"       | 512
  just_under   | "x"       | 1023
  several_kb   | "x"       | 5000
  many_buffers | "x"       | 150_000
  carriage     | "\r"      | 1
  newline      | "\n"      | 1
  two_newlines | "\n"      | 2
}

// What the server says to a line of x's and carriage returns.
fn reply_to_nonsense(line: Str) -> Str {
  text = line.strip_suffix("\r") else line
  if text.size > 1024 { return too_long }
  if text.is_blank() { return "" }
  if text.has('\r') {
    return "! Send plain UTF-8 text, with no control characters.\n"
  }

  unknown_verb
}

test "a mistake is explained, and changes nothing" with scenarios {
  with_server(() => {
    expect receive("di").starts_with("Counting the Llama Train\n")
    seat_three()
    expect send("di", "dance") == unknown_verb
    expect send("di", "say {"a".repeat(5000)}") == too_long
    expect send("di", "say hi") == not_seated
    expect send("di", "new cusco 5") == "! There's already a table of that name.\n"
    expect send("di", "join cusco") == table_full
    expect send("ann", "new puno 3") == already_seated
    expect send("di", "join puno") == no_such_table
    help = send("di", "help")
    expect help.contains("join TABLE [STATION]") and help.contains("call STATION")
  })
}

test "a message reaches its own table and no other" with scenarios {
  with_server(() => {
    seat_three()
    _ = send("di", "new puno 4")
    expect send("bo", "say Hola") == "<ford> Hola\n"
    expect receive("ann") == "<ford> Hola\n"
    expect receive("di") == ""
  })
}

test "a message may hold a mark of direction, but no override, and a command may hold neither"
    with scenarios {
  with_server(() => {
    seat_three()
    for mark in ["\u{200f}", "\u{200e}", "\u{61c}"] {
      heard = [send("ann", "say שלום{mark} 31"), receive("bo"), receive("cy")]
      expect heard.all(text => text == "<gate> שלום{mark} 31\n")
    }

    for char in ["\u{202e}", "\u{2066}", "\u{1b}"] { expect_mistake("ann", "say שלום{char} 31") }
    choose_plan(simple_plan)
    expect_mistake("ann", "ready\u{200f}")
  })
}

test "output keeps coming during a long unfinished line, and none of that line runs"
    with scenarios {
  with_server(() => {
    seat_three()
    _ = exchange("bo", "x".repeat(2000))
    _ = send("ann", "say hello")
    called = gate_calls("ford")
    expect glance("bo") == "<gate> hello\n{ford_is_called}"
    expect send("bo", "leave", at: called + 30s) == ford_is_here + too_long
    wait(60s)
    expect send("bo", "say Still here") == "<ford> Still here\n"
  })
}

test "however a player's input is cut up, they hear the table at once, and one reply to each line" (
  pieces: [Piece; 8],
) with scenarios {
  with_server(() => {
    seat_ann()
    _ = send("bo", "join cusco")
    var unfinished = ""
    for piece in pieces {
      text = piece.text.repeat(piece.times)
      lines = (unfinished + text).split('\n').map(line => "{line}")
      unfinished = lines[lines.size - 1]
      replies = lines[..lines.size - 1].map(reply_to_nonsense).join("")
      expect exchange("bo", text) == replies
      _ = send("ann", "say hello")
      expect glance("bo") == "<gate> hello\n"
    }
  })
}
