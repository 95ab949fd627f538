// Plays whole games against the built server, with many full tables open at once. Their cords
// overlap heavily, which is the most work for the inspector. It also times the start of audits.
import exec
import net
import unix
import ./support/built_server { connect, read_until }

const table_count = 40
const groups: List<Text> = ["salt", "wool", "maize", "salt/wool", "wool/maize", "salt/maize", "all"]

// Sends some lines, and returns all that arrives until the server has run them.
fn run(client: net.Conn, lines: Str, edit serial: Int) -> Text {
  serial += 1
  marker = "marker-{serial}."
  client.add("{lines}\nsay {marker}\n".bytes)
  heard = read_until(client, marker)
  if heard.lines().any(line => line.starts_with("! ")) { panic("a command was refused") }
  heard
}

fn time_audits(client: net.Conn, edit serial: Int) {
  _ = run(client, "new timed 3", edit serial)
  for counters in 3..=5 {
    for seed in List.filled_by(200, i => i) + [Int.max_value()] {
      start = Clock.monotonic()
      heard = run(client, "leave\naudit timed {counters} {seed}", edit serial)
      if Clock.monotonic() - start > 250ms { panic("seed {seed} for {counters} was slow to start") }
      if not heard.contains("The inspector's list:") { panic("an audit had no list") }
    }
  }
}

fn main() {
  server = built_server.start()
  var clients = List<net.Conn>(), serial = 0
  for i in 0..table_count * 5 {
    client = connect()
    name = "t{i / 5}"
    _ = run(client, if i % 5 == 0 { "new {name} 5 {i}" } else { "join {name}" }, edit serial)
    for number in 1..=3 {
      _ = run(client, "cord {number} {groups[(i + number) % groups.size]}", edit serial)
    }

    clients.push(client)
  }

  for client in clients { _ = run(client, "ready", edit serial) }

  for i, client in clients {
    heard = run(client, "reveal 1 2 3", edit serial)
    if not heard.contains(" reveals ") { panic("nothing was revealed at seat {i}") }
  }

  // Each player answers one question, and then sends the longest line that's allowed.
  for i, client in clients {
    heard = run(client, "answer 0\nsay {"a".repeat(1020)}", edit serial)
    if not heard.contains("What would have worked:") { panic("an answer got no verdict") }
    if heard.contains("Score: ") != (i % 5 == 4) { panic("a game didn't end after five answers") }

    recap = run(client, "recap", edit serial)
    if recap.count(" point") != i % 5 + 1 { panic("a recap didn't have a line for each answer") }
  }

  time_audits(connect(), edit serial)

  // On Windows, :term is a kill.
  stopped = exec.stop(server, :term, 10s)
  if stopped is not :exited(0) and Process.system() is not :windows {
    panic("the server didn't stop cleanly")
  }
}
