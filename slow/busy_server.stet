// Tries the time limits on the built server while it's flooded, paused or backed up. It waits them
// out, so it takes over five minutes, and it needs over 4,000 open files:
//
//     stet build && PROGRAM=tmp/main PORT=9000 stet run slow/busy_server.stet
import exec
import net
import settings
import tasks

const answered = "The ford is here.\n"
const timed_out = "The ford didn't answer.\n"

fn with_server<E>(scene: fn(exec.Child, net.Port) fails E) {
  program = Env.get("PROGRAM") else panic("PROGRAM isn't set")
  port = settings.port("PORT") else panic("PORT isn't set")
  command = exec.any_program(program, ["--listen", "127.0.0.1:{port}"])
  :started(server) = exec.start(command, exec.Start { output: :pipe, error: :inherit })
    else panic("the server didn't start")
  if Exec.stream(server, :output)?.next() is none { panic("the server didn't start") }
  scene(server, port)
  _ = exec.stop(server, :kill, 10s)
}

// Returns all that arrives, up to that text at least.
fn read_until(client: net.Conn, text: Str) -> Text {
  var heard = ""
  while not heard.contains(text) {
    heard.add((client.next() else panic("the server hung up")).utf8_lossy())
  }

  heard
}

fn connect(port: net.Port, line: Str, reply: Str) -> net.Conn {
  client = net.connect("127.0.0.1", port)
  client.add("{line}\n")
  _ = read_until(client, reply)
  client
}

type Table { gate: net.Conn, ford: net.Conn }

fn seat_two(port: net.Port, name: Str) -> Table {
  gate = connect(port, "new {name} 3 1", "type ready")
  ford = connect(port, "join {name}", "type ready")
  _ = read_until(gate, "arrives at the ford.\n")
  Table { gate, ford }
}

fn Table.call_ford(self) {
  @gate.add("call ford\n")
  for client in [@gate.id(), @ford.id()] { _ = read_until(client, "press Enter.\n") }
}

fn Table.expect_news(self, news: Str) {
  heard = read_until(@gate, "\n")
  if not heard.starts_with(news) { panic("the gate heard the wrong news") }
}

fn sleep_until(time: MonotonicTime) { _ = tasks.sleep(time - Clock.monotonic()) }

fn answer_during_flood(port: net.Port) {
  cusco = seat_two(port, "cusco")
  crowd = List.filled_by(4000, _ => connect(port, "", "or help."))
  called = Clock.monotonic()
  cusco.call_ford()

  sleep_until(called + 56s)
  for i, client in crowd { client.add("audit t{i} 5\n") }
  sleep_until(called + 56.5s)
  cusco.ford.add("\n")
  cusco.expect_news(answered)
}

fn answer_during_pause(server: exec.Child, port: net.Port) {
  tables = List.filled_by(200, i => seat_two(port, "t{i}"))
  called = Clock.monotonic()
  for each in tables { each.call_ford() }

  sleep_until(called + 57s)
  _ = Exec.signal(server, :stop, false)
  sleep_until(called + 58s)
  for each in tables[1..] { each.ford.add("\n") }
  sleep_until(called + 62s)
  _ = Exec.signal(server, :cont, false)

  for i, each in tables {
    each.expect_news(if i == 0 { timed_out } else { answered })
  }

  if Clock.monotonic() > called + 64s { panic("a time-out was late") }
}

// The traffic goes on until the call has ended. The ford's own is one line that never ends.
fn silence_during_endless_traffic(port: net.Port) {
  cusco = seat_two(port, "cusco")
  crowd = List.filled_by(1000, _ => connect(port, "", "or help."))
  called = Clock.monotonic()
  cusco.call_ford()

  sleep_until(called + 56s)
  tasks.cancel_when(
    () => tasks.limit_waits(14s, () => cusco.expect_news(timed_out)),
    () => tasks.each_index(crowd.size + 1, i => {
      // Each of these fails once it's canceled.
      if i < crowd.size {
        keep_auditing(crowd[i], "t{i}") catch _ {}
      } else {
        keep_typing(cusco.ford) catch _ {}
      }
    }),
  )
}

fn keep_auditing(client: net.Conn, name: Str) {
  loop {
    client.add("audit {name} 5\nleave\n")
    _ = read_until(client, "You leave the table.")
  }
}

fn keep_typing(client: net.Conn) {
  letters = "x".repeat(1 << 20)
  loop { client.add(letters) }
}

// Unlike a simulated connection, a real one shows no sign of such slow reading for minutes.
fn read_slowly_during_talk(port: net.Port) {
  cusco = seat_two(port, "cusco")
  for _ in 0..6000 { cusco.talk() }
  for _ in 0..130 {
    for _ in 0..4 { cusco.talk() }
    var bytes = List<u8>()
    if Net.read(cusco.ford, edit bytes, 100) is not :ok(_) { panic("a slow reader was cut off") }
    _ = tasks.sleep(1s)
  }
}

fn Table.talk(self) {
  @gate.add("say {"a".repeat(1000)}\n")
  @expect_news("<gate> ")
}

fn main() {
  with_server((server, port) => answer_during_pause(server, port))
  with_server((_, port) => answer_during_flood(port))
  with_server((_, port) => silence_during_endless_traffic(port))
  with_server((_, port) => read_slowly_during_talk(port))
}
