// Tries the time limits on the built server while it's flooded, paused or backed up. It waits them
// out, so it takes over five minutes, and it needs over 4,000 open files:
//
//     stet build && PROGRAM=tmp/main PORT=9000 stet run slow/busy_server.stet
import exec
import net
import tasks
import /test/support/built_server { connect, read_until }

const answered = "The ford is here.\n"
const timed_out = "The ford didn't answer.\n"

fn with_server<E>(scene: fn(exec.Child) fails E) {
  server = built_server.start()
  scene(server)
  _ = exec.stop(server, :kill, 10s)
}

fn arrive(line: Str, reply: Str) -> net.Conn {
  client = connect()
  client.add("{line}\n")
  _ = read_until(client, reply)
  client
}

type Table { gate: net.Conn, ford: net.Conn }

fn seat_two(name: Str) -> Table {
  gate = arrive("new {name} 3 1", "type ready")
  ford = arrive("join {name}", "type ready")
  _ = read_until(gate, "arrives at the ford.\n")
  Table { gate, ford }
}

fn Table.call_ford(self) {
  @gate.add("call ford\n")
  for client in [@gate.id(), @ford.id()] { _ = read_until(client, "press Enter.\n") }
}

fn Table.expect_news(self, news: Str) {
  heard = read_until(@gate, "\n")
  if not heard.starts_with(news) { panic("the gate heard the wrong news") }
}

fn sleep_until(time: MonotonicTime) { _ = tasks.sleep(time - Clock.monotonic()) }

fn answer_during_flood() {
  cusco = seat_two("cusco")
  crowd = List.filled_by(4000, _ => arrive("", "or help."))
  called = Clock.monotonic()
  cusco.call_ford()

  sleep_until(called + 56s)
  for i, client in crowd { client.add("audit t{i} 5\n") }
  sleep_until(called + 56.5s)
  cusco.ford.add("\n")
  cusco.expect_news(answered)
}

fn answer_during_pause(server: exec.Child) {
  tables = List.filled_by(200, i => seat_two("t{i}"))
  called = Clock.monotonic()
  for each in tables { each.call_ford() }

  sleep_until(called + 57s)
  _ = Exec.signal(server, :stop, false)
  sleep_until(called + 58s)
  for each in tables[1..] { each.ford.add("\n") }
  sleep_until(called + 62s)
  _ = Exec.signal(server, :cont, false)

  for i, each in tables {
    each.expect_news(if i == 0 { timed_out } else { answered })
  }

  if Clock.monotonic() > called + 64s { panic("a time-out was late") }
}

// The traffic goes on until the call has ended. The ford's own is one line that never ends.
fn silence_during_endless_traffic() {
  cusco = seat_two("cusco")
  crowd = List.filled_by(1000, _ => arrive("", "or help."))
  called = Clock.monotonic()
  cusco.call_ford()

  sleep_until(called + 56s)
  tasks.cancel_when(
    () => tasks.limit_waits(14s, () => cusco.expect_news(timed_out)),
    () => tasks.each_index(crowd.size + 1, i => {
      // Each of these fails once it's canceled.
      if i < crowd.size {
        keep_auditing(crowd[i], "t{i}") catch _ {}
      } else {
        keep_typing(cusco.ford) catch _ {}
      }
    }),
  )
}

fn keep_auditing(client: net.Conn, name: Str) {
  loop {
    client.add("audit {name} 5\nleave\n")
    _ = read_until(client, "You leave the table.")
  }
}

fn keep_typing(client: net.Conn) {
  letters = "x".repeat(1 << 20)
  loop { client.add(letters) }
}

// Unlike a simulated connection, a real one shows no sign of such slow reading for minutes.
fn read_slowly_during_talk() {
  cusco = seat_two("cusco")
  for _ in 0..6000 { cusco.talk() }
  for _ in 0..130 {
    for _ in 0..4 { cusco.talk() }
    var bytes = List<u8>()
    if Net.read(cusco.ford, edit bytes, 100) is not :ok(_) { panic("a slow reader was cut off") }
    _ = tasks.sleep(1s)
  }
}

fn Table.talk(self) {
  @gate.add("say {"a".repeat(1000)}\n")
  @expect_news("<gate> ")
}

fn main() {
  with_server(server => answer_during_pause(server))
  with_server(_ => answer_during_flood())
  with_server(_ => silence_during_endless_traffic())
  with_server(_ => read_slowly_during_talk())
}
