// Starts the built server and reads from it, for the scripts in test/ and slow/. PROGRAM has its
// path, and PORT a free port.
import exec
import net
import settings

pub fn port() -> net.Port { settings.port("PORT") else panic("PORT isn't set") }

pub fn command(arguments: [Text]) -> exec.Command {
  exec.any_program(Env.get("PROGRAM") else panic("PROGRAM isn't set"), arguments)
}

pub fn listen_command() -> exec.Command { command(["--listen", "127.0.0.1:{port()}"]) }

// Returns once the server is listening. Dropping the result kills it.
pub fn start() -> exec.Child {
  :started(server) = exec.start(listen_command(), exec.Start { output: :pipe, error: :inherit })
    else panic("the server didn't start")
  if Exec.stream(server, :output)?.next() is none { panic("the server didn't start") }
  server
}

pub fn connect() -> net.Conn { net.connect("127.0.0.1", port()) }

// Returns all that arrives, up to that text at least.
pub fn read_until(client: net.Conn, text: Str) -> Text {
  var heard = ""
  while not heard.contains(text) {
    heard.add((client.next() else panic("the server hung up")).utf8_lossy())
  }

  heard
}
