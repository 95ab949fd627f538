// llama-train --listen HOST:PORT
//
// Serves Counting the Llama Train to players with a line-by-line client.

import cli
import net
import tasks
import server/listener
import ./hall { Shared }
import ./talk
import ./timekeeper

data Options is cli.Cli {
  listen: net.Address,  // where players connect
}

// The exit code is 2 for a bad option, and 1 for any other failure.
fn main() {
  Options { listen: address } = cli.read<Options>("llama-train")
  with Shared = hall.new() {
    has_listened = listener.serve(
      address.host,
      address.port,
      talk.options,
      port => Console.line("listening on {address.line_with_port(port)}"),
      connection => talk.handle_connection(edit connection),
      talk.send_goodbye,
      background: timekeeper.run,
    )
    if not has_listened { tasks.quit(1) }
  }
}
