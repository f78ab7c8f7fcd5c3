// test-rows --listen HOST:PORT
//
// Streams related tables of made-up rows, at the pace that each reader grants credit.

import cli
import cores
import net
import tasks
import server/listener
import ./memory
import ./talk

data Options is cli.Cli {
  listen: net.Address,  // where clients connect
}

// The exit code is 2 for a bad option, and 1 for any other failure.
fn main() {
  Options { listen: address } = cli.read<Options>("test-rows")

  // Connections share nothing, so each core serves its own.
  cores.each(cores.count(), _ => {
    with memory.StandIn = memory.SocketPair() {
      has_listened = listener.serve(
        address.host,
        address.port,
        talk.options,
        port => Console.line("listening on {address.line_with_port(port)}"),
        connection => talk.handle_connection(edit connection),
        talk.send_goodbye,
      )
      if not has_listened { tasks.quit(1) }
    }
  })
}
