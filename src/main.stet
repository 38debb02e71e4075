// One Voice in the Fog: a game for two, played over TCP a line at a time.
//
// fog --listen HOST:PORT

import cli
import net
import tasks
import server/listener
import ./camp
import ./camps { Shared }
import ./clearing
import ./drawing
import ./marks
import ./secrecy
import ./talk

// A drawing or a screen leaves only by `show_screen`, whose claim says who gets it.
claim never uses drawing.drawing_for except [camps.Camps.show_screen]
claim never uses camps.Camps.show except [camps.Camps.show_screen, camps.Camps.tell]

// So does a mark, and secrecy.stet proves that no screen depends on one before the ending.
claim never uses marks.Mark.spelled except [camps.Camps.show_screen]

// Only a player's own `swap` asks for a trade.
claim never uses camp.Camp.ask_to_trade except [camps.Camps.swap]

data Options is cli.Cli {
  listen: net.Address,  // where players connect
}

// The exit code is 2 for a bad option, and 1 for any other failure.
fn main() {
  Options { listen: address } = cli.read<Options>("fog")
  with Shared = camps.new() {
    has_listened = listener.serve(
      address.host,
      address.port,
      talk.options,
      port => Console.line("listening on {address.line_with_port(port)}"),
      connection => talk.handle_connection(edit connection),
      talk.send_goodbye,
    )
    if not has_listened { tasks.quit(1) }
  }
}
