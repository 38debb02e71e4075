// Handles one player's connection.
import net
import tasks
import server/listener
import ./guide

pub const options: listener.Options = listener.Options {
  shutdown_timeout: 4s,
  limits: tasks.Limits { cpu: :per_slice(10s), memory: 2 << 20 },
}

pub fn handle_connection(edit connection: listener.Connection) {
  connection.send("{guide.pitch_table()}\n")
}

// The listener calls this whenever a connection ends, unless handle_connection returned normally.
pub fn send_goodbye(socket: net.Conn, reason: listener.EndReason) {
  match reason {
    :full => _ = Net.write(socket, "The valleys are full tonight. Try again later.\r\n")
    :draining | :idle | :too_long | :stopped(_) | :closed | :aborted => {}
  }
}
