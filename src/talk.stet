// Handles one player's connection: it sends what's in their outbox, and reads their commands.
import cores
import net
import shared_state
import sockets
import tasks
import server/listener
import ./camp { PlayerId }
import ./camps { Shared }
import ./command
import ./guide
import ./marks
import ./page
import ./wild { Wild }

const max_line_size = 256
const lobby_timeout = 15m

pub const options: listener.Options = listener.Options {
  idle_timeout: forever,  // It would count a wait for a partner, so each read has its own limit.
  shutdown_timeout: 4s,
  limits: tasks.Limits { cpu: :per_slice(10s), memory: 2 << 20 },
  memory_per_connection: 128 << 10,  // with a full outbox
}

// The system ends a connection that has acknowledged nothing for this long. It counts afresh when
// data follows unanswered probes, so a dead network can last twice this, which has to be within
// three minutes. It also has to be over twice a 30 s outage, since the pause between tries doubles.
const network_timeout = 75s
const probe_interval = 5s
const probe_count = 11

// A player's system answers the probes, however long the player thinks.
const network_timers: List<(sockets.SocketOption, sockets.OptionValue)> = [
  (:user_timeout, :time(network_timeout)),
  (:keepalive_idle, :time(network_timeout - probe_interval * probe_count)),
  (:keepalive_interval, :time(probe_interval)),
  (:keepalive_probes, :number(probe_count)),
]

fn set_network_timers(socket: net.Conn) {
  for (option, value) in network_timers {
    if Sockets.set_option(socket, option, value) is :failed(error) {
      Log.line("couldn't set {option}, so a dead network may hold a part for longer: {error}")
    }
  }
}

// However the connection ends, its Visitor is dropped, and that frees the player's seat.
unique type Visitor { id: PlayerId } cleanup disconnect(id)

fn disconnect(id: PlayerId) {
  shared_state.change(Shared, (state, tx) => state.disconnect(edit tx, id))
}

pub fn handle_connection(edit connection: listener.Connection) {
  // A connection reads only its own player's outbox, and makes only that player's moves and offers.
  claim before camps.Camps.take_outbox(_, player) { last camps.Camps.connect returned player }
  claim before camps.Camps.play(_, _, player, _, _) { last camps.Camps.connect returned player }
  claim before camps.Camps.swap(_, _, player) { last camps.Camps.connect returned player }

  set_network_timers(connection.socket)
  visitor = Visitor { id: shared_state.change(Shared, (state, tx) => state.connect(edit tx)) }
  var has_color = true, is_line_too_long = false
  loop {
    outbox = shared_state.change(Shared, (state, _) => state.take_outbox(visitor.id))
    connection.send(page.render(outbox.blocks, has_color))
    if outbox.is_last { return }

    id = visitor.id
    input = read_line_or_output(edit connection, id) catch :too_long {
      // Drop only what has arrived, since waiting here for the rest would hold back the outbox.
      connection.skip(connection.buffered().find_or_end('\n'))
      is_line_too_long = true
      continue
    }

    line = input else continue
    if replace(edit is_line_too_long, false) {
      tell(id, "That line is too long for one breath.")
      continue
    }

    if line.trim().is_empty() { continue }
    match command.parse(line) {
      some(:join(part, word, wish)) => with_valley_ready(edit connection, id, ready => {
        shared_state.change(Shared, (state, tx) => state.join(edit tx, id, part, word, wish, ready))
      })
      some(:bad_mark) => tell(id, guide.bad_mark)
      some(:play(move)) => with_valley_ready(edit connection, id, ready => {
        shared_state.change(Shared, (state, tx) => state.play(edit tx, id, move, ready))
      })
      some(:swap) => shared_state.change(Shared, (state, tx) => state.swap(edit tx, id))
      some(:look) => shared_state.change(Shared, (state, tx) => state.look(edit tx, id))
      some(:leave) => shared_state.change(Shared, (state, tx) => state.leave(edit tx, id))
      some(:help) => tell(id, guide.help())
      some(:color(is_on)) => {
        has_color = is_on
        tell(id, if is_on { "Drawings will be in color." } else { "Drawings will be plain." })
      }
      some(:quit) => return connection.send("Go well.\r\n")
      none =>
        tell(id, "The fog swallows that, and nobody hears it. `help` lists what you can type.")
    }
  }
}

// Tries a change until it has the wild valley that it needs, if any. That's made on another thread,
// so other players go on meanwhile, and each try sees the camp as it is by then.
fn with_valley_ready(
  edit connection: listener.Connection,
  id: PlayerId,
  change: fn(Wild?) fails wild.Unmade,
) {
  var ready: Wild? = none
  loop {
    return change(ready) catch wild.Unmade { request } {
      connection.flush()
      lot = Random.below(marks.serial_count)
      ready = cores.compute(() => Wild(request, lot))
      if ready is none {
        return tell(id, "The fog is too thick to find that valley. Try again.")
      }

      continue
    }
  }
}

fn tell(id: PlayerId, text: Str) {
  shared_state.change(Shared, (state, tx) => state.tell(edit tx, id, text))
}

// Returns none as soon as there's something to send.
fn read_line_or_output(edit connection: listener.Connection, id: PlayerId) -> List<u8>? {
  // A seated player may be waiting for their partner. `network_timers` drop a dead one.
  is_seated = shared_state.read(Shared, state => state.is_seated(id))
  connection.mark_idle()

  tasks.limit_waits(if is_seated { forever } else { lobby_timeout }, () => {
    connection.read_line_or(
      max_line_size,
      camps.output_for(id),
      () => shared_state.read(Shared, state => state.has_output(id)),
    )
  })
}

// The listener calls this whenever a connection ends, unless handle_connection returned normally.
pub fn send_goodbye(socket: net.Conn, reason: listener.EndReason) {
  match reason {
    :full => _ = Net.write(socket, "The valleys are full tonight. Try again later.\r\n")
    :draining => _ = Net.write(socket, "The server is stopping. Go well.\r\n")
    :idle => _ = Net.write(socket, "You've been quiet a long while. Go well.\r\n")
    :too_long | :stopped(_) | :closed | :aborted => {}
  }
}
