// Handles one player's connection: it sends what's in their outbox, and reads their commands.
import cores
import net
import shared_state { Tx }
import sockets
import tasks
import server/listener
import ./camp { PlayerId }
import ./camps { Camps, Shared }
import ./command
import ./guide
import ./marks
import ./page
import ./wild { Wild }

const max_line_size = 256
const lobby_timeout = 15m

pub const options: listener.Options = listener.Options {
  idle_timeout: forever,  // It would count a wait for a partner, so each read has its own limit.
  shutdown_timeout: 4s,
  limits: tasks.Limits { cpu: :per_slice(10s), memory: 2 << 20 },
  memory_per_connection: 128 << 10,  // with a full outbox
}

// The system ends a connection that has acknowledged nothing for this long. It counts afresh when
// data follows unanswered probes, so a dead network can last twice this, which has to be within
// three minutes. It also has to be over twice a 30 s outage, since the pause between tries doubles.
const network_timeout = 75s
const probe_interval = 5s
const probe_count = 11

// A player's system answers the probes, however long the player thinks.
const network_timers: List<(sockets.SocketOption, sockets.OptionValue)> = [
  (:user_timeout, :time(network_timeout)),
  (:keepalive_idle, :time(network_timeout - probe_interval * probe_count)),
  (:keepalive_interval, :time(probe_interval)),
  (:keepalive_probes, :number(probe_count)),
]

fn set_network_timers(socket: net.Conn) {
  for (option, value) in network_timers {
    if Sockets.set_option(socket, option, value) is :failed(error) {
      Log.line("couldn't set {option}, so a dead network may hold a part for longer: {error}")
    }
  }
}

// One connection's player. However the connection ends, this is dropped, and that frees their seat.
unique type Session { id: PlayerId, has_color: Bool = true } cleanup disconnect(id)

pub fn handle_connection(edit connection: listener.Connection) {
  // A connection reads only its own player's outbox, and makes only that player's moves and offers.
  claim before Camps.take_outbox(_, player) { last Camps.connect returned player }
  claim before Camps.play(_, _, player, _, _) { last Camps.connect returned player }
  claim before Camps.swap(_, _, player) { last Camps.connect returned player }

  set_network_timers(connection.socket)
  var session = Session { id: change((state, tx) => state.connect(edit tx)) }
  var reader = LineReader {}
  loop {
    if session.send_outbox(edit connection) is :hang_up { return }
    match reader.read(edit connection, session.id) {
      :line(line) => if session.answer(edit connection, line) is :hang_up { return }
      :overlong_line => tell(session.id, "That line is too long for one breath.")
      :no_line_yet => {}
    }
  }
}

type Next = carry_on | hang_up

fn Session.send_outbox(self, edit connection: listener.Connection) -> Next {
  outbox = change((state, _) => state.take_outbox(@id))
  connection.send(page.render(outbox.blocks, @has_color))
  if outbox.is_last { :hang_up } else { :carry_on }
}

fn Session.answer(edit self, edit connection: listener.Connection, line: [u8]) -> Next {
  if line.trim().is_empty() { return :carry_on }

  id = @id
  match command.parse(line) {
    some(:join(part, word, wish)) => change_with_valley(edit connection, id, (state, tx, ready) => {
      state.join(edit tx, id, part, word, wish, ready)
    })
    some(:play(move)) => change_with_valley(edit connection, id, (state, tx, ready) => {
      state.play(edit tx, id, move, ready)
    })
    some(:swap) => change((state, tx) => state.swap(edit tx, id))
    some(:look) => change((state, tx) => state.look(edit tx, id))
    some(:leave) => change((state, tx) => state.leave(edit tx, id))
    some(:color(is_on)) => @set_color(is_on)
    some(:help) => tell(id, guide.help())
    some(:bad_mark) => tell(id, guide.bad_mark)
    none => tell(id, "The fog swallows that, and nobody hears it. `help` lists what you can type.")
    some(:quit) => {
      connection.send("Go well.\r\n")
      return :hang_up
    }
  }

  :carry_on
}

fn Session.set_color(edit self, is_on: Bool) {
  @has_color = is_on
  tell(@id, if is_on { "Drawings will be in color." } else { "Drawings will be plain." })
}

fn change<R: Owned, E>(action: pure fn(edit Camps, edit Tx) -> R fails E) -> R fails E {
  shared_state.change(Shared, action)
}

fn tell(id: PlayerId, text: Str) { change((state, tx) => state.tell(edit tx, id, text)) }

fn disconnect(id: PlayerId) { change((state, tx) => state.disconnect(edit tx, id)) }

// Tries a change until it has the wild valley that it needs, if any. That's made on another thread,
// so other players go on meanwhile, and each try sees the camp as it is by then.
fn change_with_valley(
  edit connection: listener.Connection,
  id: PlayerId,
  action: pure fn(edit Camps, edit Tx, Wild?) fails wild.Unmade,
) {
  var ready: Wild? = none
  loop {
    return change((state, tx) => action(edit state, edit tx, ready)) catch wild.Unmade { request } {
      connection.flush()
      lot = Random.below(marks.serial_count)
      ready = cores.compute(() => Wild(request, lot))
      if ready is none {
        return tell(id, "The fog is too thick to find that valley. Try again.")
      }

      continue
    }
  }
}

// Reads a player's lines without ever holding back their outbox. So it drops an overlong line a
// piece at a time, as that arrives, and reports it when it ends.
type LineReader { is_in_overlong_line: Bool = false }

type Input = line(List<u8>) | overlong_line | no_line_yet

fn LineReader.read(edit self, edit connection: listener.Connection, id: PlayerId) -> Input {
  input = read_line_or_output(edit connection, id) catch :too_long {
    connection.skip(connection.buffered().find_or_end('\n'))
    @is_in_overlong_line = true
    return :no_line_yet
  }

  line = take input else return :no_line_yet
  if replace(edit @is_in_overlong_line, false) { :overlong_line } else { :line(line) }
}

// Returns none as soon as there's something to send.
fn read_line_or_output(edit connection: listener.Connection, id: PlayerId) -> List<u8>? {
  // A seated player may be waiting for their partner. `network_timers` drop a dead one.
  is_seated = shared_state.read(Shared, state => state.is_seated(id))
  connection.mark_idle()

  tasks.limit_waits(if is_seated { forever } else { lobby_timeout }, () => {
    connection.read_line_or(
      max_line_size,
      camps.output_for(id),
      () => shared_state.read(Shared, state => state.has_output(id)),
    )
  })
}

// The listener calls this whenever a connection ends, unless handle_connection returned normally.
pub fn send_goodbye(socket: net.Conn, reason: listener.EndReason) {
  match reason {
    :full => _ = Net.write(socket, "The valleys are full tonight. Try again later.\r\n")
    :draining => _ = Net.write(socket, "The server is stopping. Go well.\r\n")
    :idle => _ = Net.write(socket, "You've been quiet a long while. Go well.\r\n")
    :too_long | :stopped(_) | :closed | :aborted => {}
  }
}
