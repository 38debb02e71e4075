// Has many pairs clear the first valley at once, trade parts, and then all ask for the deepest wild
// valleys, on the built server and real sockets.
//
// This runs in an empty folder, with the program's path in PROGRAM and a free port in PORT.
import exec
import net
import settings
import unix

const pair_count = 100

// Each breath's drone and overtone.
const song: List<(Text, Text)> = [
  ("mid", "8"),
  ("mid 1", "8"),
  ("low h", "10"),
  ("low", "10"),
  ("low", "10"),
  ("low", "10"),
  ("high", "9"),
  ("high", "9"),
  ("high", "9"),
]

fn read_until(client: net.Conn, wanted: Str) {
  var seen = List<u8>()
  while not seen.contains(wanted) {
    seen.extend(client.next() else panic("the connection ended before: {wanted}"))
  }
}

// Has each pair send its two lines, and then waits until every player has been sent `wanted`.
fn round(pairs: [(net.Conn, net.Conn)], lines: fn(Int) -> (Text, Text), wanted: Str) {
  for i, (drone, overtone) in pairs {
    (below, above) = lines(i)
    drone.add("{below}\n".bytes)
    overtone.add("{above}\n".bytes)
  }

  for (drone, overtone) in pairs {
    read_until(drone, wanted)
    read_until(overtone, wanted)
  }
}

fn main() {
  program = Env.get("PROGRAM") else panic("PROGRAM isn't set")
  port = settings.port("PORT") else panic("PORT isn't set")
  command = exec.any_program(program, ["--listen", "127.0.0.1:{port}"])
  :started(server) = exec.start(command, exec.Start { output: :pipe, error: :inherit })
    else panic("the server didn't start")
  if Exec.stream(server, :output)?.next() is none { panic("the server didn't start") }

  var pairs = List<(net.Conn, net.Conn)>()
  for _ in 0..pair_count {
    pairs.push((net.connect("127.0.0.1", port), net.connect("127.0.0.1", port)))
  }

  pairs[0].0.add("{"o".repeat(10 << 20)}\n".bytes)
  read_until(pairs[0].0, "too long")

  round(pairs, i => ("drone camp{i}", "overtone camp{i}"), "Breath 1,")
  for i, lines in song {
    round(
      pairs,
      _ => lines,
      if i + 1 < song.size { "Breath {i + 2}," } else { "Every one is home" },
    )
  }

  round(pairs, _ => ("swap", "swap"), "You have traded parts")
  round(pairs, _ => ("wander", "wander"), "a wild valley of depth 1")
  round(pairs, _ => ("leave", "leave"), "`help` has more")
  round(pairs, i => ("drone deep{i} wild", "overtone deep{i} 6"), "a wild valley of depth 6")

  // On Windows, :term is a kill.
  stopped = exec.stop(server, :term, 10s)
  if stopped is not :exited(0) and Process.system() is not :windows {
    panic("the server didn't stop cleanly")
  }
}
