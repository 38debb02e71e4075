// Players who act at the same time.
import tasks
import server/scenarios
import ./helpers {
  both, end_wild_night, expect_own_drawings, expect_traded, mark_in, meet, receive, send,
  with_server,
}

with scenarios

// Sends each line at once, and returns all that each sender is then sent. `simulate` runs the
// test many times, with the server's tasks in different orders.
fn race(lines: [(Str, Str)]) -> List<Text> {
  first = simulate(only: [], () => tasks.map(lines, ((name, line)) => send(name, "{line}\n")))
  List.filled_by(lines.size, i => first[i] + receive(lines[i].0))
}

test "players who arrive at once are paired, and no seat is given twice" {
  with_server(() => {
    seen = race([
      ("ann", "drone"),
      ("bo", "drone"),
      ("cy", "overtone"),
      ("di", "overtone"),
      ("ed", "drone oak"),
      ("flo", "drone oak"),
      ("gus", "overtone oak"),
    ])
    expect seen.count(text => text.contains("You are the DRONE")) == 3
    expect seen.count(text => text.contains("You are the OVERTONE")) == 3
    expect seen[4..6].count(text => text.contains("already singing")) == 1
  })
}

test "choices that arrive at once make exactly one breath" {
  with_server(() => {
    _ = meet("")
    for seen in race([("ann", "mid"), ("bo", "8")]) {
      expect seen.count("The ewe bleats") == 1 and seen.contains("Breath 2")
    }
  })
}

test "friends who arrive at once with marks get one valley, whose mark they both gave" {
  with_server(() => {
    _ = send("ann", "drone oak\n")
    seen = race([("bo", "overtone oak 2-00000001"), ("cy", "overtone oak 3-00000002")])
    expect seen.count(text => text.contains("already singing")) == 1
    expect receive("ann").count("=== ") == 1

    (winner, mark) = if seen[0].contains("A mark chose") {
      ("bo", "2-00000001")
    } else {
      ("cy", "3-00000002")
    }

    _ = send("ann", "dawn\n")
    expect mark_in(send(winner, "dawn\n")) == mark
  })
}

test "two `swap`s that arrive at once make exactly one trade" {
  with_server(() => {
    _ = meet("")
    _ = both("dawn", "dawn")
    seen = race([("ann", "swap"), ("bo", "swap")])
    expect seen.count(text => text.contains("offers to trade")) == 1
    expect_traded(seen[1], seen[0])
  })
}

test "a `swap` that races the next night either trades before it, or is a new offer" {
  with_server(() => {
    _ = meet("birch 2")
    _ = both("dawn", "dawn")
    _ = send("ann", "swap\n")
    _ = send("bo", "wander\n")
    seen = race([("ann", "wander"), ("bo", "swap")])
    has_traded = seen[1].contains("You have traded")
    expect seen[0].contains("The overtone offers") != has_traded
    for shown in seen {
      expect shown.contains("a wild valley of depth 2") != has_traded
    }

    if has_traded {
      expect seen[0].ends_with("Waiting for the drone.\r\n\r\n")
      land = send("bo", "wander\n")
      expect_own_drawings(land, receive("ann"))
    } else {
      expect_own_drawings(seen[0], seen[1])
    }
  })
}

test "a choice that's changed while a valley is being made leads both to the same night" {
  with_server(() => {
    _ = meet("birch 2 wild")
    _ = end_wild_night()
    _ = send("ann", "next\n")
    seen = race([("ann", "wander"), ("bo", "next")])
    depth = if seen[0].contains("The night isn't over") { 3 } else { 2 }
    for shown in seen {
      expect shown.count("=== ") == 1 and shown.contains("a wild valley of depth {depth}")
      expect shown.contains("`wander` won") == (depth == 2)
    }
  })
}

test "a friend who leaves while a valley is being made comes back to the night that their partner has" {
  with_server(() => {
    _ = meet("birch")
    _ = both("dawn", "dawn")
    _ = send("ann", "wander\n")
    seen = race([("ann", "leave"), ("bo", "wander")])
    has_wandered = seen[1].contains("a wild valley")
    expect seen[1].contains("Half a voice") != has_wandered
    expect send("ann", "drone birch\n")
      .contains(if has_wandered { "Breath 1," } else { "fog lifts" })
  })
}
