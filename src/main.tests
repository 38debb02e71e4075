// These tests run the real main on a simulated network and clock.
import tasks
import server/scenarios { checkpoint, close, send_sigterm }
import ./valleys
import ./voice
import ./scenes/helpers {
  arrival_in, both, end_wild_night, expect_own_drawings, expect_traded, mark_in, meet,
  old_song_lines, receive, send, with_server,
}

test "a shutdown doesn't wait for players, and tells them" with scenarios {
  with_server(() => {
    _ = meet("")
    since = checkpoint()
    send_sigterm()
    expect receive("ann").contains("The server is stopping.")
    expect since.exit_codes() == [0]
  })
}

test "the server exits with 2 if it has no options, and with 1 if its port is taken"
    with scenarios {
  with_server(() => {
    expect scenarios.run_command("").exit_code == 2
    expect scenarios.run_command("--listen 127.0.0.1:8090").exit_code == 1
  })
}

// Has a player type `swap`, and checks that it's a new offer and nothing more.
fn expect_offer(from: Str, part: voice.Part, to: Str) {
  _ = receive(from) + receive(to)
  expect send(from, "swap\n")
    == "You have offered to trade parts with the {part.other().name}.\r\n\r\n"
  expect receive(to) == "The {part.name} offers to trade parts. To accept, type `swap`.\r\n\r\n"
}

test "an offer is told once, costs no breath, and leaves a waiting choice" with scenarios {
  with_server(() => {
    _ = meet(each("", "birch"))
    _ = send("ann", "mid\n")
    expect_offer("ann", :drone, "bo")
    expect send("ann", "swap\nswap\n").count("You have offered") == 2
    expect receive("bo") == ""

    for_bo = send("bo", "8\n")
    expect for_bo.contains("The ewe bleats") and for_bo.contains("Breath 2")
    expect_own_drawings(receive("ann"), for_bo)
  })
}

test "an offer lapses when the next night begins, or when either player leaves" with scenarios {
  with_server(() => {
    _ = meet("birch")
    _ = both("dawn", "dawn")
    expect_offer("ann", :drone, "bo")
    way = each("again", "next", "wander")
    _ = both(way, way)
    _ = both("dawn", "dawn")
    expect_offer("bo", :overtone, "ann")

    (leaver, part) = each(("bo", "overtone"), ("ann", "drone"))
    if each(false, true) { close(leaver) } else { _ = send(leaver, "leave\n") }
    _ = send(leaver, "{part} birch\n")
    expect_offer("ann", :drone, "bo")
    (land, herd) = both("again", "again")
    expect_own_drawings(land, herd)
  })
}

test "with no part or no partner, `swap` is answered as `look` is, and makes no offer"
    with scenarios {
  with_server(() => {
    _ = receive("ann")
    lost = send("ann", "swap\n")
    expect lost.contains("Type `drone` or `overtone`") and lost == send("ann", "look\n")

    word = each("fir", "")
    _ = send("ann", "drone {word}\n")
    alone = send("ann", "swap\n")
    expect alone.contains("Half a voice calls nothing") and alone == send("ann", "look\n")

    expect not send("bo", "overtone {word}\n").contains("offer")
    expect_offer("bo", :overtone, "ann")
  })
}

test "a pair trade parts at an ending, and each then sees and sings the other's" with scenarios {
  with_server(() => {
    _ = meet("birch")
    _ = both("dawn", "dawn")
    expect_offer("ann", :drone, "bo")
    for_bo = send("bo", "swap\n")
    for_ann = receive("ann")
    expect [for_ann, for_bo].all(shown => shown.starts_with("You have agreed to trade parts.\r\n"))
    expect_traded(for_bo, for_ann)

    (herd, land) = both("next", "next")
    expect herd.contains("valley 2 of 6")
    expect_own_drawings(land, herd)
    expect send("ann", "mid\n").starts_with("That is for the drone to choose.")
    expect send("bo", "8\n").starts_with("That is for the overtone to choose.")
  })
}

test "strangers can trade, and notices then name them by their new parts" with scenarios {
  with_server(() => {
    _ = meet("")
    for move in ["dawn", "swap", "again"] { _ = both(move, move) }
    expect send("bo", "mid\n").contains("Waiting for the overtone")
    expect send("ann", "8\n").contains("The ewe bleats")
    _ = send("bo", "leave\n")
    expect receive("ann").contains("The drone has left.")
  })
}

test "a trade forgets a waiting choice" with scenarios {
  with_server(() => {
    _ = meet("")
    _ = both("dawn", "dawn")
    _ = send("ann", "next\n")
    _ = both("swap", "swap")
    (name, other) = each(("ann", "drone"), ("bo", "overtone"))
    expect send(name, "next\n") == "Chosen. Waiting for the {other}.\r\n\r\n"
  })
}

test "a second trade gives each the part that they came with" with scenarios {
  with_server(() => {
    _ = meet("")
    _ = both("dawn", "dawn")
    _ = send("ann", "next\n")
    _ = both("swap", "swap")
    (for_ann, for_bo) = both("swap", "swap")
    expect_traded(for_ann, for_bo)
    (land, herd) = both("next", "next")
    expect_own_drawings(land, herd)
  })
}

test "a trade keeps the count for the way home" with scenarios {
  with_server(() => {
    _ = meet("oak 5", "oak")
    for move in ["rest", "dawn", "swap", "next", "rest", "rest", "dawn"] { _ = both(move, move) }
    expect both("next", "next").0.contains("0 of 7 came home, in 3 breaths.")
  })
}

test "a trade keeps the word and the wild valley, and a friend comes back by the new part"
    with scenarios {
  with_server(() => {
    expect meet("elm 2-00000007", "elm").0.contains("Willow Fold")
    for move in ["dawn", "swap"] { _ = both(move, move) }
    (herd, land) = both("again", "again")
    expect herd.contains("Willow Fold") and land.contains("Willow Fold")

    _ = send("ann", "leave\n")
    expect receive("bo").contains("who should type `overtone elm`")
    back = send("ann", "overtone elm\n")
    expect arrival_in(back) == arrival_in(herd)
    expect_own_drawings(receive("bo"), back)
  })
}

test "an offer that's made during a night can be accepted at its ending" with scenarios {
  with_server(() => {
    _ = meet("")
    expect_offer("bo", :overtone, "ann")
    expect not both("dawn", "dawn").0.contains("You are the ")
    for_ann = send("ann", "swap\n")
    expect_traded(receive("bo"), for_ann)
  })
}

test "a trade that's agreed during a night waits for its ending, however that comes"
    with scenarios {
  with_server(() => {
    _ = meet(each("", "birch"))
    _ = send("ann", "mid\n")
    expect_offer("ann", :drone, "bo")
    agreed = send("bo", "swap\n")
    expect agreed.contains("The trade comes when this night ends") and not agreed.contains("|")
    expect receive("ann") == agreed
    expect send("ann", "swap\n") == agreed and receive("bo") == ""

    for_bo = send("bo", "8\n")
    expect for_bo.contains("The ewe bleats")
    var shown = (receive("ann"), for_bo)
    rest: List<(Text, Text)> =
      each([("dawn", "dawn")], old_song_lines(valleys.numbered(1)).split_off(1))
    for (below, above) in rest {
      expect_own_drawings(shown.0, shown.1)
      expect_own_drawings(send("ann", "look\n"), send("bo", "look\n"))
      shown = both(below, above)
    }

    expect shown.0.cut_text("You have traded").0 == shown.1.cut_text("You have traded").0
    expect_traded(shown.1, shown.0)
    (herd, land) = both("again", "again")
    expect_own_drawings(land, herd)
    expect not both("dawn", "dawn").0.contains("You are the ")
  })
}

test "an agreed trade is off if a player leaves before it's made, whoever takes their part"
    with scenarios {
  with_server(() => {
    _ = meet("birch")
    _ = both("swap", "swap")
    _ = send("bo", "leave\n")
    partner = each("bo", "cy")
    _ = send(partner, "overtone birch\n")
    _ = send("ann", "dawn\n")
    ending = send(partner, "dawn\n")
    expect ending.contains("The fog lifts") and not ending.contains("You are the ")
    expect_offer(partner, :overtone, "ann")
  })
}

// Sends each line at once, and returns all that each sender is then sent. `simulate` runs the
// test many times, with the server's tasks in different orders.
fn race(lines: [(Str, Str)]) -> List<Text> {
  first = simulate(only: [], () => tasks.map(lines, ((name, line)) => send(name, "{line}\n")))
  List.filled_by(lines.size, i => first[i] + receive(lines[i].0))
}

test "players who arrive at once are paired, and no seat is given twice" with scenarios {
  with_server(() => {
    seen = race([
      ("ann", "drone"),
      ("bo", "drone"),
      ("cy", "overtone"),
      ("di", "overtone"),
      ("ed", "drone oak"),
      ("flo", "drone oak"),
      ("gus", "overtone oak"),
    ])
    expect seen.count(text => text.contains("You are the DRONE")) == 3
    expect seen.count(text => text.contains("You are the OVERTONE")) == 3
    expect seen[4..6].count(text => text.contains("already singing")) == 1
  })
}

test "choices that arrive at once make exactly one breath" with scenarios {
  with_server(() => {
    _ = meet("")
    for seen in race([("ann", "mid"), ("bo", "8")]) {
      expect seen.count("The ewe bleats") == 1 and seen.contains("Breath 2")
    }
  })
}

test "friends who arrive at once with marks get one valley, whose mark they both gave"
    with scenarios {
  with_server(() => {
    _ = send("ann", "drone oak\n")
    seen = race([("bo", "overtone oak 2-00000001"), ("cy", "overtone oak 3-00000002")])
    expect seen.count(text => text.contains("already singing")) == 1
    expect receive("ann").count("=== ") == 1

    (winner, mark) = if seen[0].contains("A mark chose") {
      ("bo", "2-00000001")
    } else {
      ("cy", "3-00000002")
    }

    _ = send("ann", "dawn\n")
    expect mark_in(send(winner, "dawn\n")) == mark
  })
}

test "two `swap`s that arrive at once make exactly one trade" with scenarios {
  with_server(() => {
    _ = meet("")
    _ = both("dawn", "dawn")
    seen = race([("ann", "swap"), ("bo", "swap")])
    expect seen.count(text => text.contains("offers to trade")) == 1
    expect_traded(seen[1], seen[0])
  })
}

test "a `swap` that races the next night either trades before it, or is a new offer"
    with scenarios {
  with_server(() => {
    _ = meet("birch 2")
    _ = both("dawn", "dawn")
    _ = send("ann", "swap\n")
    _ = send("bo", "wander\n")
    seen = race([("ann", "wander"), ("bo", "swap")])
    has_traded = seen[1].contains("You have traded")
    expect seen[0].contains("The overtone offers") != has_traded
    for shown in seen {
      expect shown.contains("a wild valley of depth 2") != has_traded
    }

    if has_traded {
      expect seen[0].ends_with("Waiting for the drone.\r\n\r\n")
      land = send("bo", "wander\n")
      expect_own_drawings(land, receive("ann"))
    } else {
      expect_own_drawings(seen[0], seen[1])
    }
  })
}

test "a choice that's changed while a valley is being made leads both to the same night"
    with scenarios {
  with_server(() => {
    _ = meet("birch 2 wild")
    _ = end_wild_night()
    _ = send("ann", "next\n")
    seen = race([("ann", "wander"), ("bo", "next")])
    depth = if seen[0].contains("The night isn't over") { 3 } else { 2 }
    for shown in seen {
      expect shown.count("=== ") == 1 and shown.contains("a wild valley of depth {depth}")
      expect shown.contains("`wander` won") == (depth == 2)
    }
  })
}

test "a friend who leaves while a valley is being made comes back to the night that their partner has"
    with scenarios {
  with_server(() => {
    _ = meet("birch")
    _ = both("dawn", "dawn")
    _ = send("ann", "wander\n")
    seen = race([("ann", "leave"), ("bo", "wander")])
    has_wandered = seen[1].contains("a wild valley")
    expect seen[1].contains("Half a voice") != has_wandered
    expect send("ann", "drone birch\n")
      .contains(if has_wandered { "Breath 1," } else { "fog lifts" })
  })
}
