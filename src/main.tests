// These tests run the real main on a simulated network and clock.
import tasks
import server/scenarios { checkpoint, close, kill, send_sigterm, start }
import ./marks
import ./valleys
import ./voice
import ./wild
import ./scenes/helpers {
  arrival_in, both, drawn_in, end_wild_night, expect_own_drawings, expect_traded, mark_in, meet,
  old_song_lines, receive, send, with_server,
}

test "each player sees only their own drawing, until the ending" with scenarios {
  with_server(() => {
    (land, herd) = meet(each("", "birch"))
    expect land.contains("###") and not land.contains("ewe") and not land.contains(" E ")
    expect herd.contains("1200 Hz") and not herd.contains("#") and not herd.contains(" H ")

    (for_ann, for_bo) = both("dawn", "dawn")
    expect for_ann == for_bo and for_ann.contains("###") and for_ann.contains(" E ")
  })
}

test "nothing reaches a partner until both have chosen, and then both hear the same"
    with scenarios {
  with_server(() => {
    _ = meet("")
    _ = send("ann", "mind the ice\nlow\nlook\nhelp\nplain\ndrone hello\n8\nmid 1\n")
    expect receive("bo") == ""

    for_bo = send("bo", "8\n").cut_text("---").0
    expect for_bo.contains("1200 Hz.\r\nThe ewe bleats, some way to the east, coming toward you.")
    expect receive("ann").cut_text("---").0 == for_bo
  })
}

test "a shutdown doesn't wait for players, and tells them" with scenarios {
  with_server(() => {
    _ = meet("")
    since = checkpoint()
    send_sigterm()
    expect receive("ann").contains("The server is stopping.")
    expect since.exit_codes() == [0]
  })
}

test "the server exits with 2 if it has no options, and with 1 if its port is taken"
    with scenarios {
  with_server(() => {
    expect scenarios.run_command("").exit_code == 2
    expect scenarios.run_command("--listen 127.0.0.1:8090").exit_code == 1
  })
}

test "two players can bring every animal home, in every valley" with scenarios {
  with_server(() => {
    _ = meet("")
    var last = ""
    for number in 1..=valleys.count {
      for (below, above) in old_song_lines(valleys.numbered(number)) { last = both(below, above).0 }
      expect last.contains("Every one is home")
      last = both("next", "next").1
    }

    expect last.contains("16 of 16 came home")
    expect send("ann", "drone\n").contains("You listen for someone")
  })
}

test "an animal that a cliff has stopped still answers, but comes no nearer" with scenarios {
  with_server(() => {
    _ = meet("")
    for heading in ["coming toward you", "coming toward you", "but comes no nearer"] {
      (for_ann, for_bo) = both("mid", "8")
      for shown in [for_ann, for_bo] {
        expect shown.contains("The ewe bleats, far to the east, {heading}.")
      }
    }
  })
}

test "both screens say what the cliffs are about to return, unless it's silence" with scenarios {
  with_server(() => {
    _ = meet("birch 4")
    breaths: List<(Str, Str, Str?)> = [
      ("mid", "9", "The cliffs are about to return 9 over mid, 1350 Hz."),
      ("low", "rest", "The cliffs are about to return a bare low drone."),
      ("rest", "9", none),
    ]
    for (below, above, expected) in breaths {
      (for_ann, for_bo) = both(below, above)
      for shown in [for_ann, for_bo] {
        expect shown.contains("--- Breath")
        expect shown.lines().first_where(line => line.contains("about to return")) == expected
      }
    }
  })
}

test "one player's `dawn` is a rest, and both players' ends the night" with scenarios {
  with_server(() => {
    _ = meet("")
    (for_ann, for_bo) = both("dawn", "8")
    for shown in [for_ann, for_bo] {
      expect shown.starts_with("The drone drops away") and shown.contains("Breath 2,")
      expect shown.contains("Half of you is ready to stop, and wait for dawn.")
    }

    _ = both("dawn", "dawn")
    expect send("ann", "mid\n").starts_with("This night is over.")
    expect receive("bo") == ""
  })
}

test "the way home says whether any animal is missing" with scenarios {
  with_server(() => {
    _ = meet("birch 6")
    _ = both("dawn", "dawn")
    gave_up = both("next", "next")
    for shown in [gave_up.0, gave_up.1] {
      expect shown.contains("You count them twice, and leave the gate a little open for the rest.")
    }

    _ = meet("birch 6")
    for below in ["high h", "high h", "high 2", "high h"] { _ = both(below, "8") }
    for below in ["mid h", "mid 2", "rest", "mid h", "mid h", "mid h"] { _ = both(below, "8") }
    for stone in ["h", "2", "4", "h", "h", "h"] { _ = both("high {stone}", "10") }
    cleared = both("next", "next")
    for shown in [cleared.0, cleared.1] {
      expect shown.contains("4 of 4 came home, in 16 breaths.")
      expect shown.contains(
        "You count them twice by the light from the door, and nobody is missing."
      )
    }
  })
}

test "after an old valley, both are told which choice won, if they differed" with scenarios {
  with_server(() => {
    _ = meet("")
    _ = both("dawn", "dawn")
    (below, above) = each(("again", "next"), ("next", "again"), ("again", "again"))
    (for_ann, for_bo) = both(below, above)
    for shown in [for_ann, for_bo] {
      expect shown.contains("`again` won") == (below != above)
      expect shown.contains("The Near Pasture") and shown.contains("Breath 1,")
    }
  })
}

test "strangers can wander after an ending, and not before" with scenarios {
  with_server(() => {
    expect meet("").0.contains("The Near Pasture")
    expect send("ann", "wander\n").contains("The night isn't over.")
    ending = both("dawn", "dawn").0
    expect ending.contains("`wander`") and mark_in(ending) is none

    (land, herd) = both("wander", "wander")
    expect_own_drawings(land, herd)
    for shown in [land, herd] {
      expect shown.contains("a wild valley of depth 1 ===") and shown.contains("with 2 still out")
      expect not shown.contains("a turn late") and not shown.contains(" won.")
    }

    expect not drawn_in(land).has('~')
  })
}

test "after a wild valley, `again` repeats it, `wander` makes another, and `next` goes deeper"
    with scenarios {
  with_server(() => {
    _ = meet("birch 2")
    _ = both("dawn", "dawn")
    first = both("wander", "wander")
    _ = both("rest 1", "rest")
    mark = end_wild_night()

    repeated = both("wander", "again")
    expect repeated.0.contains("`again` won") and repeated.1.contains("`again` won")
    expect arrival_in(repeated.0) == arrival_in(first.0)
    expect arrival_in(repeated.1) == arrival_in(first.1)
    expect end_wild_night() == mark

    other = both("next", "wander")
    expect other.0.contains("`wander` won") and other.1.contains("`wander` won")
    expect other.0.contains("a wild valley of depth 2")
      and arrival_in(other.0) != arrival_in(first.0)
    expect end_wild_night() != mark

    expect both("next", "next").1.contains("a wild valley of depth 3")
    expect end_wild_night().starts_with("3-")
  })
}

test "the final count uses each depth's last night" with scenarios {
  with_server(() => {
    expect meet("oak 6", "oak").1.contains("Where the Snow Begins")
    for move in ["rest", "rest", "dawn", "wander", "rest", "dawn"] { _ = both(move, move) }
    expect both("next", "next").0.contains("0 of 4 came home, in 1 breath.")
  })
}

test "a wild valley's mark is shown at its ending, and gives that valley after a restart"
    with scenarios {
  with_server(() => {
    (land, herd) = meet("birch wild", "birch 3")
    expect land.contains("a wild valley of depth 3") and drawn_in(land).has('~')
    expect not land.contains("a turn late") and not land.contains("A mark chose")
    pitches = herd.lines().filter_map(line => line.cut_text("walks toward").1)
    expect pitches.size == 3 and Set.of(pitches).size == 2
    expect mark_in(land + herd + send("ann", "look\n") + send("bo", "look\n")) is none
    mark = end_wild_night()
    expect mark.starts_with("3-") and send("bo", "look\n").contains("`drone WORD {mark}`")

    kill()
    start([])
    for name in ["ann", "bo"] { close(name) }
    (land_again, herd_again) = meet("elm {mark}", "elm 6")
    for (now, before) in [(land_again, land), (herd_again, herd)] {
      expect now.contains("A mark chose this valley.") and mark_in(now) is none
      expect arrival_in(now).replace("A mark chose this valley.\r\n\r\n", "") == arrival_in(before)
    }

    expect end_wild_night() == mark
  })
}

test "if either friend asks for wild, both get it, at the deeper depth" with scenarios {
  with_server(() => {
    (one, other, depth) =
      each(("wild", "", 1), ("4 wild", "2", 4), ("2 wild", "5", 5), ("6 wild", "3 wild", 6))
    (below, above) = each((one, other), (other, one))
    (land, herd) = meet("birch {below}", "birch {above}")
    expect [land, herd].all(shown => shown.contains("a wild valley of depth {depth} ==="))
  })
}

test "wild valleys differ between camps, and between runs of the server" with scenarios {
  with_server(() => {
    var seen = Set<Text>()
    for _ in 0..2 {
      for word in ["birch", "elm"] {
        _ = meet("{word} wild")
        expect seen.add(end_wild_night())
        for name in ["ann", "bo"] { close(name) }
      }

      kill()
      start([])
    }
  })
}

test "a second, different mark is refused, and the first friend goes on waiting" with scenarios {
  with_server(() => {
    (waiting, refused) = meet("ash 5-00000001", "ash {each("5-00000002", "6-00000001")}")
    expect refused.contains("different mark") and mark_in(waiting + refused) is none
    expect waiting.ends_with("who should type `overtone ash`...\r\n\r\n")

    shown = send("bo", "overtone ash {each("", "6 wild", "5-00000001")}\n")
    expect shown.contains("A mark chose") and shown.contains("Breath 1,") and mark_in(shown) is none
    expect end_wild_night() == "5-00000001"

    expect both("again", "again").1.contains("A mark chose")
    expect end_wild_night() == "5-00000001"
    expect not both("wander", "wander").1.contains("A mark chose")
  })
}

test "a friend who is turned away, or who gave up waiting, has no say in the valley"
    with scenarios {
  with_server(() => {
    _ = send("cy", "drone ash 5-00000001\nleave\n")
    _ = send("ann", "drone ash\n")
    expect send("cy", "drone ash 5-00000001\n").contains("already singing")
    expect send("bo", "overtone ash\n").contains("The Near Pasture")
  })
}

test "a badly formed mark is refused with an example, and opens no camp" with scenarios {
  with_server(() => {
    example =
      mark_in(send("cy", "drone fir {each("7-00000001", "5-123")}\n")) else panic("no example")
    expect send("cy", "look\n").contains("Type `drone` or `overtone`")
    expect meet("fir {example}").0.contains("A mark chose")
  })
}

test "`wild` by itself is just a friend's word" with scenarios {
  with_server(() => { expect meet("wild").0.contains("The Near Pasture") })
}

test "whoever comes back to a wild night gets that night, whatever valley they ask for"
    with scenarios {
  with_server(() => {
    _ = meet("pine {each("2 wild", "4-07315528")}")
    for _ in 0..2 { _ = both("low 1", "10") }
    before = send("bo", "look\n")
    back = send("bo", "leave\novertone pine {each("1-00000001", "6 wild")}\n")
    expect before.starts_with("--- Breath 3,") and back.ends_with(before) and mark_in(back) is none
  })
}

test "each screen of each valley is the player's own, also on looking and on coming back"
    with scenarios {
  with_server(() => {
    number = each(1..=valleys.count)
    var shown = meet("birch {number}")
    for (below, above) in old_song_lines(valleys.numbered(number)) {
      expect_own_drawings(shown.0, shown.1)
      expect_own_drawings(send("ann", "look\n"), send("bo", "look\n"))

      close("ann")
      _ = receive("bo")
      expect_own_drawings(send("ann", "drone birch\n"), receive("bo"))
      for_bo = send("bo", "leave\novertone birch\n")
      expect_own_drawings(receive("ann"), for_bo)

      shown = both(below, above)
      expect shown.0.cut_text("---").0 == shown.1.cut_text("---").0
    }

    expect shown.0 == shown.1 and shown.0.contains("Every one is home")
  })
}

test "two players can clear wild valleys of every depth, and are sent no mark or other drawing early"
    with scenarios {
  with_server(() => {
    _ = meet("birch wild")
    var last = ""
    for depth in 1..=valleys.count {
      mark = marks.parse(end_wild_night()) else panic("not a mark")
      expect mark.depth == depth

      var shown = both("again", "again")
      song = old_song_lines(wild.valley_of(mark))
      for (below, above) in song {
        looked = (send("ann", "look\nnext\n"), send("bo", "look\nwander\n"))
        for (land, herd) in [shown, looked] {
          expect_own_drawings(land, herd)
          expect mark_in(land + herd) is none
        }

        shown = both(below, above)
      }

      expect shown.0 == shown.1 and mark_in(shown.0) == mark.spelled()
      expect shown.0.contains("home, in {song.size} breaths. An old song does it in {song.size}.")
      last = both("next", "next").0
    }

    expect last.contains("16 of 16 came home")
  })
}

test "the drone is sent a crack a breath before the ice breaks, and can still save the yak"
    with scenarios {
  with_server(() => {
    _ = meet("birch 2")
    expect not drawn_in(both("low", "8").0).has('*')
    (for_ann, for_bo) = both("low", "8")
    expect drawn_in(for_ann).has('*') and for_ann.contains("THE ICE IS CRACKING")
    expect_own_drawings(for_ann, for_bo)

    (stone, is_lost) = each(("h", true), ("3", false))
    after = both("low {stone}", "8").0
    expect after.contains("The yak is gone.") == is_lost and drawn_in(after).has('O') == is_lost
  })
}

// Sings these breaths, and returns the drone's screen after the last.
fn blueprint_after(breaths: [(Str, Str)]) -> Text {
  var shown = ""
  for (below, above) in breaths { shown = both(below, above).0 }
  shown
}

const hole_legend = "   O  An animal was lost here. It's thin ice again.\r\n"

test "the legend says that a hole is thin ice again, and drops it when a crack covers it"
    with scenarios {
  with_server(() => {
    _ = meet("birch 3")
    holed = blueprint_after([("low 1", "9"), ("low h", "9"), ("low h", "9"), ("low 1", "9")])
    expect holed.count("~O~") == 1 and holed.contains(hole_legend)
    expect not holed.contains("open water")

    cracked = blueprint_after([("mid 2", "10"), ("mid 4", "10")])
    expect cracked.contains(holed.lines().filter(row => row.contains("~O~"))[0].replace("O", "*"))
    expect cracked.contains("THE ICE IS CRACKING") and not cracked.contains(" O ")
  })
}

test "a hole that opens under another animal is listed only once that one has moved off"
    with scenarios {
  with_server(() => {
    _ = meet("birch 2")
    _ = blueprint_after([("low 1", "8"), ("low h", "8"), ("mid 1", "10"), ("mid h", "10")])
    cracked = blueprint_after([("mid h", "10")])
    expect cracked.contains("The goat is gone.") and cracked.count("~*~") == 1
    expect not cracked.contains(" O ")

    holed = blueprint_after([("low 3", "8")])
    expect holed.count("~O~") == 1 and holed.contains(hole_legend)
    expect not holed.contains("CRACKING")
  })
}

// Has a player type `swap`, and checks that it's a new offer and nothing more.
fn expect_offer(from: Str, part: voice.Part, to: Str) {
  _ = receive(from) + receive(to)
  expect send(from, "swap\n")
    == "You have offered to trade parts with the {part.other().name}.\r\n\r\n"
  expect receive(to) == "The {part.name} offers to trade parts. To accept, type `swap`.\r\n\r\n"
}

test "an offer is told once, costs no breath, and leaves a waiting choice" with scenarios {
  with_server(() => {
    _ = meet(each("", "birch"))
    _ = send("ann", "mid\n")
    expect_offer("ann", :drone, "bo")
    expect send("ann", "swap\nswap\n").count("You have offered") == 2
    expect receive("bo") == ""

    for_bo = send("bo", "8\n")
    expect for_bo.contains("The ewe bleats") and for_bo.contains("Breath 2")
    expect_own_drawings(receive("ann"), for_bo)
  })
}

test "an offer lapses when the next night begins, or when either player leaves" with scenarios {
  with_server(() => {
    _ = meet("birch")
    _ = both("dawn", "dawn")
    expect_offer("ann", :drone, "bo")
    way = each("again", "next", "wander")
    _ = both(way, way)
    _ = both("dawn", "dawn")
    expect_offer("bo", :overtone, "ann")

    (leaver, part) = each(("bo", "overtone"), ("ann", "drone"))
    if each(false, true) { close(leaver) } else { _ = send(leaver, "leave\n") }
    _ = send(leaver, "{part} birch\n")
    expect_offer("ann", :drone, "bo")
    (land, herd) = both("again", "again")
    expect_own_drawings(land, herd)
  })
}

test "with no part or no partner, `swap` is answered as `look` is, and makes no offer"
    with scenarios {
  with_server(() => {
    _ = receive("ann")
    lost = send("ann", "swap\n")
    expect lost.contains("Type `drone` or `overtone`") and lost == send("ann", "look\n")

    word = each("fir", "")
    _ = send("ann", "drone {word}\n")
    alone = send("ann", "swap\n")
    expect alone.contains("Half a voice calls nothing") and alone == send("ann", "look\n")

    expect not send("bo", "overtone {word}\n").contains("offer")
    expect_offer("bo", :overtone, "ann")
  })
}

test "a pair trade parts at an ending, and each then sees and sings the other's" with scenarios {
  with_server(() => {
    _ = meet("birch")
    _ = both("dawn", "dawn")
    expect_offer("ann", :drone, "bo")
    for_bo = send("bo", "swap\n")
    for_ann = receive("ann")
    expect [for_ann, for_bo].all(shown => shown.starts_with("You have agreed to trade parts.\r\n"))
    expect_traded(for_bo, for_ann)

    (herd, land) = both("next", "next")
    expect herd.contains("valley 2 of 6")
    expect_own_drawings(land, herd)
    expect send("ann", "mid\n").starts_with("That is for the drone to choose.")
    expect send("bo", "8\n").starts_with("That is for the overtone to choose.")
  })
}

test "strangers can trade, and notices then name them by their new parts" with scenarios {
  with_server(() => {
    _ = meet("")
    for move in ["dawn", "swap", "again"] { _ = both(move, move) }
    expect send("bo", "mid\n").contains("Waiting for the overtone")
    expect send("ann", "8\n").contains("The ewe bleats")
    _ = send("bo", "leave\n")
    expect receive("ann").contains("The drone has left.")
  })
}

test "a trade forgets a waiting choice" with scenarios {
  with_server(() => {
    _ = meet("")
    _ = both("dawn", "dawn")
    _ = send("ann", "next\n")
    _ = both("swap", "swap")
    (name, other) = each(("ann", "drone"), ("bo", "overtone"))
    expect send(name, "next\n") == "Chosen. Waiting for the {other}.\r\n\r\n"
  })
}

test "a second trade gives each the part that they came with" with scenarios {
  with_server(() => {
    _ = meet("")
    _ = both("dawn", "dawn")
    _ = send("ann", "next\n")
    _ = both("swap", "swap")
    (for_ann, for_bo) = both("swap", "swap")
    expect_traded(for_ann, for_bo)
    (land, herd) = both("next", "next")
    expect_own_drawings(land, herd)
  })
}

test "a trade keeps the count for the way home" with scenarios {
  with_server(() => {
    _ = meet("oak 5", "oak")
    for move in ["rest", "dawn", "swap", "next", "rest", "rest", "dawn"] { _ = both(move, move) }
    expect both("next", "next").0.contains("0 of 7 came home, in 3 breaths.")
  })
}

test "a trade keeps the word and the wild valley, and a friend comes back by the new part"
    with scenarios {
  with_server(() => {
    expect meet("elm 2-00000007", "elm").0.contains("Willow Fold")
    for move in ["dawn", "swap"] { _ = both(move, move) }
    (herd, land) = both("again", "again")
    expect herd.contains("Willow Fold") and land.contains("Willow Fold")

    _ = send("ann", "leave\n")
    expect receive("bo").contains("who should type `overtone elm`")
    back = send("ann", "overtone elm\n")
    expect arrival_in(back) == arrival_in(herd)
    expect_own_drawings(receive("bo"), back)
  })
}

test "an offer that's made during a night can be accepted at its ending" with scenarios {
  with_server(() => {
    _ = meet("")
    expect_offer("bo", :overtone, "ann")
    expect not both("dawn", "dawn").0.contains("You are the ")
    for_ann = send("ann", "swap\n")
    expect_traded(receive("bo"), for_ann)
  })
}

test "a trade that's agreed during a night waits for its ending, however that comes"
    with scenarios {
  with_server(() => {
    _ = meet(each("", "birch"))
    _ = send("ann", "mid\n")
    expect_offer("ann", :drone, "bo")
    agreed = send("bo", "swap\n")
    expect agreed.contains("The trade comes when this night ends") and not agreed.contains("|")
    expect receive("ann") == agreed
    expect send("ann", "swap\n") == agreed and receive("bo") == ""

    for_bo = send("bo", "8\n")
    expect for_bo.contains("The ewe bleats")
    var shown = (receive("ann"), for_bo)
    rest: List<(Text, Text)> =
      each([("dawn", "dawn")], old_song_lines(valleys.numbered(1)).split_off(1))
    for (below, above) in rest {
      expect_own_drawings(shown.0, shown.1)
      expect_own_drawings(send("ann", "look\n"), send("bo", "look\n"))
      shown = both(below, above)
    }

    expect shown.0.cut_text("You have traded").0 == shown.1.cut_text("You have traded").0
    expect_traded(shown.1, shown.0)
    (herd, land) = both("again", "again")
    expect_own_drawings(land, herd)
    expect not both("dawn", "dawn").0.contains("You are the ")
  })
}

test "an agreed trade is off if a player leaves before it's made, whoever takes their part"
    with scenarios {
  with_server(() => {
    _ = meet("birch")
    _ = both("swap", "swap")
    _ = send("bo", "leave\n")
    partner = each("bo", "cy")
    _ = send(partner, "overtone birch\n")
    _ = send("ann", "dawn\n")
    ending = send(partner, "dawn\n")
    expect ending.contains("The fog lifts") and not ending.contains("You are the ")
    expect_offer(partner, :overtone, "ann")
  })
}

// Sends each line at once, and returns all that each sender is then sent. `simulate` runs the
// test many times, with the server's tasks in different orders.
fn race(lines: [(Str, Str)]) -> List<Text> {
  first = simulate(only: [], () => tasks.map(lines, ((name, line)) => send(name, "{line}\n")))
  List.filled_by(lines.size, i => first[i] + receive(lines[i].0))
}

test "players who arrive at once are paired, and no seat is given twice" with scenarios {
  with_server(() => {
    seen = race([
      ("ann", "drone"),
      ("bo", "drone"),
      ("cy", "overtone"),
      ("di", "overtone"),
      ("ed", "drone oak"),
      ("flo", "drone oak"),
      ("gus", "overtone oak"),
    ])
    expect seen.count(text => text.contains("You are the DRONE")) == 3
    expect seen.count(text => text.contains("You are the OVERTONE")) == 3
    expect seen[4..6].count(text => text.contains("already singing")) == 1
  })
}

test "choices that arrive at once make exactly one breath" with scenarios {
  with_server(() => {
    _ = meet("")
    for seen in race([("ann", "mid"), ("bo", "8")]) {
      expect seen.count("The ewe bleats") == 1 and seen.contains("Breath 2")
    }
  })
}

test "friends who arrive at once with marks get one valley, whose mark they both gave"
    with scenarios {
  with_server(() => {
    _ = send("ann", "drone oak\n")
    seen = race([("bo", "overtone oak 2-00000001"), ("cy", "overtone oak 3-00000002")])
    expect seen.count(text => text.contains("already singing")) == 1
    expect receive("ann").count("=== ") == 1

    (winner, mark) = if seen[0].contains("A mark chose") {
      ("bo", "2-00000001")
    } else {
      ("cy", "3-00000002")
    }

    _ = send("ann", "dawn\n")
    expect mark_in(send(winner, "dawn\n")) == mark
  })
}

test "two `swap`s that arrive at once make exactly one trade" with scenarios {
  with_server(() => {
    _ = meet("")
    _ = both("dawn", "dawn")
    seen = race([("ann", "swap"), ("bo", "swap")])
    expect seen.count(text => text.contains("offers to trade")) == 1
    expect_traded(seen[1], seen[0])
  })
}

test "a `swap` that races the next night either trades before it, or is a new offer"
    with scenarios {
  with_server(() => {
    _ = meet("birch 2")
    _ = both("dawn", "dawn")
    _ = send("ann", "swap\n")
    _ = send("bo", "wander\n")
    seen = race([("ann", "wander"), ("bo", "swap")])
    has_traded = seen[1].contains("You have traded")
    expect seen[0].contains("The overtone offers") != has_traded
    for shown in seen {
      expect shown.contains("a wild valley of depth 2") != has_traded
    }

    if has_traded {
      expect seen[0].ends_with("Waiting for the drone.\r\n\r\n")
      land = send("bo", "wander\n")
      expect_own_drawings(land, receive("ann"))
    } else {
      expect_own_drawings(seen[0], seen[1])
    }
  })
}

test "a choice that's changed while a valley is being made leads both to the same night"
    with scenarios {
  with_server(() => {
    _ = meet("birch 2 wild")
    _ = end_wild_night()
    _ = send("ann", "next\n")
    seen = race([("ann", "wander"), ("bo", "next")])
    depth = if seen[0].contains("The night isn't over") { 3 } else { 2 }
    for shown in seen {
      expect shown.count("=== ") == 1 and shown.contains("a wild valley of depth {depth}")
      expect shown.contains("`wander` won") == (depth == 2)
    }
  })
}

test "a friend who leaves while a valley is being made comes back to the night that their partner has"
    with scenarios {
  with_server(() => {
    _ = meet("birch")
    _ = both("dawn", "dawn")
    _ = send("ann", "wander\n")
    seen = race([("ann", "leave"), ("bo", "wander")])
    has_wandered = seen[1].contains("a wild valley")
    expect seen[1].contains("Half a voice") != has_wandered
    expect send("ann", "drone birch\n")
      .contains(if has_wandered { "Breath 1," } else { "fog lifts" })
  })
}
