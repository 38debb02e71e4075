// Offering to trade parts, and trading them.
import server/scenarios { close }
import ../valleys
import ../voice
import ./helpers {
  arrival_in, both, expect_own_drawings, expect_traded, meet, old_song_lines, receive, send,
  with_server,
}

with scenarios

// Has a player type `swap`, and checks that it's a new offer and nothing more.
fn expect_offer(from: Str, part: voice.Part, to: Str) {
  _ = receive(from) + receive(to)
  expect send(from, "swap\n")
    == "You have offered to trade parts with the {part.other().name}.\r\n\r\n"
  expect receive(to) == "The {part.name} offers to trade parts. To accept, type `swap`.\r\n\r\n"
}

test "an offer is told once, costs no breath, and leaves a waiting choice" {
  with_server(() => {
    _ = meet(each("", "birch"))
    _ = send("ann", "mid\n")
    expect_offer("ann", :drone, "bo")
    expect send("ann", "swap\nswap\n").count("You have offered") == 2
    expect receive("bo") == ""

    for_bo = send("bo", "8\n")
    expect for_bo.contains("The ewe bleats") and for_bo.contains("Breath 2")
    expect_own_drawings(receive("ann"), for_bo)
  })
}

test "an offer lapses when the next night begins, or when either player leaves" {
  with_server(() => {
    _ = meet("birch")
    _ = both("dawn", "dawn")
    expect_offer("ann", :drone, "bo")
    way = each("again", "next", "wander")
    _ = both(way, way)
    _ = both("dawn", "dawn")
    expect_offer("bo", :overtone, "ann")

    (leaver, part) = each(("bo", "overtone"), ("ann", "drone"))
    if each(false, true) { close(leaver) } else { _ = send(leaver, "leave\n") }
    _ = send(leaver, "{part} birch\n")
    expect_offer("ann", :drone, "bo")
    (land, herd) = both("again", "again")
    expect_own_drawings(land, herd)
  })
}

test "with no part or no partner, `swap` is answered as `look` is, and makes no offer" {
  with_server(() => {
    _ = receive("ann")
    lost = send("ann", "swap\n")
    expect lost.contains("Type `drone` or `overtone`") and lost == send("ann", "look\n")

    word = each("fir", "")
    _ = send("ann", "drone {word}\n")
    alone = send("ann", "swap\n")
    expect alone.contains("Half a voice calls nothing") and alone == send("ann", "look\n")

    expect not send("bo", "overtone {word}\n").contains("offer")
    expect_offer("bo", :overtone, "ann")
  })
}

test "a pair trade parts at an ending, and each then sees and sings the other's" {
  with_server(() => {
    _ = meet("birch")
    _ = both("dawn", "dawn")
    expect_offer("ann", :drone, "bo")
    for_bo = send("bo", "swap\n")
    for_ann = receive("ann")
    expect [for_ann, for_bo].all(shown => shown.starts_with("You have agreed to trade parts.\r\n"))
    expect_traded(for_bo, for_ann)

    (herd, land) = both("next", "next")
    expect herd.contains("valley 2 of 6")
    expect_own_drawings(land, herd)
    expect send("ann", "mid\n").starts_with("That is for the drone to choose.")
    expect send("bo", "8\n").starts_with("That is for the overtone to choose.")
  })
}

test "strangers can trade, and notices then name them by their new parts" {
  with_server(() => {
    _ = meet("")
    for move in ["dawn", "swap", "again"] { _ = both(move, move) }
    expect send("bo", "mid\n").contains("Waiting for the overtone")
    expect send("ann", "8\n").contains("The ewe bleats")
    _ = send("bo", "leave\n")
    expect receive("ann").contains("The drone has left.")
  })
}

test "a trade forgets a waiting choice" {
  with_server(() => {
    _ = meet("")
    _ = both("dawn", "dawn")
    _ = send("ann", "next\n")
    _ = both("swap", "swap")
    (name, other) = each(("ann", "drone"), ("bo", "overtone"))
    expect send(name, "next\n") == "Chosen. Waiting for the {other}.\r\n\r\n"
  })
}

test "a second trade gives each the part that they came with" {
  with_server(() => {
    _ = meet("")
    _ = both("dawn", "dawn")
    _ = send("ann", "next\n")
    _ = both("swap", "swap")
    (for_ann, for_bo) = both("swap", "swap")
    expect_traded(for_ann, for_bo)
    (land, herd) = both("next", "next")
    expect_own_drawings(land, herd)
  })
}

test "a trade keeps the count for the way home" {
  with_server(() => {
    _ = meet("oak 5", "oak")
    for move in ["rest", "dawn", "swap", "next", "rest", "rest", "dawn"] { _ = both(move, move) }
    expect both("next", "next").0.contains("0 of 7 came home, in 3 breaths.")
  })
}

test "a trade keeps the word and the wild valley, and a friend comes back by the new part" {
  with_server(() => {
    expect meet("elm 2-00000007", "elm").0.contains("Willow Fold")
    for move in ["dawn", "swap"] { _ = both(move, move) }
    (herd, land) = both("again", "again")
    expect herd.contains("Willow Fold") and land.contains("Willow Fold")

    _ = send("ann", "leave\n")
    expect receive("bo").contains("who should type `overtone elm`")
    back = send("ann", "overtone elm\n")
    expect arrival_in(back) == arrival_in(herd)
    expect_own_drawings(receive("bo"), back)
  })
}

test "an offer that's made during a night can be accepted at its ending" {
  with_server(() => {
    _ = meet("")
    expect_offer("bo", :overtone, "ann")
    expect not both("dawn", "dawn").0.contains("You are the ")
    for_ann = send("ann", "swap\n")
    expect_traded(receive("bo"), for_ann)
  })
}

test "a trade that's agreed during a night waits for its ending, however that comes" {
  with_server(() => {
    _ = meet(each("", "birch"))
    _ = send("ann", "mid\n")
    expect_offer("ann", :drone, "bo")
    agreed = send("bo", "swap\n")
    expect agreed.contains("The trade comes when this night ends") and not agreed.contains("|")
    expect receive("ann") == agreed
    expect send("ann", "swap\n") == agreed and receive("bo") == ""

    for_bo = send("bo", "8\n")
    expect for_bo.contains("The ewe bleats")
    var shown = (receive("ann"), for_bo)
    rest: List<(Text, Text)> =
      each([("dawn", "dawn")], old_song_lines(valleys.numbered(1)).split_off(1))
    for (below, above) in rest {
      expect_own_drawings(shown.0, shown.1)
      expect_own_drawings(send("ann", "look\n"), send("bo", "look\n"))
      shown = both(below, above)
    }

    expect shown.0.cut_text("You have traded").0 == shown.1.cut_text("You have traded").0
    expect_traded(shown.1, shown.0)
    (herd, land) = both("again", "again")
    expect_own_drawings(land, herd)
    expect not both("dawn", "dawn").0.contains("You are the ")
  })
}

test "an agreed trade is off if a player leaves before it's made, whoever takes their part" {
  with_server(() => {
    _ = meet("birch")
    _ = both("swap", "swap")
    _ = send("bo", "leave\n")
    partner = each("bo", "cy")
    _ = send(partner, "overtone birch\n")
    _ = send("ann", "dawn\n")
    ending = send(partner, "dawn\n")
    expect ending.contains("The fog lifts") and not ending.contains("You are the ")
    expect_offer(partner, :overtone, "ann")
  })
}
