// How a night ends, the ways on from it, and the way home.
import server/scenarios
import ./helpers { both, meet, receive, send, with_server }

with scenarios

test "one player's `dawn` is a rest, and both players' ends the night" {
  with_server(() => {
    _ = meet("")
    (for_ann, for_bo) = both("dawn", "8")
    for shown in [for_ann, for_bo] {
      expect shown.starts_with("The drone drops away") and shown.contains("Breath 2,")
      expect shown.contains("Half of you is ready to stop, and wait for dawn.")
    }

    _ = both("dawn", "dawn")
    expect send("ann", "mid\n").starts_with("This night is over.")
    expect receive("bo") == ""
  })
}

test "after an old valley, both are told which choice won, if they differed" {
  with_server(() => {
    _ = meet("")
    _ = both("dawn", "dawn")
    (below, above) = each(("again", "next"), ("next", "again"), ("again", "again"))
    (for_ann, for_bo) = both(below, above)
    for shown in [for_ann, for_bo] {
      expect shown.contains("`again` won") == (below != above)
      expect shown.contains("The Near Pasture") and shown.contains("Breath 1,")
    }
  })
}

test "the final count uses each depth's last night" {
  with_server(() => {
    expect meet("oak 6", "oak").1.contains("Where the Snow Begins")
    for move in ["rest", "rest", "dawn", "wander", "rest", "dawn"] { _ = both(move, move) }
    expect both("next", "next").0.contains("0 of 4 came home, in 1 breath.")
  })
}

test "the way home says whether any animal is missing" {
  with_server(() => {
    _ = meet("birch 6")
    _ = both("dawn", "dawn")
    gave_up = both("next", "next")
    for shown in [gave_up.0, gave_up.1] {
      expect shown.contains("You count them twice, and leave the gate a little open for the rest.")
    }

    _ = meet("birch 6")
    for below in ["high h", "high h", "high 2", "high h"] { _ = both(below, "8") }
    for below in ["mid h", "mid 2", "rest", "mid h", "mid h", "mid h"] { _ = both(below, "8") }
    for stone in ["h", "2", "4", "h", "h", "h"] { _ = both("high {stone}", "10") }
    cleared = both("next", "next")
    for shown in [cleared.0, cleared.1] {
      expect shown.contains("4 of 4 came home, in 16 breaths.")
      expect shown.contains(
        "You count them twice by the light from the door, and nobody is missing."
      )
    }
  })
}
