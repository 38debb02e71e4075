// What each player sees and hears, breath by breath, in the old valleys.
import server/scenarios { close }
import ../valleys
import ./helpers { both, expect_own_drawings, meet, old_song_lines, receive, send, with_server }

with scenarios

test "each player sees only their own drawing, until the ending" {
  with_server(() => {
    (land, herd) = meet(each("", "birch"))
    expect land.contains("###") and not land.contains("ewe") and not land.contains(" E ")
    expect herd.contains("1200 Hz") and not herd.contains("#") and not herd.contains(" H ")

    (for_ann, for_bo) = both("dawn", "dawn")
    expect for_ann == for_bo and for_ann.contains("###") and for_ann.contains(" E ")
  })
}

test "nothing reaches a partner until both have chosen, and then both hear the same" {
  with_server(() => {
    _ = meet("")
    _ = send("ann", "mind the ice\nlow\nlook\nhelp\nplain\ndrone hello\n8\nmid 1\n")
    expect receive("bo") == ""

    for_bo = send("bo", "8\n").cut_text("---").0
    expect for_bo.contains("1200 Hz.\r\nThe ewe bleats, some way to the east, coming toward you.")
    expect receive("ann").cut_text("---").0 == for_bo
  })
}

test "an animal that a cliff has stopped still answers, but comes no nearer" {
  with_server(() => {
    _ = meet("")
    for heading in ["coming toward you", "coming toward you", "but comes no nearer"] {
      (for_ann, for_bo) = both("mid", "8")
      for shown in [for_ann, for_bo] {
        expect shown.contains("The ewe bleats, far to the east, {heading}.")
      }
    }
  })
}

test "both screens say what the cliffs are about to return, unless it's silence" {
  with_server(() => {
    _ = meet("birch 4")
    breaths: List<(Str, Str, Str?)> = [
      ("mid", "9", "The cliffs are about to return 9 over mid, 1350 Hz."),
      ("low", "rest", "The cliffs are about to return a bare low drone."),
      ("rest", "9", none),
    ]
    for (below, above, expected) in breaths {
      (for_ann, for_bo) = both(below, above)
      for shown in [for_ann, for_bo] {
        expect shown.contains("--- Breath")
        expect shown.lines().first_where(line => line.contains("about to return")) == expected
      }
    }
  })
}

test "each screen of each valley is the player's own, also on looking and on coming back" {
  with_server(() => {
    number = each(1..=valleys.count)
    var shown = meet("birch {number}")
    for (below, above) in old_song_lines(valleys.numbered(number)) {
      expect_own_drawings(shown.0, shown.1)
      expect_own_drawings(send("ann", "look\n"), send("bo", "look\n"))

      close("ann")
      _ = receive("bo")
      expect_own_drawings(send("ann", "drone birch\n"), receive("bo"))
      for_bo = send("bo", "leave\novertone birch\n")
      expect_own_drawings(receive("ann"), for_bo)

      shown = both(below, above)
      expect shown.0.cut_text("---").0 == shown.1.cut_text("---").0
    }

    expect shown.0 == shown.1 and shown.0.contains("Every one is home")
  })
}

test "two players can bring every animal home, in every valley" {
  with_server(() => {
    _ = meet("")
    var last = ""
    for number in 1..=valleys.count {
      for (below, above) in old_song_lines(valleys.numbered(number)) { last = both(below, above).0 }
      expect last.contains("Every one is home")
      last = both("next", "next").1
    }

    expect last.contains("16 of 16 came home")
    expect send("ann", "drone\n").contains("You listen for someone")
  })
}
