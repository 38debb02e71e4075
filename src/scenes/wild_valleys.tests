// Asking for wild valleys, going on from them, and coming back to them by their marks.
import server/scenarios { close, kill, start }
import ../marks
import ../valleys
import ../wild
import ./helpers {
  arrival_in, both, drawn_in, end_wild_night, expect_own_drawings, mark_in, meet, old_song_lines,
  send, with_server,
}

with scenarios

test "strangers can wander after an ending, and not before" {
  with_server(() => {
    expect meet("").0.contains("The Near Pasture")
    expect send("ann", "wander\n").contains("The night isn't over.")
    ending = both("dawn", "dawn").0
    expect ending.contains("`wander`") and mark_in(ending) is none

    (land, herd) = both("wander", "wander")
    expect_own_drawings(land, herd)
    for shown in [land, herd] {
      expect shown.contains("a wild valley of depth 1 ===") and shown.contains("with 2 still out")
      expect not shown.contains("a turn late") and not shown.contains(" won.")
    }

    expect not drawn_in(land).has('~')
  })
}

test "after a wild valley, `again` repeats it, `wander` makes another, and `next` goes deeper" {
  with_server(() => {
    _ = meet("birch 2")
    _ = both("dawn", "dawn")
    first = both("wander", "wander")
    _ = both("rest 1", "rest")
    mark = end_wild_night()

    repeated = both("wander", "again")
    expect repeated.0.contains("`again` won") and repeated.1.contains("`again` won")
    expect arrival_in(repeated.0) == arrival_in(first.0)
    expect arrival_in(repeated.1) == arrival_in(first.1)
    expect end_wild_night() == mark

    other = both("next", "wander")
    expect other.0.contains("`wander` won") and other.1.contains("`wander` won")
    expect other.0.contains("a wild valley of depth 2")
      and arrival_in(other.0) != arrival_in(first.0)
    expect end_wild_night() != mark

    expect both("next", "next").1.contains("a wild valley of depth 3")
    expect end_wild_night().starts_with("3-")
  })
}

test "if either friend asks for wild, both get it, at the deeper depth" {
  with_server(() => {
    (one, other, depth) =
      each(("wild", "", 1), ("4 wild", "2", 4), ("2 wild", "5", 5), ("6 wild", "3 wild", 6))
    (below, above) = each((one, other), (other, one))
    (land, herd) = meet("birch {below}", "birch {above}")
    expect [land, herd].all(shown => shown.contains("a wild valley of depth {depth} ==="))
  })
}

test "`wild` by itself is just a friend's word" {
  with_server(() => { expect meet("wild").0.contains("The Near Pasture") })
}

test "wild valleys differ between camps, and between runs of the server" {
  with_server(() => {
    var seen = Set<Text>()
    for _ in 0..2 {
      for word in ["birch", "elm"] {
        _ = meet("{word} wild")
        expect seen.add(end_wild_night())
        for name in ["ann", "bo"] { close(name) }
      }

      kill()
      start([])
    }
  })
}

test "a wild valley's mark is shown at its ending, and gives that valley after a restart" {
  with_server(() => {
    (land, herd) = meet("birch wild", "birch 3")
    expect land.contains("a wild valley of depth 3") and drawn_in(land).has('~')
    expect not land.contains("a turn late") and not land.contains("A mark chose")
    pitches = herd.lines().filter_map(line => line.cut_text("walks toward").1)
    expect pitches.size == 3 and Set.of(pitches).size == 2
    expect mark_in(land + herd + send("ann", "look\n") + send("bo", "look\n")) is none
    mark = end_wild_night()
    expect mark.starts_with("3-") and send("bo", "look\n").contains("`drone WORD {mark}`")

    kill()
    start([])
    for name in ["ann", "bo"] { close(name) }
    (land_again, herd_again) = meet("elm {mark}", "elm 6")
    for (now, before) in [(land_again, land), (herd_again, herd)] {
      expect now.contains("A mark chose this valley.") and mark_in(now) is none
      expect arrival_in(now).replace("A mark chose this valley.\r\n\r\n", "") == arrival_in(before)
    }

    expect end_wild_night() == mark
  })
}

test "a second, different mark is refused, and the first friend goes on waiting" {
  with_server(() => {
    (waiting, refused) = meet("ash 5-00000001", "ash {each("5-00000002", "6-00000001")}")
    expect refused.contains("different mark") and mark_in(waiting + refused) is none
    expect waiting.ends_with("who should type `overtone ash`...\r\n\r\n")

    shown = send("bo", "overtone ash {each("", "6 wild", "5-00000001")}\n")
    expect shown.contains("A mark chose") and shown.contains("Breath 1,") and mark_in(shown) is none
    expect end_wild_night() == "5-00000001"

    expect both("again", "again").1.contains("A mark chose")
    expect end_wild_night() == "5-00000001"
    expect not both("wander", "wander").1.contains("A mark chose")
  })
}

test "a friend who is turned away, or who gave up waiting, has no say in the valley" {
  with_server(() => {
    _ = send("cy", "drone ash 5-00000001\nleave\n")
    _ = send("ann", "drone ash\n")
    expect send("cy", "drone ash 5-00000001\n").contains("already singing")
    expect send("bo", "overtone ash\n").contains("The Near Pasture")
  })
}

test "a badly formed mark is refused with an example, and opens no camp" {
  with_server(() => {
    example =
      mark_in(send("cy", "drone fir {each("7-00000001", "5-123")}\n")) else panic("no example")
    expect send("cy", "look\n").contains("Type `drone` or `overtone`")
    expect meet("fir {example}").0.contains("A mark chose")
  })
}

test "whoever comes back to a wild night gets that night, whatever valley they ask for" {
  with_server(() => {
    _ = meet("pine {each("2 wild", "4-07315528")}")
    for _ in 0..2 { _ = both("low 1", "10") }
    before = send("bo", "look\n")
    back = send("bo", "leave\novertone pine {each("1-00000001", "6 wild")}\n")
    expect before.starts_with("--- Breath 3,") and back.ends_with(before) and mark_in(back) is none
  })
}

test "two players can clear wild valleys of every depth, and are sent no mark or other drawing early" {
  with_server(() => {
    _ = meet("birch wild")
    var last = ""
    for depth in 1..=valleys.count {
      mark = marks.parse(end_wild_night()) else panic("not a mark")
      expect mark.depth == depth

      var shown = both("again", "again")
      song = old_song_lines(wild.valley_of(mark))
      for (below, above) in song {
        looked = (send("ann", "look\nnext\n"), send("bo", "look\nwander\n"))
        for (land, herd) in [shown, looked] {
          expect_own_drawings(land, herd)
          expect mark_in(land + herd) is none
        }

        shown = both(below, above)
      }

      expect shown.0 == shown.1 and mark_in(shown.0) == mark.spelled()
      expect shown.0.contains("home, in {song.size} breaths. An old song does it in {song.size}.")
      last = both("next", "next").0
    }

    expect last.contains("16 of 16 came home")
  })
}
