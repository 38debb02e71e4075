// What the drone is shown of cracks and holes.
import server/scenarios
import ./helpers { both, drawn_in, expect_own_drawings, meet, with_server }

with scenarios

const hole_legend = "   O  An animal was lost here. It's thin ice again.\r\n"

// Sings these breaths, and returns the drone's screen after the last.
fn blueprint_after(breaths: [(Str, Str)]) -> Text {
  var shown = ""
  for (below, above) in breaths { shown = both(below, above).0 }
  shown
}

test "the drone is sent a crack a breath before the ice breaks, and can still save the yak" {
  with_server(() => {
    _ = meet("birch 2")
    expect not drawn_in(both("low", "8").0).has('*')
    (for_ann, for_bo) = both("low", "8")
    expect drawn_in(for_ann).has('*') and for_ann.contains("THE ICE IS CRACKING")
    expect_own_drawings(for_ann, for_bo)

    (stone, is_lost) = each(("h", true), ("3", false))
    after = both("low {stone}", "8").0
    expect after.contains("The yak is gone.") == is_lost and drawn_in(after).has('O') == is_lost
  })
}

test "the legend says that a hole is thin ice again, and drops it when a crack covers it" {
  with_server(() => {
    _ = meet("birch 3")
    holed = blueprint_after([("low 1", "9"), ("low h", "9"), ("low h", "9"), ("low 1", "9")])
    expect holed.count("~O~") == 1 and holed.contains(hole_legend)
    expect not holed.contains("open water")

    cracked = blueprint_after([("mid 2", "10"), ("mid 4", "10")])
    expect cracked.contains(holed.lines().filter(row => row.contains("~O~"))[0].replace("O", "*"))
    expect cracked.contains("THE ICE IS CRACKING") and not cracked.contains(" O ")
  })
}

test "a hole that opens under another animal is listed only once that one has moved off" {
  with_server(() => {
    _ = meet("birch 2")
    _ = blueprint_after([("low 1", "8"), ("low h", "8"), ("mid 1", "10"), ("mid h", "10")])
    cracked = blueprint_after([("mid h", "10")])
    expect cracked.contains("The goat is gone.") and cracked.count("~*~") == 1
    expect not cracked.contains(" O ")

    holed = blueprint_after([("low 3", "8")])
    expect holed.count("~O~") == 1 and holed.contains(hole_legend)
    expect not holed.contains("CRACKING")
  })
}
