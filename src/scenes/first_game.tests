// Plays the first game in README.md, so that it goes on running as shown.
import server/scenarios
import ./helpers { both, meet, with_server }

with scenarios

const readme: [u8] = embed "../../README.md"

// What README.md shows between its fences, with its lines ended as the server's are.
fn samples() -> List<Text> {
  fenced = readme.utf8_lossy().split_text("```").list()
  List.filled_by(fenced.size / 2, i => fenced[2 * i + 1].trim_chars("\n").replace("\n", "\r\n"))
}

test "each player is sent what README.md shows" {
  with_server(() => {
    [land, herd, heard, moved_herd] = samples() else panic("README.md has other samples")
    _ = both("plain", "plain")
    arrived = meet("")
    expect arrived.0.contains(land) and arrived.1.contains(herd)

    (for_ann, for_bo) = both("mid", "8")
    expect for_ann.contains(heard) and for_ann.contains(land.replace("Breath 1", "Breath 2"))
    expect for_bo.contains(heard) and for_bo.contains(moved_herd)

    for below in ["mid 1", "mid h", "mid", "mid"] { _ = both(below, "8") }
    expect both("mid", "8").0.contains("The ewe steps into the light")
    for _ in 0..2 { _ = both("high", "9") }
    ending = both("high", "9")
    expect ending.0 == ending.1 and ending.0.contains("Every one is home, in 9 breaths.")
  })
}
