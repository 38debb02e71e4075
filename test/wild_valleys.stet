// Checks that 6,000 marks give the valleys that they always have, all different, and quickly.
import codec
import sha256 { Sha256 }
import /src/marks { Mark }
import /src/valleys { Valley }
import /src/wild
import ./herd_search

const marks_per_depth = 1000

// Players keep marks. If this stops matching, mend the code and not the number.
const fingerprint = "961427e30ab73316373d9252d977f5b77f9c235b69a6091db2a2e7a35b07ad38"

fn written_out(valley: Valley) -> Text {
  strays = valley.strays.map(((kind, pitch)) => "{kind.name} {pitch}")
  song = valley.old_song.map(verse => "{verse.pitch} {verse.stones}")
  words: List<Text> = [valley.name, valley.arrival, "{valley.has_echo}"]
  (words + valley.map + strays + song).join("\n")
}

fn main() {
  var hash = Sha256.new(), maps = Set<List<Text>>()
  for depth in 1..=valleys.count {
    for i in 0..marks_per_depth {
      mark = Mark(depth, i * (marks.serial_count - 1) / (marks_per_depth - 1))
      began = Clock.monotonic()
      valley = wild.valley_of(mark)
      if Clock.monotonic() - began > 500ms { panic("{mark.spelled()} took over half a second") }
      if not maps.add(valley.map) { panic("{mark.spelled()} has another mark's map") }
      hash.add(written_out(valley))

      // A valley is judged one pitch at a time. This takes the whole herd, where that's quick.
      if depth <= 4 and i < 3 and herd_search.search(valley.nightfall()).1 > 0 {
        panic("{mark.spelled()} has a dead end")
      }
    }
  }

  found = codec.hex(hash.digest())
  if found != fingerprint { panic("some mark gives another valley than it did: {found}") }
}
