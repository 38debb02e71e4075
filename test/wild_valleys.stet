// Checks that 6,000 marks give the valleys that they always have, all different, and quickly.
import codec
import sha256 { Sha256 }
import /src/marks { Mark }
import /src/valleys { Valley }
import /src/wild
import ./dry_drafts
import ./herd_search

const marks_per_depth = 1000

// Players keep marks. If one of these stops matching, mend the code and not the number.
const fingerprint = "961427e30ab73316373d9252d977f5b77f9c235b69a6091db2a2e7a35b07ad38"

const refused_only_for_ice_fingerprint =
  "dac1d88b0d67ad39d0470f1b44e79d985cd63d76018e0b6e51990bd7a8bbb38e"

const refused_anyway_fingerprint =
  "eb85725b59c4966219a3525cefbd2cef15947edf743398f2dde6608780c9ce80"

fn written_out(valley: Valley) -> Text {
  strays = valley.strays.map(((kind, pitch)) => "{kind.name} {pitch}")
  song = valley.old_song.map(verse => {
    cues = verse.cues.map(cue => if cue is :sing(stone) { "{Char(stone)}" } else { "-" })
    "{verse.pitch} {cues.join("")}"
  })

  words: List<Text> = [valley.name, valley.arrival, "{valley.has_echo}"]
  (words + valley.map + strays + song).join("\n")
}

fn expect_fingerprint(pinned: [Mark], expected: Str) {
  var hash = Sha256.new()
  for mark in pinned { hash.add(written_out(wild.valley_of(mark))) }
  found = codec.hex(hash.digest())
  if found != expected {
    panic("a mark with a dry draft gives another valley than it did: {found}")
  }
}

fn main() {
  expect_fingerprint(dry_drafts.refused_only_for_ice, refused_only_for_ice_fingerprint)
  expect_fingerprint(dry_drafts.refused_anyway, refused_anyway_fingerprint)

  var hash = Sha256.new(), maps = Set<List<Text>>()
  for depth in 1..=valleys.count {
    for i in 0..marks_per_depth {
      mark = Mark(depth, i * (marks.serial_count - 1) / (marks_per_depth - 1))
      began = Clock.monotonic()
      valley = wild.valley_of(mark)
      if Clock.monotonic() - began > 500ms { panic("{mark.spelled()} took over half a second") }
      if not maps.add(valley.map) { panic("{mark.spelled()} has another mark's map") }
      hash.add(written_out(valley))

      // A valley is judged one pitch at a time. This takes the whole herd, where that's quick.
      if depth <= 4 and i < 3 and herd_search.search(valley.nightfall()).1 > 0 {
        panic("{mark.spelled()} has a dead end")
      }
    }
  }

  found = codec.hex(hash.digest())
  if found != fingerprint { panic("some mark gives another valley than it did: {found}") }
}
