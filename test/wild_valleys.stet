// Checks that 6,000 marks give the valleys that they always have, all different, and quickly.
import codec
import sha256 { Sha256 }
import /src/marks { Mark }
import /src/valleys { Valley }
import /src/wild
import ./herd_search

const marks_per_depth = 1000

// Players keep marks. If this stops matching, mend the code and not the number.
const fingerprint = "961427e30ab73316373d9252d977f5b77f9c235b69a6091db2a2e7a35b07ad38"

// These marks pass over a draft whose cliffs cover all its ice. Their valleys change if such a
// draft is given up any sooner, and the 6,000 are too few to show that.
const rare_marks: List<Mark> = [Mark(2, 661_366), Mark(3, 824_674), Mark(6, 155_822)]
const rare_fingerprint = "eb85725b59c4966219a3525cefbd2cef15947edf743398f2dde6608780c9ce80"

// These marks would stop at such a draft, but for its ice.
const redrafted_marks: List<Text> = [
  "2-32609910", "2-80134361", "3-31904135", "5-04115887",
  "5-71647994", "6-03754681", "6-49167742", "6-63799049",
  "6-69035486", "6-79092975", "6-80806495", "6-95952666",
  "6-96888092", "5-00350697", "5-00925830", "6-00024575",
]

const redrafted_fingerprint = "dac1d88b0d67ad39d0470f1b44e79d985cd63d76018e0b6e51990bd7a8bbb38e"

fn written_out(valley: Valley) -> Text {
  strays = valley.strays.map(((kind, pitch)) => "{kind.name} {pitch}")
  song = valley.old_song.map(verse => {
    cues = verse.cues.map(cue => if cue is :sing(stone) { "{Char(stone)}" } else { "-" })
    "{verse.pitch} {cues.join("")}"
  })

  words: List<Text> = [valley.name, valley.arrival, "{valley.has_echo}"]
  (words + valley.map + strays + song).join("\n")
}

fn expect_fingerprint(pinned: [Mark], expected: Str) {
  var hash = Sha256.new()
  for mark in pinned { hash.add(written_out(wild.valley_of(mark))) }
  found = codec.hex(hash.digest())
  if found != expected {
    panic("a rare mark gives another valley than it did: {found}")
  }
}

fn main() {
  expect_fingerprint(rare_marks, rare_fingerprint)
  expect_fingerprint(redrafted_marks.filter_map(marks.parse), redrafted_fingerprint)

  var hash = Sha256.new(), maps = Set<List<Text>>()
  for depth in 1..=valleys.count {
    for i in 0..marks_per_depth {
      mark = Mark(depth, i * (marks.serial_count - 1) / (marks_per_depth - 1))
      began = Clock.monotonic()
      valley = wild.valley_of(mark)
      if Clock.monotonic() - began > 500ms { panic("{mark.spelled()} took over half a second") }
      if not maps.add(valley.map) { panic("{mark.spelled()} has another mark's map") }
      hash.add(written_out(valley))

      // A valley is judged one pitch at a time. This takes the whole herd, where that's quick.
      if depth <= 4 and i < 3 and herd_search.search(valley.nightfall()).1 > 0 {
        panic("{mark.spelled()} has a dead end")
      }
    }
  }

  found = codec.hex(hash.digest())
  if found != fingerprint { panic("some mark gives another valley than it did: {found}") }
}
