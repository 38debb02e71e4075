// A song is a way to clear a valley. It has a verse for each pitch, and a cue for each breath.
import ./land { Label }

pub type Cue = sing(stone: Label) | rest

pub data Verse { pitch: Int, cues: List<Cue> }

// Reads a verse that's written with a character for each breath: a stone's label, or `-` to rest.
pub fn Verse.new(pitch: Int, written: Str) -> Verse {
  Verse { pitch, cues: written.bytes.map(cue_of) }
}

fn cue_of(symbol: u8) -> Cue {
  if symbol == '-' { :rest } else { :sing(Label.of(symbol) else panic("not a stone's label")) }
}

pub fn breaths_in(song: [Verse]) -> Int { song.sum(verse => verse.cues.size) }

expect Verse(1350, "3-H") == Verse { pitch: 1350, cues: [:sing('3'), :rest, :sing('H')] }
expect breaths_in([Verse(1350, "3-H"), Verse(1200, "HH")]) == 5
