// How tests sing a pitch or a song. They judge wild valleys by this, so it's kept apart from
// `wild.is_cleared_by_song` and `Sound.at_pitch`, which approved them.
import ./night { Call, Night }
import ./songs { Verse }
import ./voice { Sound }

pub fn sound_of(pitch: Int) -> Sound {
  (drone, harmonic) = voice.ways_to_sing(pitch).first() else panic("nobody can sing {pitch} Hz")
  :full(drone, harmonic)
}

// Returns the night after a whole song, and checks that it didn't end any sooner.
pub fn after_song(start: Night, song: [Verse]) -> Night {
  var tonight = copy start
  for verse in song {
    for cue in verse.cues {
      expect not tonight.is_over()
      _ = tonight.breathe(match cue {
        :sing(stone) => Call {
          sound: sound_of(verse.pitch),
          from: tonight.land.stone(stone) else panic("the valley has no such stone"),
        }
        :rest => Call { sound: :silence, from: tonight.stance }
      })
    }
  }

  tonight
}
