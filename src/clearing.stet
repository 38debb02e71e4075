// Proves that every valley can be cleared, by having the build play its old song as two players
// would. Nothing calls this code.
import ./duet { Duet, Move }
import ./valleys
import ./voice { Sound }

claim every number: valleys.Number { cleared_valleys.has(number) }

const cleared_valleys: List<Int> = List.filled_by(valleys.count, i => i + 1).filter(is_cleared)

fn is_cleared(number: valleys.Number) -> Bool {
  valley = valleys.numbered(number)
  var pair = Duet(:old(number))
  for verse in valley.old_song {
    some(:full(drone, harmonic)) = Sound.at_pitch(verse.pitch) else return false
    for cue in verse.cues {
      below: Move = if cue is :sing(stone) { :hum(drone, stone) } else { :rest(none) }
      _ = pair.play(:drone, below)
      if pair.play(:overtone, :shape(harmonic)) is not :breathed(_) { return false }
    }
  }

  herd = pair.tonight.herd
  herd.size == valley.strays.size and herd.all(stray => stray.fate is :safe)
}
