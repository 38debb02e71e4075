// What a player is told about how to play.
import ./voice { Drone, Harmonic }

pub fn pitch_table() -> Text {
  var table_text = "  harmonic   "
  for harmonic in Harmonic.all { table_text.add("{harmonic.number}".pad_start(6)) }
  for drone in Drone.all {
    table_text.add("\n  {drone.name.pad_end(4)} {drone.hertz} Hz")
    for harmonic in Harmonic.all {
      table_text.add("{voice.pitch_of(drone, harmonic)}".pad_start(6))
    }
  }

  table_text
}
