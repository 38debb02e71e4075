// The herder's one voice: a drone from one player, and an overtone of it from the other.

pub type Part = drone | overtone

pub table Part.other(self) -> Part {
  :drone    => :overtone
  :overtone => :drone
}

// These stand as 4:5:6, so some pitches can be reached from two drones and some from only one.
pub table Drone | hertz: Int {
  low           | 120
  mid           | 150
  high          | 180
}

// Tuvan melodies keep to these harmonics, and pass over the 7th and the 11th.
pub table Harmonic | number: Int {
  sixth            | 6
  eighth           | 8
  ninth            | 9
  tenth            | 10
  twelfth          | 12
}

// An overtone has no pitch of its own to store, so it can't be out of tune with its drone.
pub type Sound = silence | bare(Drone) | full(Drone, Harmonic)

// Joins the two players' choices. A player who rests has chosen none.
pub fn blend(drone: Drone?, harmonic: Harmonic?) -> Sound {
  claim (result.pitch() is not none) == (drone is not none and harmonic is not none)
  claim if drone is some(below) and harmonic is some(above) { result == :full(below, above) }

  below = drone else return :silence
  above = harmonic else return :bare(below)
  :full(below, above)
}

// The overtone's pitch in hertz, which is all that an animal listens to.
pub fn Sound.pitch(self) -> Int? {
  claim if self is :full(drone, _) {
    result is some(pitch) and pitch > drone.hertz and pitch % drone.hertz == 0
  } else {
    result is none
  }

  if self is :full(drone, harmonic) { pitch_of(drone, harmonic) } else { none }
}

pub fn pitch_of(drone: Drone, harmonic: Harmonic) -> Int { drone.hertz * harmonic.number }

// Every drone and harmonic that together make this pitch.
pub fn ways_to_sing(pitch: Int) -> List<(Drone, Harmonic)> {
  var ways = List<(Drone, Harmonic)>()
  for drone in Drone.all {
    for harmonic in Harmonic.all {
      if pitch_of(drone, harmonic) == pitch { ways.push((drone, harmonic)) }
    }
  }

  ways
}

// One of the sounds that have this pitch, if any does. To an animal they're all the same.
pub fn Sound.at_pitch(pitch: Int) -> Sound? {
  (drone, harmonic) = try ways_to_sing(pitch).first()
  :full(drone, harmonic)
}

expect blend(:mid, :eighth).pitch() == 1200
expect blend(:mid, none) == :bare(:mid)
expect blend(none, :eighth) == :silence
expect ways_to_sing(1200) == [(:low, :tenth), (:mid, :eighth)]
expect ways_to_sing(1000).is_empty()
expect Sound.at_pitch(1200) == :full(:low, :tenth) and Sound.at_pitch(1000) is none
