// A stray, and what becomes of it when it follows a voice.
import ./land { Land, Spot }

const paces_per_breath = 2

pub table Kind | letter: u8 | sound: Str {
  ewe          | 'E'        | "bleats"
  goat         | 'G'        | "shakes its bell"
  yak          | 'Y'        | "grunts"
  camel        | 'C'        | "groans"
  mare         | 'M'        | "whinnies"
  foal         | 'F'        | "nickers"
  reindeer     | 'R'        | "clicks its heels"
}

pub type Fate = astray | safe | lost

pub data Animal {
  kind: Kind,
  pitch: Int,  // in hertz: the one pitch that it walks toward
  spot: Spot,
  fate: Fate = :astray,
  tracks: List<Spot> = [],  // everywhere that it has stood before, each spot once
}

// Thin ice bears an animal that steps onto it from firm ground, but cracks, and the animal stops.
// It breaks under one that goes on from there to more ice.
pub fn Animal.walk_toward(edit self, land: Land, voice: Spot) {
  require @fate is :astray

  claim @kind == old @kind and @pitch == old @pitch
  claim if @fate is :lost { land.at(old @spot) is :ice and land.at(@spot) is :ice }
  claim if @fate is :safe { land.at(@spot) is :home }
  claim @spot == old @spot or land.at(@spot) is not :cliff

  for pace in 0..paces_per_breath {
    invariant if pace == 0 { @spot == old @spot } else { land.at(@spot) is :firm }

    from = @spot
    @spot = land.pace_toward(from, voice) else return
    @tracks.push_unique(from)
    match land.at(@spot) {
      :firm => continue
      :home => @fate = :safe
      :ice => if land.at(from) is :ice { @fate = :lost }
      :cliff => panic("a pace never ends in a cliff")
    }

    return
  }
}
