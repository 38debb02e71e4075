// A stray, and what becomes of it when it follows a voice.
import ./land { Land, Spot }

const paces_per_breath = 2

pub table Kind | letter: u8 | sound: Str {
  ewe          | 'E'        | "bleats"
  goat         | 'G'        | "shakes its bell"
  yak          | 'Y'        | "grunts"
  camel        | 'C'        | "groans"
  mare         | 'M'        | "whinnies"
  foal         | 'F'        | "nickers"
  reindeer     | 'R'        | "clicks its heels"
}

pub type Fate = astray | safe | lost

pub data Animal {
  kind: Kind,
  pitch: Int,  // in hertz: the one pitch that it walks toward
  spot: Spot,
  fate: Fate = :astray,
  tracks: List<Spot> = [],  // everywhere that it has stood before, each spot once
}

// A called animal takes two paces. It stops sooner only on ice, at home, or with no pace to take.
pub spec fn has_followed(before: Animal, after: Animal, land: Land, voice: Spot) -> Bool {
  (from, to) = (before.spot, after.spot)
  if land.has_no_pace(from, voice) { return after == before }

  took_one =
    land.is_pace(from, to, voice) and (land.at(to) is :ice | :home or land.has_no_pace(to, voice))
  took_two = any midway: Spot {
    land.is_pace(from, midway, voice)
      and land.at(midway) is :firm
      and land.is_pace(midway, to, voice)
  }

  is_broken = land.at(from) is :ice and land.at(to) is :ice
  (after.fate is :safe) == (land.at(to) is :home)
    and ((took_one and (after.fate is :lost) == is_broken)
      or (took_two and after.fate is not :lost))
}

// Thin ice bears an animal that steps onto it from firm ground, but cracks, and the animal stops.
// It breaks under one that goes on from there to more ice.
pub fn Animal.walk_toward(edit self, land: Land, voice: Spot) {
  require @fate is :astray

  claim @kind == old @kind and @pitch == old @pitch
  claim if @fate is :lost { land.at(old @spot) is :ice and land.at(@spot) is :ice }
  claim if @fate is :safe { land.at(@spot) is :home }
  claim @spot == old @spot or land.at(@spot) is not :cliff
  claim has_followed(old self, self, land, voice)

  for pace in 0..paces_per_breath {
    invariant if pace == 0 { self == old self } else { land.at(@spot) is :firm }
    invariant if pace == 1 { land.is_pace(old @spot, @spot, voice) }

    from = @spot
    @spot = land.pace_toward(from, voice) else return
    @tracks.push_unique(from)
    match land.at(@spot) {
      :firm => continue
      :home => @fate = :safe
      :ice => if land.at(from) is :ice { @fate = :lost }
      :cliff => panic("a pace never ends in a cliff")
    }

    return
  }
}
