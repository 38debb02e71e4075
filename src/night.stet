// One night in one valley: who answers each breath, and what the cliffs return.
import ./animal { Animal }
import ./land { Land, Spot }
import ./voice { Sound }

// A sound, and where it comes from.
pub data Call { sound: Sound, from: Spot }

pub type Singer = herder | echo

// An animal that answered a breath, as it was afterward.
pub data Answer { animal: Animal, singer: Singer, has_moved: Bool }

pub type Night {
  pub readonly land: Land,
  pub readonly has_echo: Bool,
  pub readonly herd: List<Animal>,
  pub readonly stance: Spot,        // where the herder stands
  pub readonly echo: Call? = none,  // what the cliffs will sing during the next breath
  pub readonly breaths: Int = 0,
  pub readonly is_dawn: Bool = false,
}

pub fn Night.new(take land: Land, take herd: List<Animal>, has_echo: Bool) -> Night {
  stance = land.stone('H') else panic("every valley has a home")
  Night { land, has_echo, herd, stance }
}

pub fn Night.is_over(self) -> Bool { @is_dawn or @herd.all(stray => stray.fate is not :astray) }

pub fn Night.count(self, fate: animal.Fate) -> Int { @herd.count(stray => stray.fate == fate) }

pub fn Night.wait_for_dawn(edit self) { @is_dawn = true }

// Returns whom an animal follows, and to where. If both sing its pitch, that's the nearer one.
fn leader(stray: Animal, call: Call, echo: Call?) -> (Singer, Spot)? {
  if stray.fate is not :astray { return none }

  hears_herder = call.sound.pitch() == stray.pitch
  if echo is some(other) and other.sound.pitch() == stray.pitch {
    is_nearer = stray.spot.distance_squared(other.from) < stray.spot.distance_squared(call.from)
    if is_nearer or not hears_herder { return (:echo, other.from) }
  }

  if hears_herder { (:herder, call.from) } else { none }
}

spec fn sings(call: Call?, pitch: Int) -> Bool {
  call is some(heard)
    and heard.sound is :full(drone, harmonic)
    and drone.hertz * harmonic.number == pitch
}

// What one breath may do to an animal.
spec fn is_fair(before: Animal, after: Animal, land: Land, call: Call, echo: Call?) -> Bool {
  is_called = before.fate is :astray and (sings(call, before.pitch) or sings(echo, before.pitch))
  was_warned = before.fate is :lost or land.at(before.spot) is :ice
  (is_called or after == before) and (was_warned or after.fate is not :lost)
}

// Sings one breath, along with the echo of the last, and returns who answered.
pub fn Night.breathe(edit self, call: Call) -> List<Answer> {
  // Only its own pitch moves an animal, and only one that was already on the ice can be lost.
  claim @herd.size == old @herd.size
  claim every i in 0..@herd.size { is_fair((old @herd)[i], @herd[i], @land, call, old @echo) }

  // The cliffs return just this breath, and only in the valleys that have an echo.
  claim (@echo is not none) == (@has_echo and call.sound is not :silence)
  claim if @echo is some(echo) { echo.sound == call.sound }

  var answers = List<Answer>()
  for i in 0..@herd.size {
    invariant every k in 0..i { is_fair((old @herd)[k], @herd[k], @land, call, @echo) }

    (singer, toward) = leader(@herd[i], call, @echo) else continue
    from = @herd[i].spot
    @herd[i].walk_toward(@land, toward)
    answers.push(Answer { animal: @herd[i], singer, has_moved: @herd[i].spot != from })
  }

  is_returned = @has_echo and call.sound is not :silence
  @echo = if is_returned { Call { sound: call.sound, from: call.from.mirrored() } } else { none }
  @stance = call.from
  @breaths += 1
  answers
}
