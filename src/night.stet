// One night in one valley: who answers each breath, and what the cliffs return.
import ./animal { Animal }
import ./land { Land, Spot }
import ./voice { Sound }

// A sound, and where it comes from.
pub data Call { sound: Sound, from: Spot }

pub type Singer = herder | echo

// An animal that answered a breath, as it was afterward.
pub data Answer { animal: Animal, singer: Singer, has_moved: Bool }

pub type Night {
  pub readonly land: Land,
  pub readonly has_echo: Bool,
  pub readonly herd: List<Animal>,
  pub readonly stance: Spot,        // where the herder stands
  pub readonly echo: Call? = none,  // what the cliffs will sing during the next breath
  pub readonly breaths: Int = 0,
  pub readonly is_dawn: Bool = false,
}

pub fn Night.new(take land: Land, take herd: List<Animal>, has_echo: Bool) -> Night {
  stance = land.stone('H') else panic("every valley has a home")
  Night { land, has_echo, herd, stance }
}

pub fn Night.is_over(self) -> Bool { @is_dawn or @herd.all(stray => stray.fate is not :astray) }

pub fn Night.count(self, fate: animal.Fate) -> Int { @herd.count(stray => stray.fate == fate) }

pub fn Night.wait_for_dawn(edit self) { @is_dawn = true }

// Returns whom an animal follows, and to where. If both sing its pitch, that's the nearer one.
fn leader(stray: Animal, call: Call, echo: Call?) -> (Singer, Spot)? {
  if stray.fate is not :astray { return none }

  hears_herder = call.sound.pitch() == stray.pitch
  if echo is some(other) and other.sound.pitch() == stray.pitch {
    is_nearer = stray.spot.distance_squared(other.from) < stray.spot.distance_squared(call.from)
    if is_nearer or not hears_herder { return (:echo, other.from) }
  }

  if hears_herder { (:herder, call.from) } else { none }
}

spec fn sings(call: Call?, pitch: Int) -> Bool {
  call is some(heard)
    and heard.sound is :full(drone, harmonic)
    and drone.hertz * harmonic.number == pitch
}

// What one breath may do to an animal.
spec fn is_fair(before: Animal, after: Animal, land: Land, call: Call, echo: Call?) -> Bool {
  is_called = before.fate is :astray and (sings(call, before.pitch) or sings(echo, before.pitch))
  was_warned = before.fate is :lost or land.at(before.spot) is :ice
  (is_called or after == before) and (was_warned or after.fate is not :lost)
}

// Whatever is sung, an animal stays itself, goes at most two spots, and keeps out of the cliffs.
spec fn is_in_reach(before: Animal, after: Animal, land: Land) -> Bool {
  after.kind == before.kind
    and after.pitch == before.pitch
    and (after.spot.x - before.spot.x).abs() <= 2
    and (after.spot.y - before.spot.y).abs() <= 2
    and (after.spot == before.spot or land.at(after.spot) is not :cliff)
}

// What one breath has to do: a called animal follows the nearer singer, or the herder in a tie.
spec fn has_come(before: Animal, after: Animal, land: Land, call: Call, echo: Call?) -> Bool {
  if before.fate is not :astray { return true }

  hears_herder = sings(call, before.pitch)
  if echo is some(other) and sings(other, before.pitch) {
    to_herder = before.spot.distance_squared(call.from)
    is_for_herder = hears_herder and to_herder <= before.spot.distance_squared(other.from)
    animal.has_followed(before, after, land, if is_for_herder { call.from } else { other.from })
  } else {
    not hears_herder or animal.has_followed(before, after, land, call.from)
  }
}

// Returns none if the animal isn't called. No other animal has any say in it.
pub fn answer_of(stray: Animal, land: Land, call: Call, echo: Call?) -> Answer? {
  claim is_fair(stray, result?.animal else stray, land, call, echo)
  claim is_in_reach(stray, result?.animal else stray, land)
  claim has_come(stray, result?.animal else stray, land, call, echo)

  (singer, toward) = try leader(stray, call, echo)
  var after = copy stray
  after.walk_toward(land, toward)
  Answer { animal: after, singer, has_moved: after.spot != stray.spot }
}

// Sings one breath, along with the echo of the last, and returns who answered.
pub fn Night.breathe(edit self, call: Call) -> List<Answer> {
  // Only its own pitch moves an animal, and only one that was already on the ice can be lost.
  claim @herd.size == old @herd.size
  claim every i in 0..@herd.size { is_fair((old @herd)[i], @herd[i], @land, call, old @echo) }
  claim every i in 0..@herd.size { is_in_reach((old @herd)[i], @herd[i], @land) }
  claim every i in 0..@herd.size { has_come((old @herd)[i], @herd[i], @land, call, old @echo) }
  claim every i, stray in old @herd {
    @herd[i] == (answer_of(stray, @land, call, old @echo)?.animal else stray)
  }

  // The cliffs return just this breath, mirrored, and only in the valleys that have an echo.
  claim (@echo is not none) == (@has_echo and call.sound is not :silence)
  claim if @echo is some(echo) { echo.sound == call.sound }
  claim if @echo is some(echo) {
    echo.from.x + call.from.x == land.width - 1 and echo.from.y == call.from.y
  }

  claim @stance == call.from and @breaths == old @breaths + 1
  claim @land == old @land and @has_echo == old @has_echo and @is_dawn == old @is_dawn

  var answers = List<Answer>()
  for i in 0..@herd.size {
    answer = answer_of(@herd[i], @land, call, @echo) else continue
    @herd[i] = answer.animal
    answers.push(answer)
  }

  is_returned = @has_echo and call.sound is not :silence
  @echo = if is_returned { Call { sound: call.sound, from: call.from.mirrored() } } else { none }
  @stance = call.from
  @breaths += 1
  answers
}

// The night as it would be after one more breath.
pub fn Night.after(self, call: Call) -> Night {
  var next = copy self
  _ = next.breathe(call)
  next
}

// Where a pitch is sung from, if it's sung at all.
spec fn source_of(pitch: Int, call: Call?) -> Spot? {
  if sings(call, pitch) { call?.from } else { none }
}

// Whether an animal stands alike in two nights, whatever the rest of each herd is doing.
spec fn is_alike(a: Night, in_a: Int, b: Night, in_b: Int) -> Bool {
  a.land == b.land
    and a.has_echo == b.has_echo
    and a.herd.get(in_a) is some(stray)
    and b.herd.get(in_b) == stray
    and source_of(stray.pitch, a.echo) == source_of(stray.pitch, b.echo)
}

// To an animal, the others might as well not be there, and any other pitch, sung or echoed, is
// silence. The searches for dead ends rest on this.
pub proof fn hears_only_its_pitch(
  a: Night,
  in_a: Int,
  call: Call,
  b: Night,
  in_b: Int,
  other: Call,
) {
  require is_alike(a, in_a, b, in_b)
  require source_of(a.herd[in_a].pitch, call) == source_of(a.herd[in_a].pitch, other)

  claim if a.after(call) returns first {
    if b.after(other) returns second { is_alike(first, in_a, second, in_b) }
  }
}
