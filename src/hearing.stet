// What the herder hears of a breath. There's one pair of ears, so both players get these words.
import ./animal { Fate, Kind }
import ./duet { Breath }
import ./land { Spot }
import ./night { Singer }
import ./voice { Sound }

// An answer as it comes through the fog, with no spot or tracks left in it.
data Noise { kind: Kind, fate: Fate, singer: Singer, has_moved: Bool, place: Text }

pub fn heard(breath: Breath) -> Text {
  Breath { call, echo, has_walked, is_dawn_wanted, .. } = breath
  describe(call.sound, echo, noises(breath), has_walked, is_dawn_wanted)
}

fn noises(breath: Breath) -> List<Noise> {
  breath.answers.map(answer => Noise {
    kind: answer.animal.kind,
    fate: answer.animal.fate,
    singer: answer.singer,
    has_moved: answer.has_moved,
    place: whereabouts(answer.animal.spot, breath.call.from),
  })
}

fn describe(
  sound: Sound,
  echo: Sound?,
  answers: [Noise],
  has_walked: Bool,
  is_dawn_wanted: Bool,
) -> Text {
  var lines = List<Text>()
  if has_walked { lines.push("Your feet carry you to another place.") }
  lines.push(own_voice(sound))
  if echo is some(returned) {
    lines.push("The cliffs sing your last breath: {summary(returned)}.")
  }

  for noise in answers { lines.push(answer_text(noise)) }
  if answers.is_empty() { lines.push("Nothing stirs in the fog.") }
  if is_dawn_wanted {
    lines.push("Half of you is ready to stop, and wait for dawn.")
  }

  lines.join("\n")
}

fn own_voice(sound: Sound) -> Text {
  match sound {
    :silence => "The drone drops away, and there is nothing for an overtone to stand on."
    :bare(drone) => "A {drone.name} drone, {drone.hertz} Hz, with no overtone drawn out of it."
    :full(drone, harmonic) => "A {drone.name} drone, {drone.hertz} Hz. "
      + "Its {harmonic.number}th harmonic rises clear: {voice.pitch_of(drone, harmonic)} Hz."
  }
}

pub fn summary(sound: Sound) -> Text {
  match sound {
    :silence => "nothing"
    :bare(drone) => "a bare {drone.name} drone"
    :full(drone, harmonic) =>
      "{harmonic.number} over {drone.name}, {voice.pitch_of(drone, harmonic)} Hz"
  }
}

fn answer_text(noise: Noise) -> Text {
  Noise { kind, fate, singer, has_moved, place } = noise
  match fate {
    :safe => "The {kind.name} steps into the light from the door. It is home."
    :lost => "Ice gives way, {place}. The {kind.name} is gone."
    :astray => "The {kind.name} {kind.sound}, {place}, {heading(singer, has_moved)}."
  }
}

table heading(singer: Singer, has_moved: Bool) -> Str {
  :herder | true  => "coming toward you"
  :herder | false => "but comes no nearer"
  :echo   | true  => "going to the other singer"
  :echo   | false => "facing the other singer"
}

// Fog blurs a sound to one of eight directions and three distances.
fn whereabouts(spot: Spot, herder: Spot) -> Text {
  east = spot.x - herder.x
  south = spot.y - herder.y
  paces = max(east.abs(), south.abs())
  if paces == 0 { return "at your side" }

  var points = List<Text>()
  if east.abs() <= 2 * south.abs() {
    points.push(if south > 0 { "south" } else { "north" })
  }

  if south.abs() <= 2 * east.abs() {
    points.push(if east > 0 { "east" } else { "west" })
  }

  distance = if paces <= 2 { "just" } else if paces <= 5 { "some way" } else { "far" }
  "{distance} to the {points.join("-")}"
}

// All that may be heard of a place: one of three distances, and one of eight directions.
spec fn bearing(spot: Spot, herder: Spot) -> (Int, Int, Int) {
  (east, south) = (spot.x - herder.x, spot.y - herder.y)
  (
    [2, 5].count(paces => east.abs() > paces or south.abs() > paces),
    if 2 * east.abs() < south.abs() { 0 } else { east.sign() },
    if 2 * south.abs() < east.abs() { 0 } else { south.sign() },
  )
}

// Whether two breaths agree in all that may be heard. That leaves out where the herder stood, and
// each animal's spot and tracks.
pub spec fn sound_alike(a: Breath, b: Breath) -> Bool {
  a.call.sound == b.call.sound
    and a.echo == b.echo
    and a.has_walked == b.has_walked
    and a.is_dawn_wanted == b.is_dawn_wanted
    and a.answers.size == b.answers.size
    and every i in 0..a.answers.size {
      (first, second) = (a.answers[i], b.answers[i])
      first.animal.kind == second.animal.kind
        and first.animal.fate == second.animal.fate
        and first.singer == second.singer
        and first.has_moved == second.has_moved
        and bearing(first.animal.spot, a.call.from) == bearing(second.animal.spot, b.call.from)
    }
}

pub proof fn only_a_bearing_is_heard(a: Breath, b: Breath) {
  require sound_alike(a, b)

  claim if heard(a) returns first {
    if heard(b) returns second { first == second }
  }

  prove every i in 0..a.answers.size {
    whereabouts(a.answers[i].animal.spot, a.call.from)
      == whereabouts(b.answers[i].animal.spot, b.call.from)
  } by {
    same_place(a.answers[i].animal.spot, a.call.from, b.answers[i].animal.spot, b.call.from)
  }
}

proof fn same_place(spot: Spot, herder: Spot, other_spot: Spot, other_herder: Spot) {
  require bearing(spot, herder) == bearing(other_spot, other_herder)

  claim whereabouts(spot, herder) == whereabouts(other_spot, other_herder)
}
