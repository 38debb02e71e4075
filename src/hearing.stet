// What the herder hears of a breath. There's one pair of ears, so both players get these words.
import ./duet { Breath }
import ./land { Spot }
import ./night { Answer }
import ./voice { Sound }

pub fn heard(breath: Breath) -> Text {
  var lines = List<Text>()
  if breath.has_walked { lines.push("Your feet carry you to another place.") }
  lines.push(own_voice(breath.call.sound))
  if breath.echo is some(echo) {
    lines.push("The cliffs sing your last breath: {summary(echo)}.")
  }

  for answer in breath.answers { lines.push(answer_text(answer, breath.call.from)) }
  if breath.answers.is_empty() { lines.push("Nothing stirs in the fog.") }
  if breath.is_dawn_wanted {
    lines.push("Half of you is ready to stop, and wait for dawn.")
  }

  lines.join("\n")
}

fn own_voice(sound: Sound) -> Text {
  match sound {
    :silence => "The drone drops away, and there is nothing for an overtone to stand on."
    :bare(drone) => "A {drone.name} drone, {drone.hertz} Hz, with no overtone drawn out of it."
    :full(drone, harmonic) => "A {drone.name} drone, {drone.hertz} Hz. "
      + "Its {harmonic.number}th harmonic rises clear: {voice.pitch_of(drone, harmonic)} Hz."
  }
}

pub fn summary(sound: Sound) -> Text {
  match sound {
    :silence => "nothing"
    :bare(drone) => "a bare {drone.name} drone"
    :full(drone, harmonic) =>
      "{harmonic.number} over {drone.name}, {voice.pitch_of(drone, harmonic)} Hz"
  }
}

fn answer_text(answer: Answer, herder: Spot) -> Text {
  kind = answer.animal.kind
  place = whereabouts(answer.animal.spot, herder)
  match answer.animal.fate {
    :safe => "The {kind.name} steps into the light from the door. It is home."
    :lost => "Ice gives way, {place}. The {kind.name} is gone."
    :astray => "The {kind.name} {kind.sound}, {place}, {heading(answer.singer, answer.has_moved)}."
  }
}

table heading(singer: night.Singer, has_moved: Bool) -> Str {
  :herder | true  => "coming toward you"
  :herder | false => "but comes no nearer"
  :echo   | true  => "going to the other singer"
  :echo   | false => "facing the other singer"
}

// Fog blurs a sound to one of eight directions and three distances.
fn whereabouts(spot: Spot, herder: Spot) -> Text {
  east = spot.x - herder.x
  south = spot.y - herder.y
  paces = max(east.abs(), south.abs())
  if paces == 0 { return "at your side" }

  var points = List<Text>()
  if east.abs() <= 2 * south.abs() {
    points.push(if south > 0 { "south" } else { "north" })
  }

  if south.abs() <= 2 * east.abs() {
    points.push(if east > 0 { "east" } else { "west" })
  }

  distance = if paces <= 2 { "just" } else if paces <= 5 { "some way" } else { "far" }
  "{distance} to the {points.join("-")}"
}
