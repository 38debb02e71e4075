import ./command
import ./duet { Duet, Move }

fn hear(edit pair: Duet, below: Move, above: Move) -> Text {
  _ = pair.play(:drone, below)
  :breathed(breath) = pair.play(:overtone, above) else panic("no breath")
  heard(breath)
}

test "a sound is placed only roughly" {
  herder = Spot { x: 7, y: 3 }
  expect whereabouts(herder, herder) == "at your side"
  expect whereabouts(Spot { x: 7, y: 1 }, herder) == "just to the north"
  expect whereabouts(Spot { x: 4, y: 6 }, herder) == "some way to the south-west"
  expect whereabouts(Spot { x: each(13, 14), y: each(1..=5) }, herder) == "far to the east"
}

test "every note that's typed is heard as that true harmonic, and so is its echo" {
  (name, hertz) = each(("low", 120), ("mid", 150), ("high", 180))
  number = each(6, 8, 9, 10, 12)
  some(:play(below)) = command.parse(name) else panic("no drone")
  some(:play(above)) = command.parse("{number}") else panic("no harmonic")

  var pair = Duet(:old(4))
  expect hear(edit pair, below, above).starts_with(
    "A {name} drone, {hertz} Hz. Its {number}th harmonic rises clear: {hertz * number} Hz."
  )
  expect hear(edit pair, below, :rest(none))
    .contains(": {number} over {name}, {hertz * number} Hz.")
  expect hear(edit pair, below, above).contains("your last breath: a bare {name} drone.")
}

test "the ice is silent until it breaks" {
  var pair = Duet(:old(2))
  for _ in 0..2 {
    expect hear(edit pair, :hum(:low, none), :shape(:eighth)) == """
      A low drone, 120 Hz. Its 8th harmonic rises clear: 960 Hz.
      The yak grunts, far to the east, coming toward you.
      """
  }

  last = hear(edit pair, :hum(:low, none), :shape(:eighth))
  expect last.ends_with("Ice gives way, far to the east. The yak is gone.")
}

test "the echo is heard even when the drone drops away" {
  var pair = Duet(:old(4))
  _ = hear(edit pair, :hum(:mid, '3'), :shape(:ninth))
  expect hear(edit pair, :rest('H'), :shape(:ninth)) == """
    Your feet carry you to another place.
    The drone drops away, and there is nothing for an overtone to stand on.
    The cliffs sing your last breath: 9 over mid, 1350 Hz.
    The yak grunts, some way to the east, going to the other singer.
    """
}
