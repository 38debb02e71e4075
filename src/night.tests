const ewe_call: Sound = :full(:mid, :eighth)
const goat_call: Sound = :full(:high, :ninth)

// An open field, with home in its south-west corner, and a ewe and a goat on its top row.
fn field(ewe_x: land.Column, has_echo: Bool) -> Night {
  var map = List.filled(land.height, ".".repeat(land.width))
  map[6] = "H".pad_end(land.width, '.')
  herd: List<Animal> = [
    Animal { kind: :ewe, pitch: 1200, spot: Spot { x: ewe_x, y: 0 } },
    Animal { kind: :goat, pitch: 1620, spot: Spot { x: 7, y: 0 } },
  ]
  Night(Land.from_map(map), herd, has_echo)
}

fn Night.sing(edit self, sound: Sound, x: land.Column) -> List<(animal.Kind, Singer, Int)> {
  answers = @breathe(Call { sound, from: Spot { x, y: 0 } })
  answers.map(answer => (answer.animal.kind, answer.singer, Int(answer.animal.spot.x)))
}

test "only the animal whose pitch is sung answers, from either drone that has it" {
  var night = field(6, has_echo: false)
  expect night.sing(each(ewe_call, :full(:low, :tenth)), 0) == [(:ewe, :herder, 4)]
  expect night.sing(each(:silence, :bare(:mid), :full(:low, :eighth)), 0).is_empty()
}

test "the cliffs sing the last breath once, a turn late, from the other side" {
  var night = field(6, has_echo: true)
  expect night.sing(ewe_call, 0) == [(:ewe, :herder, 4)]
  expect night.sing(goat_call, 0) == [(:ewe, :echo, 6), (:goat, :herder, 5)]
  expect night.sing(:silence, 0) == [(:goat, :echo, 7)]
  expect night.sing(:silence, 0).is_empty()
}

test "an animal that hears both singers follows the nearer, and the herder in a tie" {
  (start, expected) = each((8, (Singer.herder, 4)), (9, (:herder, 5)), (10, (:echo, 10)))
  var night = field(start, has_echo: true)
  _ = night.sing(ewe_call, 0)
  expect night.sing(ewe_call, 0) == [(:ewe, expected.0, expected.1)]
}

test "the night is over when nobody is astray, or at dawn" {
  var night = field(0, has_echo: false)
  for sound in [ewe_call, ewe_call, ewe_call, goat_call, goat_call, goat_call, goat_call] {
    expect not night.is_over()
    _ = night.breathe(Call { sound, from: night.stance })
  }

  expect night.is_over() and night.count(:safe) == 2

  night = field(0, has_echo: false)
  night.wait_for_dawn()
  expect night.is_over() and night.count(:astray) == 2
}
