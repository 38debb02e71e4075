fn sample() -> Land {
  Land.from_map([
    "...............",
    "....1..........",
    ".......#.......",
    ".H.....#....~..",
    ".......#.......",
    "...............",
    "...............",
  ])
}

test "a map gives the ground and the stones" {
  land = sample()
  expect land.at(Spot { x: 7, y: 2 }) == :cliff
  expect land.at(Spot { x: 12, y: 3 }) == :ice
  expect land.at(Spot { x: 1, y: 3 }) == :home
  expect land.stone('1') == Spot { x: 4, y: 1 }
  expect land.stone('2') is none
}

test "a pace is diagonal until it's level with the voice" {
  voice = Spot { x: 1, y: 3 }
  expect sample().pace_toward(Spot { x: 5, y: 0 }, voice) == Spot { x: 4, y: 1 }
  expect sample().pace_toward(Spot { x: 5, y: 3 }, voice) == Spot { x: 4, y: 3 }
  expect sample().pace_toward(voice, voice) is none
}

test "an animal follows a cliff if that brings it nearer, and otherwise stands" {
  behind_cliff = Spot { x: 8, y: 3 }
  expect sample().pace_toward(behind_cliff, Spot { x: 4, y: 1 }) == Spot { x: 8, y: 2 }
  expect sample().pace_toward(behind_cliff, Spot { x: 1, y: 3 }) is none
}
