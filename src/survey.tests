import ./plain_search
import ./plain_singing { after_song }
import ./valleys

// Returns the verse for a ewe, on a map that's filled out with cliffs.
fn verse_on(rows: [Str]) -> Verse? {
  var map: List<Text> = rows.map(row => row.pad_end(land.width, '#'))
  map.grow_to(land.height, "#".repeat(land.width))
  spot = land.find_symbol(map, 'E') else panic("the map has no ewe")
  var survey = Survey(Night(Land.from_map(map), [Animal { kind: :ewe, pitch: 1200, spot }], false))
  survey.verse_for(1200)
}

test "each old valley has a verse for each pitch, which works, and is no longer than the old one" {
  valley = valleys.numbered(each(1..=valleys.count))
  var tonight = valley.nightfall(), survey = Survey(tonight)
  for old_verse in valley.old_song {
    verse = survey.verse_for(old_verse.pitch) else panic("no verse")
    expect verse.cues.size <= old_verse.cues.size
    tonight = after_song(tonight, [verse])
  }

  expect tonight.count(:safe) == tonight.herd.size
}

test "an animal that can't get home has no verse" {
  expect verse_on(["H...E"]) == Verse(1200, "HH")
  expect verse_on(each(["H.#.E"], ["H.~~E"])) is none
}

test "nor has one that could be called into a trap" {
  expect verse_on(["H...E..", "######.", "###...."]) == Verse(1200, "HH")
  expect verse_on(["H...E..", "######.", "###...1"]) is none
}

test "wherever one or two animals begin, they have a verse just if a plain search finds no dead end" (
  number: valleys.Number,
  has_echo: Bool,
  first: Spot,
  second: Spot?,
) {
  ground = valleys.numbered(number).nightfall().land
  spots = [first, second else first].filter(spot => ground.at(spot) is :firm)
  if spots.is_empty() { return }

  start = Night(ground, spots.map(spot => Animal { kind: :ewe, pitch: 1200, spot }), has_echo)
  var survey = Survey(start)
  expect (survey.verse_for(1200) is not none) == plain_search.dead_ends(start, 1200).is_empty()
}

test "the echo can free an animal that the herder can't" {
  wall = valleys.numbered(4).nightfall()
  has_echo = each(false, true)
  var survey = Survey(Night(wall.land, wall.herd, has_echo))
  expect (survey.verse_for(1440) is not none) == has_echo
}

test "the first valley's goat can be called from home, and its ewe can't" {
  var survey = Survey(valleys.numbered(1).nightfall())
  expect survey.can_clear_from_home(1620) and not survey.can_clear_from_home(1200)
}
