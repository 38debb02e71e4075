import /test/dry_drafts
import ./land
import ./plain_search { dead_ends }
import ./plain_singing { after_song, sound_of }

// Returns every night that can come of resting and singing at home, apart from its tracks and
// count.
fn nights_at_home(start: Night, pitch: Int) -> List<Night> {
  herd = start.herd.filter(stray => stray.pitch == pitch)
  var to_visit: List<Night> = [Night(start.land, herd, start.has_echo)]
  var seen = Map<(List<(land.Spot, animal.Fate)>, Bool), Night>()
  while to_visit.pop() is some(here) {
    position = (here.herd.map(stray => (stray.spot, stray.fate)), here.echo is none)
    if seen.has(position) { continue }
    seen[position] = here
    for sound in [sound_of(pitch), :silence] {
      to_visit.push(here.after(Call { sound, from: start.stance }))
    }
  }

  seen.values()
}

// Checks what README.md says of every wild valley, and uses none of the checks that chose this one.
fn expect_worth_singing(valley: Valley, depth: valleys.Number) {
  start = valley.nightfall()
  pitches = Set.of(start.herd.map(stray => stray.pitch)).keys()
  has_ice = valley.map.join("").has('~')
  expect start.herd.size == [2, 2, 3, 2, 3, 4][depth - 1]
  expect Set.of(start.herd.map(stray => stray.kind)).size == start.herd.size
  expect start.herd.all(stray => start.land.at(stray.spot) is :firm)
  expect pitches.size == start.herd.size - Int(depth is 3 | 6)
  expect has_ice == (depth is 2 | 3 | 5 | 6) and start.has_echo == (depth >= 4)

  for pitch in pitches { expect dead_ends(start, pitch) == [] }
  for hertz in [120, 150, 180] {
    expect not pitches.all(pitch => [6, 8, 9, 10, 12].any(number => hertz * number == pitch))
  }

  for number in [6, 8, 9, 10, 12] {
    expect not pitches.all(pitch => [120, 150, 180].any(hertz => hertz * number == pitch))
  }

  at_home = pitches.map(pitch => nights_at_home(start, pitch))
  expect at_home.any(nights => nights.all(tonight => tonight.count(:safe) < tonight.herd.size))
  expect at_home.any(nights => nights.any(tonight => tonight.count(:lost) > 0)) == has_ice

  tonight = after_song(start, valley.old_song)
  expect tonight.count(:safe) == start.herd.size and 8 <= tonight.breaths <= 24
}

test "any mark's valley takes after the old one, and is worth singing" (mark: Mark) {
  set_time_limit(120s)
  expect_worth_singing(valley_of(mark), mark.depth)
}

test "so is that of a mark with a draft that has lost its ice" {
  set_time_limit(120s)
  mark = each(dry_drafts.refused_only_for_ice)
  expect_worth_singing(valley_of(mark), mark.depth)
}

test "so is each spare" {
  depth = each(1..=valleys.count)
  expect_worth_singing(spares[depth - 1], depth)
}

test "a song that stops short, runs on, loses an animal or names a missing stone clears nothing" {
  lake = valleys.numbered(2)
  expect is_cleared_by_song(lake)

  written = each("H1H11H", "H1H11HHH", "HHHHHHH", "9H1H11HH")
  old_song = [lake.old_song[0], Verse(1500, written)]
  expect not is_cleared_by_song(Valley { ..lake, old_song })
}

test "any opening line fits a terminal of 80 columns" {
  expect "{each(fog_lines)} {each(herder_lines)}".size <= 80
}

test "a mark gives the valley that it always has" {
  expect valley_of(Mark(6, 0)) == Valley {
    name: "Raven Pasture",
    arrival: "The dark seems older here. Your boots sound like someone else's.",
    has_echo: true,
    map: [
      "###..E..~~~....",
      "#.......~~~.H..",
      "2.......~~~....",
      "....R...~~~....",
      "..Y.....~~~...3",
      "......4.~......",
      "..C...~~~.1....",
    ],
    strays: [(:camel, 1080), (:yak, 1350), (:ewe, 1200), (:reindeer, 1200)],
    old_song: [Verse(1080, "H4-1H-H"), Verse(1350, "34-1H-H"), Verse(1200, "4-1H-H")],
  }
}

test "so do Willow Fold and The Windless Pasture" {
  fold = valley_of(Mark(2, 7))
  expect fold.name == "Willow Fold" and fold.strays == [(:reindeer, 900), (:foal, 1440)]
  expect fold.map == [
    "###R~~~...2....",
    "#4..~.F##......",
    "...~~~.##....H.",
    "...~~~.##......",
    "...~~~.##......",
    "#.3~~~...1....#",
    "###~~.......###",
  ]

  pasture = valley_of(Mark(2, 32_609_911))
  expect pasture.name == "The Windless Pasture"
  expect pasture.strays == [(:camel, 1500), (:mare, 1080)]
  expect pasture.map == [
    "........4...###",
    "..............#",
    "..H....~~~.M3..",
    ".....1~~~~~..C.",
    "....~~~~~~.....",
    "##.~~~~~....2.#",
    "####~~~.....###",
  ]
}
