import ./land { Spot }
import ./night { Call }
import ./voice { Drone, Harmonic, Sound }

fn any_valley() -> read Valley { numbered(each(1..=count)) }

fn sound_of(pitch: Int) -> Sound {
  (drone, harmonic) = voice.ways_to_sing(pitch).first() else panic("nobody can sing {pitch} Hz")
  :full(drone, harmonic)
}

test "every valley's old song brings every animal home, on its last breath" {
  expect all.size == count

  valley = any_valley()
  var tonight = valley.nightfall()
  for verse in valley.old_song {
    for label in verse.stones.bytes {
      expect not tonight.is_over()
      _ = tonight.breathe(match tonight.land.stone(label) {
        some(from) => Call { sound: sound_of(verse.pitch), from }
        none => Call { sound: :silence, from: tonight.stance }
      })
    }
  }

  expect tonight.count(:safe) == valley.strays.size
}

test "no valley can be cleared by a player who never changes their note" {
  ways = any_valley().strays.map(((_, pitch)) => voice.ways_to_sing(pitch))
  expect Drone.all.all(held => ways.any(way => way.all(((drone, _)) => drone != held)))
  expect Harmonic.all.all(held => ways.any(way => way.all(((_, harmonic)) => harmonic != held)))
}

// All that matters to how the animals of one pitch will move from now on.
data Position { spots: List<Spot>, echo: Spot? }

fn position_of(tonight: Night) -> Position {
  Position { spots: tonight.herd.map(stray => stray.spot), echo: tonight.echo?.from }
}

// Visits every position that the animals of one pitch can reach alive, and returns those from which
// they can't all get home. To them, any other sound is the same as silence.
fn dead_ends(start: Night, pitch: Int) -> List<Position> {
  var calls = start.land.stones.map(stone => Call { sound: sound_of(pitch), from: stone.spot })
  calls.push(Call { sound: :silence, from: start.stance })

  first = Night(start.land, start.herd.filter(stray => stray.pitch == pitch), start.has_echo)
  var to_visit: List<Night> = [first], hopeful = List<Position>()
  var reached_from = Map.of_pairs([(position_of(first), List<Position>())])
  while to_visit.pop() is some(here) {
    if here.is_over() { hopeful.push(position_of(here)) }
    for call in calls {
      next = here.after(call)
      if next.count(:lost) > 0 { continue }
      if not reached_from.has(position_of(next)) { to_visit.push(next) }
      reached_from.get_or_insert(position_of(next), []).push(position_of(here))
    }
  }

  while hopeful.pop() is some(position) {
    hopeful.append(reached_from.swap_remove(position) else continue)
  }

  reached_from.keys()
}

// This is the quick search, which `night.hears_only_its_pitch` lets take one pitch at a time.
// test/herd_search.stet takes the whole herd.
test "until an animal is lost, no mistake stops a valley from being cleared" {
  start = any_valley().nightfall()
  for stray in start.herd { expect dead_ends(start, stray.pitch) == [] }
}

test "the reindeer behind the Answering Wall can be freed only by the echo" {
  start = numbered(4).nightfall()
  without_echo = Night(start.land, start.herd, has_echo: false)
  expect dead_ends(without_echo, 1440).has(Position { spots: [start.herd[0].spot], echo: none })
}
