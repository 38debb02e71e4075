import ./plain_search { Position, dead_ends }
import ./plain_singing { after_song }
import ./voice { Drone, Harmonic }

fn any_valley() -> read Valley { numbered(each(1..=count)) }

test "every valley's old song brings every animal home, on its last breath" {
  expect all.size == count

  valley = any_valley()
  expect after_song(valley.nightfall(), valley.old_song).count(:safe) == valley.strays.size
}

test "no valley can be cleared by a player who never changes their note" {
  ways = any_valley().strays.map(((_, pitch)) => voice.ways_to_sing(pitch))
  expect Drone.all.all(held => ways.any(way => way.all(((drone, _)) => drone != held)))
  expect Harmonic.all.all(held => ways.any(way => way.all(((_, harmonic)) => harmonic != held)))
}

// This is the quick search, which `night.hears_only_its_pitch` lets take one pitch at a time.
// test/herd_search.stet takes the whole herd.
test "until an animal is lost, no mistake stops a valley from being cleared" {
  start = any_valley().nightfall()
  for stray in start.herd { expect dead_ends(start, stray.pitch) == [] }
}

test "the reindeer behind the Answering Wall can be freed only by the echo" {
  start = numbered(4).nightfall()
  without_echo = Night(start.land, start.herd, has_echo: false)
  expect dead_ends(without_echo, 1440).has(Position { spots: [start.herd[0].spot], echo: none })
}
