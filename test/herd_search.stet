// Visits every position that a valley's whole herd can reach alive, with whatever echo is on its
// way. Scripts run this, since it needs an optimized build.
import /src/land
import /src/night { Call, Night }
import /src/valleys
import /src/voice { Sound }

// All that matters to how the herd will move from now on: the echo, and each animal's spot, as the
// digits of one number. An animal that's at home is safe.
data Position { spots: Int, echo: Call? }

fn position_of(tonight: Night) -> Position {
  var spots = 0
  for stray in tonight.herd {
    spots = (spots * land.height + stray.spot.y) * land.width + stray.spot.x
  }

  Position { spots, echo: tonight.echo }
}

// Each of the herd's pitches from each stone, and silence. `night.hears_only_its_pitch` proves that
// any other breath does the same to the herd as one of these.
fn calls_in(start: Night) -> List<Call> {
  var calls: List<Call> = [Call { sound: :silence, from: start.stance }]
  for pitch in Set.of(start.herd.map(stray => stray.pitch)) {
    sound = Sound.at_pitch(pitch) else panic("nobody can sing {pitch} Hz")
    for stone in start.land.stones { calls.push(Call { sound, from: stone.spot }) }
  }

  calls
}

// Returns how many positions there are, and from how many the valley can't be cleared.
pub fn search(start: Night) -> (Int, Int) {
  calls = calls_in(start)
  var numbers = Map.of_pairs([(position_of(start), 0)])
  var reached_from: List<List<u32>> = [[]], cleared = List<u32>()
  var to_visit = Deque<(Int, Night)>()
  to_visit.push_back((0, start))
  while to_visit.pop_front() is some((here, tonight)) {
    if tonight.count(:safe) == tonight.herd.size {
      cleared.push(u32(here))
      continue
    }

    for call in calls {
      next = tonight.after(call)
      if next.count(:lost) > 0 { continue }

      there: Int = numbers.get_or_insert(position_of(next), reached_from.size)
      if there == reached_from.size {
        reached_from.push([])
        to_visit.push_back((there, next))
      }

      reached_from[there].push(u32(here))
    }
  }

  var has_way_home = List.filled(numbers.size, false)
  while cleared.pop() is some(number) {
    if not replace(edit has_way_home[number], true) { cleared.extend(reached_from[number]) }
  }

  (numbers.size, has_way_home.count(has_way => not has_way))
}

pub fn expect_no_dead_end(number: valleys.Number) {
  (positions, dead_ends) = search(valleys.numbered(number).nightfall())
  Console.print("valley {number}: {positions} positions, {dead_ends} dead ends")
  if dead_ends > 0 { panic("a valley has a dead end") }
}
