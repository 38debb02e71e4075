// A slow, plain search for dead ends, on real nights. It shares nothing with survey.stet.
import ./land { Spot }
import ./night { Call, Night }
import ./plain_singing { sound_of }

// All that matters to how the animals of one pitch will move from now on.
pub data Position { spots: List<Spot>, echo: Spot? }

fn position_of(tonight: Night) -> Position {
  Position { spots: tonight.herd.map(stray => stray.spot), echo: tonight.echo?.from }
}

// Visits every position that the animals of one pitch can reach alive, and returns those from which
// they can't all get home. To them, any other sound is the same as silence.
pub fn dead_ends(start: Night, pitch: Int) -> List<Position> {
  var calls = start.land.stones.map(stone => Call { sound: sound_of(pitch), from: stone.spot })
  calls.push(Call { sound: :silence, from: start.stance })

  first = Night(start.land, start.herd.filter(stray => stray.pitch == pitch), start.has_echo)
  var to_visit: List<Night> = [first], hopeful = List<Position>()
  var reached_from = Map.of_pairs([(position_of(first), List<Position>())])
  while to_visit.pop() is some(here) {
    if here.is_over() { hopeful.push(position_of(here)) }
    for call in calls {
      next = here.after(call)
      if next.count(:lost) > 0 { continue }
      if not reached_from.has(position_of(next)) { to_visit.push(next) }
      reached_from.get_or_insert(position_of(next), []).push(position_of(here))
    }
  }

  while hopeful.pop() is some(position) {
    hopeful.append(reached_from.swap_remove(position) else continue)
  }

  reached_from.keys()
}
