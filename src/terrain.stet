// Draws a new valley's map by chance: first its cliffs and ice, and then what stands on the rest.
// Whether it's worth singing is for wild.stet to judge.
import random { Rng }
import ./land { Spot, height, width }

// Anything smaller is a speck.
const min_patch_size = 3
const min_lake_size = 8

// How many paces apart things are put, at least.
const stone_spacing = 3
const stray_spacing = 2
const stray_to_home = 6

// The symbols are those of `Land.from_map`.
type Sketch { rows: [[u8; width]; height] = [['.'; width]; height] }

// Unlike `Rng.between`, `below` promises the same numbers in later releases.
fn roll(edit rng: Rng, low: Int, high: Int) -> Int { low + rng.below(high - low + 1) }

fn spot_at(x: Int, y: Int) -> Spot? { Spot { x: try land.Column.of(x), y: try land.Row.of(y) } }

fn Sketch.at(self, spot: Spot) -> u8 { @rows[spot.y][spot.x] }

// Paints part of a row, and leaves out whatever is beyond the valley's edge.
fn Sketch.paint(edit self, symbol: u8, west: Int, y: Int, length: Int) {
  for x in west..west + length {
    if spot_at(x, y) is some(spot) { @rows[spot.y][spot.x] = symbol }
  }
}

// Rounds off most of the corners with cliffs.
fn Sketch.add_rim(edit self, edit rng: Rng) {
  for (edge, inner) in [(0, 1), (height - 1, height - 2)] {
    for is_west in [true, false] {
      if rng.below(5) == 0 { continue }
      long = roll(edit rng, 2, 4)
      short = roll(edit rng, 1, long / 2)
      @paint('#', if is_west { 0 } else { width - long }, edge, long)
      @paint('#', if is_west { 0 } else { width - short }, inner, short)
    }
  }
}

// A wall runs north and south, and may be thick, or have an arm at one end.
fn Sketch.add_wall(edit self, edit rng: Rng) {
  x = roll(edit rng, 3, width - 4)
  length = roll(edit rng, 3, 4)
  top = roll(edit rng, 0, height - length)
  thickness = if rng.below(3) == 0 { 2 } else { 1 }
  for y in top..top + length { @paint('#', x, y, thickness) }

  if rng.below(2) == 0 {
    arm = roll(edit rng, 2, 3)
    west = if rng.below(2) == 0 { x } else { x + thickness - arm }
    @paint('#', west, if rng.below(2) == 0 { top } else { top + length - 1 }, arm)
  }
}

// A lake is widest in its middle rows.
fn Sketch.add_lake(edit self, edit rng: Rng, max_breadth: Int) {
  breadth = roll(edit rng, 4, max_breadth)
  west = roll(edit rng, 1, width - 1 - breadth)
  length = roll(edit rng, 3, 4)
  top = roll(edit rng, 0, height - length)
  for y in top..top + length {
    is_shore = y == top or y == top + length - 1
    from_west = if is_shore { roll(edit rng, 1, breadth / 3) } else { 0 }
    from_east = if is_shore { roll(edit rng, 1, breadth / 3) } else { rng.below(2) }
    @paint('~', west + from_west, y, breadth - from_west - from_east)
  }
}

// A river winds from north to south, and has one ford that's narrow enough to cross.
fn Sketch.add_river(edit self, edit rng: Rng) {
  ford = roll(edit rng, 1, height - 2)
  var middle = roll(edit rng, 5, width - 6)
  for y in 0..height {
    if y == ford { @paint('~', middle, y, 1) } else { @paint('~', middle - 1, y, 3) }
    middle += roll(edit rng, -1, 1)
  }
}

fn Sketch.add_water(edit self, edit rng: Rng) {
  match rng.below(3) {
    0 => @add_river(edit rng)
    1 => @add_lake(edit rng, max_breadth: 8)
    else => for _ in 0..2 { @add_lake(edit rng, max_breadth: 5) }
  }
}

const all_spots: List<Spot> =
  List.filled_by(width * height, i => Spot { x: i % width, y: i / width })

// Returns the size of each patch of these symbols, where a patch is joined side to side.
fn Sketch.patch_sizes(self, symbols: Str) -> List<Int> {
  var is_counted = [[false; width]; height], sizes = List<Int>(), to_visit = List<Spot>()
  for first in all_spots {
    var size = 0
    to_visit.push(first)
    while to_visit.pop() is some(spot) {
      if not symbols.has(@at(spot)) or replace(edit is_counted[spot.y][spot.x], true) { continue }
      size += 1
      for (east, south) in [(1, 0), (-1, 0), (0, 1), (0, -1)] {
        to_visit.push(spot_at(spot.x + east, spot.y + south) else continue)
      }
    }

    if size > 0 { sizes.push(size) }
  }

  sizes
}

// What's drawn later can cut what was drawn earlier into specks, or wall a corner off. And a
// valley needs some cliff, if only for the echo to come from.
fn Sketch.is_a_place(self) -> Bool {
  @rows.any(row => row.has('#'))
    and @patch_sizes(".~").size == 1
    and @patch_sizes("~").all(size => size >= min_lake_size)
    and ["#", "."].all(symbol => @patch_sizes(symbol).all(size => size >= min_patch_size))
}

fn paces_between(a: Spot, b: Spot) -> Int { max((a.x - b.x).abs(), (a.y - b.y).abs()) }

// Puts a symbol on free, firm ground that suits it, and returns none if there's none.
fn Sketch.put(edit self, edit rng: Rng, symbol: u8, suits: fn(Spot) -> Bool) -> Spot? {
  free = all_spots.filter(spot => @at(spot) == '.' and suits(spot))
  if free.is_empty() { return none }
  spot = free[rng.below(free.size)]
  @rows[spot.y][spot.x] = symbol
  spot
}

fn is_apart(spot: Spot, others: [Spot], paces: Int) -> Bool {
  others.all(other => paces_between(spot, other) >= paces)
}

// Returns a map with a home, these stones and these animals, or none if this try came out badly.
pub fn draw_map(edit rng: Rng, has_ice: Bool, stones: [u8], strays: [u8]) -> List<Text>? {
  claim if result is some(map) { map.any(row => row.has('~')) == has_ice }

  var sketch = Sketch {}
  if has_ice { sketch.add_water(edit rng) }
  walls = if has_ice { rng.below(2) } else { roll(edit rng, 1, 3) }
  for _ in 0..walls { sketch.add_wall(edit rng) }
  sketch.add_rim(edit rng)
  if not sketch.is_a_place() { return none }

  home = try sketch.put(edit rng, 'H', spot => spot.x < 4 or spot.x >= width - 4)
  var stood: List<Spot> = [home], herd = List<Spot>()
  for label in stones {
    stood.push(try sketch.put(edit rng, label, spot => is_apart(spot, stood, stone_spacing)))
  }

  for letter in strays {
    herd.push(try sketch.put(edit rng, letter, spot => {
      paces_between(spot, home) >= stray_to_home and is_apart(spot, herd, stray_spacing)
    }))
  }

  // The cliffs may have covered all the ice. This has to come after the last draw, since giving up
  // sooner would change the later drafts, and so the valleys, of marks that pass over this one.
  map = sketch.rows.map(row => row.utf8_lossy())
  if map.any(row => row.has('~')) == has_ice { map } else { none }
}
