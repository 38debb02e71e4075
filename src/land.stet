// The ground of a valley, and how an animal crosses it toward a voice.

pub const width = 15
pub const height = 7

pub type Column = Int where 0 <= it < width
pub type Row = Int where 0 <= it < height

// North is at the top, where y is 0.
pub data Spot { x: Column, y: Row }

// The square of the distance, which is enough to compare two.
pub fn Spot.distance_squared(self, other: Spot) -> Int {
  (@x - other.x) * (@x - other.x) + (@y - other.y) * (@y - other.y)
}

pub type Ground = firm | ice | cliff | home

// A place where the herder can stand. Home is one too, with the label 'H'.
pub data Stone { label: Label, spot: Spot }
pub type Label = u8 where it is 'H' | '1'..='9'  // so that it can't pass for another symbol

pub data Land { ground: [[Ground; width]; height], stones: List<Stone> }

// Returns where a symbol is on a map.
pub fn find_symbol(map: [Text], symbol: u8) -> Spot? {
  for y, row in map {
    if row.find(symbol) is some(x) { return Spot { x, y } }
  }

  none
}

// Reads a map of `#` for cliff, `~` for thin ice, `H` for home and digits for stones. Any other
// symbol is on firm ground.
pub fn Land.from_map(map: [Text]) -> Land {
  require map.size == height and map.all(row => row.size == width)

  var ground = [[Ground.firm; width]; height]
  for y in 0..height {
    for x in 0..width {
      ground[y][x] = match map[y][x] {
        '#' => :cliff
        '~' => :ice
        'H' => :home
        else => :firm
      }
    }
  }

  stones =
    "H123456789".bytes.filter_map(label => Stone { label, spot: try find_symbol(map, label) })
  Land { ground, stones }
}

pub fn Land.at(self, spot: Spot) -> Ground { @ground[spot.y][spot.x] }

pub fn Land.stone(self, label: u8) -> Spot? {
  claim (result is none) == @stones.all(stone => stone.label != label)
  claim if result is some(spot) {
    @stones.any(stone => stone.label == label and stone.spot == spot)
  }

  @stones.first_where(stone => stone.label == label)?.spot
}

// A pace is to a neighboring spot that's no cliff, and takes neither axis away from the voice.
pub spec fn Land.is_pace(self, from: Spot, to: Spot, voice: Spot) -> Bool {
  to != from
    and @ground[to.y][to.x] is not :cliff
    and is_step(from.x, to.x, voice.x)
    and is_step(from.y, to.y, voice.y)
}

spec fn is_step(from: Int, to: Int, goal: Int) -> Bool {
  to == from or (to == from + 1 and from < goal) or (to == from - 1 and from > goal)
}

pub spec fn Land.has_no_pace(self, from: Spot, voice: Spot) -> Bool {
  every to: Spot { not @is_pace(from, to, voice) }
}

// Returns the next pace toward a voice. It's straight at the voice if it can be, and otherwise
// along the cliff that's in the way. Animals feel a cliff, but can't tell ice from snow.
pub fn Land.pace_toward(self, from: Spot, voice: Spot) -> Spot? {
  // The rule: it takes a pace whenever there is one.
  claim if result is some(to) { @is_pace(from, to, voice) } else { @has_no_pace(from, voice) }

  // A call never drives an animal away. This follows from `is_pace`, but no other claim would
  // notice if that and the code both had a direction wrong.
  claim if result is some(to) { to.distance_squared(voice) < from.distance_squared(voice) }

  // It's diagonal whenever it can be.
  claim every to: Spot {
    if @is_pace(from, to, voice) and to.x != from.x and to.y != from.y { result == to }
  }

  east = voice.x - from.x
  south = voice.y - from.y
  straight = Spot { x: from.x + east.sign(), y: from.y + south.sign() }
  across = Spot { x: straight.x, y: from.y }
  along = Spot { x: from.x, y: straight.y }
  (second, third) = if east.abs() >= south.abs() { (across, along) } else { (along, across) }
  for to in [straight, second, third] {
    if to != from and @at(to) is not :cliff { return to }
  }

  none
}

// Where the cliffs seem to sing from: the same place on the valley's other side.
pub fn Spot.mirrored(self) -> Spot { Spot { x: width - 1 - @x, y: @y } }
