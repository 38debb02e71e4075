// The three drawings of a night: the drone's blueprint, the overtone's blue, and the two overlaid.
import ./animal { Animal }
import ./land { Land, Spot }
import ./night { Night }
import ./voice { Part }

pub type Paper = blueprint | blue | overlay

pub data Drawing { paper: Paper, rows: List<Text>, legend: List<Text> }

// How one spot is drawn.
type Cell = Text where it.size == 3

const hole_note = " O  An animal was lost here. It's thin ice again."
const crack_warning = " *  THE ICE IS CRACKING under something. A step onto more ice will break it."

// The only way to a drawing, so that a player can't be handed the wrong one.
pub fn drawing_for(tonight: Night, part: Part) -> Drawing {
  claim (result.paper is :overlay) == tonight.is_over()

  // Until the ending, the overtone sees only the herd. The drone sees only the land and the
  // singers, and of the herd just what it does to the ice.
  claim if not tonight.is_over() and part is :overtone { result == blue(tonight.herd) }
  claim if not tonight.is_over() and part is :drone {
    result == blueprint(tonight.land, ice_damage(tonight), tonight.stance, tonight.echo?.from)
  }

  // The drone is warned of every animal on the ice, whatever else is on its spot.
  claim if not tonight.is_over() and part is :drone {
    every stray in tonight.herd {
      if is_on_ice(stray, tonight.land) {
        middle_of(result.rows, stray.spot) == '*' and result.legend.has(crack_warning)
      }
    }
  }

  // The drone's legend lists a hole or a crack just when one is drawn.
  claim if not tonight.is_over() and part is :drone {
    result.legend.has(hole_note) == has_symbol(result.rows, 'O')
      and result.legend.has(crack_warning) == has_symbol(result.rows, '*')
  }

  if tonight.is_over() { return overlay(tonight.land, tonight.herd) }
  match part {
    :drone => blueprint(tonight.land, ice_damage(tonight), tonight.stance, tonight.echo?.from)
    :overtone => blue(tonight.herd)
  }
}

// Whether two nights agree in all that one part may see. secrecy.stet proves that whole screens
// show no more.
pub spec fn look_alike(a: Night, b: Night, part: Part) -> Bool {
  match part {
    :drone => a.land == b.land
      and a.stance == b.stance
      and a.echo == b.echo
      and ice_damage(a) == ice_damage(b)
    :overtone => a.herd == b.herd
  }
}

spec fn is_on_ice(stray: Animal, ground: Land) -> Bool {
  stray.fate is :astray and ground.at(stray.spot) is :ice
}

// The character that's drawn in the middle of a spot.
spec fn middle_of(rows: [Text], spot: Spot) -> u8? {
  (try rows.get(1 + spot.y)).get(2 + 3 * spot.x)
}

spec fn has_symbol(rows: [Text], symbol: u8) -> Bool {
  any spot: Spot { middle_of(rows, spot) == symbol }
}

data IceDamage { cracks: List<Spot>, holes: List<Spot> }

fn ice_damage(tonight: Night) -> IceDamage {
  claim every spot in result.cracks { tonight.land.at(spot) is :ice }
  claim every spot in result.holes { tonight.land.at(spot) is :ice }
  claim every spot in result.cracks {
    any stray in tonight.herd { stray.fate is :astray and stray.spot == spot }
  }

  claim every spot in result.holes {
    any stray in tonight.herd { stray.fate is :lost and stray.spot == spot }
  }

  claim every stray in tonight.herd {
    if stray.fate is :astray and tonight.land.at(stray.spot) is :ice {
      result.cracks.has(stray.spot)
    }
  }

  on_ice = tonight.herd.filter(stray => tonight.land.at(stray.spot) is :ice)
  IceDamage {
    cracks: on_ice.filter(stray => stray.fate is :astray).map(stray => stray.spot),
    holes: on_ice.filter(stray => stray.fate is :lost).map(stray => stray.spot),
  }
}

fn framed_row(cells: [Cell]) -> Text {
  claim every x, cell in cells { result.get(2 + 3 * x) == cell[1] }

  var row = "|"
  for x, cell in cells {
    invariant row.size == 1 + 3 * x

    row.add(cell)
  }

  row + "|"
}

fn framed(cell: fn(Spot) -> Cell) -> List<Text> {
  claim every spot: Spot {
    if cell(spot) returns drawn { middle_of(result, spot) == drawn[1] }
  }

  edge = "+{"---".repeat(land.width)}+"
  var rows: List<Text> = [edge]
  for y in 0..land.height {
    invariant rows.size == 1 + y
    invariant every spot: Spot {
      if spot.y < y and cell(spot) returns drawn { middle_of(rows, spot) == drawn[1] }
    }

    rows.push(framed_row(List.filled_by(land.width, x => cell(Spot { x, y }))))
  }

  rows.push(edge)
  rows
}

fn stone_label(ground: Land, spot: Spot) -> Text? {
  stone = try ground.stones.first_where(stone => stone.spot == spot)
  "{Char(stone.label)}"
}

// What's drawn on each side of a spot's middle.
table shading(ground: land.Ground) -> Str {
  :cliff         => "#"
  :ice           => "~"
  :firm or :home => " "
}

// Centers one symbol between two of `side`. More symbols take the sides' places.
fn cell_of(symbols: Str, side: Str) -> Cell {
  match symbols.size {
    0 => side.repeat(3)
    1 => "{side}{symbols}{side}"
    2 => "{symbols}{side}"
    3 => symbols
    else => "{symbols[..2]}+"
  }
}

// Spells out, for a legend, the symbols that `cell_of` has no room for.
fn crowds(symbols_by_spot: [Text]) -> List<Text> {
  var lines = List<Text>()
  for symbols in symbols_by_spot {
    if symbols.size > 3 {
      lines.push_unique("{cell_of(symbols, " ")} is {symbols}, all on one spot")
    }
  }

  lines
}

// A crack is drawn over a hole, and between either singer's brackets.
fn blueprint_cell(ground: Land, damage: IceDamage, stance: Spot, echo: Spot?, spot: Spot) -> Cell {
  claim (result[1] == '*') == damage.cracks.has(spot)
  claim (result[1] == 'O') == (damage.holes.has(spot) and not damage.cracks.has(spot))

  side = shading(ground.at(spot))
  middle: Text = if damage.cracks.has(spot) {
    "*"
  } else if damage.holes.has(spot) {
    "O"
  } else {
    stone_label(ground, spot) else if side == " " { "." } else { side }
  }

  if spot == stance {
    if spot == echo { "[{middle})" } else { "[{middle}]" }
  } else if spot == echo {
    "({middle})"
  } else {
    cell_of(middle, side)
  }
}

fn blueprint(ground: Land, damage: IceDamage, stance: Spot, echo: Spot?) -> Drawing {
  claim every spot in damage.cracks {
    middle_of(result.rows, spot) == '*' and result.legend.has(crack_warning)
  }

  claim result.legend.has(hole_note) == has_symbol(result.rows, 'O')
  claim result.legend.has(crack_warning) == has_symbol(result.rows, '*')

  rows = framed(spot => blueprint_cell(ground, damage, stance, echo, spot))
  var legend: List<Text> = ["[ ] you   H home   1 a stone   ### cliff   ~~~ thin ice"]
  if echo == stance {
    legend.push("[ ) you, and where the other singer will be, this breath")
  } else if echo is not none {
    legend.push("( ) where the other singer will be, this breath")
  }

  if damage.holes.any(hole => not damage.cracks.has(hole)) { legend.push(hole_note) }
  if not damage.cracks.is_empty() { legend.push(crack_warning) }

  Drawing { paper: :blueprint, rows, legend }
}

fn letters(herd: [Animal], is_drawn: fn(Animal) -> Bool) -> Text {
  herd.filter(is_drawn).map(stray => "{Char(stray.kind.letter)}").join("")
}

fn astray_at(herd: [Animal], spot: Spot) -> Text {
  letters(herd, stray => stray.fate is :astray and stray.spot == spot)
}

fn name_of(stray: Animal) -> Text { "{Char(stray.kind.letter)} {stray.kind.name.pad_end(9)}" }

fn blue(herd: [Animal]) -> Drawing {
  rows = framed(spot => {
    here = astray_at(herd, spot)
    is_track = herd.any(stray => stray.fate is :astray and stray.tracks.has(spot))
    cell_of(if here.is_empty() and is_track { "." } else { here }, " ")
  })

  legend = herd.map(
    stray => name_of(stray) + match stray.fate {
      :astray => "walks toward {stray.pitch} Hz: {recipe(stray.pitch)}"
      :safe => "is home"
      :lost => "is gone"
    }
  )

  crowded = crowds(herd.map(stray => astray_at(herd, stray.spot)))
  Drawing { paper: :blue, rows, legend: legend + crowded }
}

fn recipe(pitch: Int) -> Text {
  ways = voice.ways_to_sing(pitch)
  ways.map(((drone, harmonic)) => "{harmonic.number} over {drone.name}").join(", or ")
}

fn overlay_symbols(ground: Land, herd: [Animal], spot: Spot) -> Text {
  var symbols = astray_at(herd, spot)
  if herd.any(stray => stray.fate is :lost and stray.spot == spot) { symbols.add("O") }
  symbols.add(stone_label(ground, spot) else "")
  if symbols.is_empty() {
    symbols = letters(herd, stray => stray.tracks.has(spot)).lower_ascii()
  }

  symbols
}

fn overlay(ground: Land, herd: [Animal]) -> Drawing {
  rows = framed(spot => cell_of(overlay_symbols(ground, herd, spot), shading(ground.at(spot))))

  var legend: List<Text> = ["H home   ### cliff   ~~~ thin ice   small letters are tracks"]
  for stray in herd {
    legend.push(
      name_of(stray) + match stray.fate {
        :astray => "{stray.pitch} Hz, was still out at dawn"
        :safe => "{stray.pitch} Hz, came home"
        :lost => "{stray.pitch} Hz, went through the ice at O"
      }
    )
  }

  trodden = herd.flat_map(stray => stray.tracks + [stray.spot])
  legend.append(crowds(trodden.map(spot => overlay_symbols(ground, herd, spot))))
  Drawing { paper: :overlay, rows, legend }
}
