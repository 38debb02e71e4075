import ./night { Call }
import ./plain_singing { sound_of }
import ./valleys

// Sings the same overtone from home for some breaths.
fn after_calling(valley: valleys.Number, sound: voice.Sound, breaths: Int) -> Night {
  var tonight = valleys.numbered(valley).nightfall()
  for _ in 0..breaths { _ = tonight.breathe(Call { sound, from: tonight.stance }) }
  tonight
}

fn shown(tonight: Night, part: Part) -> Text {
  drawing = drawing_for(tonight, part)
  (drawing.rows + drawing.legend).join("\n")
}

test "the drone sees the land, and the ice cracking" {
  expect shown(after_calling(2, :full(:low, :eighth), 2), :drone) == """
    +---------------------------------------------+
    |###### .  .  .  .  .  .  .  .  .  .  . ######|
    |### .  .  1  .  .  .  .  .  .  .  3  .  . ###|
    | .  .  .  .  . ~~~~~~~~~~~~~~~ .  .  .  .  . |
    |[H] .  .  . ~~~~~~~~~~~~~~~~~~~*~ .  .  .  . |
    | .  .  .  . ~~~~~~~~~~~~~~~~~~ .  .  .  .  . |
    |### .  .  .  2 ~~~~~~~~~ .  .  .  .  .  . ###|
    |###### .  .  .  .  .  .  .  .  .  .  4 ######|
    +---------------------------------------------+
    [ ] you   H home   1 a stone   ### cliff   ~~~ thin ice
     *  THE ICE IS CRACKING under something. A step onto more ice will break it.
    """
}

test "the overtone sees the herd, and nothing of the ice under it" {
  expect shown(after_calling(2, :full(:low, :eighth), 2), :overtone) == """
    +---------------------------------------------+
    |                                             |
    |                                             |
    |                                        .    |
    |                               Y  .  .       |
    |                                        G    |
    |                                             |
    |                                             |
    +---------------------------------------------+
    Y yak      walks toward 960 Hz: 8 over low
    G goat     walks toward 1500 Hz: 10 over mid
    """
}

test "the ending overlays the two, for both players" {
  var tonight = after_calling(2, :full(:low, :eighth), 3)
  tonight.wait_for_dawn()
  expect shown(tonight, each(Part.all)) == """
    +---------------------------------------------+
    |######                                 ######|
    |###       1                       3       ###|
    |               ~~~~~~~~~~~~~~~          y    |
    | H          ~~~~~~~~~~~~~~~~O~~y~ y  y       |
    |            ~~~~~~~~~~~~~~~~~~          G    |
    |###          2 ~~~~~~~~~                  ###|
    |######                               4 ######|
    +---------------------------------------------+
    H home   ### cliff   ~~~ thin ice   small letters are tracks
    Y yak      960 Hz, went through the ice at O
    G goat     1500 Hz, was still out at dawn
    """
}

test "the blueprint shows where the echo will sing from" {
  rows = drawing_for(after_calling(4, :bare(:low), 1), :drone).rows
  expect rows[7] == "|######### . [H] . ### .  .  . (.) . #########|"
}

test "the blueprint shows the echo when it will sing from the herder's own stone" {
  start = valleys.numbered(5).nightfall()
  from = start.land.stone('2') else panic("no stone")
  drawing = drawing_for(start.after(Call { sound: :bare(:low), from }), :drone)
  expect drawing.rows[4] == "| .  . ~~~~~~~~~~~~~~~[2) . ~~~~~~~~~~~~ .  . |"
  expect drawing.legend.last() == "[ ) you, and where the other singer will be, this breath"
}

// A lake with a hole in it, where the goat and the yak both stepped.
fn holed_lake(yak: animal.Fate) -> Night {
  spot = Spot { x: 10, y: 3 }
  herd: List<Animal> = [
    Animal { kind: :goat, pitch: 1500, spot, fate: :lost },
    Animal { kind: :yak, pitch: 960, spot, fate: yak },
    Animal { kind: :ewe, pitch: 1200, spot: Spot { x: 13, y: 3 } },
  ]
  Night(valleys.numbered(2).nightfall().land, herd, has_echo: true)
}

test "a crack shows over a hole, and where either singer stands" {
  (singer_x, drawn) = each((0, "~*~"), (4, "(*)"), (10, "[*]"))
  tonight = holed_lake(:astray).after(Call { sound: :bare(:low), from: Spot { x: singer_x, y: 3 } })
  drawing = drawing_for(tonight, :drone)
  expect drawing.rows[4][31..34] == drawn
  expect drawing.legend[2..] == [crack_warning]
}

test "a hole alone is no warning, and the blue says who is gone" {
  for_drone = shown(holed_lake(:lost), :drone)
  expect for_drone.contains("~O~") and not for_drone.contains("*")

  for_overtone = shown(holed_lake(:lost), :overtone)
  expect for_overtone.contains("Y yak      is gone") and for_overtone.count("Y") == 1
}

test "a spot is three characters wide, however many animals share it" {
  expect cell_of("RYMF"[..each(0..=4)], "~").size == 3
}

const crowding_song: List<(Int, u8)> = [
  (1800, '3'),
  (1800, '1'),
  (1800, '3'),
  (1200, 'H'),
  (720, '4'),
  (1440, '2'),
  (1200, '3'),
  (1440, '4'),
  (1200, '3'),
  (1440, '3'),
]

test "the blue shows all four animals when they've been called to one spot" {
  var tonight = valleys.numbered(6).nightfall()
  for (pitch, label) in crowding_song {
    from = tonight.land.stone(label) else panic("no stone")
    _ = tonight.breathe(Call { sound: sound_of(pitch), from })
  }

  expect shown(tonight, :overtone).contains("RY+ is RYMF, all on one spot")
}

// A valley's night, with its animals put on these spots. Any others stay where they began.
fn scattered(number: valleys.Number, places: [(Spot, animal.Fate)]) -> Night {
  start = valleys.numbered(number).nightfall()
  var herd = copy start.herd
  for i, (spot, fate) in places.first_items(herd.size) {
    herd[i] = Animal { ..herd[i], spot, fate }
  }

  Night(start.land, herd, start.has_echo)
}

fn Drawing.cell(self, spot: Spot) -> Str { @rows[1 + spot.y][1 + 3 * spot.x..4 + 3 * spot.x] }

test "the blueprint marks each singer and each crack where it is, and nowhere else" (
  number: valleys.Number,
  places: [(Spot, animal.Fate)],
  from: Spot,
) {
  tonight = scattered(number, places).after(Call { sound: :bare(:low), from })
  if tonight.is_over() { return }

  drawing = drawing_for(tonight, :drone)
  for y in 0..land.height {
    for x in 0..land.width {
      spot = Spot { x, y }
      cell = drawing.cell(spot)
      expect cell.has('[') == (spot == from)
      expect cell.has(')') == (spot == tonight.echo?.from)

      has_stray = tonight.herd.any(stray => stray.fate is :astray and stray.spot == spot)
      expect cell.has('*') == (has_stray and tonight.land.at(spot) is :ice)
    }
  }
}

test "however holes and cracks overlap, the blueprint's legend lists just those that are drawn" {
  spots = [Spot { x: 5, y: 3 }, Spot { x: 11, y: 3 }]
  places = List.filled_by(3, _ => (each(spots), each(animal.Fate.astray, :lost)))
  start = scattered(5, places)
  tonight = start.after(Call { sound: :bare(:low), from: each(start.stance, spots[0]) })
  if tonight.is_over() { return }

  drawing = drawing_for(tonight, :drone)
  for symbol in ["O", "*"] {
    is_listed = drawing.legend.any(line => line.starts_with(" {symbol} "))
    expect is_listed == drawing.rows.any(row => row.contains(symbol))
  }

  for spot in spots {
    is_hole = places.has((spot, :lost)) and not places.has((spot, :astray))
    expect drawing.cell(spot).has('O') == is_hole
  }
}

// The symbols that a reader finds on a spot, with the legend's help.
fn Drawing.symbols_on(self, spot: Spot) -> Text {
  cell = @cell(spot)
  explained = @legend.filter_map(line => line.strip_prefix("{cell} is "))
  explained.first()?.cut(',').0 else cell
}

test "however the herd crowds together, each animal can be found on the blue and at the ending" (
  crowd: Spot,
  others: [(Spot, animal.Fate)],
) {
  first: List<(Spot, animal.Fate)> = [(crowd, each(:astray, :lost))]
  places = first + List.filled(each(0..=3), (crowd, animal.Fate.astray)) + others
  var tonight = scattered(each(1..=valleys.count), places)
  if each(false, true) { tonight.wait_for_dawn() }

  drawing = drawing_for(tonight, :overtone)
  for stray in tonight.herd {
    symbols = drawing.symbols_on(stray.spot)
    expect symbols.has(stray.kind.letter) == (stray.fate is :astray)
    if stray.fate is :lost and tonight.is_over() { expect symbols.has('O') }
  }
}
