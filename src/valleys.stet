// The valleys, from the nearest to the deepest.
import ./animal { Animal, Kind }
import ./land { Land }
import ./night { Night }
import ./songs { Verse }

pub data Valley {
  name: Text,
  arrival: Text,  // Both players read this, so it mustn't say where anything is.
  has_echo: Bool = false,
  map: List<Text>,  // An animal starts at its letter. `Land.from_map` has the other symbols.
  strays: List<(Kind, Int)>,  // each with its pitch
  old_song: List<Verse>,  // one way to bring them all home
}

pub fn Valley.nightfall(self) -> Night {
  herd = @strays.map(((kind, pitch)) => {
    spot = land.find_symbol(@map, kind.letter) else panic("every stray is on its valley's map")
    Animal { kind, pitch, spot }
  })

  Night(Land.from_map(@map), herd, @has_echo)
}

pub fn Valley.has_ice(self) -> Bool { @map.any(row => row.has('~')) }

pub fn Valley.pitches(self) -> List<Int> { Set.of(@strays.map(((_, pitch)) => pitch)).keys() }

pub const count = 6
pub type Number = Int where 1 <= it <= count

pub fn numbered(number: Number) -> read Valley { all[number - 1] }

// All that both players may be told of a valley. It has nothing of the land or the herd.
pub data Lore { name: Text, arrival: Text, has_echo: Bool, old_song_breaths: Int }

pub fn Valley.lore(self) -> Lore {
  Valley { name, arrival, has_echo, old_song, .. } = self
  Lore { name, arrival, has_echo, old_song_breaths: songs.breaths_in(old_song) }
}

// Screens call this. It goes around `numbered`, since `screen.compose` claims never to use that, so
// that no screen can look a valley's map up by its number.
pub fn lore_of(number: Number) -> Lore { all[number - 1].lore() }

const all: List<Valley> = [
  Valley {
    name: "The Near Pasture",
    arrival: "The fog came down at milking time. You can still smell the stove from here.",
    map: [
      "###.........###",
      "#....1........#",
      ".......##...E..",
      ".H.....##......",
      ".......##......",
      "#......2......#",
      "###...G.....###",
    ],
    strays: [(:ewe, 1200), (:goat, 1620)],
    old_song: [Verse(1200, "H1HHHH"), Verse(1620, "HHH")],
  },
  Valley {
    name: "Larch Lake",
    arrival: "The water froze only two nights ago, and new snow has made it look like a field.",
    map: [
      "##...........##",
      "#..1.......3..#",
      ".....~~~~~...Y.",
      "H...~~~~~~~....",
      "....~~~~~~...G.",
      "#...2~~~......#",
      "##..........4##",
    ],
    strays: [(:yak, 960), (:goat, 1500)],
    old_song: [Verse(960, "H1H11HH"), Verse(1500, "H1H11HH")],
  },
  Valley {
    name: "The Slow River",
    arrival: "Somewhere the river is still moving, under a lid of its own making.",
    map: [
      "#.C..~~~...####",
      "#.....~~~....M#",
      "..1....~...2...",
      "###...~~~......",
      ".....~~~.....F.",
      "H..3.~~~..##...",
      "#....~~~~.4...#",
    ],
    strays: [(:camel, 1500), (:mare, 1080), (:foal, 1080)],
    old_song: [Verse(1500, "2HH"), Verse(1080, "1111HHH")],
  },
  Valley {
    name: "The Answering Wall",
    arrival: "You clear your throat. A moment later, across the valley, so does the rock.",
    has_echo: true,
    map: [
      "####.3.....####",
      "#........###..#",
      ".1.......#R....",
      "....2....###...",
      "......#........",
      "#.....#......Y#",
      "###.H.#.....###",
    ],
    strays: [(:reindeer, 1440), (:yak, 1350)],
    old_song: [Verse(1440, "1H3-1HH"), Verse(1350, "3-1HH")],
  },
  Valley {
    name: "Two Eyes",
    arrival: "There's no wind here, yet the fog keeps turning over, like something asleep.",
    has_echo: true,
    map: [
      "###.1.....4.###",
      "#.E........C..#",
      "...~~~....~~...",
      "..~~~~~2.~~~~..",
      "...~~~....~~~..",
      "#............G#",
      "###..H..3...###",
    ],
    strays: [(:ewe, 1200), (:camel, 1080), (:goat, 1800)],
    old_song: [Verse(1200, "1H3HH"), Verse(1080, "1H3HH"), Verse(1800, "H1HH")],
  },
  Valley {
    name: "Where the Snow Begins",
    arrival: "The stars have gone. The cliffs lean in so far that they must touch overhead.",
    has_echo: true,
    map: [
      "##R..#.......##",
      "#....#......M.#",
      ".........~~...F",
      ".~~~~...~~.~...",
      "1.~~.....~~.###",
      "#.....2...3.#Y.",
      "##.H......#...4",
    ],
    strays: [(:reindeer, 1440), (:yak, 1200), (:mare, 1800), (:foal, 1800)],
    old_song: [Verse(1440, "HH2H"), Verse(1200, "H2-HHH"), Verse(1800, "H24HHH")],
  },
]
