// Makes the wild valley that a mark names, by drafting valleys until one is worth singing.
//
// Players keep marks, so no edit may change what one gives. That covers the order of the draws and
// of the lists here and in terrain.stet, and how animals move. Tests pin some valleys.
import random { Rng }
import ./animal { Kind }
import ./marks { Mark }
import ./night { Call, Night }
import ./songs { Verse }
import ./survey { Survey }
import ./terrain
import ./valleys { Valley }
import ./voice { Drone, Harmonic, Sound }

const min_song_breaths = 8
const max_song_breaths = 24

// This bounds the wait, at about 0.2 s. One draft in 220 is kept at depth 6, and more elsewhere, so
// the odds that any mark at all uses these up are about one in a trillion.
const max_drafts = 10_000

// Which wild valley a pair needs: a new one of some depth, or the one that a player's mark names.
pub type Request = fresh(valleys.Number) | marked(Mark)

pub type Wild {
  pub readonly request: Request,
  pub readonly mark: Mark,
  pub readonly valley: Clearable,
}
  claim if valley_of(@mark) returns named { @valley == named }
  claim @valley.has_ice() == (@mark.depth is 2 | 3 | 5 | 6)
  claim match @request {
    :fresh(depth) => @mark.depth == depth
    :marked(given) => @mark == given
  }

// A fresh valley takes `lot` as its serial.
pub fn Wild.new(request: Request, lot: marks.Serial) -> Wild {
  mark = match request {
    :fresh(depth) => Mark(depth, lot)
    :marked(given) => given
  }

  Wild { request, mark, valley: valley_of(mark) }
}

// Making a valley takes too long to do while the camps are held. So a change that needs one fails
// with this, and its caller makes the valley and tries the change again.
pub data Unmade { request: Request }

pub fn made_for(request: Request, ready: Wild?) -> Wild {
  if ready is some(made) and made.request == request { made } else { fail Unmade { request } }
}

// A valley whose old song has been sung through, and brought every animal home.
pub type Clearable = Valley where is_cleared_by_song(it)

fn is_cleared_by_song(valley: Valley) -> Bool {
  var tonight = valley.nightfall()
  for verse in valley.old_song {
    sound = Sound.at_pitch(verse.pitch) else return false
    for cue in verse.cues {
      if tonight.is_over() { return false }
      _ = tonight.breathe(match cue {
        :sing(stone) => Call { sound, from: tonight.land.stone(stone) else return false }
        :rest => Call { sound: :silence, from: tonight.stance }
      })
    }
  }

  tonight.herd.all(stray => stray.fate is :safe)
}

// This uses no port, so it can't depend on the server or the time.
pub fn valley_of(mark: Mark) -> Clearable uses nothing {
  claim result.has_ice() == (mark.depth is 2 | 3 | 5 | 6)

  search(mark, max_drafts)
    else Clearable.of(spares[mark.depth - 1])
    else panic("the build has sung each spare")
}

// The build makes these, so that even a mark whose drafts all fail has a valley. Each serial is one
// whose first draft is kept.
const spare_serials: List<marks.Serial> = [14, 9, 21, 3, 68, 213]

const spares: List<Valley> = List.filled_by(valleys.count, i => {
  search(Mark(i + 1, spare_serials[i]), drafts: 1) else panic("a spare's first draft wasn't kept")
})

fn search(mark: Mark, drafts: Int) -> Clearable? {
  claim if result is some(valley) { valley.has_ice() == valleys.numbered(mark.depth).has_ice() }

  var rng = mark.dice()
  model = valleys.numbered(mark.depth)

  // The words are chosen before there's any land or herd for them to give away.
  name = "{pick(edit rng, name_starts)} {pick(edit rng, name_ends)}"
  arrival = "{pick(edit rng, fog_lines)} {pick(edit rng, herder_lines)}"
  for _ in 0..drafts {
    draft = draft_like(model, edit rng) else continue
    old_song = song_if_worthy(draft) else continue
    return Clearable.of(Valley { ..draft, name, arrival, old_song }) else continue
  }

  none
}

fn pick(edit rng: Rng, choices: [Text]) -> Str { choices[rng.below(choices.size)] }

const all_pitches: List<Int> = Set.of(
  Drone.all.flat_map(drone => Harmonic.all.map(harmonic => voice.pitch_of(drone, harmonic)))
).keys()

// Returns a valley with no words or song yet, whose animals share pitches as the model's do.
fn draft_like(model: Valley, edit rng: Rng) -> Valley? {
  claim if result is some(draft) { draft.has_ice() == model.has_ice() }

  old_pitches = model.pitches()
  pitches = rng.sample(all_pitches, old_pitches.size)
  if not takes_both_voices(pitches) { return none }

  var strays = List<(Kind, Int)>()
  for i, kind in rng.sample(Kind.all, model.strays.size) {
    shared = old_pitches.find(model.strays[i].1) else panic("each of its pitches is listed")
    strays.push((kind, pitches[shared]))
  }

  stones = "123456789".bytes.filter(label => model.map.any(row => row.has(label)))
  letters = strays.map(((kind, _)) => kind.letter)
  map = try terrain.draw_map(edit rng, model.has_ice(), stones, letters)
  Valley { name: "", arrival: "", has_echo: model.has_echo, map, strays, old_song: [] }
}

// Whether each player has to change their note to sing all of these.
fn takes_both_voices(pitches: [Int]) -> Bool {
  ways = pitches.map(voice.ways_to_sing)
  Drone.all.all(held => ways.any(way => way.all(((drone, _)) => drone != held)))
    and Harmonic.all.all(held => ways.any(way => way.all(((_, harmonic)) => harmonic != held)))
}

// Returns a way to clear a valley, unless it has a dead end, or is too easy or too long.
fn song_if_worthy(draft: Valley) -> List<Verse>? {
  start = draft.nightfall()
  pitches = draft.pitches()
  if draft.has_ice() and not pitches.any(pitch => is_lost_from_home(start, pitch)) { return none }

  var ground = Survey(start), song = List<Verse>()
  for pitch in pitches { song.push(try ground.verse_for(pitch)) }
  if not min_song_breaths <= songs.breaths_in(song) <= max_song_breaths { return none }

  for pitch in pitches {
    if not ground.can_clear_from_home(pitch) { return song }
  }

  none
}

// Whether a pair who just stand at home and sing this pitch will lose an animal.
fn is_lost_from_home(start: Night, pitch: Int) -> Bool {
  sound = Sound.at_pitch(pitch) else panic("every stray's pitch can be sung")
  var tonight = copy start
  for _ in 0..min_song_breaths { _ = tonight.breathe(Call { sound, from: start.stance }) }

  tonight.count(:lost) > 0
}

// None of these words speaks of ice, cliffs, animals or directions, so any of them suits any
// valley.
const name_starts: List<Text> = [
  "The Far", "The Unnamed", "The Listening", "The Sleeping", "The Gray", "The Windless",
  "The Forgotten", "The Moonless", "Juniper", "Wormwood", "Cedar", "Willow",
  "Raven", "Owl's", "Grandmother's", "Nobody's",
]

const name_ends: List<Text> = [
  "Hollow", "Pasture", "Meadow", "Fold", "Valley", "Grazing",
  "Cradle", "Glen", "Bowl", "Heath", "Dell", "Wintering",
]

// An opening line is one of each of these, and has to fit in 80 columns.
const fog_lines: List<Text> = [
  "The fog here smells of juniper smoke.",
  "No path comes this far.",
  "The snow has not one footprint in it.",
  "The moon is only a stain on the fog.",
  "The wind stopped as you came in.",
  "Frost has furred every blade of grass.",
  "The fog was here first, and is patient.",
  "It is very still, and then more still.",
  "An owl begins, and thinks better of it.",
  "The dark seems older here.",
  "The fog parts, and closes behind you.",
  "Snow is falling, too fine to see.",
]

const herder_lines: List<Text> = [
  "Your breath hangs where you left it.",
  "You warm your throat with one low note.",
  "Your grandfather never spoke of it.",
  "You can't see your own sleeve.",
  "You tie a ribbon to a twig, for luck.",
  "Your boots sound like someone else's.",
  "You find that you are whispering.",
  "The tea in your flask has gone cold.",
  "You listen until your ears ring.",
  "You turn up your collar, and begin.",
  "You sprinkle a little milk, and wait.",
  "You feel that the night is listening.",
]
