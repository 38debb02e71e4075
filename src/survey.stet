// Searches a valley for dead ends, and for the shortest way home. It takes one pitch at a time, as
// `night.hears_only_its_pitch` allows, and is quick enough to run while a pair waits.
import ./animal { Animal }
import ./land { Land, Spot }
import ./night { Call, Night }
import ./songs { Cue, Verse }
import ./voice { Sound }

const spot_count = land.width * land.height

// A spot, counted row by row. Small numbers keep a search within a connection's memory.
type Place = u8 where it < spot_count

fn place_of(spot: Spot) -> Place { u8(spot.y * land.width + spot.x) }

fn spot_of(place: Place) -> Spot { Spot { x: place % land.width, y: place / land.width } }

// What the herder does in a breath: 0 to rest, 1 to sing from home, and from 2 on the other stones.
type Choice = u8
const resting: Choice = 0
const from_home: Choice = 1

// Where the one or two animals of a pitch stand, and the breath that the cliffs are about to
// return. A lone animal is given a partner that's already home.
data Position { first: Place, second: Place, echoed: Choice }

type Step = unknown | lost | to(Place)

pub type Survey {
  start: Night,
  choice_count: u8,
  steps: List<Step>,  // by place, echo and choice, each worked out when it's first needed
}

pub fn Survey.new(take start: Night) -> Survey {
  choice_count = u8(1 + start.land.stones.size)
  steps = List.filled(spot_count * Int(choice_count) * choice_count, Step.unknown)
  Survey { start, choice_count, steps }
}

// Every pitch moves its animals alike, so this one stands for them all.
const any_sound: Sound = :full(:low, :sixth)
const any_pitch = voice.pitch_of(:low, :sixth)

fn Survey.call_of(self, choice: Choice) -> Call {
  if choice == resting { return Call { sound: :silence, from: @start.stance } }
  Call { sound: any_sound, from: @start.land.stones[choice - from_home].spot }
}

fn Survey.cue_of(self, choice: Choice) -> Cue {
  if choice == resting { :rest } else { :sing(@start.land.stones[choice - from_home].label) }
}

fn Survey.work_out_step(self, place: Place, echoed: Choice, choice: Choice) -> Step {
  spot = spot_of(place)
  if @start.land.at(spot) is :home { return :to(place) }

  last = @call_of(echoed)
  echo = Call { sound: last.sound, from: last.from.mirrored() }
  stray = Animal { kind: :ewe, pitch: any_pitch, spot }
  answer = night.answer_of(stray, @start.land, @call_of(choice), echo) else return :to(place)
  if answer.animal.fate is :lost { :lost } else { :to(place_of(answer.animal.spot)) }
}

// Returns none if the animal is lost.
fn Survey.step(edit self, place: Place, echoed: Choice, choice: Choice) -> Place? {
  at = (Int(place) * @choice_count + echoed) * @choice_count + choice
  if @steps[at] is :unknown { @steps[at] = @work_out_step(place, echoed, choice) }
  if @steps[at] is :to(next) { next } else { none }
}

fn Survey.after(edit self, here: Position, choice: Choice) -> Position? {
  Position {
    first: try @step(here.first, here.echoed, choice),
    second: try @step(here.second, here.echoed, choice),
    echoed: if @start.has_echo { choice } else { resting },
  }
}

fn Survey.first_position(self, pitch: Int) -> Position {
  places = @start.herd.filter(stray => stray.pitch == pitch).map(stray => place_of(stray.spot))
  match places {
    [first] => Position { first, second: place_of(@start.stance), echoed: resting }
    [first, second] => Position { first, second, echoed: resting }
    else => panic("a pitch belongs to one animal or two")
  }
}

fn Survey.is_home(self, here: Position) -> Bool {
  here.first == here.second and @start.land.at(spot_of(here.first)) is :home
}

// What's known of a position. `sing` has the first breath of a shortest way home.
type Finding = unreached | unsolved | home | sing(Choice)

fn Position.index(self) -> Int { (Int(@echoed) * spot_count + @first) * spot_count + @second }

// Visits every position that a pitch's animals can reach alive, and returns a finding for each
// index. Returns none if any of them is a dead end.
fn Survey.chart(edit self, first: Position) -> List<Finding>? {
  var findings = List.filled(spot_count * spot_count * @choice_count, Finding.unreached)
  var to_visit: List<Position> = [first], unsolved = List<Position>()
  while to_visit.pop() is some(here) {
    if @is_home(here) {
      findings[here.index()] = :home
      continue
    }

    findings[here.index()] = :unsolved
    unsolved.push(here)
    var can_survive = false
    for choice in 0..@choice_count {
      next = @after(here, choice) else continue
      can_survive = true
      if findings[next.index()] is :unreached {
        findings[next.index()] = :unsolved
        to_visit.push(next)
      }
    }

    // Most dead ends are this plain, and stopping at once halves the time to find a deep valley.
    if not can_survive { return none }
  }

  // Each round solves the positions that are one breath further from home.
  while not unsolved.is_empty() {
    var solved = List<(Position, Choice)>()
    for here in unsolved {
      for choice in 0..@choice_count {
        if @after(here, choice) is some(next) and findings[next.index()] is :home | :sing(_) {
          solved.push((here, choice))
          break
        }
      }
    }

    if solved.is_empty() { return none }
    for (here, choice) in solved { findings[here.index()] = :sing(choice) }
    unsolved.retain(here => findings[here.index()] is :unsolved)
  }

  findings
}

// Returns a shortest way to bring a pitch's animals home. Returns none if there's none, or if some
// mistake short of a loss would leave none.
pub fn Survey.verse_for(edit self, pitch: Int) -> Verse? {
  var here = @first_position(pitch), cues = List<Cue>()
  findings = try @chart(here)
  while findings[here.index()] is :sing(choice) {
    cues.push(@cue_of(choice))
    here = @after(here, choice) else panic("a way home loses nobody")
  }

  Verse { pitch, cues }
}

// Whether a pitch's animals can all be brought in by resting and singing at home.
pub fn Survey.can_clear_from_home(edit self, pitch: Int) -> Bool {
  var to_visit: List<Position> = [@first_position(pitch)], seen = Set<Position>()
  while to_visit.pop() is some(here) {
    if @is_home(here) { return true }
    if not seen.add(here) { continue }
    for choice in [resting, from_home] { to_visit.push(@after(here, choice) else continue) }
  }

  false
}
