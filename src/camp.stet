// One duet, and who may sit in its two seats.
import ./duet { Duet, Move, Outcome }
import ./valleys
import ./voice { Part }
import ./wild { Wild }

// Each connection gets one, which is never used again.
pub type PlayerId = Int

pub type Denial = seat_taken | has_seen_other_part

pub type Camp {
  pub readonly pair: Duet,
  pub readonly singers: Map<Part, PlayerId> = Map(),
  has_begun: Bool = false,
  witnesses: Map<PlayerId, Part> = Map(),  // who has had each part tonight, even if they've left
}
  // Until the ending, a player who has had one part can't come to have the other.
  claim every part: Part {
    if @singers.get(part) is some(id) { @witnesses.get(id) == part }
  }
  claim every method except [forget_witnesses] {
    old @pair.tonight.is_over() or every id, part in old @witnesses { @witnesses.get(id) == part }
  }

pub fn Camp.new(valley: valleys.Number) -> Camp { Camp { pair: Duet(valley) } }

// Seats a player, or returns why not. A pair begins in the deeper of the valleys that they ask for.
pub fn Camp.admit(edit self, id: PlayerId, part: Part, valley: valleys.Number) -> Denial? {
  require @singers.get(part.other()) != id

  // A free seat is denied to nobody else.
  claim (result is none)
    == (not (old @singers).has(part)
      and (old @pair.tonight.is_over() or (old @witnesses).get(id) != part.other()))
  claim if result is none { @singers.get(part) == id } else { identical(self, old self) }
  claim @singers.get(part.other()) == (old @singers).get(part.other())

  if @singers.has(part) { return :seat_taken }
  if @witnesses.get(id) == part.other() and not @pair.tonight.is_over() {
    return :has_seen_other_part
  }

  if not @has_begun and valley > @pair.valley { @pair = Duet(valley) }
  @singers[part] = id
  @witnesses[id] = part
  if @singers.size == 2 { @has_begun = true }
  none
}

pub fn Camp.release(edit self, part: Part) {
  // Nobody inherits a choice.
  claim not @singers.has(part) and not @pair.has_chosen(:drone) and not @pair.has_chosen(:overtone)

  @singers.swap_remove(part)
  @pair.forget_choice()
}

pub fn Camp.play(edit self, part: Part, move: Move, ready: Wild?) -> Outcome {
  claim before Duet.play(_, who, played, _) { who == part and played == move }
  claim Duet.play.calls.size == 1
  claim if succeeds { Duet.play returned result }

  outcome = @pair.play(part, move, ready)
  if outcome is :night_fell(_) {
    @witnesses.retain((id, theirs) => @singers.get(theirs) == id)
  }

  outcome
}

// Keeps a camp from growing while one player holds it and others come and go.
pub fn Camp.forget_witnesses(edit self, is_connected: fn(PlayerId) -> Bool) {
  claim every id, part in old @witnesses {
    if is_connected(id) { @witnesses.get(id) == part }
  }

  @witnesses.retain((id, part) => @singers.get(part) == id or is_connected(id))
}

test "a camp remembers only the witnesses who are still connected" {
  var camp = Camp(1)
  for id in 1..=9 {
    expect camp.admit(id, :drone, 1) is none
    camp.release(:drone)
  }

  camp.forget_witnesses(id => id == 4)
  expect camp.witnesses.keys() == [4]
  expect camp.admit(4, :overtone, 1) == :has_seen_other_part
}
