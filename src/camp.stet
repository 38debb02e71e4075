// One duet, and who may sit in its two seats.
import ./duet { Duet, Move, Outcome }
import ./voice { Part }
import ./wild { Wild }
import ./wishes { Wish }

// Each connection gets one, which is never used again.
pub type PlayerId = Int

pub type Denial = seat_taken | has_seen_other_part | marks_differ

// A camp gathers what's asked for until two players have met. From then on it keeps their duet,
// even while a seat is empty.
pub type Stage = gathering(Wish) | begun(Duet)

pub type Camp {
  pub readonly stage: Stage,
  pub readonly singers: Map<Part, PlayerId> = Map(),
  pub readonly askers: Set<Part> = Set(),  // who has asked to trade parts
  witnesses: Map<PlayerId, Part> = Map(),  // who has had each part tonight, even if they've left
}
  // Until the ending, a player who has had one part can't come to have the other.
  claim every part: Part {
    if @singers.get(part) is some(id) { @witnesses.get(id) == part }
  }
  claim every method except [forget_witnesses] {
    (old self).is_at_ending() or every id, part in old @witnesses { @witnesses.get(id) == part }
  }
  // Once two have met, nobody's wish counts again.
  claim if @singers.has(:drone) and @singers.has(:overtone) { @stage is :begun(_) }
  claim every method { old @stage is :gathering(_) or @stage is :begun(_) }
  // A singer comes to have the other part only at an ending, and only if both have asked.
  claim every method {
    every part: Part {
      if (old @singers).get(part) is some(id) and @singers.get(part.other()) == id {
        (old @askers).has(:drone) and (old @askers).has(:overtone) and (old self).is_at_ending()
      }
    }
  }
  // Nobody is taken to have asked who didn't, and nobody inherits what another player asked for.
  claim every method except [ask_to_trade] {
    every part: Part {
      if @askers.has(part) { (old @askers).has(part) and @singers == old @singers }
    }
  }
  claim every part: Part {
    if @askers.has(part) { @singers.has(:drone) and @singers.has(:overtone) }
  }

pub fn Camp.new() -> Camp { Camp { stage: :gathering(wishes.first_valley) } }

// Returns none until two have met.
pub fn Camp.pair(self) -> read Duet? {
  if @stage is :begun(pair) { pair } else { none }
}

pub fn Camp.is_at_ending(self) -> Bool {
  // Claims call this as well as the code, so it has one of its own.
  claim result == (@pair()?.tonight.is_over() == true)

  @stage is :begun(pair) and pair.tonight.is_over()
}

// Seats a player, or returns why not. It fails with `wild.Unmade` if the two are to begin in a wild
// valley that isn't `ready`.
pub fn Camp.admit(edit self, id: PlayerId, part: Part, wish: Wish, ready: Wild? = none) -> Denial? {
  require @singers.get(part.other()) != id

  claim if fails { wish is :wild(_) or old @stage is :gathering(:wild(_)) }

  // A free seat is denied to nobody else.
  claim (fails or result is none)
    == (not (old @singers).has(part)
      and ((old self).is_at_ending() or (old @witnesses).get(id) != part.other())
      and not (old @stage is :gathering(:wild(:marked(first)))
        and wish is :wild(:marked(second))
        and first != second))
  claim if succeeds and result is none {
    @singers.get(part) == id
  } else {
    identical(self, old self)
  }

  claim @singers.get(part.other()) == (old @singers).get(part.other())

  // If either gave a mark, the two begin at nightfall in the valley that it names.
  claim if succeeds
      and result is none
      and (old @singers).has(part.other())
      and old @stage is :gathering(earlier) {
    every asked in [earlier, wish] {
      if asked is :wild(:marked(mark)) {
        @stage is :begun(pair)
          and pair.site is :wild(made)
          and made.mark == mark
          and pair.tonight == made.valley.nightfall()
      }
    }
  }

  // A friend's wish waits for the other's.
  claim if succeeds
      and result is none
      and (old @singers).is_empty()
      and old @stage == :gathering(wishes.first_valley) {
    @stage == :gathering(wish)
  }

  // Whoever comes back to a kept night gets that night, whatever they ask for.
  claim if old @stage is :begun(_) { succeeds and @stage == old @stage }

  if @singers.has(part) { return :seat_taken }
  if @witnesses.get(id) == part.other() and not @is_at_ending() { return :has_seen_other_part }

  if @stage is :gathering(earlier) {
    agreed = wishes.combine(earlier, wish) else return :marks_differ
    have_met = @singers.has(part.other())
    @stage = if have_met { :begun(Duet(agreed.site(ready))) } else { :gathering(agreed) }
  }

  @singers[part] = id
  @witnesses[id] = part
  none
}

pub fn Camp.release(edit self, part: Part) {
  // Nobody inherits a choice.
  claim not @singers.has(part)
  claim if @stage is :begun(pair) {
    not pair.has_chosen(:drone) and not pair.has_chosen(:overtone)
  }

  @singers.swap_remove(part)
  if edit @stage is :begun(pair) { pair.forget_choice() }
  @askers.clear()
}

pub fn Camp.play(edit self, part: Part, move: Move, ready: Wild?) -> Outcome {
  claim before Duet.play(_, who, played, _) { who == part and played == move }
  claim Duet.play.calls.size == 1
  claim if succeeds { Duet.play returned result }

  // An offer stands until the next night begins.
  claim if succeeds and result is :night_fell(_) {
    @askers.is_empty()
  } else {
    @askers == old @askers
  }

  :begun(pair) = edit @stage else panic("nobody plays until two have met")
  outcome = pair.play(part, move, ready)
  if outcome is :night_fell(_) {
    @witnesses.retain((id, theirs) => @singers.get(theirs) == id)
    @askers.clear()
  }

  outcome
}

// Returns false if this player had asked already.
pub fn Camp.ask_to_trade(edit self, part: Part) -> Bool {
  require @singers.has(:drone) and @singers.has(:overtone)

  claim result == not (old @askers).has(part)
  claim @askers.has(part) and @askers.has(part.other()) == (old @askers).has(part.other())
  claim identical(@stage, old @stage) and identical(@singers, old @singers)

  @askers.add(part)
}

pub fn Camp.is_trade_agreed(self) -> Bool { @askers.has(:drone) and @askers.has(:overtone) }

// Makes an agreed trade, and returns whether it did. That waits for the ending, since each player
// would otherwise see the other's drawing.
pub fn Camp.trade_if_due(edit self) -> Bool {
  claim result
    == ((old @askers).has(:drone) and (old @askers).has(:overtone) and (old self).is_at_ending())
  claim if result {
    @askers.is_empty() and @stage is :begun(pair) and every part: Part {
      @singers.get(part) == (old @singers).get(part.other()) and not pair.has_chosen(part)
    }
  } else {
    identical(self, old self)
  }

  // A trade moves no animal, and changes no count.
  claim @pair()?.tonight == (old self).pair()?.tonight
  claim @pair()?.tally == (old self).pair()?.tally
  claim @pair()?.site == (old self).pair()?.site

  if not @is_trade_agreed() or not @is_at_ending() { return false }

  below: PlayerId = @singers.get(:drone) else panic("an asker is seated")
  above: PlayerId = @singers.get(:overtone) else panic("an asker is seated")
  @singers[:drone] = above
  @singers[:overtone] = below
  @witnesses[above] = :drone
  @witnesses[below] = :overtone
  @askers.clear()
  if edit @stage is :begun(pair) { pair.forget_choice() }
  true
}

// Keeps a camp from growing while one player holds it and others come and go.
pub fn Camp.forget_witnesses(edit self, is_connected: fn(PlayerId) -> Bool) {
  claim every id, part in old @witnesses {
    if is_connected(id) { @witnesses.get(id) == part }
  }

  @witnesses.retain((id, part) => @singers.get(part) == id or is_connected(id))
}

test "a camp remembers only the witnesses who are still connected" {
  var camp = Camp()
  for id in 1..=9 {
    expect camp.admit(id, :drone, :old(1)) is none
    camp.release(:drone)
  }

  camp.forget_witnesses(id => id == 4)
  expect camp.witnesses.keys() == [4]
  expect camp.admit(4, :overtone, :old(1)) == :has_seen_other_part
}
