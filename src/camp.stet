// One duet, and who may sit in its two seats.
import ./duet { Duet, Move, Outcome }
import ./voice { Part }
import ./wild { Wild }
import ./wishes { Wish }

// Each connection gets one, which is never used again.
pub type PlayerId = Int

pub type Denial = seat_taken | has_seen_other_part | marks_differ

pub type Camp {
  pub readonly pair: Duet,
  pub readonly singers: Map<Part, PlayerId> = Map(),
  pub readonly askers: Set<Part> = Set(),  // who has asked to trade parts
  wish: Wish? = wishes.no_wish,  // what's been asked for, until two have met and the duet begins
  witnesses: Map<PlayerId, Part> = Map(),  // who has had each part tonight, even if they've left
}
  // Until the ending, a player who has had one part can't come to have the other.
  claim every part: Part {
    if @singers.get(part) is some(id) { @witnesses.get(id) == part }
  }
  claim every method except [forget_witnesses] {
    old @pair.tonight.is_over() or every id, part in old @witnesses { @witnesses.get(id) == part }
  }
  // Once two have met, nobody's wish counts again.
  claim if @singers.has(:drone) and @singers.has(:overtone) { @wish is none }
  claim every method { old @wish is not none or @wish is none }
  // A singer comes to have the other part only at an ending, and only if both have asked.
  claim every method {
    every part: Part {
      if (old @singers).get(part) is some(id) and @singers.get(part.other()) == id {
        (old @askers).has(:drone) and (old @askers).has(:overtone) and old @pair.tonight.is_over()
      }
    }
  }
  // Nobody is taken to have asked who didn't, and nobody inherits what another player asked for.
  claim every method except [ask_to_trade] {
    every part: Part {
      if @askers.has(part) { (old @askers).has(part) and @singers == old @singers }
    }
  }
  claim every part: Part {
    if @askers.has(part) { @singers.has(:drone) and @singers.has(:overtone) }
  }

// Nobody sees this duet, which is replaced when two players meet.
pub fn Camp.new() -> Camp { Camp { pair: Duet(:old(1)) } }

// Seats a player, or returns why not. It fails with `wild.Unmade` if the two are to begin in a wild
// valley that isn't `ready`.
pub fn Camp.admit(edit self, id: PlayerId, part: Part, wish: Wish, ready: Wild? = none) -> Denial? {
  require @singers.get(part.other()) != id

  claim if fails { wish is :wild(_) or old @wish is some(:wild(_)) }

  // A free seat is denied to nobody else.
  claim (fails or result is none)
    == (not (old @singers).has(part)
      and (old @pair.tonight.is_over() or (old @witnesses).get(id) != part.other())
      and not (old @wish is some(:wild(:marked(first)))
        and wish is :wild(:marked(second))
        and first != second))
  claim if succeeds and result is none {
    @singers.get(part) == id
  } else {
    identical(self, old self)
  }

  claim @singers.get(part.other()) == (old @singers).get(part.other())

  // If either gave a mark, the two begin at nightfall in the valley that it names.
  claim if succeeds and result is none and (old @singers).has(part.other()) {
    every asked in [old @wish else wishes.no_wish, wish] {
      if old @wish is not none and asked is :wild(:marked(mark)) {
        @pair.site is :wild(made) and made.mark == mark and @pair.tonight == made.valley.nightfall()
      }
    }
  }

  // A friend's wish waits for the other's.
  claim if succeeds
      and result is none
      and (old @singers).is_empty()
      and old @wish == wishes.no_wish {
    @wish == wish
  }

  // Whoever comes back to a kept night gets that night, whatever they ask for.
  claim if old @wish is none { succeeds and @pair == old @pair and @wish is none }

  if @singers.has(part) { return :seat_taken }
  if @witnesses.get(id) == part.other() and not @pair.tonight.is_over() {
    return :has_seen_other_part
  }

  if @wish is some(earlier) {
    agreed = wishes.combine(earlier, wish) else return :marks_differ
    if @singers.has(part.other()) {
      @pair = match agreed {
        :old(number) => Duet(:old(number))
        :wild(request) => Duet(:wild(wild.made_for(request, ready)))
      }

      @wish = none
    } else {
      @wish = agreed
    }
  }

  @singers[part] = id
  @witnesses[id] = part
  none
}

pub fn Camp.release(edit self, part: Part) {
  // Nobody inherits a choice.
  claim not @singers.has(part) and not @pair.has_chosen(:drone) and not @pair.has_chosen(:overtone)

  @singers.swap_remove(part)
  @pair.forget_choice()
  @askers.clear()
}

pub fn Camp.play(edit self, part: Part, move: Move, ready: Wild?) -> Outcome {
  claim before Duet.play(_, who, played, _) { who == part and played == move }
  claim Duet.play.calls.size == 1
  claim if succeeds { Duet.play returned result }

  // An offer stands until the next night begins.
  claim if succeeds and result is :night_fell(_) {
    @askers.is_empty()
  } else {
    @askers == old @askers
  }

  outcome = @pair.play(part, move, ready)
  if outcome is :night_fell(_) {
    @witnesses.retain((id, theirs) => @singers.get(theirs) == id)
    @askers.clear()
  }

  outcome
}

// Returns false if this player had asked already.
pub fn Camp.ask_to_trade(edit self, part: Part) -> Bool {
  require @singers.has(:drone) and @singers.has(:overtone)

  claim result == not (old @askers).has(part)
  claim @askers.has(part) and @askers.has(part.other()) == (old @askers).has(part.other())
  claim identical(@pair, old @pair) and identical(@singers, old @singers)

  @askers.add(part)
}

pub fn Camp.is_trade_agreed(self) -> Bool { @askers.has(:drone) and @askers.has(:overtone) }

// Makes an agreed trade, and returns whether it did. That waits for the ending, since each player
// would otherwise see the other's drawing.
pub fn Camp.trade_if_due(edit self) -> Bool {
  claim result
    == ((old @askers).has(:drone) and (old @askers).has(:overtone) and old @pair.tonight.is_over())
  claim if result {
    @askers.is_empty() and every part: Part {
      @singers.get(part) == (old @singers).get(part.other()) and not @pair.has_chosen(part)
    }
  } else {
    identical(self, old self)
  }

  // A trade moves no animal, and changes no count.
  claim @pair.tonight == old @pair.tonight and @pair.tally == old @pair.tally
  claim @pair.site == old @pair.site

  if not @is_trade_agreed() or not @pair.tonight.is_over() { return false }

  below: PlayerId = @singers.get(:drone) else panic("an asker is seated")
  above: PlayerId = @singers.get(:overtone) else panic("an asker is seated")
  @singers[:drone] = above
  @singers[:overtone] = below
  @witnesses[above] = :drone
  @witnesses[below] = :overtone
  @askers.clear()
  @pair.forget_choice()
  true
}

// Keeps a camp from growing while one player holds it and others come and go.
pub fn Camp.forget_witnesses(edit self, is_connected: fn(PlayerId) -> Bool) {
  claim every id, part in old @witnesses {
    if is_connected(id) { @witnesses.get(id) == part }
  }

  @witnesses.retain((id, part) => @singers.get(part) == id or is_connected(id))
}

test "a camp remembers only the witnesses who are still connected" {
  var camp = Camp()
  for id in 1..=9 {
    expect camp.admit(id, :drone, :old(1)) is none
    camp.release(:drone)
  }

  camp.forget_witnesses(id => id == 4)
  expect camp.witnesses.keys() == [4]
  expect camp.admit(4, :overtone, :old(1)) == :has_seen_other_part
}
