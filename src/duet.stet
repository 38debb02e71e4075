// Two players' way through the valleys. Each chooses in secret, and nothing happens until both
// have.
import ./night { Answer, Call, Night }
import ./sites { Site }
import ./valleys
import ./voice { Drone, Harmonic, Part, Sound }
import ./wild { Wild }

// A stone is given by its label. With none, the herder stays put.
pub type Move = hum(Drone, stone: u8?) | shape(Harmonic) | rest(stone: u8?) | dawn | go(Way)

// Where to go after an ending.
pub type Way = next | wander | again

pub type Refusal = not_your_part | no_such_stone | night_is_over | night_is_not_over

pub data Breath {
  call: Call,
  echo: Sound?,
  answers: List<Answer>,
  has_walked: Bool,
  is_dawn_wanted: Bool,  // by just one of the two
}

pub type Outcome =
  | refused(Refusal)
  | held
  | breathed(Breath)
  | dawned
  | night_fell(winner: Way?)  // There's a winner only if the two chose differently.
  | finished

// Counts each depth that the pair has left behind, by its last night.
pub data Tally { strays: Int = 0, safe: Int = 0, breaths: Int = 0 }

pub type Duet {
  pub readonly site: Site,
  pub readonly tonight: Night,
  pub readonly tally: Tally = Tally {},
  first_choice: (Part, Move)? = none,  // private, so that nothing that's shown can depend on it
}
  claim if @first_choice is some((who, move)) { is_allowed(@tonight, who, move) }

pub fn Duet.new(take site: Site) -> Duet { Duet { tonight: site.nightfall(), site } }

pub spec fn Duet.has_chosen(self, part: Part) -> Bool {
  @first_choice is some((who, _)) and who == part
}

spec fn Duet.choice_of(self, part: Part) -> Move? {
  if @first_choice is some((who, move)) and who == part { move } else { none }
}

pub fn Duet.forget_choice(edit self) { @first_choice = none }

// The moves that `help` offers each part.
spec fn is_allowed(tonight: Night, part: Part, move: Move) -> Bool {
  is_ending = tonight.is_over()
  match move {
    :go(_) => is_ending
    :dawn | :rest(none) => not is_ending
    :shape(_) => not is_ending and part is :overtone
    :hum(_, none) => not is_ending and part is :drone
    :hum(_, some(label)) | :rest(some(label)) =>
      not is_ending and part is :drone and tonight.land.stone(label) is not none
  }
}

// The drone's note from the drone's stone, with the overtone's harmonic on it.
spec fn is_chosen_call(call: Call, tonight: Night, below: Move, above: Move) -> Bool {
  is_chosen_sound = match (below, above) {
    (:hum(drone, _), :shape(harmonic)) => call.sound == :full(drone, harmonic)
    (:hum(drone, _), _) => call.sound == :bare(drone)
    else => call.sound is :silence
  }

  is_chosen_sound and match below {
    :hum(_, some(label)) | :rest(some(label)) => tonight.land.stone(label) == call.from
    else => call.from == tonight.stance
  }
}

// What has to come of two choices, during a night.
spec fn is_sung(outcome: Outcome, tonight: Night, below: Move, above: Move) -> Bool {
  if below is :dawn and above is :dawn { return outcome is :dawned }

  outcome is :breathed(breath)
    and is_chosen_call(breath.call, tonight, below, above)
    and breath.echo == tonight.echo?.sound
    and breath.has_walked == (breath.call.from != tonight.stance)
    and breath.is_dawn_wanted == (below is :dawn or above is :dawn)
}

// `again` keeps that very valley and `wander` takes a fresh one, while `next` stays wild or old.
spec fn Duet.has_gone_on(self, before: Duet, one: Way, other: Way, winner: Way?) -> Bool {
  is_fresh = @site is :wild(made) and made.request == :fresh(made.mark.depth)
  if one is :again or other is :again {
    @site == before.site
      and @tally == before.tally
      and (if one == other { winner is none } else { winner is some(:again) })
  } else if one is :wander or other is :wander {
    is_fresh
      and @tally == before.tally
      and (if one == other { winner is none } else { winner is some(:wander) })
  } else {
    winner is none and if before.site is :old(_) { @site is :old(_) } else { is_fresh }
  }
}

fn stone_of(move: Move) -> u8? {
  match move {
    :hum(_, stone) | :rest(stone) => stone
    :shape(_) | :dawn | :go(_) => none
  }
}

fn refusal(tonight: Night, part: Part, move: Move) -> Refusal? {
  // Otherwise the overtone could map the stones by asking to stand on them.
  claim if part is :overtone { result != Refusal.no_such_stone }

  is_after_ending = move is :go(_)
  if tonight.is_over() {
    return if is_after_ending { none } else { :night_is_over }
  }

  if is_after_ending { return :night_is_not_over }

  match part {
    :drone if move is :shape(_) => :not_your_part
    :drone if stone_of(move) is some(label) and tonight.land.stone(label) is none => :no_such_stone
    :overtone if move is :hum(_, _) | :rest(some(_)) => :not_your_part
    else => none
  }
}

// Takes one player's choice, which replaces their earlier one if their partner hasn't chosen yet.
// It fails with `wild.Unmade`, and changes nothing, if it leads to a wild valley that isn't
// `ready`.
pub fn Duet.play(edit self, part: Part, move: Move, ready: Wild? = none) -> Outcome {
  // Only a second choice that leads to a new wild valley can fail, and not once that's ready.
  claim if fails { identical(self, old self) and @tonight.is_over() }
  claim if fails {
    move is :go(mine)
      and @choice_of(part.other()) is some(:go(theirs))
      and mine is not :again
      and theirs is not :again
      and (mine is :wander or theirs is :wander or @site is :wild(_))
      and not (ready?.request is some(:fresh(depth))
        and depth == @site.depth() + Int(mine is :next and theirs is :next))
  }

  // Alone, a player can change nothing that either of them sees.
  claim if not (old self).has_chosen(part.other()) { succeeds and result is :held | :refused(_) }
  claim if succeeds and result is :held | :refused(_) {
    @tonight == old @tonight and @site == old @site
  }

  // A move is refused just if it isn't allowed, and then any earlier choice stands.
  claim (succeeds and result is :refused(_)) == not is_allowed(old @tonight, part, move)
  claim if succeeds and result is :refused(_) { identical(self, old self) }

  // What's sung is this move and the partner's latest, and the night takes just that breath.
  claim if succeeds and result is :held { @choice_of(part) == move }
  claim if succeeds
      and (old self).choice_of(part.other()) is some(theirs)
      and result is not :refused(_) {
    (below, above) = if part is :drone { (move, theirs) } else { (theirs, move) }
    if old @tonight.is_over() {
      result is :night_fell(_) | :finished
        and @site.depth()
          == (old @site).depth()
            + Int(result is :night_fell(_) and move is :go(:next) and theirs is :go(:next))
    } else {
      is_sung(result, old @tonight, below, above) and @site == old @site
    }
  }

  claim if succeeds and result is :breathed(breath) {
    @tonight == (old @tonight).after(breath.call)
  }

  claim if succeeds and result is :dawned {
    @tonight.is_over() and @tonight.herd == old @tonight.herd
  }

  claim if succeeds and result is :night_fell(_) {
    match @site {
      :old(number) => @tonight == valleys.numbered(number).nightfall()
      :wild(made) => @tonight == made.valley.nightfall()
    }
  }

  claim if succeeds and result is :night_fell(winner) {
    move is :go(mine)
      and (old self).choice_of(part.other()) is some(:go(theirs))
      and @has_gone_on(old self, mine, theirs, winner)
  }

  // A choice is held only until the partner's, and is never used twice.
  claim if succeeds and result is :held {
    @has_chosen(part) and not (old self).has_chosen(part.other())
  }

  claim if succeeds and result is not :held | :refused(_) {
    not @has_chosen(:drone) and not @has_chosen(:overtone)
  }

  if refusal(@tonight, part, move) is some(reason) { return :refused(reason) }
  if @first_choice is some((who, theirs)) and who != part {
    if move is :go(one) and theirs is :go(other) { return @move_on(one, other, ready) }
    @first_choice = none
    return if part is :drone { @sing(move, theirs) } else { @sing(theirs, move) }
  }

  @first_choice = (part, move)
  :held
}

// `play` claims what comes of this, by `is_sung`.
fn Duet.sing(edit self, below: Move, above: Move) -> Outcome {
  proved require @first_choice is none

  claim result is :breathed(_) | :dawned

  if below is :dawn and above is :dawn {
    @tonight.wait_for_dawn()
    return :dawned
  }

  drone: Drone? = if below is :hum(chosen, _) { chosen } else { none }
  harmonic: Harmonic? = if above is :shape(chosen) { chosen } else { none }
  from = match stone_of(below) {
    some(label) => @tonight.land.stone(label) else panic("the stone was checked when it was chosen")
    none => @tonight.stance
  }

  call = Call { sound: voice.blend(drone, harmonic), from }
  echo = @tonight.echo?.sound
  has_walked = from != @tonight.stance
  answers = @tonight.breathe(call)
  is_dawn_wanted = below is :dawn or above is :dawn
  :breathed(Breath { call, echo, answers, has_walked, is_dawn_wanted })
}

// Nobody is taken from a valley that they want to try again, or from a depth that they want more
// of.
table winner_of(one: Way, other: Way) -> Way {
  :again  | _       => :again
  _       | :again  => :again
  :wander | _       => :wander
  _       | :wander => :wander
  :next   | :next   => :next
}

type Destination = valley(Site) | home

fn destination(from: Site, way: Way, ready: Wild?) -> Destination {
  match way {
    :again => :valley(from)
    :wander => :valley(:wild(wild.made_for(:fresh(from.depth()), ready)))
    :next => {
      deeper = valleys.Number.of(from.depth() + 1) else return :home
      match from {
        :old(_) => :valley(:old(deeper))
        :wild(_) => :valley(:wild(wild.made_for(:fresh(deeper), ready)))
      }
    }
  }
}

fn Duet.move_on(edit self, one: Way, other: Way, ready: Wild?) -> Outcome {
  claim if succeeds { result is :night_fell(_) | :finished }

  way = winner_of(one, other)
  beyond = destination(@site, way, ready)  // This may fail, so it comes before any change.
  @first_choice = none
  if way is :next {
    @tally.strays += @tonight.herd.size
    @tally.safe += @tonight.count(:safe)
    @tally.breaths += @tonight.breaths
  }

  :valley(site) = take beyond else return :finished
  @tonight = site.nightfall()
  @site = site
  :night_fell(if one == other { none } else { way })
}
