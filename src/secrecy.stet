// Proves that what a player is shown can't depend on their partner's drawing or waiting choice,
// or on a wild valley's mark. Each proof compares two duets that differ only in those. Nothing
// calls this code.
import ./drawing
import ./duet { Duet, Move, Outcome }
import ./hearing
import ./screen { Occasion }
import ./voice { Part }

// Two wild valleys may have the same words, and differ in their marks, maps, herds and songs.
spec fn have_one_heading(a: Duet, b: Duet) -> Bool {
  match (a.site, b.site) {
    (:old(one), :old(other)) => one == other
    (:wild(one), :wild(other)) => one.mark.depth == other.mark.depth
      and one.valley.name == other.valley.name
      and one.valley.arrival == other.valley.arrival
      and one.valley.has_echo == other.valley.has_echo
      and (one.request is :marked(_)) == (other.request is :marked(_))
    else => false
  }
}

// Before an ending, this is all that a player may know: their own drawing, and what both are told.
spec fn seem_alike(a: Duet, b: Duet, part: Part) -> Bool {
  not a.tonight.is_over()
    and not b.tonight.is_over()
    and drawing.look_alike(a.tonight, b.tonight, part)
    and have_one_heading(a, b)
    and a.tally == b.tally
    and a.tonight.breaths == b.tonight.breaths
    and a.tonight.count(:astray) == b.tonight.count(:astray)
    and a.tonight.echo?.sound == b.tonight.echo?.sound
}

pub proof fn looking_tells_no_more(a: Duet, b: Duet, part: Part) {
  require seem_alike(a, b, part)

  claim if screen.look(a, part) returns first {
    if screen.look(b, part) returns second { first == second }
  }
}

pub proof fn arriving_tells_no_more(a: Duet, b: Duet, part: Part) {
  require seem_alike(a, b, part)

  claim if screen.arrive(a, part) returns first {
    if screen.arrive(b, part) returns second { first == second }
  }
}

pub proof fn a_report_tells_no_more(a: Duet, b: Duet, part: Part, in_a: Outcome, in_b: Outcome) {
  require seem_alike(a, b, part)
  require in_a == in_b
    or (in_a is :breathed(one) and in_b is :breathed(other) and hearing.sound_alike(one, other))

  claim if screen.report(a, part, in_a) returns first {
    if screen.report(b, part, in_b) returns second { first == second }
  }

  looking_tells_no_more(a, b, part)
  if in_a is :breathed(one) and in_b is :breathed(other) {
    hearing.only_a_bearing_is_heard(one, other)
  }
}

// `compose` makes every screen that's sent, so this is the rule, and the three above lead up to it.
pub proof fn no_screen_tells_more(a: Duet, b: Duet, part: Part, in_a: Occasion, in_b: Occasion) {
  require seem_alike(a, b, part)
  require in_a == in_b
    or (in_a is :move(:breathed(one))
      and in_b is :move(:breathed(other))
      and hearing.sound_alike(one, other))

  claim if screen.compose(a, part, in_a) returns first {
    if screen.compose(b, part, in_b) returns second { first == second }
  }

  looking_tells_no_more(a, b, part)
  arriving_tells_no_more(a, b, part)
  if in_a is :move(one) and in_b is :move(other) { a_report_tells_no_more(a, b, part, one, other) }
}

// A refusal costs no breath, so it mustn't let a player ask about the valley, or their partner.
pub fn a_refusal_tells_no_more(edit a: Duet, edit b: Duet, part: Part, move: Move) -> Bool {
  proved require seem_alike(a, b, part)
  claim succeeds and result

  in_a = a.play(part, move)
  in_b = b.play(part, move)
  in_a is not :refused(_) or in_a == in_b
}
