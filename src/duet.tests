import ./marks { Mark }

// Plays both moves, in each order, and returns what came of them.
fn Duet.both(edit self, below: Move, above: Move) -> Outcome {
  moves = [(Part.drone, below), (Part.overtone, above)]
  first = each(0, 1)
  expect @play(moves[first].0, moves[first].1) == :held
  @play(moves[1 - first].0, moves[1 - first].1)
}

test "a breath joins the drone's note and stone with the overtone's harmonic" {
  var duet = Duet(:old(1))
  :breathed(breath) = duet.both(:hum(:mid, '1'), :shape(:eighth)) else panic("no breath")
  expect breath.call.sound.pitch() == 1200 and breath.call.from == duet.tonight.land.stone('1')
  expect breath.answers.map(answer => answer.animal.kind) == [:ewe]
}

test "a player can change their mind until their partner has chosen" {
  var duet = Duet(:old(1))
  expect duet.play(:drone, :hum(:mid, '1')) == :held
  expect duet.play(:drone, :hum(:high, none)) == :held
  expect duet.play(:drone, :hum(:low, '9')) == :refused(:no_such_stone)
  :breathed(breath) = duet.play(:overtone, :shape(:ninth)) else panic("no breath")
  expect breath.call.sound == :full(:high, :ninth) and not breath.has_walked
}

test "each player can make only their own part's moves" {
  var duet = Duet(:old(1))
  expect duet.play(:drone, :shape(:sixth)) == :refused(:not_your_part)
  theirs: Move = each(:hum(:low, none), :rest('1'), :rest('9'))
  expect duet.play(:overtone, theirs) == :refused(:not_your_part)
  expect duet.play(each(Part.all), :go(:next)) == :refused(:night_is_not_over)
}

test "dawn takes both players, and for one alone it's a rest" {
  var duet = Duet(:old(1))
  :breathed(breath) = duet.both(:hum(:mid, none), :dawn) else panic("no breath")
  expect breath.call.sound == :bare(:mid) and breath.is_dawn_wanted
  expect duet.both(:dawn, :dawn) == :dawned
  expect duet.play(:drone, :rest(none)) == :refused(:night_is_over)
}

test "the pair goes deeper only if both want to" {
  var duet = Duet(:old(5))
  _ = duet.both(:dawn, :dawn)
  expect duet.both(:go(:next), :go(:again)) == :night_fell(:again)
  expect duet.site == :old(5) and not duet.tonight.is_over() and duet.tally == Tally {}

  _ = duet.both(:dawn, :dawn)
  expect duet.both(:go(:next), :go(:next)) == :night_fell(none) and duet.site == :old(6)
  _ = duet.both(:dawn, :dawn)
  expect duet.both(:go(:next), :go(:next)) == :finished and duet.tally == Tally { strays: 7 }
}

// Plays a move as a connection does, and makes any wild valley that it needs with this serial.
fn Duet.play_with_lot(edit self, part: Part, move: Move, lot: marks.Serial) -> Outcome {
  before = copy self
  @play(part, move) catch wild.Unmade { request } {
    expect self == before
    @play(part, move, Wild(request, lot))
  }
}

// Gives the night up, and has each player choose a way on.
fn Duet.go_on(edit self, below: Way, above: Way, lot: marks.Serial) -> Outcome {
  for part in Part.all { _ = @play(part, :dawn) }
  expect @play(:drone, :go(below)) == :held
  @play_with_lot(:overtone, :go(above), lot)
}

test "`again` beats `wander`, which beats `next`, after an old valley or a wild one" {
  var duet = Duet(:old(2))
  is_wild = each(false, true)
  if is_wild { _ = duet.go_on(:wander, :wander, lot: 7) }
  before = copy duet

  ways = [each(Way.all), each(Way.all)]
  winner: Way = if ways.has(:again) { :again } else if ways.has(:wander) { :wander } else { :next }
  :night_fell(told) = duet.go_on(ways[0], ways[1], lot: 8) else panic("no new night")
  expect told == if ways[0] == ways[1] { none } else { winner }

  depth = duet.site.depth()
  mark: Mark? = if duet.site is :wild(made) { made.mark } else { none }
  match winner {
    :again => expect duet == before
    :wander => expect depth == 2 and mark == Mark(2, 8) and duet.tally == Tally {}
    :next => expect depth == 3 and mark == if is_wild { Mark(3, 8) } else { none }
  }

  if mark is some(named) { expect duet.tonight == wild.valley_of(named).nightfall() }
}

test "a valley that was made for something else isn't used" {
  var duet = Duet(:old(2))
  _ = duet.both(:dawn, :dawn)
  _ = duet.play(:drone, :go(:wander))
  ready = Wild(each(:fresh(3), :marked(Mark(2, 5))), 0)
  expect duet.play(:overtone, :go(:wander), ready) fails wild.Unmade { request: :fresh(2) }
}
