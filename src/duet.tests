// Plays both moves, in each order, and returns what came of them.
fn Duet.both(edit self, below: Move, above: Move) -> Outcome {
  moves = [(Part.drone, below), (Part.overtone, above)]
  first = each(0, 1)
  expect @play(moves[first].0, moves[first].1) == :held
  @play(moves[1 - first].0, moves[1 - first].1)
}

test "a breath joins the drone's note and stone with the overtone's harmonic" {
  var duet = Duet(1)
  :breathed(breath) = duet.both(:hum(:mid, '1'), :shape(:eighth)) else panic("no breath")
  expect breath.call.sound.pitch() == 1200 and breath.call.from == duet.tonight.land.stone('1')
  expect breath.answers.map(answer => answer.animal.kind) == [:ewe]
}

test "a player can change their mind until their partner has chosen" {
  var duet = Duet(1)
  expect duet.play(:drone, :hum(:mid, '1')) == :held
  expect duet.play(:drone, :hum(:high, none)) == :held
  expect duet.play(:drone, :hum(:low, '9')) == :refused(:no_such_stone)
  :breathed(breath) = duet.play(:overtone, :shape(:ninth)) else panic("no breath")
  expect breath.call.sound == :full(:high, :ninth) and not breath.has_walked
}

test "each player can make only their own part's moves" {
  var duet = Duet(1)
  expect duet.play(:drone, :shape(:sixth)) == :refused(:not_your_part)
  theirs: Move = each(:hum(:low, none), :rest('1'), :rest('9'))
  expect duet.play(:overtone, theirs) == :refused(:not_your_part)
  expect duet.play(each(Part.all), :go(:next)) == :refused(:night_is_not_over)
}

test "dawn takes both players, and for one alone it's a rest" {
  var duet = Duet(1)
  :breathed(breath) = duet.both(:hum(:mid, none), :dawn) else panic("no breath")
  expect breath.call.sound == :bare(:mid) and breath.is_dawn_wanted
  expect duet.both(:dawn, :dawn) == :dawned
  expect duet.play(:drone, :rest(none)) == :refused(:night_is_over)
}

test "the pair goes deeper only if both want to" {
  var duet = Duet(5)
  _ = duet.both(:dawn, :dawn)
  expect duet.both(:go(:next), :go(:again)) == :night_fell(:again)
  expect duet.valley == 5 and not duet.tonight.is_over() and duet.tally == Tally {}

  _ = duet.both(:dawn, :dawn)
  expect duet.both(:go(:next), :go(:next)) == :night_fell(none) and duet.valley == 6
  _ = duet.both(:dawn, :dawn)
  expect duet.both(:go(:next), :go(:next)) == :finished and duet.tally == Tally { strays: 7 }
}
