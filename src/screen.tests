import ./duet { Move }
import ./marks { Mark }
import ./wild { Wild }

fn text_of(blocks: [Block]) -> Text { page.render(blocks, has_color: false) }

test "both players are warned of the echo, in the deeper valleys only" {
  number = each(1..=valleys.count)
  expect text_of(arrive(Duet(:old(number)), each(Part.all))).contains("a turn late")
    == (number >= 4)
}

test "the ending says how the night went" {
  var pair = Duet(:old(1))
  _ = pair.play(:drone, :dawn)
  outcome = pair.play(:overtone, :dawn)
  expect text_of(report(pair, each(Part.all), outcome)).contains("0 of 2 came home, in 0 breaths.")
}

test "the ending of an old valley or a wild one tells of `swap`" {
  var pair = each(Duet(:old(1)), Duet(:wild(Wild(:fresh(1), 0))))
  for part in Part.all { _ = pair.play(part, :dawn) }
  expect text_of(look(pair, each(Part.all))).contains("`swap`")
}

test "a partner's choice doesn't show" (part: Part, move: Move, number: valleys.Number) {
  var pair = Duet(:old(number))
  before = look(pair, part.other())
  _ = pair.play(part, move)
  expect look(pair, part.other()) == before
}

test "every screen fits a terminal of 80 columns" {
  blocks = arrive(Duet(:old(each(1..=valleys.count))), each(Part.all))
  expect text_of(blocks).lines().all(line => line.size <= 80)
}

test "so does every screen of a wild valley" (mark: Mark, part: Part) {
  var pair = Duet(:wild(Wild(:marked(mark), 0)))
  var blocks = report(pair, part, :night_fell(:wander))
  for who in Part.all { _ = pair.play(who, :dawn) }
  blocks.append(look(pair, part) + report(pair, part, :refused(:night_is_over)))
  expect text_of(blocks).lines().all(line => line.size <= 80)
}
