// Calls a yak along the top row of a valley, and returns where it is after each breath.
fn call_yak(top_row: Str, voices: [land.Column]) -> List<(Int, Fate)> {
  var map = List.filled(land.height, ".".repeat(land.width))
  map[0] = top_row.pad_end(land.width, '.')
  spot = land.find_symbol(map, 'Y') else panic("the row has no yak")

  var yak = Animal { kind: :yak, pitch: 960, spot }, seen = List<(Int, Fate)>()
  for x in voices {
    yak.walk_toward(Land.from_map(map), Spot { x, y: 0 })
    seen.push((yak.spot.x, yak.fate))
  }

  seen
}

test "an animal walks two paces a breath, and stops at the singer" {
  expect call_yak("Y", [3, 3, 3]) == [(2, :astray), (3, :astray), (3, :astray)]
}

test "an animal stays home, even if it was only passing" {
  expect call_yak("YH", [9]) == [(1, :safe)]
}

test "ice cracks at the first step, and breaks at the second" {
  expect call_yak("Y~~", [9, 9]) == [(1, :astray), (2, :lost)]
}

test "an animal on cracked ice can be called back" {
  expect call_yak(".Y~~", [9, 0]) == [(2, :astray), (0, :astray)]
}

test "ice that is one pace wide can be crossed" {
  expect call_yak("Y~.~", [9, 9, 9]) == [(1, :astray), (3, :astray), (5, :astray)]
}
