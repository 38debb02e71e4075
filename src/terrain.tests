fn first_map(seed: u32, has_ice: Bool) -> List<Text> {
  var rng = random.new(seed)
  loop {
    return draw_map(edit rng, has_ice, "1234", "EGY") else continue
  }
}

test "a map has cliffs, ice just if it's asked for, and each of its symbols once" (
  seed: u32,
  has_ice: Bool,
) {
  map = first_map(seed, has_ice)
  expect map.size == height and map.all(row => row.size == width)

  symbols = map.join("")
  expect symbols.has('~') == has_ice and symbols.has('#')
  expect "H1234EGY".chars.all(symbol => symbols.count("{symbol}") == 1)
}

test "no cliff or ice stands alone" (seed: u32, has_ice: Bool) {
  map = first_map(seed, has_ice)
  for y, row in map {
    for x, symbol in row.bytes {
      beside = [row.get(x - 1), row.get(x + 1), map.get(y - 1)?.get(x), map.get(y + 1)?.get(x)]
      expect symbol is not '#' | '~' or beside.has(symbol)
    }
  }
}

test "a bare plain, a speck, a puddle, an islet or a walled-off corner is no place" {
  var sketch = Sketch {}
  for y in 2..5 { sketch.paint('~', 2, y, 5) }
  expect not sketch.is_a_place()
  sketch.paint('#', 0, 6, 3)
  expect sketch.is_a_place()

  (symbol, west, y, length) = each(("#", 10, 3, 2), ("~", 9, 0, 5), (".", 4, 3, 1), ("#", 0, 1, 15))
  sketch.paint(symbol[0], west, y, length)
  expect not sketch.is_a_place()
}
