// Reads a player's line. No command carries words for another player.
import ./duet { Move, Way }
import ./marks { Mark }
import ./valleys
import ./voice { Drone, Harmonic, Part }
import ./wishes { Wish }

// What two friends have agreed to meet by.
pub type Word = Text where not it.is_empty() and it.bytes.all(c => c.is_letter() or c.is_digit())

pub type Command =
  | join(Part, word: Word?, wish: Wish)
  | bad_mark
  | play(Move)
  | swap
  | look
  | leave
  | help
  | color(is_on: Bool)
  | quit

pub fn parse(line: [u8]) -> Command? {
  text = (try line.utf8()).lower_ascii()
  words = text.words().list()
  if Part.from_name(try words.first()) is some(part) { return parse_join(part, words[1..]) }

  match words {
    ["swap"] => :swap
    ["look"] => :look
    ["leave"] => :leave
    ["help" | "?"] => :help
    ["color" | "colour"] => :color(true)
    ["plain"] => :color(false)
    ["quit"] => :quit
    else => :play(try parse_move(words))
  }
}

fn parse_join(part: Part, words: [Str]) -> Command? {
  if words.is_empty() { return :join(part, none, wishes.first_valley) }

  word = try Word.of(words[0])
  if parse_wish(words[1..]) is some(wish) { return :join(part, word, wish) }
  if marks.is_attempted(words[1..].join(" ")) { :bad_mark } else { none }
}

fn parse_wish(words: [Str]) -> Wish? {
  match words {
    [] => wishes.first_valley
    ["wild"] => :wild(:fresh(1))
    [depth, "wild"] => :wild(:fresh(try parse_depth(depth)))
    [word] if marks.parse(word) is some(mark) => :wild(:marked(mark))
    [depth] => :old(try parse_depth(depth))
    else => none
  }
}

fn parse_depth(word: Str) -> valleys.Number? { valleys.Number.of(try word.to_int()) }

fn parse_move(words: [Str]) -> Move? {
  match words {
    ["dawn"] => :dawn
    [word] if Way.from_name(word) is some(way) => :go(way)
    [word] => parse_low_move(word, none) else :shape(try parse_harmonic(word))
    [word, stone] => parse_low_move(word, try parse_stone(stone))
    else => none
  }
}

fn parse_low_move(word: Str, stone: u8?) -> Move? {
  if word == "rest" { :rest(stone) } else { :hum(try Drone.from_name(word), stone) }
}

fn parse_harmonic(word: Str) -> Harmonic? {
  Harmonic.all.first_where(harmonic => "{harmonic.number}" == word)
}

fn parse_stone(word: Str) -> u8? {
  if word == "h" or word == "home" { return 'H' }
  if word.size == 1 and word[0].is_digit() { word[0] } else { none }
}

expect parse("drone") == :join(:drone, none, :old(1))
expect parse(" Overtone Birch 4 ") == :join(:overtone, "birch", :old(4))
expect parse("drone wild") == :join(:drone, "wild", :old(1))
expect parse("drone wild WILD") == :join(:drone, "wild", :wild(:fresh(1)))
expect parse("drone birch 4 wild") == :join(:drone, "birch", :wild(:fresh(4)))
expect parse("drone birch 4-07315528") == :join(:drone, "birch", :wild(:marked(Mark(4, 7315528))))
expect parse("Swap") == :swap and parse("swap now") is none
expect parse("low") == :play(:hum(:low, none))
expect parse("HIGH 2") == :play(:hum(:high, '2'))
expect parse("rest home") == :play(:rest('H'))
expect parse("12") == :play(:shape(:twelfth))

test "anything else is no command" {
  line = each("", "7", "11", "low 12", "8 2", "drone birch 7", "drone b!rch", "mind the ice")
  expect parse(line) is none
}

test "a mark that's badly formed, or isn't alone, is told apart from other nonsense" {
  mark = each("7-00000001", "5-123", "500000001", "5 00000001", "5 - 1", "5-00000001 wild")
  expect parse("drone fir {mark}") == :bad_mark
  expect parse("drone fir {each("7 wild", "wild 4", "wilder")}") is none
}

test "no bytes make the parser panic" (line: [u8]) { _ = parse(line) }
