// Reads a player's line. No command carries words for another player.
import ./duet { Move, Way }
import ./valleys
import ./voice { Drone, Harmonic, Part }

// What two friends have agreed to meet by.
pub type Word = Text where not it.is_empty() and it.bytes.all(c => c.is_letter() or c.is_digit())

pub type Command =
  | join(Part, word: Word?, valley: valleys.Number)
  | play(Move)
  | look
  | leave
  | help
  | color(is_on: Bool)
  | quit

pub fn parse(line: [u8]) -> Command? {
  text = (try line.utf8()).lower_ascii()
  words = text.words().list()
  if Part.from_name(try words.first()) is some(part) { return parse_join(part, words[1..]) }

  match words {
    ["look"] => :look
    ["leave"] => :leave
    ["help" | "?"] => :help
    ["color" | "colour"] => :color(true)
    ["plain"] => :color(false)
    ["quit"] => :quit
    else => :play(try parse_move(words))
  }
}

fn parse_join(part: Part, words: [Str]) -> Command? {
  match words {
    [] => :join(part, none, 1)
    [word] => :join(part, try Word.of(word), 1)
    [word, valley] => :join(part, try Word.of(word), try valleys.Number.of(try valley.to_int()))
    else => none
  }
}

fn parse_move(words: [Str]) -> Move? {
  match words {
    ["dawn"] => :dawn
    [word] if Way.from_name(word) is some(way) => :go(way)
    [word] => parse_low_move(word, none) else :shape(try parse_harmonic(word))
    [word, stone] => parse_low_move(word, try parse_stone(stone))
    else => none
  }
}

fn parse_low_move(word: Str, stone: u8?) -> Move? {
  if word == "rest" { :rest(stone) } else { :hum(try Drone.from_name(word), stone) }
}

fn parse_harmonic(word: Str) -> Harmonic? {
  Harmonic.all.first_where(harmonic => "{harmonic.number}" == word)
}

fn parse_stone(word: Str) -> u8? {
  if word == "h" or word == "home" { return 'H' }
  if word.size == 1 and word[0].is_digit() { word[0] } else { none }
}

expect parse("drone") == :join(:drone, none, 1)
expect parse(" Overtone Birch 4 ") == :join(:overtone, "birch", 4)
expect parse("low") == :play(:hum(:low, none))
expect parse("HIGH 2") == :play(:hum(:high, '2'))
expect parse("rest home") == :play(:rest('H'))
expect parse("12") == :play(:shape(:twelfth))

test "anything else is no command" {
  line = each("", "7", "11", "low 12", "8 2", "drone birch 7", "drone b!rch", "mind the ice")
  expect parse(line) is none
}

test "no bytes make the parser panic" (line: [u8]) { _ = parse(line) }
