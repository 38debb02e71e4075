// A mark, such as 4-07315528, names one wild valley.
import random { Rng }
import ./valleys

const serial_digits = 8
pub const serial_count = 100_000_000
pub type Serial = Int where 0 <= it < serial_count

// The serial is private, so that `spelled` is the only way to show a mark.
pub type Mark { pub readonly depth: valleys.Number, serial: Serial }

pub fn Mark.new(depth: valleys.Number, serial: Serial) -> Mark { Mark { depth, serial } }

pub fn parse(text: Str) -> Mark? {
  (depth, rest) = text.cut('-')
  serial = try rest
  if depth.size != 1 or serial.size != serial_digits { return none }
  Mark {
    depth: try valleys.Number.of(try depth.parse_digits(10)),
    serial: try Serial.of(try serial.parse_digits(10)),
  }
}

// Whether a player seems to have meant a mark, well formed or not.
pub fn is_attempted(text: Str) -> Bool {
  text.has('-') or text.bytes.count(c => c.is_digit()) >= serial_digits
}

pub fn Mark.spelled(self) -> Text { "{@depth}-{@serial.zero_pad(serial_digits)}" }

// All the chance that goes into this mark's valley.
pub fn Mark.dice(self) -> Rng { random.stream(@serial, @depth) }

expect Mark(4, 7_315_528).spelled() == "4-07315528"

test "every mark reads back as itself" (mark: Mark) { expect parse(mark.spelled()) == mark }

test "a mark is a depth, a hyphen and eight digits, and nothing else" {
  text = each(
    "0-00000001",
    "7-00000001",
    "05-00000001",
    "-00000001",
    "500000001",
    "5-",
    "5-123",
    "5-000000001",
    "5-+0000001",
    "5--0000001",
    "5-0000000a",
    "5-0000_001",
  )
  expect parse(text) is none and is_attempted(text)
}
