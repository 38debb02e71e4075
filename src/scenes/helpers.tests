// What the scenes share. A scene runs the real main on a simulated network and clock, and each file
// in this folder has those of one subject.
import server/scenarios { write_bytes }
import ../guide
import ../main
import ../plain_singing { sound_of }
import ../valleys
import ../voice

pub fn with_server(scenario: fn()) {
  scenarios.run(main.main, settings: ["--listen", "127.0.0.1:8090"], scenario)
}

// Sends text on the named connection, which stays open, and returns what arrives within a second.
pub fn send(connection: Str, text: Str) -> Text {
  write_bytes(connection, text, 1s).bytes().utf8_lossy()
}

pub fn receive(connection: Str) -> Text { send(connection, "") }

// Has ann ask for the drone and then bo for the overtone, and returns all that each is sent for it.
// Both type `words` after their part, unless bo has words of his own.
pub fn meet(words: Str, bo_words: Str? = none) -> (Text, Text) {
  for name in ["ann", "bo"] { _ = receive(name) }  // the welcome, or whatever else is unread
  waiting = send("ann", "drone {words}\n")
  for_bo = send("bo", "overtone {bo_words else words}\n")
  (waiting + receive("ann"), for_bo)
}

// Has ann and then bo type a line, and returns what each is sent once bo has.
pub fn both(below: Str, above: Str) -> (Text, Text) {
  _ = send("ann", "{below}\n")
  for_bo = send("bo", "{above}\n")
  (receive("ann"), for_bo)
}

// What the two players type, in each breath of a valley's old song.
pub fn old_song_lines(valley: valleys.Valley) -> List<(Text, Text)> {
  var lines = List<(Text, Text)>()
  for verse in valley.old_song {
    :full(drone, harmonic) = sound_of(verse.pitch) else panic("a pitch takes both voices")
    for cue in verse.cues {
      below = if cue is :sing(stone) { "{drone.name} {Char(stone)}" } else { "rest" }
      lines.push((below, "{harmonic.number}"))
    }
  }

  lines
}

// What a player was shown, from the valley's heading on.
pub fn arrival_in(text: Str) -> Str { text.cut_text("===").1 else panic("no heading") }

// The first word in a text that has the form of a mark.
pub fn mark_in(text: Str) -> Text? {
  words = text.words().map(word => word.trim_chars(ascii_set("`.,")))
  words.first_where(word => word.size == 10 and word[1] == '-' and word[2..].to_u64() is not none)
}

// Gives the night up, and returns the mark that both are shown.
pub fn end_wild_night() -> Text {
  (for_ann, for_bo) = both("dawn", "dawn")
  expect for_ann.cut_text("You pull").1 == for_bo.cut_text("You pull").1
  expect for_bo.contains("your two drawings lie one over the other")
  mark_in(for_bo) else panic("the ending has no mark")
}

// The characters inside the frames of the drawings that a player was sent.
pub fn drawn_in(text: Str) -> Set<u8> {
  rows = text.lines().filter(line => line.contains("|"))
  expect not rows.is_empty()
  Set.of(rows.flat_map(row => copy row.cut('|').1?.cut('|').0.bytes else []))
}

pub fn expect_own_drawings(for_drone: Str, for_overtone: Str) {
  expect Set.of(" .#~*O[]()H1234".bytes).has_all(drawn_in(for_drone))
  expect drawn_in(for_drone).has('[') and not for_drone.contains(" Hz: ")
  expect Set.of(" .EGYCMFR".bytes).has_all(drawn_in(for_overtone))
  expect for_overtone.contains("walks toward") and not for_overtone.lower_ascii().contains("crack")
}

// Checks that each was just given this part, with its introduction and then what `look` shows.
pub fn expect_traded(for_drone: Str, for_overtone: Str) {
  ending = send("ann", "look\n")
  expect ending.starts_with("--- The fog lifts")
  for (shown, part) in [(for_drone, voice.Part.drone), (for_overtone, voice.Part.overtone)] {
    expect shown.count("You are the ") == 1
    expect shown.ends_with("{guide.introduction(part).replace("\n", "\r\n")}\r\n\r\n{ending}")
  }
}
