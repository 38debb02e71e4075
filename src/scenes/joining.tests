// Arriving, finding a partner, and asking where to begin.
import server/scenarios { write_bytes }
import ../command
import ./helpers { mark_in, meet, receive, send, with_server }

with scenarios

// The friends' words in the commands that a text quotes. WORD, in capitals, is a blank to fill in.
fn words_offered(text: Str) -> List<Text> {
  var offered = List<Text>()
  for i, quoted in text.split('`').list() {
    if i % 2 == 0 or quoted.words().get(1) == "WORD" { continue }
    if command.parse(quoted) is some(:join(_, some(word), _)) { offered.push(word) }
  }

  offered
}

expect words_offered("Type `drone`, `drone elm 4` or `drone WORD`, and not drone ash.") == ["elm"]

test "a visitor is welcomed, and help shows the pitches that the voice can sing" {
  with_server(() => {
    welcome = receive("ann")
    expect welcome.contains("Type `drone` or `overtone`") and mark_in(welcome) is none
    expect send("ann", "help\r\n").contains("mid  150 Hz   900  1200  1350  1500  1800")
    expect send("ann", "help\n").contains(each("wander", "drone WORD 4 wild", "drone WORD MARK"))
    expect send("ann", "help\n").contains("swap               offer to trade parts")
    expect write_bytes("ann", "quit\n", 1s).is_closed()
  })
}

test "the directions for joining say to make a word up, and the help says why" {
  with_server(() => {
    for shown in [receive("cy"), send("cy", "look\n"), send("cy", "drone\nleave\n")] {
      expect shown.contains("Type `drone` or `overtone`") and not shown.contains("birch")
      expect shown.contains("make up a word that others won't guess")
    }

    expect send("cy", "help\n").contains("Anyone who has the word can take an empty part")
    expect meet("birch").0.contains("Breath 1,")
  })
}

test "whatever a player types, wherever they are, they're offered no word but their own" {
  with_server(() => {
    // Ann and bo type these in turn: from the welcome, by way of a wild valley, to the way home.
    way = ["drone own 6 wild", "overtone own", "dawn", "dawn", "next", "next"]
    var shown = receive("ann")
    for i, line in way.first_items(each(0..=way.size)) {
      shown += send(if i % 2 == 0 { "ann" } else { "bo" }, "{line}\n")
    }

    shown += send("bo", each("", "leave\n"))
    for line in ["help", "look", "swap", "mid", "8", "hello", "drone own 5-123", "drone", "leave"] {
      shown += send("ann", "{line}\n")
    }

    expect words_offered(shown).filter(word => word != "own") == []
  })
}

test "strangers are paired in the order that they came" {
  with_server(() => {
    for name in ["ann", "bo"] { _ = send(name, "drone\n") }
    _ = send("cy", "overtone\n")
    expect receive("ann").contains("Breath 1,") and receive("bo") == ""
    _ = send("di", "overtone\n")
    expect receive("bo").contains("Breath 1,") and receive("ann") == ""
  })
}

test "a player who has a part is refused another, and their choice stands" {
  with_server(() => {
    _ = meet("")
    _ = send("ann", "mid\n")
    expect send("ann", "overtone elm\n") == "You have a part already. Type `leave` first.\r\n\r\n"
    expect receive("bo") == ""
    expect send("bo", "8\n").contains("The ewe bleats")
  })
}

test "either friend can ask to begin in a deeper valley" {
  with_server(() => {
    (first, second) = each(("4", ""), ("", "4"), ("4", "2"))
    expect meet("birch {first}", "birch {second}").1.contains("valley 4 of 6")
  })
}
