// These tests run the real main on a simulated network and clock.
import tasks
import server/scenarios { checkpoint, close, send_sigterm, wait, write_bytes }

fn with_server(scenario: fn()) {
  scenarios.run(main, settings: ["--listen", "127.0.0.1:8090"], scenario)
}

// Sends text on the named connection, which stays open, and returns what arrives within a second.
fn send(connection: Str, text: Str) -> Text {
  write_bytes(connection, text, 1s).bytes().utf8_lossy()
}

fn receive(connection: Str) -> Text { send(connection, "") }

// Seats ann as the drone and bo as the overtone, and returns what each is shown.
fn meet(word: Str) -> (Text, Text) {
  _ = send("ann", "drone {word}\n")
  _ = receive("bo")  // the welcome
  for_bo = send("bo", "overtone {word}\n")
  (receive("ann"), for_bo)
}

fn both(below: Str, above: Str) -> (Text, Text) {
  _ = send("ann", "{below}\n")
  for_bo = send("bo", "{above}\n")
  (receive("ann"), for_bo)
}

test "a visitor is welcomed, and help shows the pitches that the voice can sing" with scenarios {
  with_server(() => {
    expect receive("ann").contains("Type `drone` or `overtone`")
    expect send("ann", "help\r\n").contains("mid  150 Hz   900  1200  1350  1500  1800")
    expect write_bytes("ann", "quit\n", 1s).is_closed()
  })
}

test "each player sees only their own drawing, until the ending" with scenarios {
  with_server(() => {
    (land, herd) = meet(each("", "birch"))
    expect land.contains("###") and not land.contains("ewe") and not land.contains(" E ")
    expect herd.contains("1200 Hz") and not herd.contains("#") and not herd.contains(" H ")

    (for_ann, for_bo) = both("dawn", "dawn")
    expect for_ann == for_bo and for_ann.contains("###") and for_ann.contains(" E ")
  })
}

test "nothing reaches a partner until both have chosen, and then both hear the same"
    with scenarios {
  with_server(() => {
    _ = meet("")
    _ = send("ann", "mind the ice\nlow\nlook\nhelp\nplain\ndrone hello\n8\nmid 1\n")
    expect receive("bo") == ""

    for_bo = send("bo", "8\n").cut_text("---").0
    expect for_bo.contains("1200 Hz.\r\nThe ewe bleats, some way to the east, coming toward you.")
    expect receive("ann").cut_text("---").0 == for_bo
  })
}

test "the blue is blue until a player asks for plain text" with scenarios {
  with_server(() => {
    expect meet("").1.contains("48;5;25m")
    expect not send("bo", "plain\nlook\n").contains("\u{1b}")
    expect send("ann", "look\n").contains("\u{1b}")
  })
}

test "a bad line costs a player nothing" with scenarios {
  with_server(() => {
    _ = meet("")
    expect send("ann", "{"o".repeat(5000)}\n").contains("too long")
    expect send("ann", "\n\u{7}\nlow 9\n").contains("no such stone")
    expect both("low", "10").0.contains("The ewe bleats")
  })
}

test "a shutdown doesn't wait for players, and tells them" with scenarios {
  with_server(() => {
    _ = meet("")
    since = checkpoint()
    send_sigterm()
    expect receive("ann").contains("The server is stopping.")
    expect since.exit_codes() == [0]
  })
}
