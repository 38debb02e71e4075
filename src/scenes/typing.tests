// How lines are read, and the commands that only change what their own player is sent.
import server/scenarios
import ./helpers { both, meet, receive, send, with_server }

with scenarios

test "the blue is blue until a player asks for plain text" {
  with_server(() => {
    expect meet("").1.contains("48;5;25m")
    expect not send("bo", "plain\nlook\n").contains("\u{1b}")
    expect send("ann", "look\n").contains("\u{1b}")
  })
}

test "`color` and `colour` each turn the colors on again" {
  with_server(() => {
    _ = meet("")
    name = each("ann", "bo")
    expect not send(name, "plain\nlook\n").contains("\u{1b}")
    expect send(name, each("color\n", "colour\n")) == "Drawings will be in color.\r\n\r\n"
    expect send(name, "look\n").contains("\u{1b}[38;5;")
  })
}

test "`?` gives just what `help` does" {
  with_server(() => {
    _ = meet("")
    shown = send("ann", "?\n")
    expect shown.starts_with("Each breath you both choose") and shown == send("ann", "help\n")
  })
}

test "a bad line costs a player nothing" {
  with_server(() => {
    _ = meet("")
    expect send("ann", "{"o".repeat(5000)}\n").contains("too long")
    expect send("ann", "\n\u{7}\nlow 9\n").contains("no such stone")
    expect both("low", "10").0.contains("The ewe bleats")
  })
}

test "a breath is heard while a line that's too long is still unfinished" {
  with_server(() => {
    _ = meet("")
    _ = send("ann", "mid\n{"o".repeat(300)}")
    _ = send("bo", "8\n")
    expect receive("ann").contains("The ewe bleats")
  })
}

test "wherever a line pauses, its player still hears, and it's then taken as one line" {
  with_server(() => {
    size = each(255, 256, 257, 258, 600, 70_000)
    line = "look".pad_start(size) + each("\n", "\r\n")
    pause = each(1, size / 2, size - 4, size, line.size - 1)
    _ = meet("")
    _ = send("ann", "mid\n{line[..pause]}")
    _ = send("bo", "8\n")
    expect receive("ann").contains("The ewe bleats")

    (reply, next_reply) = send("ann", "{line[pause..]}low\n").cut_text("Chosen.")
    expect next_reply is not none
    if size > 256 {
      expect reply == "That line is too long for one breath.\r\n\r\n"
    } else {
      expect reply.starts_with("--- Breath 2")
    }
  })
}
