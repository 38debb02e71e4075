// Giving a part up, and coming back to it.
import server/scenarios { close }
import ../voice
import ./helpers { both, meet, receive, send, with_server }

with scenarios

// Leaves cy alone in the camp, as `part`, which bo had when the night began.
fn hand_camp_to_cy(part: voice.Part) {
  _ = send("ann", "{part.other().name} birch\n")
  _ = send("bo", "{part.name} birch\nleave\n")
  _ = send("cy", "{part.name} birch\n")
  _ = send("ann", "leave\n")
}

test "when a stranger leaves, their partner can find another" {
  with_server(() => {
    _ = meet("")
    _ = both("mid", "8")
    _ = send("bo", each("leave\n", "quit\n"))
    expect receive("ann").contains("Type `drone` or `overtone`")
    expect meet("").0.contains("Breath 1")
  })
}

test "a friend who loses their connection comes back to the same night" {
  with_server(() => {
    expect meet("birch 4").0.contains("The Answering Wall")
    _ = both("mid 1", "9")
    _ = send("bo", "8\n")
    close("bo")
    expect receive("ann").contains("The overtone has left.")
    expect send("ann", "low\n").contains("Wait for the overtone")
    expect send("cy", "drone birch\n").contains("already singing the drone")

    expect send("bo", "overtone BIRCH 6\n").contains("Breath 2")
    expect send("ann", "low\n").contains("Chosen.")  // The 8 was forgotten.
  })
}

test "nobody takes the other part in a night whose drawing they've seen" {
  with_server(() => {
    part = each(voice.Part.all)
    hand_camp_to_cy(part)
    _ = receive("bo")
    refused = send("bo", "{part.other().name} birch\nlook\n")
    expect not refused.contains("+---")
    expect refused.contains("You have seen this night as the {part.name}.")
    expect send("ann", "{part.other().name} birch\n").contains("Breath 1")
  })
}

test "parts can be changed once a night has ended, and in a later one" {
  with_server(() => {
    hand_camp_to_cy(:overtone)
    _ = send("ann", "drone birch\ndawn\n")
    _ = send("cy", "dawn\n")
    is_later = each(false, true)
    if is_later {
      for name in ["ann", "cy"] { _ = send(name, "again\n") }
    }

    _ = send("ann", "leave\n")
    expect send("bo", "drone birch\n").contains(if is_later { "Breath 1" } else { "The fog lifts" })
  })
}
