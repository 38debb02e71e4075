// These tests run the real main on a simulated network and clock.
import server/scenarios { write_bytes }

fn with_server(scenario: fn()) {
  scenarios.run(main, settings: ["--listen", "127.0.0.1:8090"], scenario)
}

// Sends text on the named connection, which stays open, and returns what arrives within a second.
fn send(connection: Str, text: Str) -> Text {
  write_bytes(connection, text, 1s).bytes().utf8_lossy()
}

test "a visitor is shown the pitches that the voice can sing" with scenarios {
  with_server(() => {
    expect send("ann", "").contains("mid  150 Hz   900  1200  1350  1500  1800")
  })
}
