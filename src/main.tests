// Starting and stopping the server. The scenes of the game itself are in scenes/.
import server/scenarios { checkpoint, send_sigterm }
import ./scenes/helpers { meet, receive, with_server }

with scenarios

test "a shutdown doesn't wait for players, and tells them" {
  with_server(() => {
    _ = meet("")
    since = checkpoint()
    send_sigterm()
    expect receive("ann").contains("The server is stopping.")
    expect since.exit_codes() == [0]
  })
}

test "the server exits with 2 if it has no options, and with 1 if its port is taken" {
  with_server(() => {
    expect scenarios.run_command("").exit_code == 2
    expect scenarios.run_command("--listen 127.0.0.1:8090").exit_code == 1
  })
}
