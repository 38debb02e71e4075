// Who is disconnected, and when: silent visitors, slow readers and dead networks.
import sockets
import server/scenarios { close, wait }
import ../valleys
import ./helpers { both, meet, receive, send, with_server }

with scenarios

type Parting = leaves | quits | drops | finishes

// Returns what a new connection's socket is set to, by the time that it has been welcomed.
fn options_for(connection: Str) -> Map<sockets.SocketOption, sockets.OptionValue> {
  earlier = Sockets.set_option.calls.size
  _ = receive(connection)
  Map.of(Sockets.set_option.calls[earlier..], call => (call.args.what, call.args.value))
}

test "only a visitor with no part is timed out" {
  with_server(() => {
    _ = meet("")
    _ = receive("cy")
    wait(20m)
    expect receive("cy").contains("quiet a long while")
    expect both("mid", "8").0.contains("Breath 2")
  })
}

test "a player who waited a long time for a stranger who left can find another" {
  with_server(() => {
    _ = meet("")
    _ = send("ann", "mid\n")
    wait(20m)
    close("bo")
    expect not receive("ann").contains("quiet a long while")
    expect meet("").0.contains("Breath 1")
  })
}

test "however a player's part ends, they then have 15 silent minutes, and no more" {
  with_server(() => {
    parting = each(Parting.all)
    _ = meet("")
    if parting is :finishes {
      for number in 1..=valleys.count {
        _ = both("dawn", "dawn")
        if number < valleys.count { _ = both("next", "next") }
      }
    }

    // Ann has chosen, and may have begun another line.
    _ = send("ann", if parting is :finishes { "next\n" } else { "mid\n" })
    _ = send("ann", each("", "lo"))
    wait(each(0s, 10m, 3h))
    match parting {
      :leaves => _ = send("bo", "leave\n")
      :quits => _ = send("bo", "quit\n")
      :drops => close("bo")
      :finishes => _ = send("bo", "next\n")
    }

    expect receive("ann").ends_with("`help` has more.\r\n\r\n")
    wait(14m + 50s)
    expect receive("ann") == ""
    wait(20s)
    expect receive("ann").contains("quiet a long while")
  })
}

test "a player who stops reading is disconnected after a minute, which frees their part" {
  with_server(() => {
    _ = meet("birch")
    _ = send("bo", "leave\novertone birch\n".repeat(200))  // more than ann's socket holds
    wait(50s)
    expect send("cy", "drone birch\n").contains("already singing the drone")
    wait(20s)
    expect send("cy", "drone birch\n").contains("You listen for your friend")
  })
}

test "a partner who keeps leaving and coming back can't get a player disconnected" {
  with_server(() => {
    _ = meet("birch")
    _ = send("bo", "leave\novertone birch\n".repeat(200))
    expect not receive("ann").contains("too far behind")

    _ = send("bo", "overtone birch\n")
    expect both("mid", "8").0.contains("Breath 2")
  })
}

test "nor can a partner who keeps offering to trade" {
  with_server(() => {
    _ = meet("birch")
    _ = send("bo", each("swap\n", "swap\nleave\novertone birch\n").repeat(200))
    expect not receive("ann").contains("too far behind")

    _ = send("bo", "overtone birch\n")
    expect both("mid", "8").0.contains("Breath 2")
  })
}

// The simulated network has no TCP timers, so this works out what Linux makes of each connection's.
// slow/dead_networks.py tries them on real sockets.
test "a connection is set to outlast a 30 s outage, and end within 3 minutes of a dead network" {
  with_server(() => {
    options = options_for("ann")
    expect options_for("bo") == options
    some(:time(idle)) = options.get(:keepalive_idle) else panic("no time before probing")
    some(:time(interval)) = options.get(:keepalive_interval) else panic("no time between probes")
    some(:number(probes)) = options.get(:keepalive_probes) else panic("no count of probes")
    some(:time(timeout)) =
      options.get(:user_timeout) else panic("no limit on waiting for an answer")

    // A silent connection ends when a probe is due after the timeout. Anything that's sent just
    // before that gets a whole timeout of its own. And a timer may be an eighth late.
    expect idle > 0s and (max(idle + interval, timeout) + interval + timeout) * 9 / 8 <= 3m

    // An outage may begin as a probe is due, and another has to follow it in time. The pause before
    // data is sent again doubles each time, so the try after an outage may be as long again.
    expect (idle + 30s + interval) * 9 / 8 < timeout and (30s * 2 + 1s) * 9 / 8 < timeout

    // Other systems count the probes instead.
    expect idle + interval * probes == timeout
  })
}
