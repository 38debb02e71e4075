#!/usr/bin/env python3
"""Cuts players' networks on the built server and real sockets, in about six minutes, on Linux.

Run it after changing how a connection is kept or ended:

    stet build && slow/dead_networks.py tmp/main

It's in Python because Stet can't put a packet filter on a socket.
"""
import ctypes
import socket
import struct
import subprocess
import sys
from concurrent.futures import ThreadPoolExecutor
from threading import Timer
from time import monotonic, sleep

LIMIT = 180  # seconds, like every time here
OUTAGE = 30

SO_ATTACH_FILTER, SO_DETACH_FILTER = 26, 27
DROP_ALL = ctypes.create_string_buffer(struct.pack("HBBI", 0x06, 0, 0, 0))  # BPF for `return 0`


class Player:
    def __init__(self, port):
        self.socket = socket.create_connection(("127.0.0.1", port))
        self.unread = b""

    def type(self, line):
        self.socket.sendall(f"{line}\n".encode())

    def is_told(self, wanted, deadline):
        while wanted.encode() not in self.unread:
            self.socket.settimeout(max(deadline - monotonic(), 0.001))
            try:
                more = self.socket.recv(1 << 16)
            except socket.timeout:
                return False
            assert more, f"was disconnected before: {wanted}"
            self.unread += more
        return True

    def read_until(self, wanted, deadline=None):
        """Returns all that came before `wanted`."""
        assert self.is_told(wanted, deadline or monotonic() + 10), f"wasn't told in time: {wanted}"
        before, _, self.unread = self.unread.partition(wanted.encode())
        return before.decode()

    def lose_network(self):
        """Drops every packet from now on, so that nothing is acknowledged. Returns the time."""
        program = struct.pack("HP", 1, ctypes.addressof(DROP_ALL))
        self.socket.setsockopt(socket.SOL_SOCKET, SO_ATTACH_FILTER, program)
        return monotonic()

    def regain_network(self):
        self.socket.setsockopt(socket.SOL_SOCKET, SO_DETACH_FILTER, 0)


def meet(port, word):
    drone, overtone = Player(port), Player(port)
    drone.type(f"drone {word}")
    overtone.type(f"overtone {word}")
    drone.read_until("Your drone:")
    overtone.read_until("Your harmonic:")
    return drone, overtone


def choose(player, move):
    player.type(move)
    player.read_until("Chosen.")


def friend_dies(port, word, drone_waits):
    """The drone finishes the breath after `drone_waits`, or never if that's None."""
    drone, overtone = meet(port, word)
    choose(overtone, "8")
    died = overtone.lose_network()
    if drone_waits is not None:
        sleep(drone_waits)
        drone.type("mid")
        drone.read_until("The ewe bleats")
    drone.read_until("The overtone has left.", died + LIMIT)
    took = monotonic() - died

    friend = Player(port)
    friend.type(f"overtone {word}")
    friend.read_until("Breath 1," if drone_waits is None else "Breath 2,")
    return took


def waiting_stranger_dies(port, _word):
    dead, stranger = Player(port), Player(port)
    dead.type("overtone")
    dead.read_until("You listen for someone")
    died = dead.lose_network()
    stranger.type("drone")
    stranger.read_until("Breath 1,")
    stranger.read_until("The overtone has left.", died + LIMIT)
    return monotonic() - died


def dies_and_is_sent_more(port, word, quiet_before, sent_at):
    """The drone dies after a silence, and is sent a notice at `sent_at`, and a breath soon after."""
    drone, overtone = meet(port, word)
    choose(drone, "mid")
    sleep(quiet_before)
    died = drone.lose_network()
    for line, pause in ("swap", sent_at), ("8", 5):
        if overtone.is_told("The drone has left.", min(monotonic() + pause, died + LIMIT)):
            break
        overtone.type(line)
    overtone.read_until("The drone has left.", died + LIMIT)
    took = monotonic() - died

    friend = Player(port)
    friend.type(f"drone {word}")
    friend.read_until("Your drone:")
    return took


def expect_both_stayed(drone, overtone):
    """Each hears the ewe answer, and they then sing another breath."""
    for player in drone, overtone:
        assert "has left" not in player.read_until("The ewe bleats", monotonic() + 2 * OUTAGE)
    drone.type("rest")
    overtone.type("rest")
    for player in drone, overtone:
        assert "has left" not in player.read_until("Breath 3,")


def long_thought_then_outage(port, word):
    drone, overtone = meet(port, word)
    sleep(300)
    choose(overtone, "8")
    overtone.lose_network()
    drone.type("mid")
    sleep(OUTAGE)
    overtone.regain_network()
    expect_both_stayed(drone, overtone)


def outage(port, word, quiet_before, sent_at):
    """A breath is sent at `sent_at`, which counts from the outage's start and may be after it."""
    drone, overtone = meet(port, word)
    choose(overtone, "8")
    sleep(quiet_before)
    overtone.lose_network()
    ending = Timer(OUTAGE, overtone.regain_network)
    ending.start()
    sleep(sent_at)
    drone.type("mid")
    ending.join()
    expect_both_stayed(drone, overtone)


# Each is a function, and what it takes after the port and a word. They all run at once.
CASES = [
    (friend_dies, 0),
    (friend_dies, 60),
    (friend_dies, None),
    (waiting_stranger_dies,),
    (long_thought_then_outage,),
    *((dies_and_is_sent_more, quiet, sent) for quiet in (0, 13) for sent in range(0, LIMIT, 3)),
    *((outage, quiet, sent) for quiet in range(0, 130, 9) for sent in (0, 4, 15, 29, 150)),
]


def main():
    command = [sys.argv[1], "--listen", "127.0.0.1:0"]
    server = subprocess.Popen(command, stdout=subprocess.PIPE, text=True)
    try:
        port = int(server.stdout.readline().rpartition(":")[2])
        with ThreadPoolExecutor(len(CASES)) as pool:
            runs = [pool.submit(case[0], port, f"oak{i}", *case[1:]) for i, case in enumerate(CASES)]
    finally:
        server.kill()

    failed = [(case, run.exception()) for case, run in zip(CASES, runs) if run.exception()]
    for (play, *arguments), error in failed:
        print(f"{play.__name__} {arguments}: {error}")
    longest = max((run.result() or 0 for run in runs if not run.exception()), default=0)
    print(f"{len(failed)} of {len(CASES)} failed. The longest wait that ended was {longest:.0f} s.")
    return 1 if failed else 0


if __name__ == "__main__":
    sys.exit(main())
