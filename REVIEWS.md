# Reviews

## 2027-01-06, at 36f6c78 (after `swap`)
**No bug found.** All of this was tried on the built server, over real sockets.

- **Valleys.** The six old ones and about 6,500 marks, with the lowest and highest of each depth. A
  separate solver read each from the two players' screens, found no dead end, and cleared it. Every
  wild old song's count was the solver's shortest. With random play, that made 320,000 breaths, whose
  animals, cracks and singers were drawn where the solver had them. The slowest valley took 0.09 s.
- **Seats and trades.** 460,000 random commands by four players, against a separate model of pairing,
  leaving, coming back, `swap` and the final count. They made 8,200 trades and 1,200 ways home. Two
  players who each sent 30,000 commands at once were sent only their own part's drawings.
- **Odd input.** Lines around 256 bytes and one of 100 MB, CR LF, tabs, NUL, telnet bytes, Cyrillic,
  near misses of marks, and half-closed connections.
- **Other callers.** Floods of blank lines, of `help`, and of joining and leaving held a bystander up
  by at most 2 ms. A friend whose connection was reset just after `wander` could always come back.
- **Time and restarts.** A silent visitor was dropped after 15 minutes, and a player who didn't read
  after one. Seated players outlasted that, one with half a line typed. A mark gave the same valley
  on another run of the server.

### Known gaps, for the owner to decide
Each follows from README.md or NOTES.md, and was seen.

1. **Anyone who types the word can take a dropped friend's part.** `drone birch` meets
   `overtone birch`, and the overtone drops out. A third player types `overtone birch`, and gets the
   night. The friend is told "Somebody is already singing the overtone by that word", and the drone
   can't tell that it's someone else. The welcome suggests `birch` to everyone, so this needs no malice.
2. **A trade that's agreed during a night can't be taken back,** except by leaving, which ends the game
   for strangers. Another `swap` only repeats the notice. This bears on the open question in NOTES.md.
3. **A player who wants to can see both drawings before an ending.** They can connect again and take
   the other part while it's empty. Or both friends leave, and begin the same valley in each other's
   parts. The owner has settled that a player is a connection.
4. **A part is held for ever, even with no partner.** With a limit of 1,024 open files, 448 connections
   that each typed `drone` and a word filled the server, and the next from that address was turned
   away. One from another address still got in.
5. **The half second for a wild valley doesn't hold in a large burst.** On four cores, 100 pairs who
   asked for depth 6 at once all had it in 0.25 s, but 400 took 1.2 s. Another pair waited at most 8 ms.

Not tried: a network that fails without closing the connection.
