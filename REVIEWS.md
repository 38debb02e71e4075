# Reviews

## 2027-01-06, at 36f6c78 (after `swap`)
**No bug found.** All of this was tried on the built server, over real sockets.

- **Valleys.** The six old ones and about 6,500 marks, with the lowest and highest of each depth. A
  separate solver read each from the two players' screens, found no dead end, and cleared it. Every
  wild old song's count was the solver's shortest. With random play, that made 320,000 breaths, whose
  animals, cracks and singers were drawn where the solver had them. The slowest valley took 0.09 s.
- **Seats and trades.** 460,000 random commands by four players, against a separate model of pairing,
  leaving, coming back, `swap` and the final count. They made 8,200 trades and 1,200 ways home. Two
  players who each sent 30,000 commands at once were sent only their own part's drawings.
- **Odd input.** Lines around 256 bytes and one of 100 MB, CR LF, tabs, NUL, telnet bytes, Cyrillic,
  near misses of marks, and half-closed connections.
- **Other callers.** Floods of blank lines, of `help`, and of joining and leaving held a bystander up
  by at most 2 ms. A friend whose connection was reset just after `wander` could always come back.
- **Time and restarts.** A silent visitor was dropped after 15 minutes, and a player who didn't read
  after one. Seated players outlasted that, one with half a line typed. A mark gave the same valley
  on another run of the server.

### Known gaps, for the owner to decide
Each follows from README.md or NOTES.md, and was seen.

1. **Anyone who types the word can take a dropped friend's part.** `drone birch` meets
   `overtone birch`, and the overtone drops out. A third player types `overtone birch`, and gets the
   night. The friend is told "Somebody is already singing the overtone by that word", and the drone
   can't tell that it's someone else. The welcome suggests `birch` to everyone, so this needs no malice.
2. **A trade that's agreed during a night can't be taken back,** except by leaving, which ends the game
   for strangers. Another `swap` only repeats the notice. This bears on the open question in NOTES.md.
3. **A player who wants to can see both drawings before an ending.** They can connect again and take
   the other part while it's empty. Or both friends leave, and begin the same valley in each other's
   parts. The owner has settled that a player is a connection.
4. **A part is held for ever, even with no partner.** With a limit of 1,024 open files, 448 connections
   that each typed `drone` and a word filled the server, and the next from that address was turned
   away. One from another address still got in.
5. **The half second for a wild valley doesn't hold in a large burst.** On four cores, 100 pairs who
   asked for depth 6 at once all had it in 0.25 s, but 400 took 1.2 s. Another pair waited at most 8 ms.

Not tried: a network that fails without closing the connection.

## 2027-01-06, at 0fc356a (where the review above didn't look)
**One bug found,** which is rare.

### Bug: some marks of the icy depths give a valley with no ice
- **Input.** One player types `drone birch 2-32609910`, and the other `overtone birch`.
- **Right answer.** A valley with thin ice. NOTES.md gives a wild valley thin ice if the old valley of
  its depth has any, and the ticket for wild valleys asked for it at depths 2, 3, 5 and 6.
- **What it did.** It began Raven Wintering, "a wild valley of depth 2", with no ice on any spot of the
  blueprint or the ending. So no animal can be lost there, and the drone has nothing to warn of.
- **Other marks,** each seen on the built server: `2-80134361`, `3-31904135`, `5-04115887`,
  `5-71647994`, `6-03754681`, `6-49167742`, `6-63799049`, `6-69035486`, `6-79092975`, `6-80806495`,
  `6-95952666` and `6-96888092`. They came from a scan of the 400 million marks of those depths. It
  looked only at each mark's first draft, so there are probably more.
- **For the owner.** Giving these marks ice changes their valleys, which rule 7 forbids.

### Tried on the built server, with no bug found
- **Words and endings.** 8,000 nights and 198,000 random breaths, in old and wild valleys, against a
  separate model: who answered, from what direction and distance and toward which singer, the tracks
  on the blue, and every spot, animal and count of the ending. One player had colors, and one didn't.
- **Long games.** One pair wandered 6,000 times at depth 6, and then sang a night of 200,000 breaths.
  The server stayed at about 5 MB. Twenty runs of it gave 200 fresh marks, all different.
- **A full server.** 4,967 pairs filled it, in 166 MB, and each sang a breath. The next caller was told
  that it was full. On SIGTERM all of those players were told, and it stopped in 0.6 s.
- **Options.** No address, a bad port, IPv6 and a host name.

### Another known gap, for the owner to decide
6. **A dead network can hold a part for 16 minutes,** which README.md calls "some minutes". A client
   was made to drop every packet. Its part was freed after 3 minutes if the server sent it nothing
   more, but after 16 if its partner finished a breath. Until then a new connection can't take the
   part, and the partner is told nothing. A stranger who was paired with such a dead, waiting
   player also went 16 minutes before being told that they'd left.
