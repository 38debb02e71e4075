# One Voice in the Fog

This is a game for two people, about learning to understand a partner whom you can't talk to.
Together you are one Tuvan herder, throat singing to bring stray animals home through six valleys of
night fog. The program is a server, and each of you connects to it from a terminal.

Each player has one *part* of the herder's voice. The **drone** picks the low note and where to
stand, and sees only the land. The **overtone** picks a harmonic of that note, and sees only the
animals. On each turn, which is called a *breath*, you both choose in secret, and then hear the
result. An animal that hears its own pitch walks toward you, even over thin ice, and you have to
lead it home. From the fourth valley on, the cliffs sing your last breath back, and the animals
follow that *echo* too.

The singing is modeled on the *sygyt* style of *khöömei*, in which melodies keep to the 6th, 8th,
9th, 10th and 12th harmonics. The valleys, and animals that each have a pitch, are invented.

## Starting the game
Build the server with the Stet compiler, and start it:

    stet build
    tmp/main --listen 127.0.0.1:9000

Each player then connects with a line client, in a terminal of their own:

    nc 127.0.0.1 9000

That address only serves this computer. To play from two, listen on one that both can reach.

Type `help` at any time for the rules and commands. Drawings are in color until you type `plain`,
and `look` shows yours again. Nothing is saved.

## A first game
One player types `drone`, and the other types `overtone`. After a few words of introduction, the
drone sees the land:

```
--- Breath 1, with 2 still out ---

  +---------------------------------------------+
  |######### .  .  .  .  .  .  .  .  . #########|
  |### .  .  .  .  1  .  .  .  .  .  .  .  . ###|
  | .  .  .  .  .  .  . ###### .  .  .  .  .  . |
  | . [H] .  .  .  .  . ###### .  .  .  .  .  . |
  | .  .  .  .  .  .  . ###### .  .  .  .  .  . |
  |### .  .  .  .  .  .  2  .  .  .  .  .  . ###|
  |######### .  .  .  .  .  .  .  .  . #########|
  +---------------------------------------------+
  [ ] you   H home   1 a stone   ### cliff   ~~~ thin ice

Your drone: low, mid, high or rest. To move, add a stone: `mid 1`, `low h`.
```

The overtone sees the same valley, but only its animals:

```
--- Breath 1, with 2 still out ---

  +---------------------------------------------+
  |                                             |
  |                                             |
  |                                     E       |
  |                                             |
  |                                             |
  |                                             |
  |                   G                         |
  +---------------------------------------------+
  E ewe      walks toward 1200 Hz: 10 over low, or 8 over mid
  G goat     walks toward 1620 Hz: 9 over high

Your harmonic: 6, 8, 9, 10, 12 or rest.
```

The drone types `mid`, and the overtone types `8`. Once both have chosen, both read this:

```
A mid drone, 150 Hz. Its 8th harmonic rises clear: 1200 Hz.
The ewe bleats, far to the east, coming toward you.
```

The drone's drawing stays as it was, but the overtone's shows that the ewe has moved:

```
  +---------------------------------------------+
  |                                             |
  |                                             |
  |                                     .       |
  |                               E  .          |
  |                                             |
  |                                             |
  |                   G                         |
  +---------------------------------------------+
```

Only the drone knows that a cliff is in the ewe's way. These eight breaths lead her around it by
stone 1, and then call the goat:

| The drone types | The overtone types | What happens |
|-|-|-|
| `mid 1` | `8` | The herder walks to stone 1, and the ewe turns toward it. |
| `mid h` | `8` | The herder walks back home, and the ewe follows. |
| `mid`, three times | `8`, three times | The ewe comes home. |
| `high`, three times | `9`, three times | The goat comes home. |

The fog then lifts, and you both see the two drawings laid one over the other, with the words
"Every one is home, in 9 breaths."

## Playing on
A *night* is one try at a valley. It ends when no animal is still out, or when you both choose
`dawn` to give it up. At its ending, whether or not you lost an animal, you each choose a way on:

- `again` tries that very valley again.
- `wander` goes to a new wild valley of the same depth.
- `next` goes one valley deeper, or home after the sixth. From a wild valley it leads to a wild one.

If you choose differently, `again` beats `wander`, and `wander` beats `next`.

### Meeting a friend
`drone` or `overtone` by itself pairs you with a stranger. To meet a friend, agree on a word, and
type `drone WORD` and `overtone WORD`. For WORD, make up a word that others won't guess, in a-z and
0-9. Anyone who has the word can take an empty part, even if a friend dropped out of it, because the
game can't tell your friend from anyone else. A filled part can't be taken.

Friends can add where they want to begin, after either part:

| Type | To begin in |
|-|-|
| `drone WORD 4` | The fourth valley. |
| `drone WORD wild` | A wild valley of depth 1. |
| `drone WORD 4 wild` | A wild valley of depth 4. |
| `drone WORD 4-07315528` | The wild valley that has that mark. |

You begin at the deeper of the depths that you ask for, and in a wild valley if either of you asks
for one. If you give different marks, the second is refused.

`leave` gives up your part, and `quit` disconnects. A friend who drops out can come back to the same
night by the same word, as long as their partner stays. If a player's network dies without closing
the connection, their partner is told within three minutes, and the part is then free. An outage of
30 seconds drops nobody, and nor does any amount of thinking.

### Wild valleys
The six *old* valleys are always the same, but a *wild* one is made for the night. It has a *depth*
from 1 to 6, and takes after the old valley of that number, with new land, stones, animals and
pitches. Its ending shows its *mark*, such as 4-07315528, which gives that valley again on any server.

A wild valley arrives within half a second, but a crowd who ask at once wait longer. At depth 6, on
four cores, 100 pairs wait about 0.3 seconds, 400 about 1.2, and 1,000 about 3.

### Trading parts
Type `swap` to offer your partner a trade of parts, and they accept by typing `swap` too. Friends and
strangers both can, as often as they like. You keep your word, your valley and your count of the
animals that came home.

At an ending you trade at once. If you agree during a night, you trade when it ends, so that neither
sees the other's drawing early. To end it sooner, both choose `dawn`. An offer lapses when the next
night begins. If either of you leaves, an offer or a trade that's still to come is off.

## What's proved
`stet prove` proves the following for every game. The proofs cover the game's rules, and rely on
some code around them that's [only tested](#whats-only-tested). They don't rule out a panic, which
would end one connection and undo its change, and they say nothing about timing.

Here a *screen* is what you're shown on arriving, on `look` or after a move. Any other message is a
*notice*.

**The overtone is a true harmonic.** Its pitch is a whole multiple of the drone's, and there's none
unless both a drone and a harmonic were chosen.

**It takes both of you to call an animal.**
- One player's choice changes nothing in the valley until the other has chosen too. A move is
  refused just when the rules don't allow it, and then changes nothing.
- A breath is exactly your two latest choices: the drone's note, from the drone's stone, under the
  overtone's harmonic.
- A breath changes an animal only if that breath, or the echo, has its pitch. The other animals make
  no difference to it. The echo is the last breath's sound, mirrored east for west, and only in
  valleys that have one.
- A called animal follows the nearer singer, or the herder in a tie. It takes two paces, each toward
  that singer and none into a cliff, and stops sooner only on ice, at home, or when no pace is left.

**Neither of you sees the other's drawing until the night ends.**
- The overtone's drawing depends on the herd alone. The drone's depends only on the land, the herder,
  the echo, and the cracks and holes in the ice.
- The rest of your screen adds only your own move, and these things that both of you may know:
  - the valley's depth, name and opening line, and whether it echoes, is wild or was chosen by a mark
  - the counts of breaths and animals, the sounds, whether the herder walked, whether dawn was
    wanted, and which choice won at the last ending
  - of an animal that answers, its kind, its fate, whom it followed, whether it moved, and roughly
    where it is: at your side, or in one of eight directions at one of three distances.
- Each screen is queued for the player who has its part, and no other. Only screens have drawings.
- A connection that the game remembers in one part of a night is refused the other. Someone who
  connects again counts as a new player, and a game that everyone has left remembers nobody.

**Your choice is secret.** Until you've chosen a breath, no screen of yours depends on your partner's
choice for it. Telling them that their move is waiting, or is refused, sends you nothing. A breath
goes to both of you in the same words, unless one is being cut off for not reading.

**Every old valley can be cleared without a loss.** The build plays a known solution, which the game
calls the valley's *old song*, as two players' moves.

**The ice warns before it breaks.** An animal is lost only if it was already on the ice when the
breath began. After every breath that doesn't end the night, the drone's drawing has a `*` on the
spot of each animal on the ice, and a warning in its legend, even where there's a hole or a singer
too. The legend has that warning just when a `*` is drawn, and a line for `O`, a hole, just when an
`O` is.

**A mark names one valley.** A wild valley is worked out from its mark alone, with no clock, file or
other chance. A game that's given a mark begins in its valley, and what a returning friend asks for
can't change the night. `again` keeps the valley, and beats `wander`, which beats `next`.

**A mark waits for the ending.** Until a night ends, a screen tells no more of its mark than what you
may see of the valley anyway. No notice spells out a valley's mark.

**The icy depths have ice.** Whatever its mark, a wild valley's map has thin ice if its depth is 2,
3, 5 or 6, and none otherwise.

**A trade takes both of you.** It's made only at an ending, and only if both players have asked.
Nobody can ask for another. What was asked is forgotten on a trade, when the next night begins, and
when a part is given up.

**A trade disturbs nothing.** Neither `swap` nor a trade changes anyone's night, with its animals and
breaths, or their count for the way home. A trade keeps the valley, and forgets a waiting choice.

## What's checked as it runs
- A wild valley is used only after its old song has been sung through, and has brought every animal
  home. Each draft of it is also checked for ice, and one that fails gives way to the next. If 10,000
  drafts for a mark were all to fail, it would get a spare that the build has checked.
- A screen is shown only for a part that's filled, and no player is given both parts of a game.
- Nobody moves or is shown a screen until two players have met.
- A trade is offered or made only while both parts are filled.

## What's only tested
`stet test --thorough --scripts` runs the tests, apart from the two in slow/.

### What the proofs rely on, or leave out
- **Typing and sending.** What you type is read as the right command, and what's queued for you is
  written to your socket. Nothing but typing `swap` counts as asking for a trade, and nothing that
  you type reaches your partner as words.
- **Who has which part.** It's proved that your moves and offers count for the part that you're
  recorded in, but only tested that the record stays right as you join, leave, come back and trade.
  It's also only tested that the game remembers the part of everyone who's still connected.
- **Words and drawings.** Notices say the right things to the right players, and pitches are put into
  the right words. Apart from the ice's warning, it's only tested that drawings and words are true of
  the night. Nothing checks that a valley's opening words give none of its map away.
- **Nights and trades.** A night doesn't end too soon, it's kept as it was when a friend leaves, and a
  trade comes as soon as it's due.
- **Cliffs and ice.** An animal goes the right way around a cliff that bars a diagonal, and a wild
  valley's ice can lose an animal.
- **Marks.** The mark that you type reaches your game, an ending shows the right mark, and a later
  build gives the same valleys.

### Valleys
- No mistake short of a loss stops an old valley from being cleared. A script visits every position
  of the whole herd and the echo, in the first five. The sixth has 5 million, so the tests search it
  one pitch at a time, and slow/dead_ends.stet searches all of it. Both searches rely on the proof
  that an animal ignores the other animals and pitches.
- No old valley can be cleared on one drone, or on one harmonic.
- Both of those hold for wild valleys too, which a second, plainer search checks for generated marks.
  They take after the old valleys, can't be cleared without leaving home, and have an old song of 8
  to 24 breaths. Where there's ice, calling from home can lose an animal. Their maps have no specks.
- 6,000 marks give different maps, and the same valleys as they always have. The valleys of 19 rare
  marks, which pass over a draft with no ice, are pinned too. Made one at a time, each of the 6,000
  takes under half a second. A crowd's waits were measured by hand.

### Players and connections
- Tests read what each connection is really sent, in the first game above, and in every breath of
  each old valley's song, with a `look` and a return at each.
- The drone's drawing has each singer and each crack on its own spot and no other. Every animal that's
  still out can be found on the overtone's drawing and at the ending, even in a crowd.
- Others can't get a player cut off by flooding them. The timeouts are tested, and so are lines that
  arrive in pieces.
- A dead network frees its part within three minutes, and an outage of 30 seconds drops nobody. This
  rests on the system's TCP timers, and has been tried only on Linux. The tests check how they're
  set, and slow/dead_networks.py drops real sockets' packets. The server logs a timer that it can't set.
- Pairing, leaving, coming back and trading are tested with players who act at once, and 100 pairs
  play on real sockets. The races include choices that change while a wild valley is being made, and
  `swap`s that meet each other or the next night.
- Generated players who trade parts, or leave and take other parts, are never sent both drawings of a
  night before its ending.
