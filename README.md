# One Voice in the Fog

A game for two, over TCP. You are one Tuvan herder, throat singing to bring strays home through six
valleys of night fog. The **drone** picks the low note and where to stand, and sees only the land.
The **overtone** picks a harmonic of that note, and sees only the animals. You can't talk. Each
breath you both choose in secret, and then hear the result. From the fourth valley on, the cliffs
sing your last breath back, and the animals follow that singer too.

## Playing
    stet build
    tmp/main --listen 127.0.0.1:9000

Each player connects with a line client, such as `nc 127.0.0.1 9000`. To begin:

| One player types | The other types | |
|-|-|-|
| `drone WORD` | `overtone WORD` | You meet by a word of your own. With none, you get a stranger. |
| `mid` | `8` | 150 Hz times 8 is 1200 Hz, and the ewe answers. |
| `mid 1` | `8` | The herder walks to stone 1, to lead her around the cliff. |

For WORD, make up a word that others won't guess, in a-z and 0-9. Anyone who has the word can take an
empty part, even if a friend dropped out of it, because the game can't tell your friend from anyone else.

`help` has all the rules and commands, and `plain` turns the colors off. Nothing is saved, but
`drone WORD 4` begins in the fourth valley.

If a friend drops out, they can come back by the same word while their partner stays. A filled part
can't be taken. If their network dies without closing the connection, their partner is told within
three minutes, and the part is then free. An outage of 30 seconds drops nobody, and nor does any
amount of thinking.

### Trading parts
Type `swap` to offer your partner a trade of parts, and they accept by typing `swap` too. Friends and
strangers both can, as often as they like. You keep your word, your valley and your count.

At an ending you trade at once. If you agree during a night, you trade when it ends, so that neither
sees the other's drawing early. To end it sooner, both choose `dawn`. An offer lapses when the next
night begins. If either of you leaves, an offer or a trade that's still to come is off.

### Wild valleys
A wild valley is made for the night. It has a depth from 1 to 6, and takes after the old valley of
that number, with new land, stones, animals and pitches.

| Type | To |
|-|-|
| `drone WORD wild`, `drone WORD 4 wild` | Begin in one. If either friend asks, both get it, at the deeper depth asked for. |
| `wander`, at any ending | Go to a new one of the same depth. Strangers can too. |
| `again` or `next`, after one | Sing that very valley again, or go to a wild one a depth deeper, and home after depth 6. |
| `drone WORD 4-07315528` | Begin in the valley with that mark, on any server. Its ending shows a valley's mark. |

`overtone` works as `drone` does. If you choose differently at an ending, `again` beats `wander`, and
`wander` beats `next`. If friends give different marks, the second is refused.

A wild valley arrives within half a second, but a crowd who ask at once wait longer. At depth 6, on
four cores, 100 pairs wait about 0.3 seconds, 400 about 1.2, and 1,000 about 3.

The singing is modeled on the *sygyt* style of *khöömei*, in which melodies keep to the 6th, 8th,
9th, 10th and 12th harmonics. The valleys, and animals that each have a pitch, are invented.

## What's proved
The numbers are those of the rules in NOTES.md. A *night* is one try at a valley. A *screen* is what
you're shown on arriving, on `look` or after a move. Any other message is a *notice*.

Several rules rest on these things, which are only tested:
- Reading what you type as the right command, and writing what you're sent to the socket.
- Keeping track of your game and your part as you join, leave, come back and trade. It's proved that
  your moves and offers count for the part that you're recorded in, but not that the record is right.
- What notices say, and who gets them.
- That a night doesn't end too soon.

Nor do the proofs rule out a panic, which would end one connection and undo its change.

1. **True harmonics.** An overtone's pitch is a whole multiple of its drone's, and there's none
   unless both a drone and a harmonic were chosen. Putting it into words is only tested.
2. **It takes both players.**
   - One player's choice changes nothing in the valley until the other has chosen too.
   - A breath is exactly the two latest choices: the drone's note, from the drone's stone, under the
     overtone's harmonic. A move is refused just when the rules don't allow it, and changes nothing.
   - A breath changes an animal only if that breath, or the echo, has its pitch. The echo is the last
     breath's sound, mirrored east for west, and only in valleys that have one.
   - A called animal follows the nearer singer, or the herder in a tie. It takes two paces, each
     toward that singer and none into a cliff, and stops sooner only on ice, at home, or when no
     pace is left. Which way it goes around a cliff that bars a diagonal is only tested.
3. **Neither sees the other's drawing** until the night ends.
   - The overtone's drawing depends on the herd alone. The drone's depends only on the land, the
     herder, the echo, and the cracks and holes in the ice.
   - The rest of your screen adds only your own move, and what both of you may know:
     - the valley's depth, name and opening line, and whether it echoes, is wild or was chosen by a mark
     - the counts of breaths and animals, the sounds, whether the herder walked, whether dawn was
       wanted, and which choice won at the last ending
     - of an animal that answers, its kind, its fate, whom it followed, whether it moved, and roughly
       where it is: at your side, or in one of eight directions at one of three distances.
   - Each screen is queued for the player who has its part, and no other. Only screens have drawings.
   - A connection that's remembered in one part of a night is refused the other. That everyone who's
     still connected is remembered is only tested. Someone who connects again counts as a new player,
     and a game that everyone has left remembers nobody.
   - That the drawings and words are true of the night is only tested, apart from rule 6. Nothing
     checks that a valley's opening words give none of its map away.
4. **Choices are secret.** Until you've chosen a breath, no screen of yours depends on your partner's
   choice for it. Telling them that their move is waiting, or is refused, sends you nothing. A breath
   goes to both of you in the same words, unless one is being cut off for not reading. Nothing is
   proved about timing.
5. **Every old valley can be cleared** without a loss: the build plays a known song as two players'
   moves. For wild ones, this is checked as it runs.
6. **The ice warns.** An animal is lost only if it was already on the ice when the breath began. After
   every breath that doesn't end the night, the drone's drawing has a `*` on the spot of each animal
   on the ice, and a warning in its legend, even where there's a hole or a singer too. The legend has
   that warning just when a `*` is drawn, and a line for `O` just when an `O` is.
7. **A mark names one valley.** A wild valley is worked out from its mark alone, with no clock, file
   or other chance. A game that's given a mark begins in its valley, and what a returning friend asks
   for can't change the night. `again` keeps the valley, and beats `wander`, which beats `next`.
   It's only tested that the mark you type reaches your game, that an ending shows the right mark,
   that a night is kept as it was when a friend leaves, and that a later build gives the same valleys.
8. **A mark waits for the ending.** Until a night ends, a screen tells no more of its mark than what
   rule 3 lets you see of the valley. No notice spells out a valley's mark.
9. **A trade takes both.** A trade is made only at an ending, and only if both players have asked.
   Nobody can ask for another. What was asked is forgotten on a trade, when the next night begins, and
   when a part is given up. It's only tested that nothing but typing `swap` counts as asking, and that
   a trade comes as soon as it's due.
10. **A trade disturbs nothing.** Neither `swap` nor a trade changes anyone's night, with its animals
    and breaths, or their count for the way home. A trade keeps the valley, and forgets a waiting choice.
11. A dead network's three minutes are only tested, as below.
12. **The icy depths have ice.** Whatever its mark, a wild valley's map has thin ice if its depth is
    2, 3, 5 or 6, and none otherwise. Each draft is checked for that as it's drawn, and one that fails
    gives way to the next. That the ice can lose an animal is only tested.

## What's only tested
- No mistake short of a loss stops a valley from being cleared. A script visits every position of
  the whole herd and the echo, in the first five valleys. The sixth has 5 million, so the gate
  searches it one pitch at a time, and slow/dead_ends.stet searches all of it. It's proved that an
  animal ignores the other animals and pitches, which both searches rely on.
- No valley can be cleared on one drone, or on one harmonic.
- Generated marks' valleys take after the old ones, and pass a second, plainer search: they have no
  dead end, need both players to change notes and the herder to leave home, and have an old song of
  8 to 24 breaths. Where there's ice, calling from home can lose an animal. They have no specks.
- 6,000 marks give different maps, and the same valleys as they always have. The valleys of 19 rare
  marks, which pass over a draft with no ice, are pinned too. Made one at a time, each of the 6,000
  takes under half a second. A crowd's waits were measured by hand.
- What each connection is really sent, in every breath of each valley's song, with a `look` and a
  return at each. Nothing that a player types reaches their partner as words.
- The drone's drawing has each singer and each crack on its own spot and no other. Every animal that's
  still out can be found on the overtone's drawing and at the ending, even in a crowd.
- Others can't get a player cut off by flooding them. The timeouts, and lines that arrive in pieces.
- A dead network frees its part within three minutes, and an outage of 30 seconds drops nobody. This
  rests on the system's TCP timers, and has been tried only on Linux. The gate checks how they're
  set, and slow/dead_networks.py drops real sockets' packets. The server logs a timer that it can't set.
- Pairing, leaving and coming back, also by players who act at once, and 100 pairs on real sockets.
  That includes choices that change while a wild valley is being made.
  It includes `swap`s that race each other or the next night. Generated players who trade parts, or
  leave and take other parts, are never sent both drawings of a night before its ending.

## What's checked as it runs
- A wild valley is used only after its old song has been sung through, and has brought every animal
  home. If 10,000 drafts for a mark were all to fail, it would get a spare that the build has checked.
- A screen is shown only for a part that's filled, and no player is given both parts of a game.
- A trade is offered or made only while both parts are filled.
