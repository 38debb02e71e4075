# Notes

## Open questions
None.

## Rules that must always hold
1. The overtone is always a true harmonic of the drone.
2. Neither of us can call an animal alone. It moves only for its own pitch, which takes us both,
   whether we sing it now or the cliffs return it from the last breath.
3. I never see my partner's drawing before the ending, and nothing I type reaches them as words.
4. My choice is secret until we've both chosen. Then we hear the same thing.
5. Every valley can be cleared without losing an animal, and so can every wild one, whatever its mark.
6. No animal is lost without warning: the ice always cracks at least a breath before it breaks.
7. A mark always gives the same valley, on any server and after a restart. The owner has allowed
   one exception, once: a mark that gave no ice against rule 12 has a new valley, and keeps it.
8. I'm shown a valley's mark only at its ending, even if my partner typed it.
9. My part never changes unless we've both asked for it.
10. A trade moves no animal, and changes no count.
11. If my partner's network dies, I'm told within three minutes, and their part is free.
12. Every wild valley of depth 2, 3, 5 or 6 has thin ice, whatever its mark.

## Other rules that a player would notice
- Each valley has an ending. It comes when no animal is still astray, or when both players choose
  `dawn` in the same breath. A `dawn` from just one is a rest, and both hear that it was wanted.
- After an ending, with or without losses, each player chooses `next`, `again` or `wander`. If they
  differ, `again` beats `wander`, which beats `next`, and both are told which won.
- `again` repeats that very valley, and `wander` makes a wild one of the same depth. `next` goes a
  depth deeper, to a wild valley if this one was wild, or home after depth 6. The final count uses
  each depth's last night.
- A wild valley has the size, the echo and the numbers of animals, pitches and stones of the old
  valley of its depth, and thin ice if that has any. Its name and opening line are chosen apart from
  its land and herd. It arrives within half a second, and other pairs notice no pause.
- A crowd who ask for wild valleys at once wait longer. At depth 6, on four cores, 100 pairs wait
  about 0.3 seconds, 400 about 1.2, and 1,000 about 3.
- No mistake short of a loss stops a wild valley from being cleared. It can't be cleared on one drone,
  on one harmonic or without leaving home. Where there's ice, calling one pitch from home over and
  over loses an animal. Its old song is a real way to clear it, of 8 to 24 breaths.
- Both players hear who answered a breath, and roughly from where.
- A hole bears an animal as thin ice does. The blueprint's legend says that `O` is where one was
  lost, and that it's thin ice again.
- Only the blueprint shows cracking ice. It marks the spot for as long as an animal stands there,
  and that and the hole that a lost one leaves are all that it shows of the herd. A crack is
  drawn over a hole. Where the herder and the echo share a spot, it has a bracket of each: `[2)`.
- The blue shows the animals and their tracks, but not the herder or home.
- A spot with more than three marks shows two and a `+`, and the legend lists them all.
- The herder can reach any stone within a breath. Animals don't block each other.
- The echo sings from the herder's last place, mirrored east for west. An animal that hears its
  pitch from both singers follows the nearer, and the herder in a tie.
- A choice can be changed until the partner has chosen. There's no time limit on a breath.
- Strangers are paired in the order that they came. If one leaves, the other's game ends.
- Friends' words are ASCII letters and digits, in either case, and `wild` is one too. They begin at
  the deeper of the depths that they ask for, in a wild valley if either asks for one.
- The game never suggests a word. The directions for joining say to make one up, and where the help
  or an ending shows a whole command, it has `WORD` in the word's place.
- A mark outranks any depth, and both are told that a mark chose the valley. A second, different mark
  is refused, and the first friend goes on waiting.
- What follows a friend's word is taken for a badly formed mark if it means nothing else, and has a
  hyphen or at least eight digits. It's refused with an example.
- If a friend leaves, the night is kept while the other stays, and anyone who has the word can take
  the empty part, whatever valley they ask for. A choice that was waiting is forgotten. A filled part
  can't be taken, even from a dead connection that hasn't been dropped yet.
- A network that's out for over 30 seconds may be taken for dead, which is the same as disconnecting.
  That usually comes about 75 seconds after it was last heard from, or up to twice that if it was
  sent something meanwhile.
- A player is a connection. Until a night ends, one that has had one part in it is refused the other.
- `swap` from a player who has a partner offers to trade parts. Both are told, and the partner just
  once, with how to accept. It costs no breath, and leaves a waiting choice as it is. An unanswered
  offer lapses, with no notice, when the next night begins or either player leaves. With no part or no
  partner, `swap` is answered as `look` is.
- The partner's `swap` agrees the trade, and both are told. At an ending it's made at once. During a
  night it's made when the night ends, and until then nothing changes: a waiting choice stands, and
  another `swap` only reminds its sender. It's off if either player leaves first.
- On trading, each gets the new part's introduction and the ending again, and a waiting choice is
  forgotten. The word, the valley and the count are kept. Notices, and coming back, go by the new parts.
- While a player is far behind in reading, a friend who would join them is told to try again.
- A visitor is disconnected after 15 silent minutes with no part. Time in a part doesn't count.
  Anyone is, if they stop reading what they're sent. A line of over 256 bytes is ignored.
- Drawings have ANSI colors until a player types `plain`.
