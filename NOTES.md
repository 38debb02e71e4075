# Notes

## Open questions
None.

## Rules that must always hold
1. The overtone is always a true harmonic of the drone.
2. Neither of us can call an animal alone. It moves only for its own pitch, which takes us both,
   whether we sing it now or the cliffs return it from the last breath.
3. I never see my partner's drawing before the ending, and nothing I type reaches them as words.
4. My choice is secret until we've both chosen. Then we hear the same thing.
5. Every valley can be cleared without losing an animal, and so can every wild one, whatever its mark.
6. No animal is lost without warning: the ice always cracks at least a breath before it breaks.
7. A mark keeps the valley that it gives today, on any server and after a restart.
8. I'm shown a valley's mark only at its ending, even if my partner typed it.
9. My part never changes unless we've both asked for it.
10. A trade moves no animal, and changes no count.
11. If my partner's network dies, I'm told within three minutes, and their part is free.
12. Every wild valley of depth 2, 3, 5 or 6 has thin ice, whatever its mark.

## Other rules that a player would notice
These are the ones that neither SPEC.md nor README.md gives.

### Singing
- A choice can be changed until the partner has chosen. It's forgotten if either player leaves.
- The herder can reach any stone within a breath.
- Both players hear who answered a breath, and roughly from where.
- A `dawn` from just one player is a rest, and both hear that it was wanted.
- If the players choose differently at an ending, both are told which choice won.
- The final count uses each depth's last night.

### Drawings
- A hole bears an animal as thin ice does. The drone's legend says that `O` is where one was lost,
  and that it's thin ice again.
- Where the herder and the echo share a spot, it has a bracket of each: `[2)`.
- The overtone's drawing shows the animals' tracks too.
- A spot with more than three symbols shows two and a `+`, and the legend lists them all.

### Joining
- Strangers are paired in the order that they came. If one leaves, the other's game ends.
- A friend's word is read in either case, and may be `wild`.
- The game never suggests a word. The directions for joining say to make one up, and where the help
  or an ending shows a whole command, it has `WORD` in the word's place.
- A mark outranks any depth, and both are told that a mark chose the valley. If the second friend's
  mark is refused, the first goes on waiting.
- What follows a friend's word is taken for a badly formed mark if it means nothing else, and has a
  hyphen or at least eight digits. It's refused with an example.
- While a player is far behind in reading, a friend who would join them is told to try again.

### Wild valleys
- A wild valley has the size, the echo and the numbers of animals, pitches and stones of the old
  valley of its depth. Its name and opening line are chosen apart from its land and herd.
- Where it has ice, calling some one pitch from home over and over loses an animal.
- Other pairs notice no pause while it's made.

### Trades
- Both players are told of an offer, and again when it's agreed. The partner is told of the offer
  just once, with how to accept, and another `swap` only reminds its sender. Nobody is told when an
  offer lapses.
- `swap` costs no breath, and a waiting choice stands until the trade is made. With no part or no
  partner, `swap` is answered as `look` is.
- On trading, each gets the new part's introduction and the ending again. Notices, and coming back,
  then go by the new parts.

### Connections
- A network that's out for over 30 seconds may be taken for dead, which is the same as disconnecting.
  That usually comes about 75 seconds after it was last heard from, or up to twice that if it was
  sent something meanwhile.
- A visitor is disconnected after 15 silent minutes with no part. Time in a part doesn't count.
- Anyone is disconnected if they stop reading what they're sent.
- A line of over 256 bytes is ignored.
