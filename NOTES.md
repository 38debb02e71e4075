# Notes

## Open questions
- Is "the ending" each valley's, or only the last one's? Here every valley has an ending, which
  overlays its two drawings. A pair may then sing that valley again, knowing both.
- How much may the two hear? They're one herder, so both hear the same words: the note, who
  answered it, and roughly from where. Without that, the drone could only guess where to stand.
- Who is "a player"? There are no accounts, so here it's a connection. Someone who connects again,
  or who opens the same valley in another camp, can still see both of its drawings. So can a pair
  who both leave and swap parts. Stopping that would take valleys that differ each night, and accounts.
- Should a friend be able to take their part back from a dead connection? If their network drops
  without a close, they're told that somebody is already singing it until TCP gives up, which takes
  minutes. Letting the word take a filled seat would let anyone who guesses it throw a player out.
- Should an animal be lost in open water? Here a hole bears the next animal as any thin ice does, so
  that none is lost without a crack first. But the blueprint calls that spot open water.

## Rules that must always hold
1. The overtone is always a true harmonic of the drone.
2. Neither of us can call an animal alone. It moves only for its own pitch, which takes us both,
   whether we sing it now or the cliffs return it from the last breath.
3. I never see my partner's drawing before the ending, and nothing I type reaches them as words.
4. My choice is secret until we've both chosen. Then we hear the same thing.
5. Every valley can be cleared without losing an animal.
6. No animal is lost without warning: the ice always cracks at least a breath before it breaks.

## Other rules that a player would notice
- A valley's ending comes when no animal is still astray, or when both players choose `dawn` in the
  same breath. A `dawn` from just one is a rest, and both hear that it was wanted.
- After an ending, the pair goes on only if both type `next`, with or without losses. If either types
  `again`, they sing the same valley. The final count uses each valley's last night.
- Only the blueprint shows cracking ice. It marks the spot for as long as an animal stands there,
  and that and the hole that a lost one leaves are all that it shows of the herd. A crack is
  drawn over a hole. Where the herder and the echo share a spot, it has a bracket of each: `[2)`.
- The blue shows the animals and their tracks, but not the herder or home.
- A spot with more than three marks shows two and a `+`, and the legend lists them all.
- The herder can reach any stone within a breath. Animals don't block each other.
- The echo sings from the herder's last place, mirrored east for west. An animal that hears its
  pitch from both singers follows the nearer, and the herder in a tie.
- A choice can be changed until the partner has chosen. There's no time limit on a breath.
- Strangers are paired in the order that they came. If one leaves, the other's game ends.
- Friends' words are ASCII letters and digits, in either case. They begin in the deeper of the
  valleys that they ask for. If one leaves, the night is kept while the other stays, and anyone who
  has the word can take the empty part. A choice that was waiting is forgotten.
- Until a night ends, a connection that has had one part in it is refused the other.
- While a player is far behind in reading, a friend who would join them is told to try again.
- A visitor is disconnected after 15 silent minutes with no part. Time in a part doesn't count.
  Anyone is, if they stop reading what they're sent. A line of over 256 bytes is ignored.
- Drawings have ANSI colors until a player types `plain`.
