# Notes

## Open questions
- Is "the ending" each valley's, or only the last one's? Here every valley has an ending, which
  overlays its two drawings. A pair may then sing that valley again, knowing both.
- How much may the two hear? They're one herder, so both hear the same words: the note, who
  answered it, and roughly from where. Without that, the drone could only guess where to stand.

## Rules that must always hold
1. The overtone is always a true harmonic of the drone.
2. Neither of us can call an animal alone. It moves only for its own pitch, which takes us both,
   whether we sing it now or the cliffs return it from the last breath.
3. I never see my partner's drawing before the ending, and nothing I type reaches them as words.
4. My choice is secret until we've both chosen. Then we hear the same thing.
5. Every valley can be cleared without losing an animal.
6. No animal is lost without warning: the ice always cracks at least a breath before it breaks.
