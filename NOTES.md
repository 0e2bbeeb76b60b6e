# Notes

## Open questions
- **How short is "a short row"?** One breath has to carry all of it, so we take up to 32 steps.
- **Does the answer come home backwards?** We play the same pipes in the same order and rhythm.
  Only the breath turns, and the pipes' second notes make the new tune.
- **The last chord is the biggest, so does it sag or is it in tune?** Both. It comes in flat and
  beating, and rises into tune as the sigh deepens.

## Rules that must always hold
1. Every pipe has one note for his breath out, and a different one for his breath in.
2. The row that I type is the call that I hear, and the answer is those same pipes.
3. Nothing sounds while his breath is still.
4. All open pipes share one air: opening more never makes a pipe louder or sharper, and a big chord
   sags enough to hear.
5. More pipes join with each round, and the dance only gets faster, until he holds his breath.
6. Any row ends in tune and at rest, with the whole village on the home chord.
7. The sound never clips.
