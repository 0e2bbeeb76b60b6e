# Notes

## Open questions
- **How short is "a short row"?** One breath has to carry all of it, so we take up to 32 steps.
- **Does the answer come home backwards?** We play the same pipes in the same order and rhythm.
  Only the breath turns, and the pipes' second notes make the new tune.
- **The last chord is the biggest, so does it sag or is it in tune?** Both. It comes in flat and
  beating, and rises into tune as the sigh deepens.
- **Must the held breath be the longest silence?** We let the piper's rests be silent while he plays
  alone, so `1` and 31 rests begins with two silences of 8 s, against the held breath's 3.4 s. The
  snore or the drone could fill them.
- **Should the last chord have the same balance in every dance?** Ours doesn't. Pipes that share a
  note stop beating wherever they happen to be, and can nearly cancel. The piper's note is 14 times
  weaker for seed 22 than for seed 107, though other octaves keep the chord whole. Pulling those
  reeds into phase would even it out, and would change every dance's sound.

## Rules that must always hold
1. Every pipe has one note for his breath out, and a different one for his breath in.
2. The row that I type is the call that I hear, and the answer is those same pipes.
3. Nothing sounds while his breath is still.
4. All open pipes share one air: opening more never makes a pipe louder or sharper, and a big chord
   sags enough to hear.
5. More pipes join with each round, and the dance only gets faster, until he holds his breath.
6. Any row ends in tune and at rest, with the whole village on the home chord.
7. The sound never clips.

## Other rules
- A row that divides into neither twos nor threes gets one more step, as a hold. One of fewer than
  eight steps is repeated until it fills a breath. A hold after a rest is more rest.
- A bare `--` before the row only ends the options. Anywhere later, it's also two holds.
- A round is one breath out and one in. The breath is still for the last third of its last step, so
  the beat carries on.
- The racket is how many pipes are open, on average, so he sleeps longer through a row of rests.
  He never sleeps through more than nine rounds: the whole village sets him panting at full pace.
- A panting breath plays only the first two beats of the row, and then only the first.
- The bass, the drone and the snore use a ninth pipe, which a row can't name.
- Three open pipes don't sag, and more do.
- There's no echo, since it would sound while his breath is still.
- The same row, scale and sleep always give the same file, whether the row was typed or a seed chose
  it. Every file peaks at 1 dB below full scale.
- An existing file is replaced. If the picture and the sound lead to the same file or stream, by
  whatever names, the sound is kept and the run fails.
- The story goes to standard output, or to standard error if the sound or the picture has taken that.
  If they take both, it isn't told. Once the sound is saved, it's told even if the picture fails.
