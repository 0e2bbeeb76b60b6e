# Notes

## Rules that must always hold
1. Every pipe has one note for his breath out and a different one for his breath in, however it's
   retuned, and whether or not the tune opens it.
2. In each round, the call is exactly the strain that the order names, and the answer is those same
   pipes in the same order and rhythm.
3. Every strain is heard whole before he pants, or else the run is refused. The default order is
   never refused for this.
4. Whatever the strains and order, more pipes join with each round, and the dance only gets faster,
   until he holds his breath.
5. Nothing sounds while his breath is still, not even an echo.
6. All open pipes share one air: opening more never makes a pipe louder or sharper. Three don't sag,
   more do, and a big chord sags enough to hear.
7. Any dance ends in tune and at rest, with the whole village on the home chord. The sigh sounds the
   same in every dance of one scale, apart from the file's level, and all twelve of its pitches are
   heard. From 4 to 3.5 seconds before the file ends, on the left, on the right and in mono, the
   piper's is at most 6 dB weaker than the lowest, and any other at most 12 dB weaker.
8. The sound never clips. Every file peaks at 1 dB below full scale.
9. A retuning changes only the calls of the pipes that it names, in the rounds and the panting.
   There, whoever opens such a pipe sounds the named note, and the story and the picture show the
   notes that are heard. It changes no time and nothing that a seed chooses, and naming the note that
   a pipe already calls with changes no byte of the sound, the story or the picture.
10. Every seed goes on choosing the same strains and scale. The same strains, order, scale, retuning
    and sleep give the same sound, whether they were typed, or a seed or chance chose them. So the
    seed that the story tells makes the same file again with the same options.
11. Chance never picks a scale that gets the retuning refused, if some scale would take it.
12. A refusal prints nothing on standard output, and saves nothing.
13. In the picture, no note touches a player's name, the title or the caption, and no barley touches
    a pipe's note names. Every note is drawn, with equal heights for equal intervals.

## Other rules
- A hold after a rest is more rest.
- A bare `--` before the row only ends the options. Anywhere later, it's also two holds.
- A refusal names the first strain by letter that's empty, badly written, of another length or left
  out of the order. Only a tune with none of those is danced, to see if a strain is never reached.
  Any of these faults is named before a pipe that would call with its answer.
- The breath is still for the last third of its last step, so the beat carries on. Once the drone has
  joined, the held breath is by far the longest silence. Before that, a row's rests are silent too.
- The racket is how many pipes are open, on average, so he sleeps longer through a strain of rests.
  He never sleeps through more than nine rounds: the whole village sets him panting at full pace.
- A panting breath plays only the first two beats of the last round's strain, and then only the
  first.
- The bass, the drone and the snore use a ninth pipe, which a row can't name.
- Several `--retune` options count as one, joined by commas. A retuned pipe may call an octave from
  its answer, or with the same note as another pipe.
- Chance draws again only for a retuning, and never for an order that leaves a strain unheard. Each
  seed that suits is as likely as another.
- A seed's strains all differ, are as long as A and end with A's last quarter. Asking for more of
  them changes neither the scale nor the earlier ones.
- The story and the picture show letters only if there are two or more strains, even if those are
  alike. The names in the picture then never overlap.
- The sky has one scale of heights for every dance, with room for the highest retuned note.
- If the picture and the sound lead to the same file or stream, by whatever names, the sound is kept
  and the run fails.
- The story goes to standard output, or to standard error if the sound or the picture has taken that.
  If they take both, it isn't told. Losing it on standard error doesn't fail the run.
- Once the sound is saved, the story is told even if the picture fails. If both fail, each is
  reported.
