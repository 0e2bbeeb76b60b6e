# Notes

## Open questions
None.

## Rules that must always hold
1. Every pipe has one note for his breath out, and a different one for his breath in. A retuning
   that would make them the same is refused, even if the tune never opens that pipe.
2. In each round, the call is exactly the strain that the order names, and the answer is those same
   pipes. A single row is a tune of one strain.
3. Nothing sounds while his breath is still.
4. All open pipes share one air: opening more never makes a pipe louder or sharper, and a big chord
   sags enough to hear.
5. Whatever the strains and order, more pipes join with each round, and the dance only gets faster,
   until he holds his breath.
6. Any dance ends in tune and at rest, with the whole village on the home chord, however the pipes
   are retuned.
7. The sound never clips.
8. Every strain is heard whole before he pants, or else the run is refused. The default order is
   never refused for this.
9. A refusal prints nothing on standard output, and saves nothing.
10. In every round and in the panting, a retuned pipe calls with the note that was named, whoever
    opens it, and the story tells the notes that are heard.
11. A retuning changes no answer, no other pipe, no time and nothing that a seed chooses. Naming the
    note that a pipe already calls with changes no byte of the sound, the story or the picture.
12. Every note of the last chord is heard, in every dance. From 4 to 3.5 seconds before the file ends,
    on the left, on the right and in mono, the piper's note is at most 6 dB weaker than the lowest of
    its twelve pitches, and any other at most 12 dB weaker.
13. Chance never picks a scale that gets the retuning refused, if some scale would take it. The seed
    that the story tells makes the same file again with the same options.
14. Every seed goes on choosing the same strains and scale.
15. In the picture, no note touches a player's name, the title or the caption, and no barley touches
    a pipe's note names. Every note is drawn, with equal heights for equal intervals.

## Other rules
- A row that divides into neither twos nor threes gets one more step, as a hold. One of fewer than
  eight steps is repeated until it fills a breath. A hold after a rest is more rest.
- Strains are compared by their steps after that hold and those repeats, so they share one meter.
- A refusal names the first strain by letter that's empty, badly written, of another length or left
  out of the order. Only a tune with none of those is danced, to see if a strain is never reached.
- The answer has the call's order and rhythm. Only the breath turns.
- A bare `--` before the row only ends the options. Anywhere later, it's also two holds.
- A round is one breath out and one in. The breath is still for the last third of its last step, so
  the beat carries on.
- The racket is how many pipes are open, on average, so he sleeps longer through a strain of rests.
  He never sleeps through more than nine rounds: the whole village sets him panting at full pace.
- A panting breath plays only the first two beats of the last round's strain, and then only the
  first.
- The sigh sounds the same in every dance of one scale, apart from the file's overall level.
- The bass, the drone and the snore use a ninth pipe, which a row can't name.
- The snoring and the sigh keep the scale's own notes, in the sound and in the picture's sky.
- The sky has one scale of heights for every dance, with room for the highest retuned note.
- A retuned pipe may call an octave from its answer, or with the same note as another pipe.
- Several `--retune` options count as one, joined by commas, so none of them is dropped.
- Chance draws again only for a retuning, and never for an order that leaves a strain unheard. Each
  seed that suits is as likely as another. A fault in the order is named before a retuning's clash.
- Three open pipes don't sag, and more do.
- There's no echo, since it would sound while his breath is still.
- A seed's strains all differ, are as long as A and end with A's last quarter. Asking for more of
  them changes neither the scale nor the earlier ones. Even `--strains 1` is refused with a typed row.
- The same strains, order, scale, retuning and sleep always give the same file, whether the strains
  were typed or a seed chose them. Every file peaks at 1 dB below full scale.
- The story and the picture show letters only if there are two or more strains, even if those are
  alike. The names in the picture then never overlap.
- An existing file is replaced without asking. If the picture and the sound lead to the same file or
  stream, by whatever names, the sound is kept and the run fails.
- The story goes to standard output, or to standard error if the sound or the picture has taken that.
  If they take both, it isn't told. Once the sound is saved, it's told even if the picture fails.
- If both the picture and the story fail, each is reported. A story that has gone to standard error
  and is lost there doesn't fail the run.
