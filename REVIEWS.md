# Reviews

## 2027-01-07, at 48bfdf7 (after `--retune`)
**No bug found.**

Tried, on the built program:
- The 16 given cases, and about 90 odd command lines: badly written and repeated retunings, rows
  without quotes, empty and surplus strains, late orders and the largest seeds.
- 400 random retuned tunes of up to four strains of 32 steps, with pictures. 68 were refused, for a
  pipe that would call with its answer or a strain that's never reached, and saved no sound. None of
  the rest panicked, clipped or took 2 s, and each had the same length and story as without its
  retuning, apart from the calls. About 1,400 notes measured in their first rounds were the notes that
  the story names, and every last chord had its home note, third and fifth.
- Retuning all eight pipes to their own calls changes no byte, in any scale. Without `--retune`,
  twelve seeds give the same sound, story and picture as the build from before it.
- Saving through links, named pipes and the standard streams, to one place under two names, and from
  four runs at once. A save that's cut short is reported, and leaves the old file whole.

For the owner to decide. NOTES.md allows the first two, and they look deliberate:
1. **The help's own example of a retuning can't be used in rye.** Pipe 2 answers with G4 there, so
   `reeds --retune 2=G4,7=C#5` is refused whenever chance picks rye (4 of 24 runs), and
   `reeds 1346 --scale rye --retune 2=G4,7=C#5` always is, though that row never opens pipe 2. The
   message says why. Should chance keep to the scales that fit, or the example be one that fits all?
2. **A retuned tune can end in another key.** `reeds 1346 --retune 1=C4,3=G4` calls C4 G4 A4 D5 in
   every round, but the sigh plays pipes 1 and 3 as D4 and F#4, which neither the story nor the labels
   under the pipes show. This is the open question in NOTES.md.
3. **High retuned notes cross the players' names in barley too,** where NOTES.md names only the moon
   scale. With `"1346-54. / 8767 6-4." --sleep deep --retune 4=B5,6=A#5,8=B5,1=C4 --picture a.svg`,
   strokes run through "larks A", which can still be read.
