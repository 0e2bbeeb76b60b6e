# Reviews

## 2027-01-07, at 48bfdf7 (after `--retune`)
**No bug found.**

Tried, on the built program:
- The 16 given cases, and about 90 odd command lines: badly written and repeated retunings, rows
  without quotes, empty and surplus strains, late orders and the largest seeds.
- 400 random retuned tunes of up to four strains of 32 steps, with pictures. 68 were refused, for a
  pipe that would call with its answer or a strain that's never reached, and saved no sound. None of
  the rest panicked, clipped or took 2 s, and each had the same length and story as without its
  retuning, apart from the calls. About 1,400 notes measured in their first rounds were the notes that
  the story names, and every last chord had its home note, third and fifth.
- Retuning all eight pipes to their own calls changes no byte, in any scale. Without `--retune`,
  twelve seeds give the same sound, story and picture as the build from before it.
- Saving through links, named pipes and the standard streams, to one place under two names, and from
  four runs at once. A save that's cut short is reported, and leaves the old file whole.

For the owner to decide. NOTES.md allows the first two, and they look deliberate:
1. **The help's own example of a retuning can't be used in rye.** Pipe 2 answers with G4 there, so
   `reeds --retune 2=G4,7=C#5` is refused whenever chance picks rye (4 of 24 runs), and
   `reeds 1346 --scale rye --retune 2=G4,7=C#5` always is, though that row never opens pipe 2. The
   message says why. Should chance keep to the scales that fit, or the example be one that fits all?
2. **A retuned tune can end in another key.** `reeds 1346 --retune 1=C4,3=G4` calls C4 G4 A4 D5 in
   every round, but the sigh plays pipes 1 and 3 as D4 and F#4, which neither the story nor the labels
   under the pipes show. This is the open question in NOTES.md.
3. **High retuned notes cross the players' names in barley too,** where NOTES.md names only the moon
   scale. With `"1346-54. / 8767 6-4." --sleep deep --retune 4=B5,6=A#5,8=B5,1=C4 --picture a.svg`,
   strokes run through "larks A", which can still be read.

## 2027-01-07, at 76de27b (a second look, where the first didn't)
**No bug found.**

Tried, on the built program unless it says otherwise:
- 300 random tunes with one pipe retuned, of which 12 were refused for calling with its answer. Each
  of the rest was subtracted from its plain WAV. Apart from the level, no answer, snore, gasp or sigh
  changed. About 1,600 retuned notes from the first round to the last, and 600 in the panting, were
  the named note, allowing for the sag. Three that seemed off were right when measured in the WAV itself.
- In those tunes, every time and pace in the story matched the breaths found in the WAV, the letters
  followed the order, and the last chord's three low notes were within 2 cents of pure.
- 3,000 wrong tunes and orders, some with several faults, against a model written from NOTES.md. Each
  exited with 2 and saved nothing, and named the first strain at fault if one of several was.
- All 100,000 seeds that chance can choose, through a test: each writes four different strains that
  share a close, keep A as it is alone, and can be typed back in.
- Closed and full standard streams, hard, dangling and looping links, 255-byte and non-UTF-8 names,
  and options with a value missing or one dash. A run that's interrupted or killed while saving leaves
  the old file whole, and the next run clears its leftover.
- The longest dance (2:34), and four extreme pictures in a browser, where no names overlap.

For the owner to decide. NOTES.md allows the first two:
1. **The piper's own note can all but vanish from the last chord.** With `--seed 22`, that pitch (E5)
   is 48 dB weaker than the piper's note is with `--seed 107`, with the channels mixed to mono.
   Over 200 seeds, the three notes in the octave below it vary by 26 to 33 dB. The low notes vary by
   only 4 dB, so it's always the home chord. Should pipes that share a note be kept from cancelling?
2. **A second run replaces `dance.wav` without a word.** If chance chose the first dance, only its
   story or picture has the seed, so once those are gone it can't be made again.
3. **A story that can't be written exits with 101,** as in `reeds 1346 > /dev/full`, where README.md
   names only 1 and 2. It says what went wrong, and the sound is saved.
