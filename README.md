# The Giant's Harvest Reeds

The villagers have planted eight reed pipes in the barley on a sleeping giant's chest. Each pipe
sounds one note as he breathes out and another as he breathes in. Type a row of pipes, and you get
a WAV of their harvest dance: about a minute for a short row, and up to two and a half for a long
one.

    stet release -o out/reeds                # builds it

    out/reeds 1346-54.                       # saves dance.wav
    out/reeds "468 76- | 543 1--" --scale ember --sleep light -o jig.wav
    out/reeds "1346-54. / 8767 6-4." --order AABB   # a tune of two strains
    out/reeds 1346-54. --retune 5=C5         # pipe 5 calls with a note that barley lacks
    out/reeds --seed 7 --strains 3           # a seed writes three
    out/reeds --seed 7 --picture dance.svg   # a seed chooses, and it draws the dance too
    out/reeds                                # chance chooses, and it tells you the seed

It prints your call, the answer that you never wrote, and when each thing happens:

    row     1   3   4   6   -   5   4   .
    call    D4  F#4 A4  D5  -   B4  A4  .
    answer  C#5 A4  E4  C#4 -   F#4 E4  .

He snores. The piper plays your row, and a new player joins with each round: a drone, a twin who
beats against the piper, reapers whose stamped chords make everybody sag, and more. The racket
quickens his breath until he's panting. He gasps, holds it, and sighs. The whole village comes in
flat on the last chord, and the sigh lifts it into tune.

## Rows, strains and options
A row has up to 32 steps. `1` to `8` uncover a pipe, `-` holds the step before, and `.` rests. It
starts with a pipe, and spaces, commas and `|` are ignored. A row that divides into threes is a jig,
and one that only divides into twos is a reel.

Put a row with spaces in quotes. Without them, a word such as `-.` is refused, since it looks like an
option, and no option can follow a bare `--`.

`/` separates up to four strains, A to D, and each is a row. A row that divides into neither twos nor
threes gets an extra hold, and one of under eight steps is repeated. After that, all must be as long
as A, so `13 / 8765432` is fine (8 and 8), and `123 / 123456` isn't (9 and 12).

A round plays one strain, as call and then as answer, and he pants on the opening of the last
round's. The story and the picture give each round's letter. If the rounds would end before some
strain has had one, the run is refused, and tells you how many rounds he bears.

| Option | What it does |
|-|-|
| `--seed N` | Chooses the row and the scale, in place of a typed row. |
| `--strains N` | Has the seed or chance write 1 (the default) to 4 strains, which share their close. Not for a typed row. |
| `--order LETTERS` | Which strain each round plays, as in `AABB`: one to nine letters in either case, which name every strain and no other. It starts again when it runs out. The default is each strain once, from A. |
| `--scale NAME` | `barley` is sunny, and the default. `rye` answers a tone lower, as bagpipes do. `moon` answers in the minor. `ember` calls in the minor. |
| `--retune PIPE=NOTE` | Gives a pipe another note for his breath out. Commas join several, with no spaces: `2=G4,7=C#5`. |
| `--sleep NAME` | `light`, `sound` (the default) or `deep`. A deeper sleeper bears more rounds. |
| `-o FILE` | Where the sound goes, as 48 kHz stereo. `-o -` prints it, and the story then goes to standard error. |
| `--picture FILE` | Also draws the dance as an SVG, in the sky above the giant. |

It exits with 2 for a wrong row, strain or option, and then saves nothing and names the first strain
at fault. It exits with 1 if it can't save a file.

## Retuning a pipe
Any pipe from 1 to 8 can call with a note from C4 to B5, spelled as the story spells it: `A#4`, and
not `Bb4` or `a#4`. In the rounds and the panting, whoever opens that pipe sounds the new note at
their own octave, and the story and the picture show it. The answers stay as the scale has them. So
do the snoring and the sigh, so that the dance still ends on the home chord.

A retuning is refused if it's empty, badly written, out of range or names a pipe twice. It's also
refused if a pipe would call with the very note that it answers with, as `5=F#4` would in barley.

## What's proved, and what's tested
The proofs cover the score, the air and the arithmetic on whole samples, for every run that
finishes. They stop at the reeds, whose floating-point sound is tested by listening to it.

Proved:
- Every pipe has two different notes, in every scale and however it's retuned.
- A retuning that's accepted has just the pipes and notes that you typed. Once it's read, it's refused
  exactly if a pipe would call with its answer.
- The rounds and the panting are recorded with a tuning in which those pipes call with those notes,
  and every other note is the scale's. The sigh is recorded with the scale's own. A retuning doesn't
  change who opens which pipe, or when.
- A strain's text counts as a row exactly when it's written as above. A tune that's accepted has
  your strains, sign for sign and all of one length, and your order, which names them all and no
  other.
- On both breaths of every round, the piper opens just the pipes of the strain that the order names,
  one at a time. Each opens within the first seventh of its step, stays open through its holds, and
  is covered in the last third of its last step.
- Every strain is heard whole, as call and as answer, before he pants, or else the dance is refused.
  A single row or the default order is never refused for this.
- There's at least one round. Each is a breath out and then a breath in, and has all the villagers
  of the round before and one more.
- In the rounds and the panting, no breath lasts longer than an earlier one, or is set to a slower
  pace. The panting is set to at least twice the first pace. Then he holds his breath for at least
  3 s, and it's never otherwise still for more than 0.75 s.
- The air counts every open pipe. Opening more in a breath never gives any pipe more pressure or a
  higher pitch. A breath doesn't sag until it has more than three open. Eight that stay open for
  120 ms put every pipe at least 30 cents below its own pitch, except after the sigh's first third.
- Any tune ends with the sigh, and then a silence. The sigh's second half has the home note at the
  bottom, the scale's own third, the fifth and nothing else, and every villager holds a pipe all
  through it. In its last two fifths, neither sag nor detuning bends any pipe.
- Every sample is zero in the still part of each breath. Setting the level clips nothing: the
  loudest sample lands on a ceiling below full scale, and no quieter one does. Encoding the samples
  as a WAV changes none.

Only tested:
- The reeds sound what the score and the air give them. The tests measure the two notes of a pipe,
  each villager's pitch and sag, the beating, the sag in a real round and the pure last chord in the
  samples themselves.
- A note's name and its pitch agree, for every retuning of one pipe, and all of those can be typed.
  Each villager sounds a retuned pipe at their own octave, and it sags. Retuning a pipe to its own
  call changes no byte of the sound, the story or the picture.
- How hard he blows, and that a crowd makes each pipe softer as well as flatter.
- The command joins those parts and saves the result, with the right header. For eight typed tunes,
  two of them retuned, a script writes down the first call and its answer from the saved WAV, with
  their holds and rests.
- A row without quotes is read as it's typed, or else refused. The sound, the picture and the story
  stay apart when they're sent to files, links or the standard streams.
- Every well-written tune is accepted, and an order of your own is refused only if a strain comes
  too late. A refusal names the first strain at fault, and saves nothing.
- Any tune gets at least five rounds, each with more notes than the earlier ones of its strain, and
  one of them sags by 30 cents under the piper. The pace follows the racket of the strains played.
  As he pants, the piper plays the opening of the last round's strain at the pace that's set.
- Once the drone has joined, in the second round, the held breath (3.4 s) is by far the longest
  silence. Before that your rests are silent too, and can be longer: 8.3 s for `1` and 31 rests.
- The seeds, the story and the picture.

Checked at run time:
- A step lasts at least 20 ms, which the proofs about the rounds rely on. The noisiest tunes in the
  tests stay at 60 ms or more.
- Overflow and indexes that aren't proved safe.
