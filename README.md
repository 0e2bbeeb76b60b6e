# The Giant's Harvest Reeds

The villagers have planted eight reed pipes in the barley on a sleeping giant's chest. Each pipe
sounds one note as he breathes out and another as he breathes in. Type a row of pipes, and you get
a WAV of their harvest dance: about a minute for a short row, and up to two and a half for a long
one.

    stet release -o out/reeds                # builds it

    out/reeds 1346-54.                       # saves dance.wav
    out/reeds "468 76- | 543 1--" --scale ember --sleep light -o jig.wav
    out/reeds "1346-54. / 8767 6-4." --order AABB   # a tune of two strains
    out/reeds 1346-54. --retune 5=C5         # pipe 5 calls with a note that barley lacks
    out/reeds --seed 7 --strains 3           # a seed writes three
    out/reeds --seed 7 --picture dance.svg   # a seed chooses, and it draws the dance too
    out/reeds                                # chance chooses, and it tells you the seed

It prints your call, the answer that you never wrote, and when each thing happens:

    row     1   3   4   6   -   5   4   .
    call    D4  F#4 A4  D5  -   B4  A4  .
    answer  C#5 A4  E4  C#4 -   F#4 E4  .

He snores. The piper plays your row, and a new player joins with each round: a drone, a twin who
beats against the piper, reapers whose stamped chords make everybody sag, and more. The racket
quickens his breath until he's panting. He gasps, holds it, and sighs. The whole village comes in
flat on the last chord, and the sigh lifts it into tune.

## Rows, strains and options
A row has up to 32 steps. `1` to `8` uncover a pipe, `-` holds the step before, and `.` rests. It
starts with a pipe, and spaces, commas and `|` are ignored. A row that divides into threes is a jig,
and one that only divides into twos is a reel.

Put a row with spaces in quotes. Without them, a word such as `-.` is refused, since it looks like an
option, and no option can follow a bare `--`.

`/` separates up to four strains, A to D, and each is a row. A row that divides into neither twos nor
threes gets an extra hold, and one of under eight steps is repeated. After that, all must be as long
as A, so `13 / 8765432` is fine (8 and 8), and `123 / 123456` isn't (9 and 12).

A round is one breath out and one in. It plays one strain, as call and then as answer, and he pants
on the opening of the last round's. The story and the picture give each round's letter. If the rounds
would end before some strain has had one, the run is refused, and tells you how many rounds he bears.

| Option | What it does |
|-|-|
| `--seed N` | Chooses the row and the scale, in place of a typed row. |
| `--strains N` | Has the seed or chance write 1 (the default) to 4 strains, which share their close. Not for a typed row. |
| `--order LETTERS` | Which strain each round plays, as in `AABB`: one to nine letters in either case, which name every strain and no other. It starts again when it runs out. The default is each strain once, from A. |
| `--scale NAME` | `barley` is sunny, and the default. `rye` answers a tone lower, as bagpipes do. `moon` answers in the minor. `ember` calls in the minor. |
| `--retune PIPE=NOTE` | Gives a pipe another note for his breath out. Commas join several, with no spaces: `2=G4,7=C#5`. |
| `--sleep NAME` | `light`, `sound` (the default) or `deep`. A deeper sleeper bears more rounds. |
| `-o FILE` | Where the sound goes, as 48 kHz stereo. `-o -` prints it, and the story then goes to standard error. |
| `--picture FILE` | Also draws the dance as an SVG, in the sky above the giant. |

An existing file is replaced without asking.

It exits with 2 for a wrong row, strain or option, and then saves nothing and names the first strain
at fault. It exits with 1 if it can't save a file or write to standard output, and says why. If only
the story is lost, the sound and the picture are still saved. A reader that leaves a pipe early ends
it quietly, by SIGPIPE.

## Retuning a pipe
Any pipe from 1 to 8 can call with a note from C4 to B5, spelled as the story spells it: `A#4`, and
not `Bb4` or `a#4`. In the rounds and the panting, whoever opens that pipe sounds the new note at
their own octave, and the story and the picture show it. The answers stay as the scale has them. So
do the snoring and the sigh, so that the dance still ends on the home chord.

A retuning is refused if it's empty, badly written, out of range or names a pipe twice. It's also
refused if a pipe would call with the very note that it answers with, as `5=F#4` would in barley.
If you give no row, seed or scale, chance chooses among the seeds whose scale can take your retuning,
so it's refused only if no scale can.

## What's proved, and what's tested
The proofs are about the dance as it's written down (who opens which pipe, when, and for which note),
the air that the pipes share, and the silence and level of the recording. They hold for every run that
finishes. That the reeds then sound those notes, and that the command hands your options to the proved
parts and saves what they make, is only tested.

Proved:
- Every pipe has two different notes, in every scale and however it's retuned.
- An accepted retuning has just the pipes and notes that you typed. Once it has been read, it's
  refused only if a pipe would call with its answer, and then it always is.
- If you give no row, seed or scale, chance picks a scale that takes your retuning, if any would.
- In the rounds and the panting, a retuned pipe is given your note for its call, and every other note
  is the scale's. The sigh has only the scale's notes. A retuning doesn't change who opens which pipe,
  or when.
- A row is accepted if it's written as above, and never otherwise. An accepted tune has your strains,
  sign for sign, and they come to one length. It has your order, which names them all and no other.
- On both breaths of every round, the piper opens just the pipes of the strain that the order names,
  one at a time. Each opens within the first seventh of its step, stays open through its holds, and
  is covered in the last third of its last step.
- Every strain is played whole, as call and as answer, before he pants, or else the dance is refused.
  A single row or the default order is never refused for this.
- There's at least one round. Each is a breath out and then a breath in, and has all the players of
  the round before and one more. Each of them opens a pipe, but only the piper's tune is proved.
- In the rounds and the panting, no breath is longer or slower than an earlier one, and he pants at
  twice the first round's pace or more. Then he holds his breath for at least 3 s. It's never
  otherwise still for more than 0.75 s.
- All open pipes share the air. Opening more in a breath never gives any pipe more air or a higher
  pitch, and a breath doesn't sag until more than three are open. Eight that stay open for 120 ms
  pull every pipe at least 30 cents (0.3 of a semitone) flat, until the sigh begins to lift them.
- Every dance ends with the sigh, and then a silence. The sigh's second half is the scale's home
  chord and nothing else, with the home note at the bottom, and the whole village plays all through
  it. In the sigh's last two fifths, the air pulls no pipe flat, and no player is set sharp or flat.
- The recording is silent whenever his breath is still. Setting its level clips nothing, and writing
  it as a WAV changes no sample.

Only tested:
- The reeds sound what the score and the air give them. The tests measure the two notes of a pipe,
  each villager's pitch and sag, the beating, the sag in a real round and the pure last chord in the
  samples themselves.
- All twelve pitches of the last chord are heard, on each side and in mono. Against the lowest, the
  piper's is at most 6 dB weaker, and any other at most 12 dB. That's measured in all four scales, and
  it's proved that the sigh's reeds start the same way in every dance of a scale.
- A note's name and its pitch agree, for every retuning of one pipe, and all of those can be typed.
  Each villager sounds a retuned pipe at their own octave, and it sags. Retuning a pipe to its own
  call changes no byte of the sound, the story or the picture.
- How hard he blows, and that a crowd makes each pipe softer as well as flatter.
- The command joins those parts and saves the result, with the right header. For eight typed tunes,
  two of them retuned, a script writes down the first call and its answer from the saved WAV, with
  their holds and rests.
- A row without quotes is read as it's typed, or else refused. The sound, the picture and the story
  stay apart when they're sent to files, links or the standard streams. A full or closed standard
  output is reported, and loses no file.
- Every well-written tune is accepted, and an order of your own is refused only if a strain comes
  too late. A refusal names the first strain at fault, and saves nothing.
- Any tune gets at least five rounds, each with more notes than the earlier ones of its strain, and
  one of them sags by 30 cents under the piper. The pace follows the racket of the strains played.
  As he pants, the piper plays the opening of the last round's strain at the pace that's set.
- Once the drone has joined, in the second round, the held breath (3.4 s) is by far the longest
  silence. Before that your rests are silent too, and can be longer: 8.3 s for `1` and 31 rests.
- Chance can pick each scale that takes your retuning, and its seed chooses the same again.
- The seeds, the story and the picture, in which no note and no barley touches a word.

Checked at run time:
- A step lasts at least 20 ms, which the proofs about the rounds rely on. The noisiest tunes in the
  tests stay at 60 ms or more.
- Overflow and indexes that aren't proved safe.
