# The Giant's Harvest Reeds

The villagers have planted eight reed pipes in the barley on a sleeping giant's chest. Each pipe
sounds one note as he breathes out and another as he breathes in. Type a row of pipes, and you get
a WAV of their harvest dance: about a minute for a short row, and up to two and a half for a long
one.

    stet release -o out/reeds                # builds it

    out/reeds 1346-54.                       # saves dance.wav
    out/reeds "468 76- | 543 1--" --scale ember --sleep light -o jig.wav
    out/reeds --seed 7 --picture dance.svg   # a seed chooses, and it draws the dance too
    out/reeds                                # chance chooses, and it tells you the seed

It prints your call, the answer that you never wrote, and when each thing happens:

    row     1   3   4   6   -   5   4   .
    call    D4  F#4 A4  D5  -   B4  A4  .
    answer  C#5 A4  E4  C#4 -   F#4 E4  .

He snores. The piper plays your row, and a new player joins with each round: a drone, a twin who
beats against the piper, reapers whose stamped chords make everybody sag, and more. The racket
quickens his breath until he's panting. He gasps, holds it, and sighs. The whole village comes in
flat on the last chord, and the sigh lifts it into tune.

## Rows and options
A row has up to 32 steps. `1` to `8` uncover a pipe, `-` holds the step before, and `.` rests. It
starts with a pipe, and spaces, commas and `|` are ignored. A row that divides into threes is a jig,
and one that only divides into twos is a reel.

Put a row with spaces in quotes. Without them, a word such as `-.` is refused, since it looks like an
option, and no option can follow a bare `--`.

| Option | What it does |
|-|-|
| `--seed N` | Chooses the row and the scale, in place of a typed row. |
| `--scale NAME` | `barley` is sunny, and the default. `rye` answers a tone lower, as bagpipes do. `moon` answers in the minor. `ember` calls in the minor. |
| `--sleep NAME` | `light`, `sound` (the default) or `deep`. A deeper sleeper bears more rounds. |
| `-o FILE` | Where the sound goes, as 48 kHz stereo. `-o -` prints it, and the story then goes to standard error. |
| `--picture FILE` | Also draws the dance as an SVG, in the sky above the giant. |

It exits with 2 for a wrong row or option, and with 1 if it can't save a file.

## What's proved, and what's tested
The proofs cover the score, the air and the arithmetic on whole samples, for every run that
finishes. They stop at the reeds, whose floating-point sound is tested by listening to it.

Proved:
- Every pipe has two different notes, in every scale.
- A row's text is accepted exactly when it's written as above, and is read sign for sign.
- On both breaths of every round, the piper opens just the pipes of your row, one at a time. Each
  opens within the first seventh of its step, stays open through its holds, and is covered in the
  last third of its last step.
- There's at least one round. Each is a breath out and then a breath in, and has all the villagers
  of the round before and one more.
- In the rounds and the panting, no breath lasts longer than an earlier one, or is set to a slower
  pace. The panting is set to at least twice the first pace. Then he holds his breath for at least
  3 s, and it's never otherwise still for more than 0.75 s.
- The air counts every open pipe. Opening more in a breath never gives any pipe more pressure or a
  higher pitch. A breath doesn't sag until it has more than three open. Eight that stay open for
  120 ms put every pipe at least 30 cents below its own pitch, except after the sigh's first third.
- Any row ends with the sigh, and then a silence. The sigh's second half has the home note at the
  bottom, the scale's own third, the fifth and nothing else, and every villager holds a pipe all
  through it. In its last two fifths, neither sag nor detuning bends any pipe.
- Every sample is zero in the still part of each breath. Setting the level clips nothing: the
  loudest sample lands on a ceiling below full scale, and no quieter one does. Encoding the samples
  as a WAV changes none.

Only tested:
- The reeds sound what the score and the air give them. The tests measure the two notes of a pipe,
  each villager's pitch and sag, the beating, the sag in a real round and the pure last chord in the
  samples themselves.
- How hard he blows, and that a crowd makes each pipe softer as well as flatter.
- The command joins those parts and saves the result, with the right header. For five typed rows, a
  script writes down the first call and its answer from the saved WAV, with their holds and rests.
- A row without quotes is read as it's typed, or else refused. The sound, the picture and the story
  stay apart when they're sent to files, links or the standard streams.
- Any row gets at least five rounds, each with more notes than the last, and one of them sags by 30
  cents under the piper. As he pants, the piper plays the row's opening at the pace that's set.
- Once the drone has joined, in the second round, the held breath (3.4 s) is by far the longest
  silence. Before that your rests are silent too, and can be longer: 8.3 s for `1` and 31 rests.
- The seeds, the story and the picture.

Checked at run time:
- A step lasts at least 20 ms, which the proofs about the rounds rely on. The shortest that the
  noisiest rows reach is about 70 ms.
- Overflow and indexes that aren't proved safe.
