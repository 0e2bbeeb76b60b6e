# The Giant's Harvest Reeds

The villagers have planted eight reed pipes in the barley on a sleeping giant's chest. Each pipe
sounds one note as he breathes out and another as he breathes in. Type a row of pipes, and you get
a WAV of their harvest dance, about a minute long.

    stet release -o out/reeds                # builds it

    out/reeds 1346-54.                       # saves dance.wav
    out/reeds "468 76- | 543 1--" --scale ember --sleep light -o jig.wav
    out/reeds --seed 7 --picture dance.svg   # a seed chooses, and it draws the dance too
    out/reeds                                # chance chooses, and it tells you the seed

It prints your call, the answer that you never wrote, and when each thing happens:

    row     1   3   4   6   -   5   4   .
    call    D4  F#4 A4  D5  -   B4  A4  .
    answer  C#5 A4  E4  C#4 -   F#4 E4  .

He snores. The piper plays your row, and a new player joins with each round: a drone, a twin who
beats against the piper, reapers whose stamped chords make everybody sag, and more. The racket
quickens his breath until he's panting. He gasps, holds it, and sighs. The whole village comes in
flat on the last chord, and the sigh lifts it into tune.

## Rows and options
A row has up to 32 steps. `1` to `8` uncover a pipe, `-` holds the step before, and `.` rests. It
starts with a pipe, and spaces, commas and `|` are ignored. A row that divides into threes is a jig,
and one that only divides into twos is a reel.

| Option | What it does |
|-|-|
| `--seed N` | Chooses the row and the scale, in place of a typed row. |
| `--scale NAME` | `barley` is sunny, and the default. `rye` answers a tone lower, as bagpipes do. `moon` answers in the minor. `ember` calls in the minor. |
| `--sleep NAME` | `light`, `sound` (the default) or `deep`. A deeper sleeper bears more rounds. |
| `-o FILE` | Where the sound goes, as 48 kHz stereo. `-o -` prints it, and the story then goes to standard error. |
| `--picture FILE` | Also draws the dance as an SVG, in the sky above the giant. |

It exits with 2 for a wrong row or option, and with 1 if it can't save a file.

## What's proved, and what's tested
Proved, for every run that finishes:
- Every pipe has two different notes, in every scale.
- Every sample is zero in the still part of each breath, and no sample clips. Writing the samples
  into the WAV is only tested.
- In the same wind, a greater draw on the air never gives a pipe more pressure or a higher pitch.
  Before the sigh deepens, a draw of seven pipes puts each at least 30 cents below its own pitch.
  Counting the open pipes is only tested.
- No step of the rounds and the panting is set to a slower pace than an earlier one. That the pace
  really doubles is only tested.
- Any row ends with the sigh, and then a silence. Every villager holds a pipe to the end of it, and
  its second half has only the home note, a third and the fifth. In its last two fifths, neither sag
  nor detuning bends any pipe.

Only tested:
- Once the drone has joined, in the second round, the held breath (3.4 s) is by far the longest
  silence. Before that your rests are silent too, and can be longer: 8.3 s for `1` and 31 rests.
- The reeds sound the pitches that they're given. The tests measure the two notes of a pipe, the
  beating, the sag and the pure last chord in the samples themselves.
- The seeds, the story and the picture.

Overflow and indexes that aren't proved safe are checked at run time.
