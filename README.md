# The Giant's Harvest Reeds

This is a command that turns a short row of digits into a harvest dance, and saves it as a WAV. The
villagers have planted eight reed pipes in the barley on a sleeping giant's chest, and his breath is
their only wind. Each pipe sounds one note as he breathes out and another as he breathes in, so the
row that you type goes out as a call and comes home as an answer that you never wrote.

## Your first dance
Build the program, which takes a few minutes the first time, and give it a row of pipes to uncover:

    stet release -o out/reeds
    out/reeds 1346-54.

The second command saves the dance as `dance.wav`, which any audio player can play, and prints its
story:

    A harvest reel in the barley scale

    row     1   3   4   6   -   5   4   .
    call    D4  F#4 A4  D5  -   B4  A4  .
    answer  C#5 A4  E4  C#4 -   F#4 E4  .

    0:00  The giant snores.
    0:06  Enter the piper, at 111 beats a minute.
    0:10  Enter the drone, at 115 beats a minute.
    0:14  Enter the piper's twin, at 125 beats a minute.
    0:18  Enter the reapers, at 138 beats a minute.
    0:21  Enter the oxherd, at 161 beats a minute.
    0:24  Enter the children, at 187 beats a minute.
    0:26  Enter the threshers, at 214 beats a minute.
    0:29  Enter the miller, at 245 beats a minute.
    0:30  He stirs and pants, and the dance races.
    0:35  He draws one enormous breath, and holds it.
    0:41  He sighs, and the whole village plays the last chord.
    0:51  He sleeps on.

A new player joins with each round, and the racket quickens the giant's breath until he's panting.
When he sighs, the whole village comes in flat on the last chord, and the sigh lifts it into tune. A
short row lasts about a minute, and a long one up to two and a half. If you leave the row out, chance
writes one for you.

## Rows, strains and options
A row has up to 32 steps. `1` to `8` uncover a pipe, `-` holds the step before, and `.` rests. It
starts with a pipe, and spaces, commas and `|` are ignored. A row that divides into threes is a jig,
and one that only divides into twos is a reel.

Put a row with spaces in quotes. Without them, a word such as `-.` is refused, since it looks like an
option, and no option can follow a bare `--`.

A tune can have up to four strains, A to D. Each is a row, and `/` separates them, as in
`"1346-54. / 8767 6-4."`. A row that divides into neither twos nor threes gets an extra hold, and one
of under eight steps is repeated until it has eight or more. After that, all must be as long as A, so
`13 / 8765432` is fine (8 and 8), and `123 / 123456` isn't (9 and 12).

A round is one breath out and one in. It plays one strain, as call and then as answer, and he pants
on the opening of the last round's. The story and the picture give each round's letter. If the rounds
would end before some strain has had one, the run is refused, and tells you how many rounds he bears.

| Option | What it does |
|-|-|
| `--seed N` | Chooses the row and the scale, in place of a typed row. With neither, chance picks a seed, and the story tells it. |
| `--strains N` | Has the seed or chance write 1 (the default) to 4 strains, which share their close. Not for a typed row. |
| `--order LETTERS` | Which strain each round plays, as in `AABB`: one to nine letters in either case, which name every strain and no other. It starts again when it runs out. The default is each strain once, from A. |
| `--scale NAME` | `barley` is sunny, and the default. `rye` answers a tone lower, as bagpipes do. `moon` answers in the minor. `ember` calls in the minor. |
| `--retune PIPE=NOTE` | Gives a pipe another note for his breath out. Commas join several, with no spaces: `2=G4,7=C#5`. |
| `--sleep NAME` | `light`, `sound` (the default) or `deep`. A deeper sleeper bears more rounds. |
| `-o FILE` | Where the sound goes, as 48 kHz stereo. `-o -` prints it, and the story then goes to standard error. |
| `--picture FILE` | Also draws the dance as an SVG, in the sky above the giant. |

An existing file is replaced without asking.

The program exits with 2 for a wrong row, strain or option, and then saves nothing and names the first
strain at fault. It exits with 1 if it can't save a file or write to standard output, and says why. If
only the story is lost, the sound and the picture are still saved. A reader that leaves a pipe early
ends it quietly, by SIGPIPE.

## Retuning a pipe
Any pipe from 1 to 8 can call with a note from C4 to B5, spelled as the story spells it: `A#4`, and
not `Bb4` or `a#4`. In the rounds and the panting, whoever opens that pipe sounds the new note at
their own octave, and the story and the picture show it. The answers stay as the scale has them. So
do the snoring and the sigh, so that the dance still ends on the home chord.

A retuning is refused if it's empty, badly written, out of range or names a pipe twice. It's also
refused if a pipe would call with the very note that it answers with, as `5=F#4` would in barley.
If you give no row, seed or scale, chance chooses among the seeds whose scale can take your retuning,
so it's refused only if no scale can.

## What's proved, and what's only tested
The proofs are about the score (who opens which pipe, when, and for which note), the air that the
pipes share, and the recording's silence and level. They hold for every run that finishes.

These are the main things that are proved, and `stet prove --list-claims` lists the rest:
- An accepted row, order or retuning is just what you typed. Every pipe has two different notes, and
  a retuning changes only the calls that it names, and never the sigh.
- When chance picks the scale, it picks one that takes your retuning, if any would.
- On both breaths of each round, the piper plays the strain that the order names. Every strain is
  played before the panting, or else the dance is refused.
- Each round adds a player. The dance never slows, he pants at twice the first pace or more, and then
  he holds his breath for at least 3 seconds.
- Opening more pipes never gives one more air or a higher pitch. A breath doesn't sag until more than
  three are open. Eight that stay open for 120 ms sag by 0.3 of a semitone or more, until the sigh
  lifts them.
- Every dance of a scale ends with the same sigh, whose reeds start the same way. By its end the whole
  village plays the home chord and nothing else, and the air bends no note. A silence follows.
- The recording is silent whenever his breath is still, and setting its level clips nothing.

These things are only tested:
- Each note has the pitch that it's named for, and the reeds sound it, and beat and sag. All twelve
  pitches of the last chord can be heard. The tests measure this in the samples.
- The other players' parts, the notes of the panting and the way that the racket sets the pace are
  right, and any tune gets at least five rounds.
- The command passes your options to the proved parts, accepts every well-written tune and retuning
  that fits, and saves or prints what they make. A refusal saves nothing.
- A seed keeps its tune, the story tells what's heard, and no note or barley in the picture touches
  a word.

The proofs about the rounds rely on a step lasting at least 20 ms. That's checked as the program runs,
and so are any sums and indexes that aren't proved safe.

## Working on it
`src/main.stet` reads the options, `src/dances.stet` writes the score, and `src/performance.stet` has
it recorded, drawn and told. NOTES.md has the rules that a change must keep. Before you commit one,
run `stet prove --thorough` and `stet test --thorough --scripts`.
