#!/bin/sh
# Tests the output and exit codes of the built program, $PROGRAM. It runs in an empty folder.
set -eu

"$PROGRAM" 1346 --scale ember > story
grep -q 'call    E4  G4  B4  E5' story

# The same row makes the same sound, and the story stays out of it.
"$PROGRAM" 1346 --scale ember -o - > printed.wav 2> told
cmp dance.wav printed.wav
cmp story told

# So does that row as two strains.
"$PROGRAM" '1346 / 1346' --scale ember -o twice.wav > /dev/null
cmp dance.wav twice.wav

# Retuning pipes to their own calls changes nothing.
"$PROGRAM" 1346 --scale ember --picture dance.svg > /dev/null
"$PROGRAM" 1346 --scale ember --retune 3=G4,7=F#5 -o same.wav --picture same.svg > told
cmp dance.wav same.wav
cmp dance.svg same.svg
cmp story told

# Standard output has other names too.
"$PROGRAM" 1346 --scale ember -o /dev/stdout 2> told | cat > piped.wav
cmp dance.wav piped.wav
if "$PROGRAM" 1346 --scale ember -o - --picture both > both 2> told; then exit 1; fi
cmp dance.wav both

# With no row, it names a seed. That seed, or the row that it chose, makes the same dance again.
"$PROGRAM" --scale rye -o chance.wav > story
"$PROGRAM" --scale rye -o seed.wav --seed "$(sed -n 's/.*from seed //p' story)" > /dev/null
"$PROGRAM" --scale rye -o row.wav "$(sed -n 's/^row //p' story)" > /dev/null
cmp chance.wav seed.wav
cmp chance.wav row.wav

# So do several strains, in the same order.
"$PROGRAM" --scale rye --strains 4 --order dbacb -o chance.wav > story
"$PROGRAM" --scale rye --strains 4 --order dbacb -o seed.wav --seed "$(sed -n 's/.*from seed //p' story)" > /dev/null
"$PROGRAM" --scale rye --order dbacb -o row.wav "$(sed -n 's/^row [A-D]//p' story | paste -s -d /)" > /dev/null
cmp chance.wav seed.wav
cmp chance.wav row.wav

code=0
"$PROGRAM" 9 2> complaint || code=$?
test "$code" = 2
grep -q 'pipes 1 to 8' complaint

# A story that can't be printed is a failure like any other, and the sound is still saved.
code=0
"$PROGRAM" 1346 --scale ember -o untold.wav > /dev/full 2> complaint || code=$?
test "$code" = 1
grep -q '^reeds: .*the disk is full' complaint
cmp dance.wav untold.wav
