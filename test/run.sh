#!/bin/sh
# Tries the built program, $PROGRAM, in an empty folder.
set -eu

printf 'The horse[house, SC] ran.\r\n\tThe [[end]]' > marked
printf 'The horse ran.\r\n\tThe [end]' > printed
"$PROGRAM" passage marked | cmp - printed

code=0
"$PROGRAM" passage missing 2> err || code=$?
test "$code" = 2
grep -q 'no such file' err

# Output that can't be written ends with 3.
if [ -w /dev/full ]; then
  code=0
  "$PROGRAM" score marked > /dev/full 2> err || code=$?
  test "$code" = 3
  grep -q 'the output is incomplete' err
fi
