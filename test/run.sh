#!/bin/sh
# Tries the built program, $PROGRAM, on a real disk. It runs in an empty folder.
set -eu

# Twelve loads into the same month at once, none of which may be lost.
"$PROGRAM" init store
echo time,value > expected
for minute in 10 11 12 13 14 15 16 17 18 19 20 21; do
  row="2026-03-29T00:$minute:00Z,$minute"
  echo "$row" >> expected
  printf 'time,value\n%s\n' "$row" | "$PROGRAM" load store - > /dev/null &
done
wait
"$PROGRAM" export store | diff expected -

# A named pipe is read once, to its end, however late its writer comes.
mkfifo pipe
(sleep 0.2; cat expected > pipe) &
test "$("$PROGRAM" load store pipe)" = "0 added, 0 corrected, 12 unchanged"
