#!/bin/sh
# Exchanges twins on a real file system, which says when each was created. It starts in an empty
# folder.
set -eu
. "$(dirname "$0")/helpers.sh"

# These twins have one ctime, as any do on exFAT, so their folders can be swapped without a trace in
# their sizes or times. It takes a few tries to touch both in one clock tick.
for _ in $(seq 100); do
  rm -rf Red
  mkdir -p Red/Old Red/Boda
  : > Red/Old/a.mp4 > Red/Boda/a.mp4
  if [ "$(stat -c '%y %z' Red/*/a.mp4 | uniq | wc -l)" = 1 ]; then break; fi
done
kept=$(stat -c %i Red/Old/a.mp4)
"$PROGRAM" add tree Red > out
mv tree/Boda tree/Discard/
mv Red/Boda Red/spare
mv Red/Old Red/Boda
mv Red/spare Red/Old

code=0
"$PROGRAM" sync tree > out 2> err || code=$?
same "$code $(grep -c 'kept Boda/a.mp4' err)" '1 1'
same "$(stat -c %i Red/Boda/a.mp4) $("$PROGRAM" sync tree)" "$kept Red has nothing waiting."

mv tree/Boda tree/Discard/
"$PROGRAM" sync tree > out
same "$(ls Red)" Old
