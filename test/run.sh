#!/bin/sh
# Runs the built program, $PROGRAM, on a real file system. It starts in an empty folder.
set -eu

same() {
  [ "$1" = "$2" ] || { printf 'expected: %s\nbut got: %s\n' "$2" "$1"; exit 1; }
}

mkdir -p red/2019
echo braids > red/2019/trenzas.mp4
truncate -s 5G red/2019/boda.mp4
"$PROGRAM" add tree red > /dev/null

# A stand-in has the real size and date, and takes almost no space.
same "$(stat -c '%s %y' tree/2019/boda.mp4)" "$(stat -c '%s %y' red/2019/boda.mp4)"
[ "$(stat -c %b tree/2019/boda.mp4)" -le 8 ]
