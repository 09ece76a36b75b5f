#!/bin/sh
# Backs up videos on their own drive. A simulated disk keeps no times of creation, by which a copy is
# told from a rename, so this needs a real one. It starts in an empty folder.
set -eu

same() {
  [ "$1" = "$2" ] || { printf '%s\nexpected: %s\nbut got: %s\n' "$PWD" "$2" "$1"; exit 1; }
}

top=$PWD

# Starts afresh in this folder, with a video that has a request and a move waiting.
begin() {
  mkdir -p "$top/$1/Red" "$top/$1/Reel"
  cd "$top/$1"
  printf first > Red/a.mp4
  "$PROGRAM" add tree Red > out
  "$PROGRAM" fetch tree tree/a.mp4 --to Reel > out
  mv tree/a.mp4 tree/boda.mp4
  sleep 0.02  # A file's times only advance with the system's clock tick.
}

begin edited
cp -p Red/a.mp4 Red/backup.mp4
printf 'final cut' > Red/a.mp4
"$PROGRAM" sync tree > out
same "$(cat out)" 'Red: fetched a.mp4 -> Reel/a.mp4 (9 B)
Red: moved a.mp4 -> boda.mp4
Made 1 stand-in.
Red has nothing waiting.'
same "$(cat Reel/a.mp4), $(cat Red/boda.mp4), $(cat Red/backup.mp4)" 'final cut, final cut, first'

begin renamed
mv Red/a.mp4 Red/backup.mp4
printf 'final cut' > Red/a.mp4
"$PROGRAM" sync tree > out
same "$(cat Reel/a.mp4), $(cat Red/boda.mp4), $(cat Red/a.mp4)" 'first, first, final cut'
