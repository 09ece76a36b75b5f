#!/bin/sh
# Clears Discard on a real file system. It starts in an empty folder.
set -eu
. "$(dirname "$0")/helpers.sh"

odd=$(printf 'pe\361a\n.mp4')  # Latin-1 and a line break
mkdir Red Blue
truncate -s 50G Red/boda.mp4
head -c 3000000 /dev/urandom > Red/trenzas.mp4
echo rolos > Blue/rolos.mp4
"$PROGRAM" add tree Red > out
"$PROGRAM" add other Blue > out
mv Red drawer

# Spares go whether or not they take up space, and so does another tree's stand-in.
mkdir -p tree/Discard/old/raw tree/Discard/kept
cp tree/boda.mp4 "tree/Discard/old/$odd"
cp --sparse=never tree/trenzas.mp4 "tree/Discard/old/$(printf '%0255d' 0)"
mv other/rolos.mp4 tree/Discard/
cp -a tree/boda.mp4 tree/Discard/

# Real data stays, even after a long hole, and so does a discard that waits.
cp drawer/trenzas.mp4 tree/Discard/kept/
truncate -s 20M tree/Discard/kept/late.mp4
echo end >> tree/Discard/kept/late.mp4
mv tree/trenzas.mp4 tree/Discard/
same "$("$PROGRAM" sync tree)" 'Cleared 3 files from Discard.
Red has 1 change waiting:
  delete trenzas.mp4 (3.0 MB)
These are in the tree, but stand for nothing and are left alone:
  Discard/kept/late.mp4
  Discard/kept/trenzas.mp4'
same "$(ls -A tree/Discard | xargs)" 'kept trenzas.mp4'
cmp drawer/trenzas.mp4 tree/Discard/kept/trenzas.mp4
rm tree/Discard/kept/*

# A video that's being saved there has no bytes at first.
code=0
"$PROGRAM" sync tree > out 2> err 3> tree/Discard/export.mp4 || code=$?
same "$code $(grep -c "can't clear Discard/export.mp4" err)" '1 1'
same "$(ls -A tree/Discard | xargs)" 'export.mp4 trenzas.mp4'
"$PROGRAM" sync tree > out
same "$(head -1 out)" 'Cleared 1 file from Discard.'
