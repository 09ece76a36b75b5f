#!/bin/sh
# Runs the built program, $PROGRAM, on a real file system. It starts in an empty folder.
set -eu
. "$(dirname "$0")/helpers.sh"

# Expects a sync to exit with 1, and to say this.
sync_complains() {
  code=0
  "$PROGRAM" sync tree > out 2> err || code=$?
  same "$code $(cat err)" "1 standin: $1"
}

odd=$(printf 'pe\361a\n\033[31m.mp4')  # Latin-1, a line break and an escape code
mkdir -p Red/2019 Blue
echo braids > Red/2019/trenzas.mp4
echo odd > "Red/$odd"
truncate -s 5G Red/2019/boda.mp4
truncate -s 1M Blue/rolos.mp4 Blue/recording.mp4
"$PROGRAM" add tree Red > out
"$PROGRAM" add tree Blue > out

# A stand-in has the real size and date, and takes almost no space.
same "$(stat -c '%s %y' tree/2019/boda.mp4)" "$(stat -c '%s %y' Red/2019/boda.mp4)"
[ "$(stat -c %b tree/2019/boda.mp4)" -le 8 ]

# The tree is rearranged while Red is away.
mv Red drawer
mv tree/2019 tree/old
mv "tree/$odd" tree/old/
mv tree/old/boda.mp4 tree/Discard/
"$PROGRAM" sync tree > out
same "$(cat out)" 'Red has 3 changes waiting:
  delete 2019/boda.mp4 (5.4 GB)
  move 2019/trenzas.mp4 -> old/trenzas.mp4
  move pe�a��[31m.mp4 -> old/pe�a��[31m.mp4
Blue has nothing waiting.'
mv drawer Red
"$PROGRAM" sync tree > out
same "$(ls Red) $(cat Red/old/trenzas.mp4 "Red/old/$odd" | xargs) $(ls tree/Discard)" 'old braids odd '

# An edit saves a file even if it keeps the size and the date, and misses the samples.
mv tree/rolos.mp4 tree/Discard/
touch -r Blue/rolos.mp4 date
sleep 1
printf x | dd of=Blue/rolos.mp4 bs=1 seek=200000 conv=notrunc 2> err
touch -r date Blue/rolos.mp4
sync_complains 'Blue: kept rolos.mp4: it has changed, so its stand-in was put back'
"$PROGRAM" sync tree > out
[ -f Blue/rolos.mp4 ]

# A file that a program has open for writing waits.
mv tree/recording.mp4 tree/Discard/
exec 3>> Blue/recording.mp4
sync_complains "Blue: can't delete recording.mp4: it's being written to"
exec 3>&-

# A video that's saved over a stand-in is a real file, even in Discard.
chmod u+w tree/old/trenzas.mp4
cp -p Red/old/trenzas.mp4 tree/old/trenzas.mp4
mv tree/old/trenzas.mp4 tree/Discard/
"$PROGRAM" sync tree > out
same "$(cat Red/old/trenzas.mp4 tree/Discard/trenzas.mp4 | xargs) $(ls Blue)" 'braids braids rolos.mp4'

# A backup isn't taken for its drive, though cp keeps all the times that it can.
sleep 1
mv Blue drawer
cp -a drawer Blue
code=0
"$PROGRAM" sync tree > out 2> err || code=$?
same "$code $(grep -c 'is a copy of this drive' err)" '1 1'
rm -r Blue
mv drawer Blue

# The watcher notices both a rearrangement and a drive.
mv Blue drawer
timeout 100 "$PROGRAM" watch tree > watched &
watcher=$!
trap 'kill $watcher' EXIT
eventually grep -q 'Blue has nothing waiting' watched
mv tree/rolos.mp4 tree/old/
eventually grep -q 'Blue has 1 change waiting' watched
mv drawer Blue
eventually test -f Blue/old/rolos.mp4
