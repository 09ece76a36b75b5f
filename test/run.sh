#!/bin/sh
# Runs the built program, $PROGRAM, on a real file system. It starts in an empty folder.
set -eu
. "$(dirname "$0")/helpers.sh"

# Expects a sync to exit with 1, and to say this.
sync_complains() {
  code=0
  "$PROGRAM" sync tree > out 2> err || code=$?
  same "$code $(cat err)" "1 standin: $1"
}

odd=$(printf 'pe\361a\n\033[31m.mp4')  # Latin-1, a line break and an escape code
mkdir -p red/2019 blue
echo braids > red/2019/trenzas.mp4
echo odd > "red/$odd"
truncate -s 5G red/2019/boda.mp4
truncate -s 1M blue/rolos.mp4 blue/recording.mp4
"$PROGRAM" add tree red > out
"$PROGRAM" add tree blue > out

# A stand-in has the real size and date, and takes almost no space.
same "$(stat -c '%s %y' tree/2019/boda.mp4)" "$(stat -c '%s %y' red/2019/boda.mp4)"
[ "$(stat -c %b tree/2019/boda.mp4)" -le 8 ]

# The tree is rearranged while red is away.
mv red drawer
mv tree/2019 tree/old
mv "tree/$odd" tree/old/
mv tree/old/boda.mp4 tree/Discard/
"$PROGRAM" sync tree > out
same "$(cat out)" 'red has 3 changes waiting:
  delete 2019/boda.mp4 (5.4 GB)
  move 2019/trenzas.mp4 -> old/trenzas.mp4
  move pe�a��[31m.mp4 -> old/pe�a��[31m.mp4
blue has nothing waiting.'
mv drawer red
"$PROGRAM" sync tree > out
same "$(ls red) $(cat red/old/trenzas.mp4 "red/old/$odd" | xargs) $(ls tree/Discard)" 'old braids odd '

# An edit saves a file even if it keeps the size and the date, and misses the samples.
mv tree/rolos.mp4 tree/Discard/
touch -r blue/rolos.mp4 date
sleep 1
printf x | dd of=blue/rolos.mp4 bs=1 seek=200000 conv=notrunc 2> err
touch -r date blue/rolos.mp4
sync_complains 'blue: kept rolos.mp4: it has changed, so its stand-in was put back'
"$PROGRAM" sync tree > out
[ -f blue/rolos.mp4 ]

# A file that a program has open for writing waits.
mv tree/recording.mp4 tree/Discard/
exec 3>> blue/recording.mp4
sync_complains "blue: can't delete recording.mp4: it's being written to"
exec 3>&-

# A video that's saved over a stand-in is a real file, even in Discard.
chmod u+w tree/old/trenzas.mp4
cp -p red/old/trenzas.mp4 tree/old/trenzas.mp4
mv tree/old/trenzas.mp4 tree/Discard/
"$PROGRAM" sync tree > out
same "$(cat red/old/trenzas.mp4 tree/Discard/trenzas.mp4 | xargs) $(ls blue)" 'braids braids rolos.mp4'

# A backup isn't taken for its drive, though cp keeps all the times that it can.
sleep 1
mv blue drawer
cp -a drawer blue
code=0
"$PROGRAM" sync tree > out 2> err || code=$?
same "$code $(grep -c 'is a copy of this drive' err)" '1 1'
rm -r blue
mv drawer blue

# The watcher notices both a rearrangement and a drive.
mv blue drawer
timeout 100 "$PROGRAM" watch tree > watched &
watcher=$!
trap 'kill $watcher' EXIT
eventually grep -q 'blue has nothing waiting' watched
mv tree/rolos.mp4 tree/old/
eventually grep -q 'blue has 1 change waiting' watched
mv drawer blue
eventually test -f blue/old/rolos.mp4
