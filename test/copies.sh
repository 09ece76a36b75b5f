#!/bin/sh
# Copies one drive over another, which leaves a marker that's older than the one it passes for. A
# simulated disk keeps no times of creation, so this needs a real one. It starts in an empty folder.
set -eu
. "$(dirname "$0")/helpers.sh"

snapshot() { find "$@" -printf '%p %s %T@ %C@\n' | sort; }

# Expects a sync, of any drives that are named, to refuse Red and to change nothing on it.
refuses_red() {
  before=$(snapshot Red)
  code=0
  "$PROGRAM" sync tree "$@" > out 2> err || code=$?
  same "$code $(grep -c '/Red" is a copy of this drive' err)" '1 1'
  same "$(snapshot Red)" "$before"
}

for scene in backup forgotten adopted; do
  mkdir -p $scene/Red
  echo red > $scene/Red/a.mp4
  "$PROGRAM" add $scene/tree $scene/Red > out
done
sleep 5

back_up_blue_to_red() {
  mkdir Blue
  echo blue > Blue/b.mp4
  "$PROGRAM" add tree Blue > out
  cp -a Blue/. Red/
  mv Blue drawer
  mv tree/b.mp4 tree/boda.mp4
}

# Red doesn't pass for Blue, which still gets its move.
cd backup
back_up_blue_to_red
refuses_red
same "$(ls Red | xargs), $(ls tree | grep mp4 | xargs)" 'a.mp4 b.mp4, a.mp4 boda.mp4'
same "$(cat out)" 'Red has nothing waiting.
Blue has 1 change waiting:
  move b.mp4 -> boda.mp4'
mv drawer Blue
"$PROGRAM" sync tree Blue > out
same "$(head -1 out), $(ls Blue)" 'Blue: moved b.mp4 -> boda.mp4, boda.mp4'

# Red is put back in use as README.md says.
rm Red/.standin-drive
"$PROGRAM" forget tree Red > out
"$PROGRAM" add tree Red > out
"$PROGRAM" sync tree > out
same "$(ls tree | grep mp4 | xargs)" 'a.mp4 b.mp4 boda.mp4'

# Nor does it if it had been forgotten, until it's adopted.
cd ../forgotten
"$PROGRAM" forget tree Red > out
back_up_blue_to_red
refuses_red Red
"$PROGRAM" adopt tree Red > out
"$PROGRAM" sync tree Red > out
same "$(ls Red | xargs)" 'a.mp4 boda.mp4'

# Nor does it pass for the copy that took its place.
cd ../adopted
cp -a Red New
"$PROGRAM" adopt tree New > out
cp -a New/. Red/
mv tree/a.mp4 tree/b.mp4
refuses_red Red
"$PROGRAM" sync tree New > out
same "$(cat out)" 'Red: moved a.mp4 -> b.mp4
Red has nothing waiting.'
