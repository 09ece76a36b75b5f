#!/bin/sh
# Finds and fetches videos on a real file system. It starts in an empty folder.
set -eu
. "$(dirname "$0")/helpers.sh"

odd=$(printf 'pe\361a\n.mp4')  # Latin-1 and a line break
reel=$(printf 'A\361o')
long=$(printf '%0255d' 0)
mkdir -p Red/2019 "$reel" Big Later
echo odd > "Red/2019/$odd"
echo long > "Red/2019/$long"
touch -d '2019-06-01 12:00:00.123456789' "Red/2019/$odd"
chmod 444 "Red/2019/$odd"
truncate -s 300M Red/boda.mp4
echo end >> Red/boda.mp4
"$PROGRAM" add tree Red > out

# Paths are the shell's, from wherever it is.
same "$(cd tree/2019 && "$PROGRAM" where .. ../boda.mp4)" 'boda.mp4 is on Red, at boda.mp4
Red: 1 file (314.6 MB)'
same "$(cd tree/2019 && "$PROGRAM" where .. "$odd" | tail -1)" 'Red: 1 file (4 B)'
(cd tree/2019 && "$PROGRAM" fetch .. . --to "../../$reel/") > out
"$PROGRAM" sync tree > out
diff -r Red/2019 "$reel"
same "$(stat -c '%y' "$reel/$odd")" "$(stat -c '%y' "Red/2019/$odd")"
same "$(stat -c '%a' "$reel/$odd")" "$(stat -c '%a' out)"

# A copy that can't be finished leaves nothing, and holds up the deletion.
"$PROGRAM" fetch tree tree/boda.mp4 --to Big > out
mv tree/boda.mp4 tree/Discard/
code=0
(trap '' XFSZ && ulimit -f 10000 && "$PROGRAM" sync tree) > out 2> err || code=$?
same "$code $(grep -c "can't fetch boda.mp4" err) $(ls -A Big)" '1 1 '

# Nor is one made while a program has the video open for writing.
code=0
"$PROGRAM" sync tree > out 2> err 3>> Red/boda.mp4 || code=$?
same "$code $(cat err) $(ls -A Big)" \
  "1 standin: Red: can't fetch boda.mp4 -> Big/boda.mp4: it's being written to "

sum=$(cksum < Red/boda.mp4)
same "$("$PROGRAM" sync tree)" 'Red: fetched boda.mp4 -> Big/boda.mp4 (314.6 MB)
Red: deleted boda.mp4 (314.6 MB)
Red has nothing waiting.'
same "$(ls -A Big) $(cksum < Big/boda.mp4)" "boda.mp4 $sum"
rm Big/boda.mp4

# The watcher notices a request.
timeout 100 "$PROGRAM" watch tree > watched &
watcher=$!
trap 'kill $watcher' EXIT
eventually grep -q 'Red has nothing waiting' watched
"$PROGRAM" fetch tree "tree/2019/$long" --to Later > out
eventually test -f "Later/$long"
