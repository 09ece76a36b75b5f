#!/bin/sh
# Sorts a drive of 20,000 files, or as many as FILES says. It starts in an empty folder.
set -eu

per_folder=$((${FILES:-20000} / 4))
for folder in a b c d; do
  mkdir -p "drive/$folder"
  (cd "drive/$folder" && seq "$per_folder" | xargs truncate -s "$(printf %d "'$folder")")
done
"$PROGRAM" add tree drive > out

# Two folders trade places, one is renamed and one is discarded. The sizes tell them apart.
mv tree/a tree/spare
mv tree/b tree/a
mv tree/spare tree/b
mv tree/c tree/e
mv tree/d tree/Discard/
"$PROGRAM" sync tree > out

sizes=$(cd drive && stat -c '%n %s' -- */1 | xargs)
[ "$sizes" = 'a/1 98 b/1 97 e/1 99' ]
[ "$(ls drive | xargs)" = 'a b e' ]
[ "$(ls drive/a drive/b drive/e | grep -c '^[0-9]')" = $((per_folder * 3)) ]
[ "$("$PROGRAM" sync tree)" = 'drive has nothing waiting.' ]

# Each file of a folder is named, and so is the whole tree.
[ "$("$PROGRAM" where tree tree/e/* tree | wc -l)" = $((per_folder * 3 + 1)) ]
mkdir reel
"$PROGRAM" fetch tree tree/e/* --to reel > out
"$PROGRAM" sync tree > out
diff -r drive/e reel

# Plain copies of stand-ins are cleared, and so are as many empty folders.
cp -r tree/a tree/b tree/e tree/Discard/
(cd tree/Discard && seq "$per_folder" | sed 's|$|/old/raw|' | xargs mkdir -p)
"$PROGRAM" sync tree > out
[ "$(head -1 out | tr -d ,)" = "Cleared $((per_folder * 3)) files from Discard." ]
[ -z "$(ls -A tree/Discard)" ]

# Two folders are discarded, and a fetch for one is stopped as it waits for the tree. Its videos are
# spared until it's killed.
mv tree/a tree/b tree/Discard/
rm tree/.standin/hold-0
exec 3< tree
flock 3
"$PROGRAM" fetch tree tree/Discard/a --to reel > out 3<&- &
fetch=$!
trap 'kill -KILL $fetch 2> err || :' EXIT
for _ in $(seq 600); do
  if [ -s tree/.standin/hold-0 ]; then break; fi
  sleep 0.1
done
sleep 0.5
kill -STOP $fetch
exec 3<&-
code=0
"$PROGRAM" sync tree > out 2> err || code=$?
[ "$code $(ls drive | xargs) $(ls drive/a | wc -l)" = "1 a e $per_folder" ]
kill -KILL $fetch
wait $fetch 2> err || :
"$PROGRAM" sync tree > out
[ "$(ls drive)" = e ]
