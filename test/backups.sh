#!/bin/sh
# Backs up videos on their own drive. A simulated disk keeps no times of creation, by which a copy is
# told from a rename, so this needs a real one. It starts in an empty folder.
set -eu
. "$(dirname "$0")/helpers.sh"

top=$PWD

# Starts afresh in this folder, with a video that has a request and a move waiting.
begin() {
  mkdir -p "$top/$1/Red" "$top/$1/Reel"
  cd "$top/$1"
  printf first > Red/a.mp4
  "$PROGRAM" add tree Red > out
  "$PROGRAM" fetch tree tree/a.mp4 --to Reel > out
  mv tree/a.mp4 tree/boda.mp4
  sleep 0.02  # A file's times only advance with the system's clock tick.
}

begin edited
cp -p Red/a.mp4 Red/backup.mp4
printf 'final cut' > Red/a.mp4
"$PROGRAM" sync tree > out
same "$(cat out)" 'Red: fetched a.mp4 -> Reel/a.mp4 (9 B)
Red: moved a.mp4 -> boda.mp4
Made 1 stand-in.
Red has nothing waiting.'
same "$(cat Reel/a.mp4), $(cat Red/boda.mp4), $(cat Red/backup.mp4)" 'final cut, final cut, first'

begin renamed
mv Red/a.mp4 Red/backup.mp4
printf 'final cut' > Red/a.mp4
"$PROGRAM" sync tree > out
same "$(cat Reel/a.mp4), $(cat Red/boda.mp4), $(cat Red/a.mp4)" 'first, first, final cut'

# However it's backed up, and whatever is then done to it, the request and the move go to the video.
for backup in none beside in_a_folder twice over_an_old_one; do
  for fate in left edited saved_anew renamed renamed_and_copied_back; do
    mkdir -p "$top/$backup-$fate/Red"
    printf 'last week' > "$top/$backup-$fate/Red/old.mp4"
    begin "$backup-$fate"
    case $backup in
      beside) cp -p Red/a.mp4 Red/backup.mp4 ;;
      in_a_folder) mkdir Red/x && cp -p Red/a.mp4 Red/x/ ;;
      twice) cp -p Red/a.mp4 Red/0.mp4 && cp -p Red/a.mp4 Red/z.mp4 ;;
      over_an_old_one) cp -p Red/a.mp4 Red/old.mp4 ;;
    esac

    video=Red/a.mp4
    case $fate in
      edited) printf 'final cut' > $video ;;
      saved_anew) printf 'final cut' > Red/part && mv Red/part $video ;;
      renamed) video=Red/c.mp4 && mv Red/a.mp4 $video && printf another > Red/a.mp4 ;;
      renamed_and_copied_back) video=Red/c.mp4 && mv Red/a.mp4 $video && cp -p $video Red/a.mp4 ;;
    esac

    wanted=$(find Red -name '*.mp4' -printf '%p %i\n' | sed "s|^$video|Red/boda.mp4|" | sort)
    "$PROGRAM" sync tree > out
    same "$(find Red -name '*.mp4' -printf '%p %i\n' | sort)" "$wanted"
    cmp Reel/a.mp4 Red/boda.mp4
    same "$(cd tree && find . -name '*.mp4' | sort)" "$(cd Red && find . -name '*.mp4' | sort)"
  done
done

# With nothing at its place, a video is still followed to a copy.
begin copied_away
cp -p Red/a.mp4 Red/c.mp4
rm Red/a.mp4
"$PROGRAM" sync tree > out
same "$(ls Red), $(cat Reel/a.mp4)" 'boda.mp4, first'

# On a drive that was just adopted, every file is a copy, and a rename is still followed.
begin adopted
mv Red/a.mp4 Red/c.mp4
printf another > Red/a.mp4
cp -a Red New
"$PROGRAM" adopt tree New > out
"$PROGRAM" sync tree > out
same "$(cat Reel/a.mp4), $(cat New/boda.mp4), $(cat New/a.mp4)" 'first, first, another'

# From then on, a copy is told there too.
mv tree/boda.mp4 tree/final.mp4
sleep 0.02
cp -p New/boda.mp4 New/backup.mp4
printf 'final cut' > New/boda.mp4
"$PROGRAM" sync tree > out
same "$(cat New/final.mp4), $(cat New/backup.mp4)" 'final cut, first'
