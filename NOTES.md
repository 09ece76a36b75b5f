# Notes

## Rules that must always hold
1. A video is deleted only if I put its stand-in in Discard, and it's still there.
2. A video that has changed since I discarded it is kept, now and at every later sync. Discarding an
   earlier version never deletes a later one.
3. Nothing is ever written over a real file, whether it's on a drive or I left it in the tree. That
   binds this program, and not my file manager.
4. However often I rearrange while a drive is away, only the final result is applied.
5. Pulling a drive out, or losing power, loses no video and none of my rearranging, even while an
   edit is being taken in. Trees that an earlier build made still open.
6. Whatever still waits for a drive is listed.
7. A copy that's refused is left untouched, and its drive still gets what waits.
8. A fetched file appears whole or not at all, and replaces nothing. If I pull the drive out or lose
   power, the next sync with that drive finishes the job and leaves no scraps.
9. A video that I asked for is never deleted before its whole copy is safely on disk, even if I
   asked during a sync.
10. Clearing never loses a discard that's still waiting, even one that I make while it's going on.
11. Nothing outside Discard is cleared, and Discard itself stays.
12. A video that I didn't discard is never deleted in place of its twin, even after a sync that was
    cut short. A discarded twin that I've asked for counts as not discarded until its copy is made.
13. A waiting move is made on the video that I moved, however long a copy takes.

The program still falls short of these in a few cases, which README.md gives under Limits:
- Rules 1, 2, 3, 9 and 11 can be broken by what I do in the instant after a sync's last check.
- Rules 2 and 12 can be broken on a disk that keeps too few of a file's times.
- Rules 5, 6 and 13 can be broken by a new file that takes a video's old name after an interrupted
  sync. A twin or a backup can also get a video's move.
- Rule 7 doesn't help with a copy that passes for its drive, or a drive that's refused as a copy.
- Rule 8 is broken by a scrap whose folder is renamed before the next sync.

## Other rules
These are the ones that neither SPEC.md nor README.md gives.

### What gets a stand-in
- Hidden files get stand-ins, which are all read-only. Links, devices, other mounts, nested trees
  and the system's folders at the top of a drive, such as `lost+found`, get none.
- A stand-in that's found on a drive is reported, if it kept its attribute.
- A folder of a drive can't be added to the same tree again.
- `add` warns of each drive that a folder may be, and does so before it marks the folder. A folder
  that has any marker, even one that was made for another tree, gets no warning.
- A drive's own `Discard` folder is shown as `Discard (Blue)`. A name that's too long for the tree
  is cut and labeled.

### Finding drives
- A drive is looked for where it was last seen, and on each mounted device. Name any other place. A
  named place that has no drive is reported, and the others are still synced.
- Every copy that's refused is reported, even if its drive is plugged in too. A sync is counted in
  `.standin-drive.revision` only if it runs to its end.

### Which stand-in counts
- Among copies of a stand-in, the one that's still in its place counts. If none is and several are
  outside Discard, the move waits. A discarded copy is removed if another is outside Discard.
- A stand-in that's out of the tree when a sync takes in a change to its video stands for nothing
  from then on. Here a move on the drive is a change too, unless a sync made it. Stand-ins in the
  tree and hard links to them still count, as does one that comes back when there was no change.
- A stand-in that missed an edit under an earlier build is told only by its size. In Discard, one of
  the wrong size stands for nothing, unless this build has seen it through an edit.
- A change isn't taken in while one of the file's stand-ins can't be updated, as when that's moved
  just then or belongs to another user. That's reported, and the rest of the sync goes on.
- A stand-in or a leftover that takes up space is read in full before it's removed, in case real
  data was written into it.

### Deleting
- "Changed" means since the file's drive was last seen before the discard, and only a later ctime
  counts. So a discarded file is also saved once by a move on its drive, a chmod, a change to
  another hard link, a crash as it was being moved or deleted, or a sync that moved it after its
  stand-in was discarded.
- A file whose twin has changed counts as changed for its stand-ins in the trash too. A sync's own
  move of a twin isn't a change, but one that was cut short may save a discard once.
- A deletion waits while the file is open for writing, if the system can tell, or while a twin that
  isn't discarded can't be read or has changed during the sync. That's reported.

### Moving
- A move waits if a real file has its place, and so do the moves that depend on it. Moving or
  renaming either stand-in settles it. A folder there gives way if it holds only empty folders, at
  any depth. If it holds anything else, even a link or something unreadable, all of it stays.
- Files that trade places pass through `Being moved` on the drive. An interruption can leave one
  there until the next sync.
- A move that's taken back after an interrupted sync is listed until the drive is seen again, since
  it may have been made.
- Empty folders aren't mirrored. A folder on a drive is removed if it's empty after a move or a
  deletion from it, or after a failed move into it.
- On a drive that ignores case, a folder that's already there keeps its spelling, and the tree keeps
  its own.
- A label stays off the drive while the stand-in keeps that same name, or that same folder. It
  reaches the drive with a labeled folder that's itself moved, with a file that's moved into or
  around in one, if the part that it stood for was changed on the drive while the move waited, or
  with a restored stand-in, as README.md's Limits says.

### Changes on a drive
- A file that was moved on its drive is known by its size, date and sample, if no other file that's
  missing, new or changed has the same. Its stand-in follows it, unless that was moved too, and then
  the tree wins.
- While any file is at a video's own place, a copy of the video is a new file, even one that was
  written over an older backup. With nothing there, the video is followed to its copy.
- A sync stops, and says to try again, if it missed a file that was being moved on the drive, or saw
  one twice.
- A video that changes or moves after a sync has listed its drive is fetched by the next sync. Its
  move waits too, if another file has taken its place since the sync last looked, which is after any
  copying. That's reported.

### Clearing Discard
- Links, devices, other mounts, nested drives and trees aren't cleared, and nor are real files as
  small as a file manager's `.directory`, or the folders above any of these. None of them makes a
  sync exit with 1.
- A file in Discard that can't be read isn't cleared, and nor is a leftover or a discarded copy that
  can't be removed, or is open for writing, if the system can tell. Each is reported, and still
  listed.
- A file is renamed to `Being cleared …`, in its own folder, just before it's cleared, and renamed
  back if I've just made it a discard or a video. It keeps that name if the sync is cut short then,
  or its own has been taken. The next sync treats it like any other file.

### Asking for videos
- A PATH that's a link is refused, unless it leads to the top of the tree or ends in a slash. So is
  a real file in the tree, and the tree's own `.standin` or trash. In a folder, those are skipped.
- `where` has a line for each copy of a stand-in, and counts their video once. A video that `fetch`
  is given twice lands once, as the last PATH says. But among copies of its stand-in, the one in its
  place comes first, and one in Discard last.
- FOLDER is remembered by its full path, with links resolved, so one that's renamed has gone. No
  link below it is followed.
- A request is refused if its video would land in the tree or on one of its drives, even by way of a
  FOLDER that's above them, and it waits if that has become so since. It's also refused if it needs
  the name of an earlier request, or if either needs the other's name for a folder.
- A `fetch` that has to wait looks at its PATHs first, with `--cancel` too. While it looks, a sync
  spares every video. A sync that spares one for it reports that, with exit 1.
- A `fetch` reports a video that went from its drive while it waited, and asks for the rest. Its
  requests also stand if it then can't read the rest of the tree for its list.

### Fetching
- A file that already has the video's bytes keeps its own date and permissions. Even then the
  request waits while the video is open for writing, if the system can tell.
- A discarded video that has changed gets its stand-in back even while its request waits.
- A copy is made under a hidden name, `.standin-draft-…`, in or below FOLDER. Any later sync removes
  one that was left where it was made, even if its request is gone.
