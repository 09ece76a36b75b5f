# Notes

## Rules that must always hold
1. A video is deleted only if I put its stand-in in Discard, and it's still there.
2. A video that has changed since I discarded it is kept, now and at every later sync. Discarding an
   earlier version never deletes a later one.
3. Nothing is ever written over a real file, whether it's on a drive or I left it in the tree. That
   binds this program, and not my file manager.
4. However often I rearrange while a drive is away, only the final result is applied.
5. Pulling a drive out, or losing power, loses no video and none of my rearranging, even while an
   edit is being taken in. Trees that an earlier build made still open.
6. Whatever still waits for a drive is listed.
7. A copy that's refused is left untouched, and its drive still gets what waits.
8. A fetched file appears whole or not at all, and replaces nothing. If I pull the drive out or lose
   power, the next sync with that drive finishes the job and leaves no scraps.
9. A video that I asked for is never deleted before its whole copy is safely on disk, even if I
   asked during a sync.
10. Clearing never loses a discard that's still waiting, even one that I make while it's going on.
11. Nothing outside Discard is cleared, and Discard itself stays.
12. A video that I didn't discard is never deleted in place of its twin, even after a sync that was
    cut short. A discarded twin that I've asked for counts as not discarded until its copy is made.
13. A waiting move is made on the video that I moved, however long a copy takes.

## Other rules
- "Changed" means since the file's drive was last seen before the discard.
- A change is a different size, modification time or sample (64 KiB from the start, the middle and
  the end), or a later ctime. So a discarded file may also be saved once by a chmod, a change to
  another hard link, a crash as it was being moved or deleted, or a sync that moved it after its
  stand-in was discarded. On FAT and exFAT, which keep no ctime, an edit that hides from the rest is
  missed.
- A discarded file that has been moved on its drive counts as changed. One that's open for writing
  waits, if the system can tell.
- Twins are files on one drive with the same size, date and sample. A file counts as changed if a
  twin that isn't discarded has changed or left its place, and that goes for its stand-ins in the
  trash too. A sync's own moves don't count, but one that was cut short may save a discard once.
- Twins that trade places by their folders' renames are told by their ctimes, or by when they were
  created. On a disk that has neither, that's missed.
- A deletion waits while a twin that isn't discarded can't be read, or if one changes during the
  sync. That's reported.
- A stand-in that's out of the tree when a sync takes in a change stands for nothing from then on.
  Those in the tree still count, with their waiting moves, and so does a hard link to one. Without a
  change, one that comes back counts, even if another was made.
- A move on the drive itself counts as an edit for a stand-in in the trash. One that a sync made
  doesn't.
- A stand-in that missed an edit under an earlier build is told only by its size. In Discard, one
  of the wrong size stands for nothing, unless this build has seen it through an edit.
- A change isn't taken in while one of the file's stand-ins can't be updated, as when that's moved
  just then or belongs to another user. That's reported, and the rest of the sync goes on.
- A file that was moved on its drive is known by its size, time and sample, if no other file that's
  missing or new has the same. Its stand-in follows it, unless that was moved too, and then the tree
  wins. One that was moved into a folder that can't be read counts as gone.
- While any file is at a video's own place, a copy of the video is a new file, even one that was
  written over an older backup. With nothing there, the video is followed to its copy.
- A sync stops, and says to try again, if it missed a file that was being moved on the drive, or saw
  one twice.
- After its copying, a sync takes in the drive's changes again, before it deletes or moves. A move
  waits for the next sync if another file has taken the video's place since then. That's reported.
- A move waits if a real file has its place, and so do the moves that depend on it. Moving or
  renaming either stand-in settles it.
- Files that trade places pass through `Being moved` on the drive. One stays there, listed as
  waiting, only after an interruption, or if it can reach neither its new place nor its old one.
- A move that's taken back after an interrupted sync is listed until the drive is seen again, since
  it may have been made.
- Empty folders aren't mirrored. A folder on a drive is removed if it's empty after a move or a
  deletion from it, or after a failed move into it.
- A folder that holds only empty folders, at any depth, gives way to a file that needs its name. If
  it holds anything else, even a link or something unreadable, all of it stays and the move waits.
- On a drive that ignores case, a folder that's already there keeps its spelling, and the tree keeps
  its own.
- A copy of a stand-in doesn't copy the video. The one that's still in its place counts. If none is
  and several are outside Discard, the move waits. Discarding a copy removes only that copy.
- Real files in the tree, including stand-ins that were saved over, are listed and left alone, even
  in Discard, with exit 0. That includes small ones, such as a file manager's `.directory`, and the
  folders that they're in.
- A leftover in Discard is a file that stands for nothing, and is empty or holds only zeros. Links,
  devices, other mounts, nested drives and trees aren't cleared, and nor are the folders above them.
- A file in Discard that can't be read isn't cleared, and nor is a leftover or a discarded copy
  that's open for writing, if the system can tell. Each is reported, and still listed.
- A folder in Discard that can't be read stops the sync, as any in the tree does, since it may hold
  a discard.
- A discarded hard link to a stand-in that still counts stops the work on the drives, and the making
  of stand-ins, while it can't be removed. Otherwise it could come to delete a later version.
- A file is renamed to `Being cleared …`, in its own folder, just before it's cleared, and renamed
  back if I've just made it a discard or a video. It keeps that name if the sync is cut short then,
  or its own has been taken. The next sync treats it like any other file.
- A stand-in or a leftover that takes up space is read in full before it's removed, in case real
  data was written into it. On ext4 a long comment or tag is enough for that, and it takes about a
  second a gigabyte.
- Stand-ins are read-only. One that's found on a drive is reported, if it kept its attribute.
- Hidden files get stand-ins. Links, devices, other mounts, nested drives and trees don't, and nor
  do the system's folders at the top, such as `lost+found` and `.Trash-1000`.
- A folder of a drive can't be added to the same tree again. If one becomes a drive in another way,
  as when it's added to another tree, its files count as gone, with what was waiting for them.
- `add` warns of each drive that a folder may be, and does so before it marks the folder. One that
  has a marker gets no warning, even if that was made for another tree.
- A drive's own `Discard` folder is shown as `Discard (Blue)`. A name that's too long for the tree
  is cut and labeled.
- A label stays off the drive as long as the stand-in keeps that same name, or that same folder. It
  reaches the drive only with a labeled folder that's itself moved, with a file that's moved into or
  around in one, or if the part that it stood for was changed on the drive while the move waited.
- A drive is looked for where it was last seen, and on each mounted device. Name any other place.
  A named place that has no drive is reported, and the others are still synced.
- Every copy of a drive that's found is reported, even if the drive is plugged in too.
- An image of a whole disk passes for the drive until a sync moves or deletes something on one of
  the two, and runs to its end. That's counted in `.standin-drive.revision`.
- A PATH that's a link is refused, unless it leads to the top of the tree or ends in a slash. So is
  a real file in the tree, and the tree's own `.standin` or trash. In a folder, those are skipped.
- `where` has a line for each copy of a stand-in, and counts their video once.
- A video that `fetch` is given twice lands once, as the last PATH says. But among copies of its
  stand-in, the one in its place comes first, and one in Discard last.
- As with `cp -r`, a PATH that ends in `.` or `..` puts what's in it straight into FOLDER.
- FOLDER is remembered by its full path, with links resolved. One that's renamed has gone.
- Two videos also land on one name if one needs that name for a folder, or was asked for earlier.
- No video lands in the tree or on one of its drives, even by way of a FOLDER that's above them.
  That's refused, and a request waits if it has become so since. No link below FOLDER is followed.
- A file that already has the video's bytes keeps its own date and permissions.
- A fetch waits for a video that's open for writing when its turn comes, if the system can tell,
  even if a file with its bytes has the name already. That's reported, with exit 1.
- A video that changes or moves after a sync has listed its drive is fetched by the next one.
- A video that can't be followed on its drive, as when it's both moved and edited, is no longer on
  the drive, so its request is dropped.
- A discarded video that has changed gets its stand-in back even while its request waits.
- A copy is made under a hidden name, `.standin-draft-…`, in or below FOLDER. Any later sync removes
  one that was left, even if its request is gone, unless its folder has been renamed since.
- Other commands on the tree wait while a sync is copying. A `fetch` looks at its PATHs first, with
  `--cancel` too. A sync that spares a video for a waiting `fetch` reports that, with exit 1. In the
  moment that the `fetch` takes to look, it spares every video.
- A `fetch` reports a video that went from its drive while it waited, and asks for the rest. Its
  requests also stand if it then can't read the rest of the tree for its list.
