# standin

`standin` lets you sort the videos on drives that aren't plugged in.

It builds one folder, called the *tree*, with a *stand-in* for each file on all your drives. A
stand-in shows its file's real name, size and date, but holds nothing and takes almost no space. You
move the stand-ins, rename them or put them in `Discard` with any file manager. When a drive is next
plugged in, you run a *sync*, which does the same to the real files.

## Building it

It runs on Linux. These commands, run in this project's folder, build it and put it on your PATH
for as long as the terminal is open.

    stet build
    cp tmp/main tmp/standin
    export PATH="$PWD/tmp:$PATH"

The tree has to be on a disk with extended attributes, such as ext4, Btrfs or XFS. The drives don't
need them.

## Trying it

Any folder can be a drive, so you can run this example in an empty folder. First make two drives,
Red and Blue, and add them. The first `add` makes the tree.

```sh
mkdir -p Red/2019 Blue/clips
echo braids > Red/2019/trenzas.mp4
echo blurry > Red/2019/blurry.mp4
echo wedding > Blue/clips/0042.mp4
standin add tree Red
standin add tree Blue
```

```text
Made 2 stand-ins.
Red has nothing waiting.
Made 1 stand-in.
Red has nothing waiting.
Blue has nothing waiting.
```

Now "unplug" Blue by renaming it, rearrange the tree, and sync. Red gets its changes, and Blue's
has to wait.

```sh
mv Blue drawer
mkdir tree/Braids
mv tree/2019/trenzas.mp4 tree/Braids/
mv tree/clips/0042.mp4 tree/Braids/boda.mp4
mv tree/2019/blurry.mp4 tree/Discard/
standin sync tree
```

```text
Red: deleted 2019/blurry.mp4 (7 B)
Red: moved 2019/trenzas.mp4 -> Braids/trenzas.mp4
Red has nothing waiting.
Blue has 1 change waiting:
  move clips/0042.mp4 -> Braids/boda.mp4
```

Plug Blue back in, and sync again.

```sh
mv drawer Blue
standin sync tree
```

```text
Blue: moved clips/0042.mp4 -> Braids/boda.mp4
Red has nothing waiting.
Blue has nothing waiting.
```

You can also ask where a video is, and ask for a copy of it. Neither needs its drive, and the copy
arrives at the next sync that finds the drive.

```sh
mkdir Reel
standin where tree tree/Braids/boda.mp4
standin fetch tree tree/Braids/boda.mp4 --to Reel
standin sync tree
```

```text
Braids/boda.mp4 is on Blue, at Braids/boda.mp4
Blue: 1 file (8 B)
Red has nothing waiting.
Blue has 1 change waiting:
  fetch Braids/boda.mp4 -> Reel/boda.mp4 (8 B)
Blue: fetched Braids/boda.mp4 -> Reel/boda.mp4 (8 B)
Red has nothing waiting.
Blue has nothing waiting.
```

## Using it

With real drives, plug each one in once and `add` the folder where it's mounted. Keep the tree in a
new or empty folder on your computer. From then on, rearrange it whenever you like, and sync when a
drive is plugged in. Read [Limits](#limits) before you trust it with your only copy of a video.

| Command | What it does |
|-|-|
| `add TREE DRIVE [--name NAME]` | Makes stand-ins for a drive, or for a folder on one. It leaves a small `.standin-drive` file there, by which the drive is known. Its changes are later counted in `.standin-drive.revision`. |
| `sync TREE [DRIVE...]` | Makes the changes on the drives that it finds, or on those that you name, and lists what's waiting. It also takes in files that were added, edited, moved or removed on the drive, and clears the leftovers out of `Discard`. |
| `watch TREE` | Keeps running. It syncs when a drive appears, a few seconds after you rearrange or ask for a video, and every five minutes. |
| `status TREE` | Lists what's waiting, and changes nothing. |
| `where TREE PATH...` | Says which drive has the video of each stand-in, and where, with a total for each drive. It changes nothing. A PATH is a stand-in, or a folder in the tree for all those in it. |
| `fetch TREE PATH... --to FOLDER` | Asks for copies of those videos, which a sync makes when it finds their drive. It needs no drive, and lists what's waiting. `--cancel`, in place of `--to`, withdraws the requests. |
| `adopt TREE COPY` | Lets a copy of a drive take its place, as after a move to a new disk. Until then a copy is refused, and afterward the old drive is. The next sync takes in how the copy differs. |
| `forget TREE NAME` | Removes a drive's stand-ins, with whatever was waiting for it. The drive isn't touched. |

A command exits with 1 if something needs your attention, and with 2 for a wrong command line. A
drive that's away isn't a problem, unless you named it.

- **Only `Discard` deletes, and it's for good.** Drag a stand-in out before the sync to keep its
  file. One that's deleted or sent to the trash just comes back.
- **A file that has changed is kept,** and its stand-in is put back. Discard it again if you mean
  it. A stand-in that was out of the tree when a sync took in an edit stands for nothing.
- **So is one whose twin has changed or left its place,** unless you discarded that too, and
  aren't waiting for a copy of it. Twins are files on one drive with the same size, date and sample,
  and can't always be told apart.
- **Each sync clears the leftovers out of `Discard`,** even with no drive, and so do `add` and
  `watch`. Those are stand-ins that stand for nothing, spare ones from plain `cp`, and empty
  folders. It says `Cleared 2 files from Discard.` A real file there stays, and is listed until you
  remove it.
- **Files stay on their own drive.** If two drives have the same path, the second stand-in is shown
  as `name (Blue).mp4`. The real file doesn't get that label, apart from a few cases in NOTES.md.
- **Don't drag stand-ins onto a drive yourself.** They hold nothing, and your file manager would
  replace a real video with one if you told it to.

NOTES.md has the finer rules.

## Fetching videos

You ask once, with the drives away, and the videos arrive as each drive is synced.

- **Videos land as `cp -r` would put the PATHs in FOLDER,** under the names that the tree showed
  when you asked. Each is an ordinary file with the video's bytes and date. FOLDER has to exist,
  outside the tree and its drives, and no two waiting videos may land on one name.
- **A request follows its video,** however you move or trash the stand-in, and you get the latest
  version. Asking again replaces it. If the video is no longer on its drive, the request is dropped
  and reported. `forget` drops a drive's requests, and `adopt` keeps them.
- **Nothing is replaced.** A file with exactly the video's bytes counts as the copy. The request
  waits, and the sync says why, if anything else has the name, if FOLDER has gone or is full, or if
  the video can't be read, is open for writing or changes while it's copied.
- **A discarded video is fetched first,** and isn't deleted while its request waits.
- **During a sync, `fetch` waits its turn.** It asks for the videos that its PATHs showed when you
  ran it, and the sync deletes none of them. If you kill it meanwhile, it asks for nothing. It takes
  about a second to look at 100,000 stand-ins, and may miss one that you move in that time.

## Backups on the same drive

If you copy a video on its drive and then edit it, its move and its request stay with the video, and
the copy gets a stand-in of its own. If you rename it, they follow it, even if a new file has its
old name. The two are told apart by when each file was created.

Where that can't be told, a backup of a video that you then edit is taken for the video under a new
name, and is fetched and moved in its place. Sync between the backup and the edit to avoid that:

- on a disk that doesn't say when a file was created, such as exFAT or NTFS under FUSE
- if the copy was given the video's time of creation, as a Mac does
- before the first sync after `adopt`
- before the first sync with this version of the program, if the drive is FAT or exFAT, or the
  backup was written over an older file

## Copies of a drive

A copy is refused and left untouched, and its drive still gets what waits. It's told by when its
`.standin-drive` was created. That has limits:

- On a disk that rounds times, such as FAT or exFAT, a marker that was created up to two seconds
  before the drive's own passes for it. On ext4 that's a millisecond.
- A disk that doesn't say when a file was created is judged by the marker's ctime and inode. There a
  copy passes if it has the same inode number, or if `cp` could keep the ctime, as on exFAT under
  FUSE.
- An image of the whole disk keeps all the times.

Such a copy is still refused if a sync has moved or deleted something on the drive since it was
made. If a real drive is ever refused, as when a change of time zone shifts FAT's times, `adopt` it.

**If you copied Blue over Red,** as with `cp -a Blue/. Red/`, Red's marker was overwritten, and Red
is refused as a copy of Blue. To use it as Red again:

- If you have a backup of Red, copy its `.standin-drive` back, and run `standin adopt TREE
  /media/yoli/Red`. That keeps what was waiting for Red.
- Otherwise add it afresh. That drops what was waiting for Red, so note what `status` lists first.

      rm /media/yoli/Red/.standin-drive
      standin forget TREE Red
      standin add TREE /media/yoli/Red

Either way, the files from Blue get stand-ins as Red's own. To make it Blue instead, `forget` Red
and then `adopt` it. Don't skip `forget`, or Red's videos will each seem to be on two drives.

**If Red's `.standin-drive` is erased,** Red seems to be away, and `add` can't tell it from a
backup. If you add it under another name, each video seems to be on two drives, and **discarding the
"spare" deletes the only copy.** So `add` warns, and exits with 1, when a folder with no marker has
more than half of an added drive's files, by path and size. It still adds the folder, if the name is
free. It says nothing if half or more have since been moved, resized or erased on the drive.

- If it's only a backup, there's nothing to do.
- If it's Red, discard nothing yet. Copy the marker back from a backup and `adopt` Red, as above, or
  else note what `status` lists, `forget` Red and `add` it afresh. If you've already added it as
  Rojo, `forget` Rojo first.

## What's proved

Each item ends with where its proof stops. These gaps apply to all of them:

- **A video is known by its path, size, times and sample.** The sample is 64 KiB each from its
  start, middle and end. Nothing proves that a file which matches is the same video. Twins that
  trade places on the drive can still get each other's moves and requests, and so can a backup,
  within the limits above.
- **Where a rule says that something is checked, the proof is that the check is made and obeyed.**
  That it gives the right answer is only tested. That goes for finding and knowing stand-ins,
  looking for real data, reading a video's sample, telling a change by size and times alone, and
  seeing that a drive is still there or that a file is open for writing.
- **The proofs mostly say what never happens.** That a sync gets its work done is only tested, and
  so is splitting a path into its folders.

Below, the *catalog* is the program's record of your files, *flushed* means safely on the disk, and
*ctime* is the time that the system notes whenever a file is touched, even by a rename.

- **Deleting.** A file is deleted only from its own drive, and only if every stand-in that was found
  for it is in `Discard`. The file at its path must have the recorded size, date and sample, and no
  later ctime. The stand-in, and the file's size and times, are checked again just before it goes.
- **Twins.** As changes are taken in, twins are marked before any stand-in is renumbered or removed,
  and the marking misses no twin of a file that it's given. A marked file is never deleted, and nor
  is any other without a last check of its twins. Which files count as changed and as kept, what
  that check looks at, and that a mark lasts until the stand-ins are renumbered, are only tested.
- **Keeping a changed file.** Each stand-in carries a number, and taking in an edit never makes an
  old number mean the new version. The stand-ins are renumbered only if one was seen outside
  `Discard` after the file was read. A sync's own move is excused as no change only on that same
  condition, and only if the file was checked just before it. If a deletion is refused because the
  file has changed, the discarded stand-in stops counting, unless the sync fails there. That
  stand-ins in the trash aren't renumbered, that no other step records a new version, and that the
  catalog is then saved, are only tested.
- **Clearing.** Only places inside `Discard` are chosen for clearing, and never by `status`, `where`
  or `fetch`. A sync tries to clear before it lists what's waiting. A file is cleared only if a
  check found no real data in it, and it either stands for nothing or is a copy of a stand-in that
  was seen outside `Discard`. It's renamed first, and checked again under that name for having
  become a discard. A folder is removed only if it's empty. That the renamed file is the one that
  was checked, and the count of cleared files, are only tested.
- **Fetching.** A file isn't deleted while it has a request, and a sync tries its fetches before it
  deletes or moves. No copy is begun of a video that was just found open for writing. A copy is made
  under a hidden name, which is first saved in the catalog. It gets its real name only after it's
  flushed and the video has been checked for changes. A request counts as met only once that copy,
  or a file that was accepted in its place, is flushed along with its folder. A new request never
  lands on another's name, or on the name of one of its folders. That the bytes are the video's,
  that the folders further up are flushed, that half-made copies are removed, and that a request
  follows its video and keeps out of the tree and the drives, are only tested. So is all of `where`,
  and what a PATH stands for.
- **Asking during a sync.** `fetch` looks at its PATHs, and sets out to hold their videos, before it
  waits for the tree. No file is deleted without a check that no `fetch` holds it. How a hold is
  kept and read, that it ends with its `fetch`, and that it follows its video, are only tested.
- **Copies of a drive.** A sync doesn't look through a drive's files until it has checked that it
  isn't a copy. It's refused if its count of changes is behind the catalog's, or if its disk says
  that `.standin-drive` was created after the recorded time, or over two seconds before it. A time
  that was only rounded down, as disks do, isn't taken for a copy's. Reading and recording those
  times, keeping the count, and telling a copy on a disk that has no such times, are only tested.
- **Not overwriting.** The only files that are ever saved over are the catalog and a drive's
  `.standin-drive.revision`. Only the twelve functions that are named in src/main.stet can remove a
  file or write into one. Apart from the deleting and clearing above, they do just these things:
  - Make new stand-ins, and remove unfinished ones from `.standin`.
  - Write the list of videos that a waiting `fetch` holds, in `.standin`.
  - Write a fetch's hidden copy, which is a new file, or remove one. That what's removed has such a
    name is checked on every call.
  - Remove a stand-in, or change its size, date, number or permissions, after a check that it is
    one.
  - Remove the second name that a crash in a move can leave. That's only for a move that the catalog
    says is under way, and only if the same file was just seen under both names.
- **The final result.** What's asked of a file with one stand-in depends only on where that is now,
  and on its recorded place. Left in that place or returned to it, it asks for nothing. Moved
  elsewhere outside `Discard`, it asks for that same path on the drive, apart from a drive's label.
  A sync plans just that one move for each file whose folder it can read. No move goes ahead to a
  place that another file keeps or is going to, and none is held up if all of them fit. Recording a
  stand-in's place, working out what stays on the drive, that one move doesn't hold up unrelated
  ones, and making the moves, are only tested.
- **Files moved on the drive.** A file that's missing *or changed* is taken to have been moved only
  if just one new or changed file has the size, date and sample that it had, and no other missing or
  changed file had them. While a new or changed file has its place, one that was created later than
  the video's recorded time of creation isn't counted. Telling which files those are, reading those
  times, and doing without them, are only tested.
- **Changes during a copy.** After any copying, a sync lists the drive and takes in its changes
  again before it deletes or moves. Each file is compared with a listed one just before it's
  renamed. That it's the right one, and that all ends as if the changes had come first, are only
  tested.
- **Interruptions.** No moves start until the catalog has been saved. No file is given up for lost,
  and no move or deletion is recorded as done, without a check that the drive is still there. The
  catalog's folder is flushed before stand-ins are renumbered, and the tree is flushed afterward.
  What the catalog says at those points, and that the next sync finishes the work, are only tested.
- **The list.** Each request has a line, and so does each file, unless it's known to be where it
  belongs and is to be kept there. A discarded file's line begins with "delete". Whatever else
  fails, a sync makes the list, unless the catalog or some part of the tree can't be read, or the
  tree keeps changing. The rest of the wording, and the printing, are only tested.

That a new stand-in isn't placed in `Discard` is checked on every call.

## What's tested

- Generated days of work, against a plain model that also predicts what's listed as waiting. They
  move stand-ins and folders, copy, erase, trash and restore stand-ins, make names clash, and add,
  edit, move and erase files on the drives. They also ask for videos, and cancel that.
- Kills, power cuts and disk errors during an add, moves, discards, fetches, clearing and the taking
  in of edits, on a simulated disk. Moves are also tried on one that's full, ignores case, or has no
  links.
- Each thing that holds up a fetch. At each step of one: pulling the drive out, editing the video,
  taking its name, moving its folder, and taking back its discard.
- Real data, links, other disks and things that can't be removed, in `Discard`. At each step of the
  clearing: discarding a stand-in under a leftover's name or into an empty folder, erasing a
  discarded copy's twin, putting a video in a leftover's place, and dragging its folder out.
- A backup that turns up in place of its drive, in each way that a drive is found. An image of a
  disk, and one drive copied over another.
- Drawn renames, edits and erasures of twins, an exchange at each step of a sync, and a power cut at
  each step of the next. Drawn changes during a copy, against the same ones before the sync.
- A `fetch` at each step of a sync, as its video and its stand-in change, and two that wait at once.
- Which folders `add` warns of. Each kind of backup and edit, on a real file system.
- A folder in a move's way, with each kind of thing in it, at several depths.
- Two commands at once. At each step of a sync: pulling the drive out, moving or discarding a
  stand-in, putting a video in its place, and editing or moving the real file.
- The built program on a real file system. A drive of 200,000 files took 9 s to add and 21 s to
  rearrange completely, on a fast disk. A sync fetched 20,000 of them in 13 s, and a video of 28 GB
  with 13 MB of memory. One cleared 150,000 leftovers in 9 s.

Real USB drives, exFAT and NTFS haven't been tried, and a drive that's pulled out is simulated by an
empty folder. A change in the instant between the last check of a file or a stand-in and its removal
or resizing would be missed, as would a `fetch` that starts just then. So would an edit in the
instant of a file's rename, if it kept the size and date, and a file that arrives in the instant
before a move or a fetch to its place, on a disk that has no links and can't check and rename in one
step, as with exFAT under FUSE.

Clearing guards against that first instant by its rename. But a leftover or an empty folder that
leaves `Discard` with the folder above it, in the instant of its removal, still goes.
