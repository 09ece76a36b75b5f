# standin

`standin` lets you sort the videos on drives that aren't plugged in.

It builds one folder, called the *tree*, with a *stand-in* for each file on all your drives. A
stand-in shows its file's real name, size and date, but holds nothing and takes almost no space. You
move the stand-ins, rename them or put them in `Discard` with any file manager. When a drive is next
plugged in, you run a *sync*, which does the same to the real files.

## Building it

It runs on Linux. These commands, run in this project's folder, build it and put it on your PATH
for as long as the terminal is open.

    stet build
    cp tmp/main tmp/standin
    export PATH="$PWD/tmp:$PATH"

The tree has to be on a disk with extended attributes, such as ext4, Btrfs or XFS. The drives don't
need them.

## Trying it

Any folder can be a drive, so you can run this example in an empty folder. First make two drives,
Red and Blue, and add them. The first `add` makes the tree.

```sh
mkdir -p Red/2019 Blue/clips
echo braids > Red/2019/trenzas.mp4
echo blurry > Red/2019/blurry.mp4
echo wedding > Blue/clips/0042.mp4
standin add tree Red
standin add tree Blue
```

```text
Made 2 stand-ins.
Red has nothing waiting.
Made 1 stand-in.
Red has nothing waiting.
Blue has nothing waiting.
```

Now "unplug" Blue by renaming it, rearrange the tree, and sync. Red gets its changes, and Blue's
has to wait.

```sh
mv Blue drawer
mkdir tree/Braids
mv tree/2019/trenzas.mp4 tree/Braids/
mv tree/clips/0042.mp4 tree/Braids/boda.mp4
mv tree/2019/blurry.mp4 tree/Discard/
standin sync tree
```

```text
Red: deleted 2019/blurry.mp4 (7 B)
Red: moved 2019/trenzas.mp4 -> Braids/trenzas.mp4
Red has nothing waiting.
Blue has 1 change waiting:
  move clips/0042.mp4 -> Braids/boda.mp4
```

Plug Blue back in, and sync again.

```sh
mv drawer Blue
standin sync tree
```

```text
Blue: moved clips/0042.mp4 -> Braids/boda.mp4
Red has nothing waiting.
Blue has nothing waiting.
```

You can also ask where a video is, and ask for a copy of it. Neither needs its drive, and the copy
arrives at the next sync that finds the drive.

```sh
mkdir Reel
standin where tree tree/Braids/boda.mp4
standin fetch tree tree/Braids/boda.mp4 --to Reel
standin sync tree
```

```text
Braids/boda.mp4 is on Blue, at Braids/boda.mp4
Blue: 1 file (8 B)
Red has nothing waiting.
Blue has 1 change waiting:
  fetch Braids/boda.mp4 -> Reel/boda.mp4 (8 B)
Blue: fetched Braids/boda.mp4 -> Reel/boda.mp4 (8 B)
Red has nothing waiting.
Blue has nothing waiting.
```

## Using it

With real drives, plug each one in once and `add` the folder where it's mounted. Keep the tree in a
new or empty folder on your computer. From then on, rearrange it whenever you like, and sync when a
drive is plugged in. Read [Limits](#limits) before you trust it with your only copy of a video.

| Command | What it does |
|-|-|
| `add TREE DRIVE [--name NAME]` | It makes stand-ins for a drive, or for a folder on one. It leaves a small *marker* there, `.standin-drive`, by which the drive is known. |
| `sync TREE [DRIVE...]` | It makes the changes on the drives that it finds, or on those that you name, and lists what's waiting. It also updates the tree for files that were added, edited, moved or removed on a drive. |
| `watch TREE` | It keeps running, and syncs when a drive appears, a few seconds after you rearrange or ask for a video, and every five minutes. It puts that off while a file in the tree is being written. |
| `status TREE` | It lists what's waiting, and changes nothing. |
| `where TREE PATH...` | It says which drive has the video of each stand-in, and where, with a total for each drive. It changes nothing. A PATH is a stand-in, or a folder in the tree for all those in it. |
| `fetch TREE PATH... --to FOLDER` | It asks for copies of those videos, which a sync makes when it finds their drive, and lists what's waiting. `--cancel`, in place of `--to`, withdraws the requests. |
| `adopt TREE COPY` | It lets a copy of a drive take its place, as after a move to a new disk. From then on the old drive is refused. The next sync makes the tree match the copy. |
| `forget TREE NAME` | It removes a drive's stand-ins, with whatever was waiting for it. The drive isn't touched. |

A command exits with 1 if something needs your attention, and with 2 for a wrong command line. A
drive that's away isn't a problem, unless you named it.

The rest of this section says how things normally go. [Limits](#limits) has the exceptions, and
NOTES.md has the finer rules.

### Discarding and moving

- **Only `Discard` deletes, and it's for good.** Drag a stand-in out before the sync to keep its
  file. If you erase a stand-in or send it to the trash, the next sync just makes another.
- **A file that has changed is kept,** and its stand-in is put back. Discard it again if you mean
  it. A change shows in a file's size, its date, its *ctime* (the time that the system notes
  whenever a file is touched) or its *sample* (64 KiB each from its start, middle and end).
- **A file is also kept if its twin has changed or left its place.** *Twins* are files on one drive
  with the same size, date and sample, so they can't always be told apart. A twin that you discarded
  too doesn't count, unless you're waiting for a copy of it.
- **Each sync clears the leftovers out of `Discard`,** even with no drive, and so does `add`.
  Leftovers are empty folders, and files that hold only zeros or nothing and stand for no video,
  such as a plain `cp` makes of a stand-in. The sync says how many files it cleared.
- **A real file in the tree is left alone,** even in `Discard`, and is listed until you remove it.
  That includes a stand-in that a video was saved over.
- **Files stay on their own drive.** If two drives have the same path, the second stand-in gets a
  *label*, as in `name (Blue).mp4`. The real file doesn't normally get that label.

### Fetching videos

You ask once, with the drives away, and the videos arrive as each drive is synced.

- **Videos land as `cp -r` would put the PATHs in FOLDER,** under the names that the tree showed
  when you asked. Each is an ordinary file with the video's bytes and date. FOLDER has to exist,
  outside the tree and its drives, and no two waiting videos may land on one name.
- **A request follows its video,** however you move or trash the stand-in, and you get the latest
  version. Asking again replaces it. If a sync can't find the video on its drive any more, it drops
  the request and says so. `forget` drops a drive's requests, and `adopt` keeps them.
- **Nothing is replaced.** A file with exactly the video's bytes counts as the copy. The request
  waits, and the sync says why, if anything else has the name, if FOLDER has gone or is full, or if
  the video can't be read, is open for writing or changes while it's copied.
- **A discarded video is fetched first,** and isn't deleted while its request waits.
- **During a sync, other commands wait their turn.** A `fetch` still asks for the videos that its
  PATHs showed when you ran it, and the sync deletes none of them. If you kill it meanwhile, it asks
  for nothing.

### Backups

- **If you copy a video on its drive and then edit it,** its move and its request stay with the
  video, and the copy gets a stand-in of its own. If you rename the video instead, they follow it,
  even if a new file has its old name. The two are told apart by when each file was created.
- **A copy of a whole drive is refused** and left untouched, and the drive still gets what waits. A
  copy is told by when its marker was created, or by having missed a sync that moved or deleted
  something. Those syncs are counted on the drive, in `.standin-drive.revision`.
- **`add` warns if a folder may be a drive that has lost its marker,** and exits with 1. That's a
  folder with no marker that has more than half of an added drive's files, by path and size. It
  still adds the folder, if the name is free. If it's only a backup, there's nothing to do.

### Recovering a drive that has lost its marker

Suppose that Red's marker was erased, or overwritten by Blue's. Discard nothing until you've done
one of the following. If you've already added Red again as Rojo, `forget` Rojo first.

- If you have a backup of Red, copy its `.standin-drive` back to Red, and `adopt` Red. That keeps
  what was waiting for it.
- Otherwise note what `status` lists, since that will be dropped. Then remove any `.standin-drive`
  from Red, `forget` Red, and `add` it afresh.

Either way, any files from Blue get stand-ins as Red's own. To make that drive Blue instead,
`forget` Red and then `adopt` the drive. Don't skip `forget`, or Red's videos will each seem to be
on two drives.

## Limits

These are the known bugs and gaps. Many give no warning, so it's a good habit to read what `status`
lists before you plug a drive in.

### You could lose a video

- **A stand-in holds nothing, so dragging or copying one over its video destroys the video,** and a
  sync may take that for an edit without a word. Never put stand-ins on a drive, and use `fetch` to
  get a real file.
- **A copy of a stand-in that's listed as standing for nothing can still delete its video,** if it's
  in `Discard` and you erase or trash the other before the next sync. Erase spare copies, and don't
  discard them.
- **If a drive's marker is erased and you add it under another name, discarding a "spare" deletes
  the only copy.** `add` gives no warning if half or more of its files have been moved, resized or
  erased, so [recover](#recovering-a-drive-that-has-lost-its-marker) a drive that's plugged in but
  seems to be away.
- **What you do in the instant after a sync's last check of a file is missed,** so an edit, a
  `fetch` or a change of heart just then doesn't save a discarded video. The same goes for a file
  that's saved over a stand-in or a leftover, or a leftover that's dragged out of `Discard`, so
  leave those alone during a sync.
- **An edit that keeps a video's size, date and sample is missed on FAT and exFAT,** which have no
  ctime, and on any disk in the instant when a sync renames the video. Take a stand-in out of
  `Discard` before you edit its video.
- **On exFAT under FUSE, a file that arrives in the instant before a move or a fetch to its name is
  replaced.** Don't save to such a disk during a sync.
- **Twins that trade places on the drive can get each other's moves and requests.** On a disk that
  has no ctimes and doesn't say when files were created, they can get each other's discards too, so
  sync before you rename their folders by hand.
- **Real USB drives, FAT, exFAT and NTFS haven't been tried.** Keep a backup until you've seen it
  work on yours.

### You could lose some of your sorting

- **A video's waiting move and request are dropped if a sync loses track of it.** That happens if
  you move it on its drive and also edit it, or it has a hard link, or you also move or touch its
  twin, so sync before you change a drive by hand.
- **They're also dropped if the video goes where a sync can't look,** even for one sync. Keep videos
  out of folders that can't be read, and out of any name at a drive's top that begins with `.Trash`.
- **A folder on a drive that has a marker of its own is passed over without a word,** and whatever
  waited for its videos is dropped. That happens if it's ever added as a drive, to any tree, or has
  another drive copied into it, so remove a stray `.standin-drive` before you sync.
- **After an interrupted sync, a new file under a video's old name can be taken for the video.** It
  may get the video's move, and leave the video unlisted in `Being moved`, so finish the sync before
  a camera or anything else writes to that drive.
- **A video can also stay in `Being moved/<number>/` if its move fails and another has taken its
  place.** That one is listed as waiting, so mend the cause and sync before you use the drive
  elsewhere.
- **A backup of a video that you then edit can be fetched and moved in the video's place,** so sync
  between the backup and the edit. That matters if the disk doesn't say when files were created
  (exFAT or NTFS under FUSE), if the copy was given the video's time of creation (as on a Mac), and
  until the drive's first sync after `adopt` or after an upgrade from an early build.
- **A stand-in that's in the trash during a sync loses its move,** since the one that's made in its
  place counts. Restore it and erase the new one, or just move the new one.
- **A label can reach the drive if you restore a labeled stand-in and erase an unlabeled one** that
  was made while it was away. Rename the stand-in and sync to take the label off.
- **A copy of a stand-in cancels a discard,** and the video is moved to the copy's name. Erase the
  copies when you discard a video.
- **If you remove `Discard` and then run `mv a.mp4 Discard`, the video is renamed `Discard`,** and
  syncs fail and make no stand-ins. Rename that stand-in back, and sync.
- **A tree that's restored without its extended attributes loses all that was waiting,** and plain
  `tar` drops them. Back the tree up with `cp -a`, or pack and unpack it with `tar --xattrs`.
- **Adopting an old or incomplete copy undoes the sorting that it lacks,** including the waiting
  moves of its missing videos, and adopting the real drive again doesn't bring those back. Adopt
  only a whole copy that was made after the last sync.
- **Adopting a copy also undoes the waiting discards,** since each video counts as changed. Sync
  before you make the copy, or discard them again.

### A copy could pass for its drive, or a drive for a copy

A copy that passes gets the waiting changes, and the real drive is then refused as an old copy. If
that happens, `adopt` the one that you want to keep, and redo any sorting that it missed.

- **An image of the whole disk, or a copy by `cp -al`, passes** until a sync has moved or deleted
  something on the drive. Keep such a copy unplugged when you sync.
- **So can a copy whose marker seems to have the same time of creation,** to within two seconds on
  FAT or exFAT, or a millisecond on ext4. On a disk that doesn't give that time, it passes if its
  marker has the same inode number or kept its ctime, so keep copies on such disks unplugged too.
- **In a tree from an early build, whichever is synced first is taken for the drive.** After an
  upgrade, sync each real drive before you plug in a copy.
- **A drive that has had another copied over it, as by `cp -a Blue/. Red/`, is refused as a copy.**
  Its marker was overwritten, so [recover](#recovering-a-drive-that-has-lost-its-marker) it.
- **A real drive can be refused if two trees sync it at once,** or if a change of time zone shifts
  FAT's times. Keep each drive in one tree, and `adopt` it if it's refused.

### Work could be held up

- **`watch` doesn't sync while a file in the tree is being written,** even if a drive appears. Save
  downloads elsewhere, or run `sync` yourself.
- **One stand-in that can't be removed stops its drive's work at every sync,** and a video that's
  already deleted is still listed. Make its folder writable, as `chmod -R u+w TREE/Discard` does for
  a discarded one, and sync again.
- **One stand-in that can't be made stops the making of the rest, for every drive.** The message
  names only `.standin/drafts`, so look for a folder in the tree that you can't write to, and make
  it writable.
- **A folder in the tree that can't be read stops every sync, and `status` too,** even in `Discard`.
  A discarded hard link to a stand-in stops the work on the drives and the making of stand-ins while
  it can't be removed, so mend the permissions in either case.
- **`where` piped into `fetch` can hang for good,** since `where` keeps other commands waiting until
  its output has been read. Send a long list to a file first, and not to a pipe or a pager.
- **A stand-in with a long comment or tag is slow to discard,** at about two seconds for each
  gigabyte of its video, since it's read in full. Don't put comments on stand-ins.

### Fetching has a few more

- **`--cancel` can't stop a copy that has begun.** Kill the sync first, and then cancel.
- **A killed fetch leaves a hidden `.standin-draft-…` file for good if FOLDER is then renamed.**
  Sync before you rename it, or erase that file yourself.
- **A fetched copy of a private video isn't private,** since it gets ordinary permissions. Fetch it
  into a private folder.
- **`fetch` may miss a stand-in that you move while it looks,** which takes about a second for
  100,000 of them. Check its list, and ask again.

## What's proved and what's tested

The program is written in Stet, whose compiler can prove that a statement about the code is true for
every input. A test shows only that the cases which it tried went well.

**In short, it's proved that the program makes its checks before it does anything risky, and obeys
them.** It deletes a video only after checking that its stand-in is in `Discard`, that the video
hasn't changed, and that you aren't waiting for a copy of it. It moves a video, or names a fetched
copy, only by a kind of rename that refuses a name that's taken. It clears a file from `Discard`
only after checking that it holds no real data.

**It's only tested that those checks give the right answers,** that a sync gets its work done, and
that it recovers from a power cut or an unplugged drive. Nothing proves that a file with a video's
path, size, times and sample really is that video. The bugs under [Limits](#limits) lie in what
isn't proved.

### What's proved, in more detail

Each item ends with where its proof stops. In all of them, finding and recognizing stand-ins,
reading files and their times, and splitting a path into its folders are only tested.

- **Deleting.** A video is deleted only from its own drive, and only if every stand-in that was
  found for it is in `Discard`. It must have the recorded size, date and sample, and no later ctime.
  The stand-in and the video are checked again just before it goes, but what those last checks
  compare is only tested.
- **Twins.** Before a sync records any change, it flags every twin of the videos that it counts as
  changed and not discarded. A flagged video is never deleted, and no other is without a last check
  of its twins. Which videos count, what that check looks at, and how long a flag lasts are only
  tested.
- **Edited videos.** A stand-in is tied to one version of its video. A sync ties a video's stand-ins
  to a new version only if it saw one of them outside `Discard` after it read the video. If a
  deletion is refused for a change, the discarded stand-in stops counting, unless the sync fails
  there. That stand-ins in the trash stay tied to the old version, that no other step records a new
  one, and that all this is then saved, are only tested.
- **Clearing.** Only places inside `Discard` are chosen, and never by `status`, `where` or `fetch`.
  A file is cleared only if it stands for nothing or is a copy of a stand-in that was seen outside
  `Discard`, and a folder only if it's empty. That the file which goes is the one that was checked
  is only tested.
- **Fetching.** A video isn't deleted while it has a request, or without a check that no `fetch` is
  waiting to ask for it. A copy gets its name only after it's safely on the disk and the video has
  been checked for changes. A request counts as met only once that copy, or a file that was accepted
  in its place, is safely on the disk. A new request never lands on another's name. That the bytes
  are the video's, that the folders further up are on the disk too, that unfinished copies are
  removed, and that a request follows its video, are only tested, as is all of `where`.
- **Copies of a drive.** A sync doesn't look through a drive's files until it has checked that it
  isn't a copy. A drive is refused if it has missed a counted sync, or if its disk says that its
  marker was created after the recorded time, or over two seconds before it. Keeping the count and
  the time, and telling a copy on a disk that has no such times, are only tested.
- **Not overwriting.** The only files that are ever saved over are the program's own record and a
  drive's `.standin-drive.revision`. Only twelve functions, which src/main.stet names, can remove a
  file or write into one. Apart from the deleting and clearing above, they touch only new files, the
  program's working files, a file that was just checked to be a stand-in, or the second name that a
  crash in a move can leave. That a file which is removed as an unfinished copy has the hidden name
  of one is checked on every call.
- **The final result.** What's asked of a video with one stand-in depends only on where that is now
  and on its recorded place, and not on how it got there. A sync plans just that one move for each
  video whose folder it can read. No move goes ahead to a place that another file keeps or is going
  to, and none is held up by the plan if all of them fit. Recording the places, working out what
  stays on the drive, and making the moves are only tested.
- **Changes on a drive.** A missing or changed video is taken to have been moved only if just one
  new or changed file could be it, and no other missing or changed video had the same size, date and
  sample. After any copying, a sync looks over the drive again before it deletes or moves. Telling
  which files are missing, new or changed, and that each move goes to the right one, are only
  tested.
- **Interruptions.** No move starts until the program's record has been saved. No video is given up
  for lost, and no move or deletion is recorded as done, without a check that the drive is still
  there. What the record says, and that the next sync finishes the work, are only tested.
- **The list.** Each request has a line, and so does each video, unless the record says that it's
  where it belongs and it's to be kept there. A sync makes the list whatever else fails, unless it
  can't read the tree or its record, or the tree keeps changing. The wording and the printing are
  only tested.

That a new stand-in isn't placed in `Discard` is checked on every call.

### What's tested

- Randomly made days of sorting, editing and fetching are compared with a simple model of what
  should happen.
- On a simulated disk, adding, moving, deleting, fetching and clearing are cut short by kills, power
  cuts and disk errors. Moves are also tried on a disk that's full, ignores case or has no links.
- A sync is paused at each of its steps while a drive is pulled out, another command is run, or a
  video or a stand-in is moved, edited or discarded.
- Twins, backups, copies of drives, things in a move's way, and real data in `Discard` are tried in
  many combinations.
- The built program is run on a real file system, with the example above and with 20,000 files. In
  a run by hand on a fast disk, a drive of 200,000 files took 9 s to add and 21 s to rearrange
  completely, and fetching a video of 28 GB took 13 MB of memory.

To check all of this, run `stet prove --thorough` and `stet test --thorough --scripts`. The top of
src/main.tests says where each rule's tests are.
