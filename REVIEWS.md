# Reviews

## 2027-01-09, of baad546

### What was tried
The built program, on ext4:
- Twins, hard links, backups and renamed folders on a drive, with a move, a discard or a request
  waiting. Stand-ins that were copied, trashed and restored. Drives inside drives.
- Names that aren't UTF-8, have line breaks or take 255 bytes, a path of over 4,096 bytes, and dates
  from 1901 to 2446. Links, a pipe, and real data after zeros, in `Discard`. `Discard` and FOLDER as
  links. A catalog and a revision that were cut short. `watch`, as a drive came and went.
- 2,076 random runs of moves, swaps, discards and fetches on two drives, with a kill, a signal or a
  disk error aimed at a random system call of five syncs in each. None lost a video, a move or a
  request.
- 60,000 files in 30,000 folders. Fetching them all took 55 s, and no other command over 18 s.

Permissions were tried as root without the capabilities that override them. Real USB drives, FAT,
exFAT, NTFS, a full disk and power cuts weren't tried.

### Bugs, worst first
Each starts afresh. `Reel` is an empty folder.

**1. A video that was never discarded is deleted, and it's the last copy.** She has a folder twice,
and discards one. Then she tidies the drive by hand too, and gives the other the better name.

    mkdir -p Red/Old; printf wedding > Red/Old/a.mp4; sleep 1; cp -a Red/Old Red/Boda
    standin add tree Red
    mv tree/Boda tree/Discard/
    rm -r Red/Boda; mv Red/Old Red/Boda
    standin sync tree

The video should stay. Its stand-in, `Old/a.mp4`, was never in `Discard` (SPEC.md, rule 1). The sync
exits with 0, leaves no video on Red, and prints:

    Red: Old/a.mp4 is no longer on the drive
    Red: deleted Boda/a.mp4 (7 B)
    Red has nothing waiting.

The two needn't have the same bytes. With videos of 1 MB, I spoiled four bytes of `Boda/a.mp4` at
200,000 and put its date back before the `add`, and ran `mv Red/Boda Red/Bad` in place of the `rm`.
The good video was deleted, and the spoiled one that she had discarded was kept, with exit 0.

**2. After a backup and an edit, the backup is fetched and moved in place of the video.**

    mkdir Red; printf first > Red/a.mp4; standin add tree Red
    standin fetch tree tree/a.mp4 --to Reel; mv tree/a.mp4 tree/boda.mp4
    cp -p Red/a.mp4 Red/backup.mp4; printf 'final cut' > Red/a.mp4
    standin sync tree

`Reel/a.mp4` and `Red/boda.mp4` should hold `final cut`, and `backup.mp4` should get a stand-in. The
video never left its place. README.md says "you get the latest version", and NOTES.md that a waiting
move survives an edit. But both hold `first`, the edit stays at `Red/a.mp4`, the backup has lost its
name, and the sync exits with 0:

    Red: fetched backup.mp4 -> Reel/a.mp4 (5 B)
    Red: moved backup.mp4 -> boda.mp4
    Made 1 stand-in.
    Red has nothing waiting.

**3. A video that's renamed on its drive loses its waiting move and its request, if it has a hard
link or a twin that was touched.**

    mkdir Red; printf first > Red/a.mp4; ln Red/a.mp4 Red/b.mp4; standin add tree Red
    standin fetch tree tree/a.mp4 --to Reel; mv tree/a.mp4 tree/boda.mp4
    mv Red/a.mp4 Red/c.mp4
    standin sync tree

`c.mp4` should be fetched, and moved to `boda.mp4`. NOTES.md follows a moved file "if no other file
that's missing or new has the same" size, time and sample, and `b.mp4` is neither. The sync says
`a.mp4 is no longer on the drive`, drops the request, removes the stand-in `boda.mp4` and moves
nothing. The move is also lost if `b.mp4` was made by `cp -p`, and `chmod -R g+w Red` is run before
the sync. With no request, that exits with 0.

**4. One stand-in in `Discard` that can't be removed stops its drive's work at every sync.** As a
user whom permissions bind:

    mkdir -p Red/old; printf first > Red/old/a.mp4; printf b > Red/b.mp4; standin add tree Red
    mv tree/old tree/Discard/; chmod 555 tree/Discard/old; mv tree/b.mp4 tree/c.mp4
    standin sync tree; standin sync tree

The stand-in should be reported, with exit 1, and `b.mp4` moved. The ticket on clearing says that
"the rest of the sync goes on", and this isn't among the exceptions in NOTES.md. The first sync
deletes `old/a.mp4`. No sync moves `b.mp4`, or gives a new video on Red a stand-in. Each says
`access is denied`, and still lists `delete old/a.mp4 (5 B)` as waiting, though that video is gone.
A read-only folder outside `Discard` also holds up the move, once its video is erased from the
drive.

**5. `watch` stops syncing while any file in the tree is being written.** Add Red with `a.mp4`,
unplug it, and start `watch`. Run `for i in $(seq 325); do echo x; sleep 1; done >
tree/download.mp4` in the background, as a slow download would. Rename the stand-in to `b.mp4`, and
plug Red in.

README.md says that it syncs "when a drive appears" and "every five minutes". After 310 s it had
moved nothing and said nothing. It made the move a few seconds after the writing ended.

**6. A label reaches the drive though she never renamed anything.** Add Red and then Blue, each with
an `a.mp4`. Discard Red's, and sync. Take `a (Blue).mp4` out of the tree, and sync, which makes
`a.mp4` for it. Put the old stand-in back, erase the new one, and sync.

Nothing should move. NOTES.md says that a label stays off the drive "as long as the stand-in keeps
that same name", and this isn't among its exceptions. It prints `Blue: moved a.mp4 -> a (Blue).mp4`.

### Gaps for the owner to decide
README.md or NOTES.md allows each of these. Each was seen, and could hurt.

- **A copy that's listed as standing for nothing can delete its video.** Make one with `cp -a`, and
  a sync lists it so. Put it in `Discard` to be rid of it, and erase or trash the other stand-in
  before the next sync. The video is deleted.
- **Such a copy can also cancel a discard.** Discard the first stand-in, and the video is renamed to
  the copy's name, with no word about the discard.
- **A folder that has a `.standin-drive` is passed over without a word.** Add `Red/Videos`, `forget`
  it, and add `Red`: nothing in `Videos` gets a stand-in, with exit 0. After `cp -a Blue/.
  Red/2019/`, Red's own videos there are "no longer on the drive", and their waiting moves are lost.
- **A copy made by `cp -al` passes for its drive,** as an image does. If it's named first, it gets
  the waiting moves, and the real drive is then refused as an old copy.
- **`adopt` of a `cp -a` copy undoes the waiting discards.** Each is "kept: it has changed", so
  after a move to a new disk she has to discard them all again.
- **A waiting move is dropped, with exit 0,** if its video is both moved and edited on the drive, or
  is in a renamed folder with a twin. It's also ignored if the stand-in was in the trash at a sync,
  and is then restored: the one that was made meanwhile counts.
- **One folder in `Discard` that can't be read stops every sync, and `status`,** with no list. A
  discarded hard link that can't be removed stops the work on the drives.
- **A video can be left in `Being moved/<number>/`,** if another takes its place and its own move
  fails. It's listed, but is hard to find when the drive is used elsewhere.
- **A stand-in with a comment of 100 bytes is slow to discard.** One of 10.7 GB took 23 s, twice
  what NOTES.md says, so a terabyte would take over half an hour.
- **An edit in the instant before a deletion is lost.** I saw that by delaying the system call.
- **A plain `cp` of a stand-in over its video is taken for an edit.** The sync says nothing, and
  exits with 0, so she isn't told to restore it while a backup may still have it.

## 2027-01-09, a second review, of 1321b70
The code is as it was above, so those findings stand, and aren't repeated.

### What was tried
The built program, on ext4, and once with a drive on tmpfs:
- Acting during a long copy: asking, canceling, discarding, renaming on the drive, and syncing a
  second tree of the same drive. `where` piped into `fetch`.
- 3,000 random runs in which videos were edited, added or moved on the drive between two syncs. The
  first sync was killed in 2,254 of them. None lost a video, and 17 lost a move (see bug 3).
- Trees from four earlier builds, with moves and discards waiting. All opened, with those intact.
- `watch` through a link, with unreadable or churning folders, with 20,000 moves at once, and as its
  tree was renamed or removed.
- Adopting an old or partial copy, an erased marker, and a tree that had been through `tar`.
- Empty and `-` operands, names that differ only in case or Unicode form, drives and FOLDERs whose
  names aren't UTF-8, the years 1601 and 30000, and an output that can't be written.
- Two drives of 40,000 files, with every name clashing, all of them twins, all touched, or all in
  one chain of moves. No command took over 10 s.

Permissions were tried as above. Real USB drives, mounting, FAT, exFAT, NTFS, a full disk and power
cuts still weren't tried.

### Bugs, worst first
Each starts afresh. `Red`, `Blue` and `Reel` are empty folders.

**1. A video that she asks for during a long copy is deleted, and never fetched.**

    truncate -s 6G Red/big.mp4; printf wedding > Red/a.mp4; standin add tree Red
    standin fetch tree tree/big.mp4 --to Reel
    standin sync tree & sleep 0.5
    standin fetch tree tree/a.mp4 --to Reel & sleep 0.5
    mv tree/a.mp4 tree/Discard/; wait

`a.mp4` should be fetched, or kept. She asked before she discarded it, and NOTES.md's rule 9 says
that it's then never deleted before its copy is on disk. NOTES.md does say that other commands wait
during a copy, but not that the sync goes on to delete first. It prints `Red: deleted a.mp4 (7 B)`,
and only then does `fetch` exit with 1: `tree/a.mp4 isn't a stand-in or a folder in the tree`. No
copy is left anywhere. With real videos the wait can be hours, and `watch` starts such syncs itself.

**2. After renames on the drive during a long copy, the wrong video is moved.**

    truncate -s 4G Red/big.mp4; printf wedding > Red/a.mp4; printf braids > Red/b.mp4
    standin add tree Red; standin fetch tree tree/big.mp4 --to Reel; mv tree/a.mp4 tree/boda.mp4
    standin sync tree & sleep 0.5
    mv Red/a.mp4 Red/old.mp4; mv Red/b.mp4 Red/a.mp4; wait
    standin sync tree

`boda.mp4` should end up with `wedding`, as it does if the same renames come before the sync. The
two aren't twins, or even of one size. The first sync prints `Red: moved a.mp4 -> boda.mp4`, which
gives that name to `braids`. The second prints `found boda.mp4 at old.mp4` and `found b.mp4 at
boda.mp4`, and changes the tree to match. Her move is lost, and both exit with 0.

**3. After an interrupted sync, a new file under a video's old name can strand the video.** A camera
that reuses its names would make such a file. `strace` kills the sync at its second rename.

    printf wedding > Red/a.mp4; printf braids > Red/b.mp4; standin add tree Red
    swap() { mv tree/a.mp4 tree/t; mv tree/b.mp4 tree/a.mp4; mv tree/t tree/b.mp4; }; swap
    strace -f -o /dev/null -e inject=renameat2:signal=KILL:when=2 standin sync tree
    printf new > Red/a.mp4; swap
    standin sync tree

`wedding` should be listed as waiting to go back to `a.mp4`. NOTES.md says that a file which stays
in `Being moved` is "listed as waiting", and rule 5 that an interruption loses no rearranging. The
sync exits with 0, moves the stand-in into `Being moved/<number>/`, and prints:

    Red: found a.mp4 at Being moved/<number>/a.mp4
    Made 2 stand-ins.
    Red has nothing waiting.

If she edits `wedding` in place of the second `swap`, it's stranded too, and `new` is moved to
`b.mp4` in its place, with exit 0. A plain rename that was cut short can also pass to the new file.

**4. `where` piped into `fetch` hangs for good.** Add Red with 10,000 files, named like
`Trenzas/VID_10000.mp4`, and ask for all that are on it:

    standin where tree tree | sed -n 's|^\(.*\) is on Red, at .*|tree/\1|p' |
      xargs -n 100 standin fetch tree --to Reel

That should record the requests, as it does in 9 s by way of a file. `fetch` says `waiting for the
lock on tree`, and had recorded nothing when I stopped it after 60 s. With 3,000 files, `status` was
also held up while the output of `where` went unread, as it would in a pager.

**5. One stand-in that can't be made stops the rest, for every drive.** As a user whom permissions
bind:

    mkdir Red/A; printf a > Red/A/a.mp4; printf z > Blue/z.mp4; standin add tree Red
    chmod 555 tree/A; printf n > Red/A/n.mp4; standin sync tree
    standin add tree Blue; standin sync tree

`A/n.mp4` should be reported, and Blue's `z.mp4` get its stand-in. It gets none until `tree/A` is
writable again. Each run exits with 1 and says `"tree/.standin/drafts/<number>": access is denied`,
which names neither the video nor the folder that she has to mend. Unlike the first review's bug 4,
this needs no discard, and reaches other drives.

**6. In a tree from an early build, a copy passes for its drive.** Add Red with `a.mp4`, using the
build of 87b1ef5. Three seconds later, copy it by `cp -a`, and put the copy in Red's place. Rename
the stand-in to `b.mp4`, and sync with today's build.

The copy should be refused (rule 7), or README.md should give this among its limits. It gets the
move, with exit 0, and the real Red is then refused as "an old copy". A tree from 11bf5c5 is safe.

**7. With two trees for one drive, the real drive is refused as an old copy.** Add Red to `tree` and
to `t2`. In `tree`, ask for a video of 6 GB, rename another, and start a sync. While that copies,
rename a third in `t2` and sync `t2`, twice.

Both trees should go on accepting Red, which was never copied. Once the first sync has ended, each
sync of `t2` exits with 1, and says that Red "is an old copy of this drive".

### Gaps for the owner to decide
Each was seen, and could hurt.

- **If `.standin-drive` is erased, the program's advice leads to false duplicates.** `sync` takes Red
  to be away, `adopt` refuses it, and `add` says to choose another name. Then `where` shows each
  video on two drives, and discarding the "spare" `a (Rojo).mp4` deletes the only copy.
- **Adopting an older backup undoes the sorting that was synced since it was made.** The tree goes
  back to the backup's names, with exit 0, and so the last record of her work is lost.
- **Adopting a copy that's incomplete drops the waiting moves of what it lacks,** with exit 0.
  Adopting the real drive again doesn't bring them back.
- **A tree that's restored without its attributes loses all that was waiting.** Plain `tar` does
  that. The next sync clears the waiting discards as leftovers, makes every stand-in afresh, and
  exits with 0.
- **A waiting move is dropped if its video is moved into a folder that can't be read,** even for one
  sync, or if its folder is added to another tree. The second exits with 0.
- **A fetch can't be canceled while it's copying.** `--cancel` waits until the video has landed, and
  then exits with 0.
- **A fetched copy of a private video isn't private.** One with mode 600 lands with 644.
- **A killed fetch leaves its hidden draft for good if FOLDER is then renamed,** and nothing says
  so. Mine took 304 MB.
- **If she removes `Discard` and then runs `mv a.mp4 Discard`,** the video is renamed to `Discard`
  on its drive. Later syncs exit with 1, and make no stand-ins.
- **Any name at a drive's top that begins with `.Trash` is passed over without a word,** such as
  `.Trashed takes`.
