# standin

Sort the videos on drives that aren't plugged in.

`standin` builds one tree of stand-ins for the files on all your drives. They show the real names,
sizes and dates, and take almost no space. Move them, rename them or put them in `Discard` with any
file manager. When a drive is next plugged in, the same is done to its real files.

## Using it

It runs on Linux. `stet build` writes the program to `tmp/main`. Put that on your PATH as `standin`.
The tree has to be on a disk with extended attributes, such as ext4, Btrfs or XFS. The drives don't.

Plug in each drive once, and add it. The first `add` makes the tree, in a new or empty folder.

    standin add ~/Videos-salon /media/yoli/Red
    standin add ~/Videos-salon /media/yoli/Untitled --name Blue

Rearrange `~/Videos-salon` whenever you like. Then, with either drive plugged in:

    $ standin sync ~/Videos-salon
    Red: deleted 2019/blurry.mp4 (1.2 GB)
    Red: moved 2019/trenzas.mp4 -> Braids/trenzas.mp4
    Red has nothing waiting.
    Blue has 1 change waiting:
      move clips/0042.mp4 -> Braids/boda.mp4

| Command | What it does |
|-|-|
| `add TREE DRIVE [--name NAME]` | Makes stand-ins for a drive, or for a folder on one. It leaves a small `.standin-drive` file there, by which the drive is known. |
| `sync TREE [DRIVE...]` | Makes the changes on the drives that it finds, or on those that you name, and lists what's waiting. It also takes in files that were added, edited, moved or removed on the drive. |
| `watch TREE` | Keeps running. It syncs when a drive appears, a few seconds after you rearrange, and every five minutes. |
| `status TREE` | Lists what's waiting, and changes nothing. |
| `forget TREE NAME` | Removes a drive's stand-ins, with whatever was waiting for it. The drive isn't touched. |

A command exits with 1 if something needs your attention, and with 2 for a wrong command line. A
drive that's away isn't a problem.

- **Only `Discard` deletes, and it's for good.** Drag a stand-in out before the sync to keep its
  file. One that's deleted or sent to the trash just comes back.
- **A file that has changed is kept,** and its stand-in is put back. Discard it again if you mean it.
- **Files stay on their own drive.** If two drives have the same path, the second stand-in is shown
  as `name (Blue).mp4`. That label isn't added to the real file.
- **Don't drag stand-ins onto a drive yourself.** They hold nothing, and your file manager would
  replace a real video with one if you told it to.

NOTES.md has the finer rules.

## What's proved

- A file is deleted only if every stand-in that was found for it is in `Discard`, and one was
  checked to be there still. The latest look at the file must have shown the recorded size, date
  and sample, and no later ctime. Finding stand-ins, reading a file's version and deciding when to
  record one are only tested, as is dropping the second name that a crash in a rename can leave.
- What's asked of a file with one stand-in depends only on where that is now. Left in or returned to
  its place, it asks for nothing. Moved elsewhere outside `Discard`, it gives the file that same
  path, unless it had been given a drive's label. Making the moves is only tested.
- The only files that are ever saved over are the program's catalog and its marker. The compiler
  checks that it has no other call that copies a file or replaces one, and that only the six
  functions of its own that are named in src/main.stet can remove a file or write to a stand-in.
- A stand-in is removed only after a check that it is one. That check, which looks for real data in
  it, is only tested.

That a new stand-in isn't placed in `Discard` is checked on every call.

## What's tested

- Generated rearranging, editing and syncing, against a plain model.
- Kills, power cuts and disk errors during an add, moves and discards, on a simulated disk.
- Two commands at once, and the owner changing things at each step of a sync.
- The built program on a real file system. A drive of 200,000 files took 9 s to add and 21 s to
  rearrange completely, on a fast disk.

Real USB drives, exFAT and NTFS haven't been tried. A change in the instant between the last check
of a file and its removal would be missed.
