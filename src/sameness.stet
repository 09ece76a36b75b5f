// The ways to ask whether a file is as it was, from its metadata alone. They differ on purpose, by
// what may have happened to the file in the meantime, and by what a wrong answer would cost.
//
//                     size and date   ctime      inode
//   is_unedited       the same        no later   any
//   is_untouched      the same        the same   the same
//   is_only_renamed   the same        any        the same
//   is_same_video     the same        the same   any
//     or else         any             any        the same
import system { FileTime }
import unix { Metadata }

// What any edit changes. The ctime gives away one that put the date back.
pub data Stamp { size: Int, modified: FileTime, changed: FileTime }

pub fn Stamp.of(file: Metadata) -> Stamp {
  Stamp { size: file.size, modified: file.modified, changed: file.changed }
}

// For a video or its copy, which may be on FAT or exFAT. Those number their files afresh at each
// mount. They also keep no ctime, so it can fall back.
pub fn is_unedited(now: Metadata, before: Stamp) -> Bool {
  now.size == before.size and now.modified == before.modified and now.changed <= before.changed
}

// For a file in the tree that's about to be cleared, where any doubt is a reason to leave it. The
// tree's disk keeps its inodes and ctimes.
pub fn is_untouched(now: Metadata, before: Metadata) -> Bool {
  now.is_same_file(before) and Stamp.of(now) == Stamp.of(before)
}

// For that file once the program has renamed it, which sets its ctime.
pub fn is_only_renamed(now: Metadata, before: Metadata) -> Bool {
  now.is_same_file(before) and now.size == before.size and now.modified == before.modified
}

// For a video that's about to be moved. A move loses no edit, so it only has to be the right file.
// One that's still being written keeps its inode. On FAT, one that's untouched may not.
pub fn is_same_video(now: Metadata, before: Metadata) -> Bool {
  now.is_same_file(before) or Stamp.of(now) == Stamp.of(before)
}
