// The folders that fetched videos land in. This is the only module that changes one.
import error
import file_details
import io
import unix { Metadata }
import ./catalog { Landing }
import ./mounts
import ./places { Place }
import ./sameness { Stamp }
import ./tree { Tree }

pub const draft_prefix = ".standin-draft-"
const piece_bytes = 1 << 20

// Fails unless the landing's FOLDER is there, and the landing is outside the tree and its drives.
// On a drive, the copy could be discarded in its turn, or even be the video itself.
pub fn check(tree: Tree, landing: Landing) {
  if io.stat(mounts.landing_folder(landing))?.kind != :folder {
    fail error.other("there's no folder at {landing.folder}")
  }

  path = mounts.landing_folder(landing, folders_so_far(landing).last() else "")
  if io.is_within(path, tree.path) { fail error.other("{path} is inside the tree") }
  if mounts.drive_holding(path, id => tree.catalog.drives.has(id)) is some(drive) {
    fail error.other("{path} is on the drive {tree.catalog.drive(drive.id()).name}")
  }
}

// The folders between FOLDER and the landing that are there already, from the top down.
fn folders_so_far(landing: Landing) -> List<Text> {
  var folders = List<Text>()
  for folder in landing.place.folders_above() {
    if file_details.metadata(mounts.landing_folder(landing, folder), false)?.kind != :folder {
      break
    }

    folders.push(folder)
  }

  folders
}

fn open(landing: Landing) -> io.Folder { io.Folder.open_to_edit(mounts.landing_folder(landing)) }

// If this succeeds, a whole copy of the video is on the disk at `landing`. `listed` is how the
// video was when its drive's changes were taken in, and `draft` is a name that nothing has.
pub fn deliver(video: io.File, listed: Metadata, landing: Landing, draft: Str) {
  claim if succeeds { accept_if_same returned _ or copy_by_draft returned _ }
  claim if succeeds { io.Folder.sync(_, landing.place.folder) returned _ }
  claim before copy_by_draft(_, _, _, _, _) { io.Folder.sync never called }

  check_unchanged(video, listed)
  folder = open(landing)
  path = landing.place.path()
  for above in landing.place.folders_above() {
    if folder.stat(above) is some(other) and other.kind != :folder { fail taken(folder, above) }
  }

  if folder.exists(path) {
    accept_if_same(video, listed, folder, path)
    if not open(landing).exists(path) { fail folder.error(path, :missing) }  // That can take long.
  } else {
    // The draft is made as near as it can be without new folders, which a failure would leave. Its
    // folder is held open, so that it's found even if that's renamed meanwhile.
    nearest = folders_so_far(landing).last() else ""
    drafts = if nearest.is_empty() { open(landing) } else { folder.subfolder(nearest) }
    copy_by_draft(video, listed, drafts, draft, landing)
  }

  // Even FOLDER may be so new that a power cut would take it away.
  folder.sync(landing.place.folder)
  for above in mounts.folders_above(landing) { io.sync_parent(above) }
}

fn taken(folder: io.Folder, path: Str) -> error.Error {
  error.other("something else is at {folder.name_of(path)}")
}

fn check_unchanged(file: io.File, before: Metadata) {
  if not sameness.is_unedited(file_details.metadata_of(file), Stamp.of(before)) {
    fail file.error(:changed)
  }
}

fn piece_of(file: io.File, at: Int, size: Int) -> List<u8> {
  file.read_exact(at, min(piece_bytes, size - at)) else fail file.error(:changed)
}

fn accept_if_same(video: io.File, listed: Metadata, folder: io.Folder, path: Str) {
  claim if succeeds { io.File.sync returned _ }
  claim never uses files except [files.read, io.File.sync]

  there = file_details.metadata_in(folder, path) else fail folder.error(path, :changed)

  // A folder of the drive may be mounted in a second place, which no path gives away.
  is_video_itself = there.is_same_file(file_details.metadata_of(video)) and there.links == 1
  if there.kind != :file or there.size != listed.size or is_video_itself {
    fail taken(folder, path)
  }

  file = folder.open(path)
  for at in 0..listed.size by piece_bytes {
    if piece_of(file, at, listed.size) != piece_of(video, at, listed.size) {
      fail taken(folder, path)
    }
  }

  file.sync()
  check_unchanged(file, there)
  check_unchanged(video, listed)
}

fn copy_by_draft(
  video: io.File,
  listed: Metadata,
  folder: io.Folder,
  draft: Str,
  landing: Landing,
) {
  // Only a finished draft gets the name, and only if the video was unchanged after all the reading.
  claim before io.Folder.rename_new(_, from, to, _, _) {
    from == draft
      and to == landing.place.path()
      and write_draft(_, _, _, draft) returned _
      and after write_draft(_, _, _, _) returned _ { check_unchanged(_, listed) returned _ }
  }

  claim if succeeds { io.Folder.rename_new returned _ }

  {
    write_draft(video, listed, folder, draft)
    check_unchanged(video, listed)

    // FOLDER is opened again, since it may have been moved to the trash during a long copy.
    still_there = open(landing)
    below = landing.place.folder
    if not below.is_empty() { still_there.make_folders(below, durable: false) }
    folder.rename_new(draft, landing.place.path(), durable: false, into: still_there)
  } catch e {
    // This makes room for the next video. If it fails, `clear_draft` tries again and says why.
    remove_draft(folder, draft) catch _ {}
    fail e
  }
}

fn write_draft(video: io.File, listed: Metadata, folder: io.Folder, draft: Str) {
  claim before io.File.write_at(_, _, _) {
    io.Folder.create_new returned _ and io.File.sync never called
  }

  claim if succeeds { io.File.sync returned _ }
  claim never uses files except [
    files.read,
    file_details.set_metadata,
    io.File.sync,
    io.File.write_at,
    io.Folder.create_new,
  ]

  file = folder.create_new(draft, replacing: none)
  for at in 0..listed.size by piece_bytes { file.write_at(at, piece_of(video, at, listed.size)) }
  file_details.set_metadata(file, modified: listed.modified)
  file.sync()
}

fn remove_draft(folder: io.Folder, draft: Str) {
  require Place.of(draft).name.starts_with(draft_prefix)
  claim before io.Folder.remove(_, path, _) { path == draft }
  claim never uses files except [io.Folder.remove]

  folder.remove(draft, durable: false)
}

// Removes the draft from its own folder or one above it, up to FOLDER. Returns false if they can't
// be reached, as when they're on a disk that's away.
pub fn clear_draft(draft: Landing) -> Bool {
  (top, below) = (open(draft), folders_so_far(draft)) catch _ { return false }
  for folder in [""] + below {
    path = places.join(folder, draft.place.name)
    is_there = top.exists(path) catch _ { return false }
    if is_there { remove_draft(top, path) }

    // A power cut can undo a draft's rename until both of its folders are synced.
    top.sync(folder)
  }

  true
}
