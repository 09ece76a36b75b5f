// A drive that's plugged in. This is the only module that changes one.
import codec
import error
import file_details
import io
import json { Json }
import system { FsError }
import unix { Metadata }
import ./births { Origin }
import ./catalog { Drive, DriveId, FileId }
import ./listing { Listing }
import ./places { Place, marker_file, revision_file }
import ./stand_ins
import ./versions { Version }

fn advice_for_a_copy() -> LogLine {
  "To use it as the drive, run `standin adopt`. To add it as well, first delete its {marker_file}"
}

// A drive is known by this file and not by its path, since drives take turns at one mount point.
// It's never replaced, so that it keeps its `Origin`. Later revisions go in `revision_file`.
data Marker { id: DriveId, revision: Int = 0 }

Marker is Json { is_saved = true }

// It's held open, so another drive that's mounted at the same path can't be changed by mistake.
pub type Mounted { top: io.Folder, pub readonly path: Text, marker: Marker }

fn read_marker(top: io.Folder, name: Str = marker_file) -> Marker? {
  saved = top.read(name, max_bytes: 4096) catch io.Error { reason: :missing, .. } { return none }

  json.decode_saved<Marker>(saved) catch _ { fail error.other("{top.name_of(name)} is damaged") }
}

// Returns none if the folder has no marker.
pub fn Mounted.open(path: Path) -> Mounted? {
  top = io.Folder.open_to_edit(path)
  first = try read_marker(top)
  latest = read_marker(top, revision_file) else first
  marker = if latest.id == first.id { latest } else { first }
  Mounted { top, path: io.real_path(path), marker }
}

pub fn Mounted.open_or_mark(path: Path) -> Mounted {
  if Mounted.open(path) is some(drive) {
    drive.top.sync()  // The run that marked it may have been cut short.
    return drive
  }

  top = io.Folder.open_to_edit(path)
  marker = Marker { id: DriveId(codec.hex(Random.bytes(16))) }
  top.save_new(marker_file, json.encode(marker))
  Mounted { top, path: io.real_path(path), marker }
}

pub fn Mounted.id(self) -> DriveId { @marker.id }

// Notes where the drive that's `known` was seen, or fails if this is a copy of it.
pub fn Mounted.check_in(self, edit known: Drive) {
  claim if succeeds { @marker.revision >= (old known).revision }
  claim if succeeds and (old known).origin is some(original) {
    known.origin == original
      and any Mounted.marker_origin(_) returned found { not found.is_copy_of(original) }
  }

  origin = @check_is_original(known)
  if known.origin is none { known.origin = origin }
  known.last_seen_at = @path
}

// Fails if this is a copy of the drive that's `known`. Otherwise it returns its marker's origin.
pub fn Mounted.check_is_original(self, known: Drive) -> Origin {
  origin = @marker_origin()
  if @marker.revision < known.revision {
    // Following it would undo all that has been rearranged since it was made.
    fail error.other("{@path} is an old copy of this drive. {advice_for_a_copy()}")
  }

  if known.origin is some(original) and origin.is_copy_of(original) {
    fail error.other("{@path} is a copy of this drive. {advice_for_a_copy()}")
  }

  origin
}

fn Mounted.marker_origin(self) -> Origin { Origin.of(@top.open(marker_file)) }

// Makes this the drive that's `known`, and every other with its id an old copy.
pub fn Mounted.take_over(self, edit known: Drive) {
  origin = @marker_origin()
  revision = @save_revision_after(max(@marker.revision, known.revision))
  known = Drive { ..known, last_seen_at: @path, revision, origin }
}

// Records that the drive has been changed, and returns its new revision.
pub fn Mounted.advance_revision(self) -> Int { @save_revision_after(@marker.revision) }

fn Mounted.save_revision_after(self, last: Int) -> Int {
  revision = last.checked_add(1) else fail @top.error(revision_file, :too_large)
  @top.save(revision_file, json.encode(Marker { ..@marker, revision }))
  revision
}

pub fn Mounted.list(self) -> Listing {
  claim if succeeds { Mounted.check_still_plugged_in returned _ }
  claim before Mounted.check_still_plugged_in(_) { listing.of returned _ }

  found = listing.of(@top)
  @check_still_plugged_in()
  found
}

// A drive that has been pulled out can look empty, so call this before believing a file is gone.
pub fn Mounted.check_still_plugged_in(self) {
  if read_marker(@top)?.id != @id() { fail error.other("{@path} was unplugged") }
}

// No file has a name that the disk forbids, and none of ours is behind a link.
fn Mounted.look_up(self, place: Place) -> Metadata? {
  file_details.metadata_in(@top, place.path()) catch io.Error { reason: :invalid | :link, .. } {
    none
  }
}

pub fn Mounted.has(self, place: Place) -> Bool { @look_up(place) is not none }

// Says how the drive spells the folder of each of these files, which have to be on it. One that
// ignores case puts a file for Bodas in the bodas that it already has.
pub fn Mounted.spell_folders_of(self, files: [Place]) -> Map<Text, Text> {
  var spellings: Map<Text, Text> = Map.of_pairs([("", "")])
  var names_in = Map<Text, Set<Text>>()
  for folder in reverse places.folders_of(files) {
    Place { folder: parent, name } = Place.of(folder)
    if not names_in.has(parent) { names_in[parent] = Set.of(@top.list_names(parent)) }
    spellings[folder] = places.join(spellings[parent], places.spelling_of(name, names_in[parent]))
  }

  spellings
}

// A place that the catalog gives to a file is taken even if that has just left. Otherwise two files
// would be recorded there, and the next sync could take one for the other.
pub fn Mounted.check_is_free(self, place: Place, taken: Map<Place, FileId>) {
  if taken.has(place) or @look_up(place)?.kind == :file { fail @top.error(place.path(), :exists) }
}

pub fn Mounted.error(self, place: Place, reason: FsError) -> io.Error {
  @top.error(place.path(), reason)
}

pub fn Mounted.open_file(self, place: Place) -> io.File { @top.open(place.path()) }

pub fn Mounted.version_of(self, place: Place) -> Version { versions.of(@top.open(place.path())) }

pub fn Mounted.is_stand_in(self, place: Place) -> Bool {
  not stand_ins.identify(@top.open(place.path())).is_empty()
}

pub fn Mounted.metadata_at(self, place: Place) -> Metadata {
  file_details.metadata_in(@top, place.path()) else fail @top.error(place.path(), :missing)
}

pub fn Mounted.make_folders_for(self, place: Place) {
  if not place.folder.is_empty() { @top.make_folders(place.folder, durable: false) }
}

// Fails if a file is at `to`. Most disks check that and rename in one step.
pub fn Mounted.rename(self, from: Place, to: Place) {
  // The tree doesn't show empty folders, so the owner couldn't know that one had the name.
  if @look_up(to)?.kind == :folder { @remove_if_only_folders(to.path()) }
  @top.rename_new(from.path(), to.path(), durable: false)
}

// Removes a folder that holds only empty folders, at any depth. Any other is left whole.
fn Mounted.remove_if_only_folders(self, folder: Str) {
  claim never uses files except [files.read, io.Folder.remove_folder_if_empty]

  if @top.remove_folder_if_empty(folder, durable: false) { return }
  inside = @top.walk(folder, _ => true)
  if inside.any(entry => entry.stat.kind != :folder) { return }
  for path in reverse inside.map(entry => places.join(folder, entry.name)).sorted() {
    _ = @top.remove_folder_if_empty(path, durable: false)
  }

  _ = @top.remove_folder_if_empty(folder, durable: false)
}

// On some disks, a crash in a rename leaves the file with both names. This drops the new one.
pub fn Mounted.undo_half_rename(self, from: Place, to: Place) {
  // The name is removed only if the same file was just seen under another. On a drive that ignores
  // case, a name that differs only in that isn't another.
  claim before io.Folder.remove(_, path, _) {
    path == to.path()
      and from.without_case() != to.without_case()
      and last Mounted.look_up(_, from) returned some(original)
      and last Mounted.look_up(_, to) returned some(second)
      and (second.device, second.inode) == (original.device, original.inode)
      and second.links > 1
  }

  claim never uses files except [files.read, io.Folder.remove]

  if from.without_case() == to.without_case() { return }
  original = @look_up(from) else return
  second = @look_up(to) else return
  if second.is_same_file(original) and second.links > 1 { @top.remove(to.path()) }
}

pub fn Mounted.sync_folders(self, folders: [Text]) {
  @top.sync_all(folders)
  @top.sync()
}

pub fn Mounted.sync_folders_of(self, files: [Place]) { @sync_folders(places.folders_of(files)) }

pub fn Mounted.remove_empty_folders_of(self, files: [Place]) {
  for folder in places.folders_of(files) {
    // Some of these could never be made, as on a read-only drive. One that stays does no harm.
    _ = @top.remove_folder_if_empty(folder, durable: false) catch _ { false }
  }
}

// It's false if the system can't tell.
pub fn Mounted.is_being_written(self, place: Place) -> Bool {
  @top.is_open_for_writing(place.path()) == true
}

// Only `discards.delete_if_allowed` may call this, as a claim in main.stet makes sure.
pub fn Mounted.delete(self, place: Place) {
  claim never uses files except [io.Folder.remove]
  claim before io.Folder.remove(_, path, _) { path == place.path() }

  @top.remove(place.path(), durable: false)
}
