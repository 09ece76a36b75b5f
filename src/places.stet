// Where a file is, below the top of a drive or of the tree, and how to find a free name there.
import system
import unicode

pub const discard_folder = "Discard"
pub const state_folder = ".standin"       // at the top of a tree
pub const marker_file = ".standin-drive"  // at the top of a drive
pub const revision_file = "{marker_file}.revision"

const max_name_bytes = 255  // This is the limit of Linux's own file systems.

// `folder` is a path such as "2019/braids", or empty for the top.
pub data Place { folder: Text, name: Text }

pub fn Place.of(path: Str) -> Place {
  match path.cut_last('/') {
    (folder, some(name)) => Place { folder, name }
    (name, none) => Place { folder: "", name }
  }
}

pub fn Place.path(self) -> Text { join(@folder, @name) }

// Most portable drives ignore case, and so take two places for one if these are equal.
pub fn Place.without_case(self) -> Place {
  Place { folder: unicode.name_key(@folder), name: unicode.name_key(@name) }
}

// Returns the one of `names` that a drive would take this name for.
pub fn spelling_of(name: Str, names: Set<Text>) -> Text {
  if names.has(name) { return name }
  key = unicode.name_key(name)
  for other in names {
    if unicode.name_key(other) == key { return other }
  }

  name
}

pub fn join(folder: Str, name: Str) -> Text {
  if folder.is_empty() { name } else { "{folder}/{name}" }
}

// Returns "a", "a/b" and "a/b/c" for a file in a/b/c.
pub fn Place.folders_above(self) -> List<Text> {
  var folders = List<Text>(), path = ""
  if @folder.is_empty() { return folders }
  for name in @folder.split('/') {
    path = join(path, name)
    folders.push(path)
  }

  folders
}

// Returns all the folders above these files, each before the one that it's in.
pub fn folders_of(files: [Place]) -> List<Text> {
  Set.of(files.flat_map(file => file.folders_above())).keys().sorted().reversed()
}

pub fn Place.is_discarded(self) -> Bool {
  claim result == (@folder == "Discard" or @folder.starts_with("Discard/"))

  @folder == discard_folder or @folder.starts_with("{discard_folder}/")
}

const system_names: List<Text> = [
  "lost+found",
  "System Volume Information",
  "$RECYCLE.BIN",
  ".Spotlight-V100",
  ".fseventsd",
  ".TemporaryItems",
  ".DocumentRevisions-V100",
]

// Whether this name, at the top of a drive or a tree, belongs to this program or to a system.
pub fn is_reserved(name: Str) -> Bool {
  is_marker_draft = name.starts_with(".{marker_file}.")  // An interrupted save leaves one.
  name == state_folder
    or name == marker_file
    or name == revision_file
    or is_marker_draft
    or name.starts_with(".Trash")
    or system_names.has(name)
}

// Whether files can't be at both places, since they're the same or one is the other's folder.
pub spec fn clash(a: Place, b: Place) -> Bool {
  a.path() == b.path() or a.folders_above().has(b.path()) or b.folders_above().has(a.path())
}

// The paths that files and their folders take up.
pub type Space { files: Set<Text> = Set(), folders: Set<Text> = Set() }

pub fn Space.new() -> Space { Space {} }

pub fn Space.add(edit self, place: Place) {
  claim every other: Place {
    @fits(other) == ((old self).fits(other) and not clash(place, other))
  }

  @files.add(place.path())
  @folders.extend(place.folders_above())
}

pub fn Space.add_folder(edit self, path: Str) { @folders.add(path) }

pub fn Space.has_folder(self, path: Str) -> Bool { @folders.has(path) }

// Whether a file could be put there: nothing has its name, and no file has one of its folders'.
pub spec fn Space.fits(self, place: Place) -> Bool {
  not @files.has(place.path())
    and not @folders.has(place.path())
    and every folder in place.folders_above() { not @files.has(folder) }
}

pub fn Space.has_room_for(self, place: Place) -> Bool {
  claim result == @fits(place)

  path = place.path()
  not @files.has(path)
    and not @folders.has(path)
    and not @files.has_any(Set.of(place.folders_above()))
}

// Chooses where a new stand-in goes. That's the real file's own place if it can be. Otherwise the
// drive's name is added to the part that's in the way, as in "braids (Blue).mp4".
pub fn Space.free_place(self, real: Place, drive_name: Str) -> Place {
  // Only the owner discards. A drive's own folder called Discard must not pass for the tree's.
  claim not result.is_discarded()

  var folder = ""
  if not real.folder.is_empty() {
    for name in real.folder.split('/') {
      folder = join(folder, @free_name(folder, name, drive_name, is_folder: true))
    }
  }

  place = Place { name: @free_name(folder, real.name, drive_name, is_folder: false), folder }
  if place.is_discarded() { panic("free_name never chooses the discard folder") }
  place
}

fn Space.free_name(self, folder: Str, name: Str, drive_name: Str, is_folder: Bool) -> Text {
  var candidate = copy name, attempt = 0
  loop {
    path = join(folder, candidate)
    is_taken = @files.has(path)
      or (not is_folder and @folders.has(path))
      or path.equals_no_case_ascii(discard_folder)
    if not is_taken and system.raw_name_bytes(candidate).size <= max_name_bytes { return candidate }

    attempt += 1
    label = drive_name.first_bytes(60)
    candidate = with_label(name, if attempt == 1 { label } else { "{label} {attempt}" }, is_folder)
  }
}

// Keeps a file's extension last, so that file managers still know its kind.
fn with_label(name: Str, label: Str, is_folder: Bool) -> Text {
  (stem, extension) = match name.cut_last('.') {
    (before, some(after)) if not is_folder and not before.is_empty() and after.size <= 16 =>
      (before, ".{after}")
    else => (name, "")
  }

  ending = " ({label}){extension}"
  "{stem.first_bytes(max_name_bytes - ending.size)}{ending}"
}
