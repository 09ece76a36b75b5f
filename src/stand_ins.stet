// A stand-in is a read-only sparse file. An extended attribute says which real file it stands for,
// and follows it through any move or rename. It holds one id, or two once the file has been edited,
// of which the catalog has just one.
import file_details
import io
import ./catalog { FileId }
import ./places { Place }
import ./versions { Content }

const attribute = "user.standin"
const read_only = 0o444
const piece_bytes = 65_536

// Turns a new, empty file into a stand-in.
pub fn make(file: io.File, id: FileId, content: Content) {
  // The attribute comes first, since a disk that has none would also fill the file with real zeros.
  set_attribute(file, "{Int(id)}")
  imitate(file, content)
}

// Makes a stand-in count under either id, and under no earlier one.
pub fn add_id(file: io.File, id: FileId, new_id: FileId) {
  claim never uses files except [FileControl.set_attribute, file_details.set_metadata]

  file_details.set_metadata(file, mode: 0o644)  // A read-only file's attributes can't be set.
  set_attribute(file, "{Int(id)} {Int(new_id)}")
  file_details.set_metadata(file, mode: read_only)
}

fn set_attribute(file: io.File, value: Str) {
  if FileControl.set_attribute(file.handle, attribute, value) is :failed(reason) {
    fail file.error(reason)
  }
}

// Gives a stand-in the real file's size and date.
pub fn imitate(file: io.File, content: Content) {
  file.resize(content.size)
  file_details.set_metadata(file, mode: read_only, modified: content.modified)
}

// Opens what may be a stand-in. Returns none if the file has gone, or isn't ours to read.
pub fn open(top: io.Folder, place: Place) -> io.File? {
  top.open(place.path()) catch io.Error { reason: :missing | :not_folder | :denied, .. } {
    return none
  }
}

// Returns a stand-in's ids. Any other file has none. That includes a stand-in that a video has been
// saved over, which keeps the attribute.
pub fn identify(file: io.File) -> List<FileId> {
  tag = match FileInfo.get_attribute(file.handle, attribute) {
    :ok(value) => value
    :failed(:missing | :unsupported) => return []
    :failed(reason) => fail file.error(reason)
  }

  ids = tag.split(' ').filter_map(word => FileId(try word.to_int()))
  if ids.is_empty() or is_hollow(file, max_bytes: piece_bytes) { ids } else { [] }
}

// Like `identify`, but it makes sure of the whole file, as a change to it has to.
pub fn is_surely(file: io.File, id: FileId) -> Bool {
  claim if succeeds and result {
    any identify(_) returned found { found.has(id) }
  }

  // That can take long. A write in the meantime shows in the ctime.
  touched = file_details.metadata_of(file).changed
  identify(file).has(id)
    and is_hollow(file, max_bytes: file.size())
    and file_details.metadata_of(file).changed == touched
}

// Whether all of a file is zeros, even if it never was a stand-in. Its start is always read, since
// a disk may keep a small file's bytes without counting a block for them.
pub fn holds_nothing(file: io.File) -> Bool {
  size = file.size()
  is_hollow(file, max_bytes: size)
    and file.read_exact(0, min(piece_bytes, size)) is some(start)
    and start.all(byte => byte == 0)
}

// A stand-in usually has no blocks. One that has, from a backup or for its attributes, is read.
pub fn is_hollow(file: io.File, max_bytes: Size) -> Bool {
  metadata = file_details.metadata_of(file)
  if metadata.blocks == 0 { return true }

  end = min(max_bytes, metadata.size)
  for at in 0..end by piece_bytes {
    piece = file.read_exact(at, min(piece_bytes, end - at)) else return false
    if piece.any(byte => byte != 0) { return false }
  }

  true
}
