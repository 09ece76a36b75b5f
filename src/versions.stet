// How a real file is recognized, and how a change to it is noticed.
import file_details
import io
import system { FileTime }
import unix { Metadata }
import xxh
import ./births { Birth }
import ./sameness { Stamp }

const sample_bytes = 65_536

// What a file keeps when it's renamed. `sample` is a hash of its start, its middle and its end.
pub data Content { size: Size, modified: FileTime, sample: u64 }

// `touched` is the file's ctime, which gives away an edit that put the modification time back.
pub data Version { content: Content, touched: FileTime, birth: Birth = :unrecorded }

pub fn of(file: io.File) -> Version {
  // The times are read first, so that a write during the sampling shows as a change later.
  metadata = file_details.metadata_of(file)
  size = Size.of(metadata.size) else fail file.error(:too_large)
  length = min(size, sample_bytes)
  var hash = xxh.Xxh64.new()
  for at in [0, (size - length) / 2, size - length] {
    hash.add(file.read_exact(at, length) else fail file.error(:changed))
  }

  content = Content { size, modified: metadata.modified, sample: hash.digest() }
  Version { content, touched: metadata.changed, birth: births.of(file) }
}

// An earlier ctime isn't a change. FAT and exFAT don't store it, so it falls back at each mount.
pub fn Version.is_unchanged_since(self, before: Version) -> Bool {
  @content == before.content and @touched <= before.touched
}

// The same test without the sample, so that a drive can be looked over without reading its files.
pub fn Version.still_describes(self, file: Metadata) -> Bool {
  recorded = Stamp { size: @content.size, modified: @content.modified, changed: @touched }
  sameness.is_unedited(file, recorded)
}
