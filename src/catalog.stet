// What the program remembers about each drive and each real file.
import bytes { Bytes }
import xxh
import ./births { Origin }
import ./places { Place }
import ./versions { Version }

// A file's current id, which its stand-ins carry. An edit or a move on its drive may change it.
pub type FileId = distinct Int

// What a file is known by through all of its ids, as a fetch that waits has to know it.
pub type LastingId = distinct Int

pub type DriveId = distinct Text

// A real file. `shown` is where its stand-in was when the tree and the drive last agreed. That's
// `home`, unless the name was taken in the tree, or the drive spells its folder in another case.
// The owner's moves aren't recorded: they're the difference between `shown` and where the stand-in
// is now.
pub data Entry {
  drive: DriveId,
  home: Place,
  shown: Place,
  version: Version,
  is_parked: Bool = false,         // It has left `home` to make way for another file.
  under_way: Step? = none,         // a rename that may or may not have been made
  parked_as: FileId? = none,       // the id that it had when it was parked, if it has a new one
  request: Landing? = none,        // where the owner has asked for a copy of it
  twin_has_changed: Bool = false,  // Then it counts as changed too, until it has a new id.
  first_id: FileId? = none,        // the id that it began with, if it has had a new one
}

// `folder` is the full path of the FOLDER that the owner named, and `place` is below that.
pub data Landing { folder: Text, place: Place }

// Its place below the root, by which landings in different FOLDERs can be compared.
pub fn Landing.full_place(self) -> Place {
  Place.of(places.join(@folder.trim_prefix("/"), @place.path()))
}

// As the owner is shown it, with FOLDER by its name alone.
pub fn Landing.short_path(self) -> Text { "{Place.of(@folder).name}/{@place.path()}" }

pub type Step = park | arrive(home: Place, shown: Place)

// Where the file is on its drive. It's parked in plain sight, in case the drive is pulled out.
pub fn Entry.place(self, id: FileId) -> Place {
  if not @is_parked { return @home }
  Place { folder: "Being moved/{Int(@parked_as else id)}", name: @home.name }
}

pub fn Entry.lasting_id(self, id: FileId) -> LastingId { LastingId(Int(@first_id else id)) }

pub fn Entry.new(drive: DriveId, home: Place, version: Version) -> Entry {
  Entry { drive, home, shown: home, version }
}

// The entry for a later version of this file, which is to get a new id and a new stand-in.
pub fn Entry.renewed(self, id: FileId, version: Version) -> Entry {
  claim result.home == @home and result.is_parked == @is_parked
  claim result.request == @request
  claim every new_id: FileId { result.place(new_id) == @place(id) }
  claim every new_id: FileId { result.lasting_id(new_id) == @lasting_id(id) }

  parked_as = if @is_parked { some(@parked_as else id) } else { none }
  first_id = @first_id else id
  Entry { ..self, shown: @home, version, parked_as, twin_has_changed: false, first_id }
}

// The entry for this file once it has been moved on its drive, if it keeps its id and stand-ins.
pub fn Entry.followed_to(self, home: Place, shown: Place) -> Entry {
  claim every id: FileId {
    result.place(id) == home and result.lasting_id(id) == @lasting_id(id)
  }

  claim result.version == @version and result.request == @request
  claim result.twin_has_changed == @twin_has_changed

  Entry { ..self, home, shown, is_parked: false, under_way: none, parked_as: none }
}

// The entry for this file once it has been moved on its drive, if it's to get a new id and a new
// stand-in. Its request goes with it.
pub fn Entry.found_at(self, id: FileId, home: Place, version: Version) -> Entry {
  claim every new_id: FileId { result.lasting_id(new_id) == @lasting_id(id) }

  Entry { ..Entry(@drive, home, version), request: @request, first_id: @first_id else id }
}

pub fn Entry.after(self, step: Step) -> Entry {
  match step {
    :park => Entry { ..self, is_parked: true }
    :arrive(home, shown) => Entry { ..self, home, shown, is_parked: false }
  }
}

// A backup of a drive has its id, but its marker was created at another time. An image of the whole
// disk keeps even that, and is told apart once it has fallen behind in `revision`.
pub data Drive {
  name: Text,
  last_seen_at: Text,
  revision: Int = 0,       // counts the syncs that changed the drive
  origin: Origin? = none,  // its marker's
}

pub data Catalog {
  drives: Map<DriveId, Drive> = Map(),
  entries: Map<FileId, Entry> = Map(),
  drafts: Set<Landing> = Set(),  // parts of copies may be at these, or in folders above
  times_asked: Int = 0,          // how `watch` tells a new request from its own saves
}

pub Catalog is Bytes { is_saved = true }

// It's saved with a checksum, since a damaged catalog could send real files anywhere.
pub fn Catalog.encode(self) -> List<u8> {
  var saved = bytes.encode(self)
  saved.extend(xxh.xxh64(saved).be_bytes())
  saved
}

pub fn Catalog.decode(saved: [u8]) -> Catalog? {
  end = try Size.of(saved.size - 8)
  if saved.be64(end) != xxh.xxh64(saved[..end]) { return none }
  bytes.try_decode<Catalog>(saved[..end])
}

pub fn Catalog.drive(self, id: DriveId) -> read Drive {
  @drives.get(id) else panic("every drive that's referred to is in the catalog")
}

pub fn Catalog.drive_named(self, name: Str) -> DriveId? {
  for id, drive in @drives {
    if drive.name == name { return id }
  }

  none
}

pub fn Catalog.files_on(self, drive: DriveId) -> List<FileId> {
  claim every id in result { @entries.get(id) is some(entry) and entry.drive == drive }
  claim every id, entry in @entries {
    if entry.drive == drive { result.has(id) }
  }

  claim every i in 0..result.size {
    every j in 0..i { result[i] != result[j] }
  }

  @entries.filter_map((id, entry) => if entry.drive == drive { id } else { none })
}

pub fn Catalog.places_on(self, drive: DriveId) -> Map<Place, FileId> {
  Map.of(@files_on(drive), id => (@entries[id].place(id), id))
}

// Whether more than half of a drive's files are among these, by their places on it and their sizes.
pub fn Catalog.is_mostly_among(self, drive: DriveId, files: Set<(Place, Int)>) -> Bool {
  ids = @files_on(drive)
  found = ids.count(id => files.has((@entries[id].place(id), @entries[id].version.content.size)))
  found > ids.size - found
}

// Ids are random, so that no stand-in of another tree, or from before the catalog was restored
// from a backup, is taken for this file's.
pub fn Catalog.unused_id(self) -> FileId {
  claim not @entries.has(result)

  loop {
    id = FileId(Random.below(Int.max_value()))
    if not @entries.has(id) { return id }
  }
}

pub fn Catalog.add_file(edit self, take file: Entry) {
  claim every id, entry in old @entries { @entries.get(id) == entry }

  id = @unused_id()
  @entries[id] = file
}
