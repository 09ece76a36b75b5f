// Finds out what has happened on a drive behind the program's back.
import error
import system { FileTime }
import ./births
import ./catalog { Catalog, Entry, FileId }
import ./drives { Mounted }
import ./listing { Listing }
import ./places { Place }
import ./report { Report }
import ./versions { Content, Version }

pub type Change = gone | edited(Version) | moved(Place, Version)

pub type Changes {
  pub readonly known: Map<FileId, Change>,
  pub readonly new_files: Map<Place, Version>,
  // the files that changed or left, other than by a sync's own move
  pub readonly by_owner: List<FileId> = [],
}

pub fn find(catalog: Catalog, drive: Mounted, found: Listing, edit report: Report) -> Changes {
  // No file is given up for lost until the drive has been listed again, after all the reading.
  claim before pair_up(_, lost, _) { lost.is_empty() or Mounted.list returned _ }
  claim before Mounted.version_of(_, _) { Mounted.list never called }

  name = catalog.drive(drive.id()).name
  expected = catalog.places_on(drive.id())
  var accounted_for = Set<FileId>(), unexpected = Map<Place, Version>()
  var unread = Set<(Int, FileTime)>()  // the sizes and dates of new files that couldn't be read
  for file in found.files {
    id = expected.get(file.place)
    if id is some(known) and catalog.entries[known].version.still_describes(file.metadata) {
      accounted_for.add(known)
      continue
    }

    path = file.place.path()
    {
      if drive.is_stand_in(file.place) {
        report.problem("{name}: {path} is only a stand-in, which was copied to the drive")
      } else {
        unexpected[file.place] = drive.version_of(file.place)
      }
    } catch e {
      report.problem("{name}: can't read {path}: {e.reason}")
      match id {
        some(known) => _ = accounted_for.add(known)
        none => _ = unread.add((file.metadata.size, file.metadata.modified))
      }
    }
  }

  // One of those may be a missing file, which waits until that can be told.
  for place, id in expected {
    content = catalog.entries[id].version.content
    if unread.has((content.size, content.modified)) and not unexpected.has(place) {
      accounted_for.add(id)
    }
  }

  lost = expected.values()
    .filter(id => not accounted_for.has(id))
    .filter(id => not found.hides(catalog.entries[id].place(id)))
  if not lost.is_empty() {
    // A deletion that was cut short may not be on the disk yet.
    remaining = Set.of(found.folders.map(folder => folder.path))
    emptier = places.folders_of(lost.map(id => catalog.entries[id].place(id)))
    drive.sync_folders(emptier.filter(folder => remaining.has(folder)))
    check_none_was_missed(drive, found, lost.map(id => catalog.entries[id].version.content))
  }

  check_none_was_seen_twice(catalog, drive, Set.of(lost), unexpected)
  excused = as_recorded_by_a_link(catalog, expected, found)
  Changes { ..pair_up(catalog, lost, unexpected), by_owner: lost.filter(id => not excused.has(id)) }
}

// The files that are as recorded under one of their hard links. A sync's own move sets the ctime of
// all of a file's names, and records it for just one.
fn as_recorded_by_a_link(
  catalog: Catalog,
  expected: Map<Place, FileId>,
  found: Listing,
) -> Set<FileId> {
  var links = Map<(Int, Content), List<FileId>>(), as_recorded = Set<(Int, Content)>()
  for file in found.files {
    if file.metadata.links == 1 { continue }
    id = expected.get(file.place) else continue
    version = catalog.entries[id].version
    key = (file.metadata.inode, version.content)
    links.get_or_insert(key, []).push(id)
    if version.still_describes(file.metadata) { as_recorded.add(key) }
  }

  Set.of(as_recorded.keys().flat_map(key => links[key]))
}

fn being_moved() -> error.Error {
  error.other("files are being moved on the drive. Try again when it's at rest")
}

// A file that was moved while the drive was being listed may also seem to have a new twin. Then the
// twin would get an id of its own, and the file would be lost at the next sync.
fn check_none_was_seen_twice(
  catalog: Catalog,
  drive: Mounted,
  lost: Set<FileId>,
  unexpected: Map<Place, Version>,
) {
  new_contents = Set.of(unexpected.map((_, version) => version.content))
  for id in catalog.files_on(drive.id()) {
    entry = catalog.entries[id]
    if lost.has(id) or not new_contents.has(entry.version.content) { continue }

    // A file in a folder that can't be read is taken to be there, as it is above.
    is_there = drive.has(entry.place(id)) catch _ { true }
    if not is_there { fail being_moved() }
  }
}

// A file seems lost if it was moved while the drive was being read, or if the drive was pulled out.
// Believing that would cost the owner its waiting move. A second listing shows either.
fn check_none_was_missed(drive: Mounted, found: Listing, lost: [Content]) {
  seen = Set.of(found.files.map(file => file.place))
  sizes_and_dates = Set.of(lost.map(content => (Int(content.size), content.modified)))
  for file in drive.list().files {
    if not seen.has(file.place)
        and sizes_and_dates.has((file.metadata.size, file.metadata.modified)) {
      fail being_moved()
    }
  }
}

spec fn content_of(catalog: Catalog, id: FileId) -> Content? {
  catalog.entries.get(id)?.version.content
}

// Whether a lost file may have become this one. While any file has its place, a copy is a new file.
spec fn may_have_become(entry: Entry, is_place_taken: Bool, found: Version) -> Bool {
  found.content == entry.version.content
    and not (is_place_taken and births.is_another_file(found, entry.version))
}

// Whether the file at `place` is the only one that this lost file may have become, and no other
// lost file had its content.
spec fn is_only_match(
  catalog: Catalog,
  lost: [FileId],
  unexpected: Map<Place, Version>,
  id: FileId,
  place: Place,
) -> Bool {
  unexpected.get(place) is some(version)
    and catalog.entries.get(id) is some(entry)
    and may_have_become(entry, unexpected.has(entry.place(id)), version)
    and lost.count(other => content_of(catalog, other) == version.content) == 1
    and every at, other in unexpected {
      at == place or not may_have_become(entry, unexpected.has(entry.place(id)), other)
    }
}

// Says what became of each lost file. One is taken to have been moved only if it may have become
// just one unexpected file, and no other lost file had its content.
fn pair_up(catalog: Catalog, lost: [FileId], unexpected: Map<Place, Version>) -> Changes {
  claim every id in lost { result.known.has(id) }
  claim every id, change in result.known {
    if change is :moved(place, _) { is_only_match(catalog, lost, unexpected, id, place) }
  }

  var places_with = Map<Content, List<Place>>(), times_lost = Map<Content, Int>()
  for place, version in unexpected {
    invariant every at, found in unexpected {
      _rest.has(at) or (places_with.get(found.content) is some(same) and same.has(at))
    }

    invariant every content, same in places_with {
      every at in same { unexpected.get(at)?.content == content }
    }

    places_with.get_or_insert(version.content, []).push(place)
  }

  for done, id in lost {
    invariant every content: Content {
      (times_lost.get(content) else 0)
        == lost[..done].count(other => content_of(catalog, other) == content)
    }

    times_lost.increment(catalog.entries[id].version.content)
  }

  var known = Map<FileId, Change>(), unclaimed = copy unexpected
  for id in lost {
    invariant every other, change in known {
      if change is :moved(at, _) { is_only_match(catalog, lost, unexpected, other, at) }
    }

    entry = catalog.entries[id]
    if times_lost[entry.version.content] != 1 { continue }
    same = places_with.get(entry.version.content) else continue
    is_place_taken = unexpected.has(entry.place(id))
    matches = same.filter(
      at => not (is_place_taken and births.is_another_file(unexpected[at], entry.version))
    )
    if matches is [place] and place != entry.place(id) {
      known[id] = :moved(place, unclaimed.swap_remove(place) else panic("it's paired only once"))
    }
  }

  for id in lost {
    invariant every other, change in known {
      if change is :moved(at, _) { is_only_match(catalog, lost, unexpected, other, at) }
    }

    if known.has(id) { continue }
    replacement = unclaimed.swap_remove(catalog.entries[id].place(id))
    known[id] = if replacement is some(version) { :edited(version) } else { :gone }
  }

  Changes { known, new_files: unclaimed }
}
