import system { FileTime }
import ./catalog { DriveId }

const filmed = FileTime.from_seconds(1_500_000_000)

fn version_of(sample: u64) -> Version {
  Version { content: Content { size: 1, modified: filmed, sample }, touched: filmed }
}

// Each file is a path and a number that stands for its content. Returns what became of each one
// that was lost, and then the new files.
fn outcome(lost: [(Str, u64)], unexpected: [(Str, u64)]) -> List<Text> {
  var catalog = Catalog {}
  for (path, sample) in lost {
    catalog.add_file(Entry(DriveId("1"), Place.of(path), version_of(sample)))
  }

  ids = catalog.entries.keys()
  found = Map.of(unexpected, ((path, sample)) => (Place.of(path), version_of(sample)))
  changes = pair_up(catalog, ids, found)
  fates = ids.map(id => match changes.known[id] {
    :gone => "gone"
    :edited(version) => "now {version.content.sample}"
    :moved(place, _) => "at {place.path()}"
  })

  fates + changes.new_files.keys().map(place => "new {place.path()}").sorted()
}

test "a lost file is known by its content, and otherwise by its place" {
  expect outcome([("a", 1), ("b", 2)], [("a", 2), ("b", 1)]) == ["at b", "at a"]
  expect outcome([("a", 1), ("b", 2)], [("b", 1)]) == ["at b", "gone"]
  expect outcome([("a", 1)], [("a", 2), ("b", 1)]) == ["at b", "new a"]
  expect outcome([("a", 1)], [("a", 2)]) == ["now 2"]
  expect outcome([("a", 1)], [("a", 1)]) == ["now 1"]  // Only its ctime has changed.
}

test "files with the same content aren't guessed between" {
  expect outcome([("a", 1), ("b", 1)], [("c", 1)]) == ["gone", "gone", "new c"]
  expect outcome([("a", 1), ("b", 1)], [("b", 1)]) == ["gone", "now 1"]
  expect outcome([("a", 1)], [("b", 1), ("c", 1)]) == ["gone", "new b", "new c"]
}
