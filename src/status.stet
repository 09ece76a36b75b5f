// Lists what each drive still has to do, and where its files are.
import printf
import ./catalog { Catalog, DriveId, Entry, FileId }
import ./places { Place }
import ./rules
import ./selection { Selected }
import ./surveys { Survey }

pub fn lines(catalog: Catalog, survey: Survey) -> List<Text> {
  claim every id, entry in catalog.entries {
    if catalog.drives.has(entry.drive)
        and waiting_change(id, entry, survey.places_of(id)) is some(change) {
      result.has(indented(change))
    }
  }

  claim every id, entry in catalog.entries {
    if catalog.drives.has(entry.drive) and waiting_fetch(id, entry) is some(request) {
      result.has(indented(request))
    }
  }

  var lines = List<Text>()
  for drive_id, drive in catalog.drives {
    invariant every id, entry in catalog.entries {
      if catalog.drives.has(entry.drive)
          and not _rest.has(entry.drive)
          and waiting_change(id, entry, survey.places_of(id)) is some(change) {
        lines.has(indented(change))
      }
    }

    invariant every id, entry in catalog.entries {
      if catalog.drives.has(entry.drive)
          and not _rest.has(entry.drive)
          and waiting_fetch(id, entry) is some(request) {
        lines.has(indented(request))
      }
    }

    lines.append(drive_lines(catalog, survey, drive_id, drive.name))
  }

  ignored = ignored_files(catalog, survey)
  if not ignored.is_empty() {
    lines.push("These are in the tree, but stand for nothing and are left alone:")
    lines.append(ignored.map(place => indented(place.path())))
  }

  lines
}

fn drive_lines(catalog: Catalog, survey: Survey, drive: DriveId, name: Str) -> List<Text> {
  claim every id, entry in catalog.entries {
    if entry.drive == drive and waiting_change(id, entry, survey.places_of(id)) is some(change) {
      result.has(indented(change))
    }
  }

  claim every id, entry in catalog.entries {
    if entry.drive == drive and waiting_fetch(id, entry) is some(request) {
      result.has(indented(request))
    }
  }

  ids = catalog.files_on(drive)
  waiting = ids.filter_map(id => waiting_change(id, catalog.entries[id], survey.places_of(id)))
    + ids.filter_map(id => waiting_fetch(id, catalog.entries[id]))
  if waiting.is_empty() { return ["{name} has nothing waiting."] }
  var lines: List<Text> = ["{name} has {waiting.size.with_noun("change")} waiting:"]
  lines.append(waiting.sorted().map(change => indented(change)))
  lines
}

fn indented(line: Str) -> Text { "  {line}" }

fn waiting_change(id: FileId, entry: Entry, stand_ins: [Place]) -> Text? {
  // It says nothing just if the file is known to be where it belongs, and is to be kept there.
  claim (result is none)
    == (rules.wish(entry, stand_ins) is not (:discard | :unclear)
      and entry.place(id).path() == rules.final_place(entry, stand_ins).path()
      and entry.under_way is none)

  // No deletion comes unannounced.
  claim if rules.wish(entry, stand_ins) is :discard {
    result is some(line) and line.starts_with("delete ")
  }

  path = entry.place(id).path()
  match rules.wish(entry, stand_ins) {
    :stay | :no_stand_in => waiting_move(id, entry, entry.home)
    :move(stand_in) => waiting_move(id, entry, rules.destination(entry, stand_in))
    :discard => "delete {path} ({printf.format_size(entry.version.content.size, :decimal)})"
    :unclear => {
      copies = stand_ins.filter(at => not at.is_discarded()).map(at => at.path()).join(", ")
      "move {path}, once just one of these is left: {copies}"
    }
  }
}

fn waiting_move(id: FileId, entry: Entry, to: Place) -> Text? {
  path = entry.place(id).path()
  if to.path() != path { return "move {path} -> {to.path()}" }

  // The owner has taken back a move that may have been made.
  elsewhere = entry.after(try entry.under_way).place(id)
  "move {elsewhere.path()} -> {path}, if an interrupted sync left it there"
}

fn waiting_fetch(id: FileId, entry: Entry) -> Text? {
  claim (result is none) == (entry.request is none)

  landing = try entry.request
  size = printf.format_size(entry.version.content.size, :decimal)
  "fetch {entry.place(id).path()} -> {landing.short_path()} ({size})"
}

// Real files, and the copies of a stand-in that's still in its place.
fn ignored_files(catalog: Catalog, survey: Survey) -> List<Place> {
  var ignored = copy survey.strangers
  for id, entry in catalog.entries {
    stand_ins = survey.places_of(id)
    if rules.wish(entry, stand_ins) is :stay {
      ignored.append(stand_ins.filter(at => at != entry.shown))
    }
  }

  ignored
}

// A line for each stand-in, and then each drive's total, in which a video counts once.
pub fn whereabouts(catalog: Catalog, selected: [Selected]) -> List<Text> {
  stand_ins = Map.of(selected, each => (each.path, each.id))
  var lines = stand_ins.keys().sorted().map(path => {
    id = stand_ins[path]
    entry = catalog.entries[id]
    "{path} is on {catalog.drive(entry.drive).name}, at {entry.place(id).path()}"
  })

  videos = Set.of(stand_ins.values()).map(id => catalog.entries[id])
  for id, drive in catalog.drives {
    sizes = videos.filter(video => video.drive == id).map(video => Int(video.version.content.size))
    if sizes.is_empty() { continue }
    total = printf.format_size(sizes.sum(), :decimal)
    lines.push("{drive.name}: {sizes.size.with_noun("file")} ({total})")
  }

  lines
}
