// Lists what each drive still has to do.
import printf
import ./catalog { Catalog, Entry, FileId }
import ./places { Place }
import ./rules
import ./tree { Survey }

pub fn lines(catalog: Catalog, survey: Survey) -> List<Text> {
  var lines = List<Text>()
  for drive_id, drive in catalog.drives {
    waiting = catalog.files_on(drive_id)
      .filter_map(id => waiting_change(id, catalog.entries[id], survey.places_of(id)))
    if waiting.is_empty() {
      lines.push("{drive.name} has nothing waiting.")
    } else {
      lines.push("{drive.name} has {waiting.size.with_noun("change")} waiting:")
      for change in waiting.sorted() { lines.push("  {change}") }
    }
  }

  ignored = ignored_files(catalog, survey)
  if not ignored.is_empty() {
    lines.push("These are in the tree, but stand for nothing and are left alone:")
    for place in ignored { lines.push("  {place.path()}") }
  }

  lines
}

fn waiting_change(id: FileId, entry: Entry, stand_ins: [Place]) -> Text? {
  path = entry.place(id).path()
  match rules.wish(entry, stand_ins) {
    :stay | :no_stand_in => waiting_move(path, entry.home)
    :move(stand_in) => waiting_move(path, rules.destination(entry, stand_in))
    :discard => "delete {path} ({printf.format_size(entry.version.content.size, :decimal)})"
    :unclear => {
      copies = stand_ins.filter(at => not at.is_discarded()).map(at => at.path()).join(", ")
      "move {path}, once just one of these is left: {copies}"
    }
  }
}

fn waiting_move(path: Str, to: Place) -> Text? {
  if to.path() == path { none } else { "move {path} -> {to.path()}" }
}

// Real files, and the copies of a stand-in that's still in its place.
fn ignored_files(catalog: Catalog, survey: Survey) -> List<Place> {
  var ignored = copy survey.strangers
  for id, entry in catalog.entries {
    stand_ins = survey.places_of(id)
    if rules.wish(entry, stand_ins) is :stay {
      ignored.append(stand_ins.filter(at => at != entry.shown))
    }
  }

  ignored
}
