// Clears out of Discard what no sync would otherwise remove.
import io
import ./places { Place }
import ./report { Report, say }
import ./surveys { Survey }
import ./tree { Tree }

// What's cleared is taken out of `survey` too, so that it isn't listed.
pub fn clear(tree: Tree, edit survey: Survey, edit report: Report) {
  files = survey.strangers.filter(place => {
    place.is_discarded() and attempt(place, edit report, () => tree.clear_file(place, survey))
  })

  // The survey has each folder before those in it.
  folders = survey.folders.reversed().filter(place => {
    place.is_discarded() and attempt(place, edit report, () => tree.clear_folder(place))
  })

  gone = Set.of(files + folders)
  survey.strangers.retain(place => not gone.has(place))
  emptier = places.folders_of(gone.keys()).filter(path => not gone.has(Place.of(path)))
  tree.sync_folders(emptier) catch e { report_failure(places.discard_folder, e, edit report) }
  if not files.is_empty() { say("Cleared {files.size.with_noun("file")} from Discard.") }
}

fn attempt(place: Place, edit report: Report, remove: fn() -> Bool fails io.Error) -> Bool {
  remove() catch e {
    report_failure(place.path(), e, edit report)
    false
  }
}

fn report_failure(path: Str, failure: io.Error, edit report: Report) {
  // The owner has just moved it, or put something else in its place.
  if failure.reason is :missing | :not_folder | :is_folder | :not_file | :link { return }
  report.problem("can't clear {path}: {failure.reason}")
}
