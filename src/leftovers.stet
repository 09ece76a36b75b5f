// Clears out of Discard what no sync would otherwise remove.
import io
import ./places { Place }
import ./report { Report, say }
import ./tree { Survey, Tree }

// What's cleared is taken out of `survey` too, so that it isn't listed.
pub fn clear(tree: Tree, edit survey: Survey, edit report: Report) {
  var cleared = Set<Place>()
  for place in survey.strangers.filter(each => each.is_discarded()) {
    is_cleared = tree.clear_file(place) catch e {
      report_failure(place.path(), e, edit report)
      continue
    }

    if is_cleared { cleared.add(place) }
  }

  survey.strangers.retain(place => not cleared.has(place))
  if cleared.is_empty() { return }
  tree.sync_folders(places.folders_of(cleared.keys())) catch e {
    report_failure(places.discard_folder, e, edit report)
  }

  say("Cleared {cleared.size.with_noun("file")} from Discard.")
}

fn report_failure(path: Str, failure: io.Error, edit report: Report) {
  // The owner has just moved it, or put something else in its place.
  if failure.reason is :missing | :not_folder | :is_folder | :not_file | :link { return }
  report.problem("can't clear {path}: {failure.reason}")
}
