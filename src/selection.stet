// The stand-ins that the PATHs of a command line stand for.
import cli
import error
import file_details
import io
import ./catalog { FileId }
import ./places
import ./tree { Survey }

pub data Selected { id: FileId, path: Text }

// Returns each PATH's stand-ins in turn. It fails if one is neither a stand-in nor a folder.
pub fn of(paths: [cli.File], tree_path: Path, survey: Survey) -> List<Selected> {
  // They're sorted for searching, since a shell's `*` can give thousands of PATHs.
  all = survey.stand_ins.keys()
    .flat_map(id => survey.places_of(id).map(place => Selected { id, path: place.path() }))
    .sorted_by(each => each.path[..])
  top = io.real_path(tree_path)
  paths.flat_map(path => {
    named = path_below(top, path.path()) else fail not_in_tree(path)
    found = if survey.space.has_folder(named) {
      inside = places.join(named, "")
      rest = all[all.partition_point(each => each.path < inside)..]
      rest[..rest.partition_point(each => each.path.starts_with(inside))]
    } else {
      at = all.partition_point(each => each.path < named)
      if all.get(at)?.path != named { fail not_in_tree(path) }
      all[at..at + 1]
    }

    copy found
  })
}

fn not_in_tree(path: cli.File) -> error.Error {
  error.other("{path} isn't a stand-in or a folder in the tree")
}

// It's empty for `top` itself, and none for a link or for what isn't there.
fn path_below(top: Str, path: Path) -> Text? {
  if file_details.metadata(path, true) is none { return none }
  real = io.real_path(path)
  if real == top { return "" }
  if file_details.metadata(path, false)?.kind == :link { return none }
  real.strip_prefix("{top.trim_suffix("/")}/")
}
