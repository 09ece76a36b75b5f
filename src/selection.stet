// The stand-ins that the PATHs of a command line stand for.
import cli
import error
import file_details
import io
import ./catalog { Catalog, FileId, LastingId }
import ./places { Place }
import ./report { Report }
import ./surveys { Survey }
import ./tree

// `copied_as` is where `cp -r` would put the stand-in, below the folder that it copied to.
pub data Selected { id: FileId, path: Text, copied_as: Text }

// A stand-in that was selected without the tree's lock, so its video's id may yet change.
pub data Glimpsed { lasting_id: LastingId, path: Text, copied_as: Text }

// Returns each PATH's stand-ins in turn. It fails if one is neither a stand-in nor a folder.
pub fn of(paths: [cli.File], tree_path: Path, survey: Survey) -> List<Selected> {
  // They're sorted for searching, since a shell's `*` can give thousands of PATHs.
  all = survey.stand_ins.keys()
    .flat_map(id => survey.places_of(id).map(place => (place.path(), id)))
    .sorted_by(each => each.0[..])
  top = io.real_path(tree_path)
  paths.flat_map(path => {
    named = relative_to(top, path.path()) else fail not_in_tree(path)
    name = copied_name(path)
    if not survey.space.has_folder(named) {
      (found, id) = all.get(all.partition_point(each => each.0 < named)) else fail not_in_tree(path)
      if found != named { fail not_in_tree(path) }
      return [Selected { id, path: found, copied_as: name }]
    }

    inside = places.join(named, "")
    rest = all[all.partition_point(each => each.0 < inside)..]
    rest[..rest.partition_point(each => each.0.starts_with(inside))].map(((found, id)) => {
      Selected { id, path: found, copied_as: places.join(name, found.trim_prefix(inside)) }
    })
  })
}

// Like `of`, but it looks at once, even during a sync.
pub fn shown_now(paths: [cli.File], tree_path: Path) -> List<Glimpsed> {
  top = io.real_path(tree_path)
  (catalog, survey) =
    tree.glance(tree_path, paths.filter_map(path => relative_to(top, path.path())))
  of(paths, tree_path, survey).map(each => {
    lasting_id = catalog.entries[each.id].lasting_id(each.id)
    Glimpsed { lasting_id, path: each.path, copied_as: each.copied_as }
  })
}

// Gives the videos of `shown_now` the ids that they have by now, and reports any that has gone.
pub fn follow(shown: [Glimpsed], catalog: Catalog, edit report: Report) -> List<Selected> {
  ids = Map.of_pairs(catalog.entries.map((id, entry) => (entry.lasting_id(id), id)))
  shown.filter_map(each => {
    id = ids.get(each.lasting_id) else {
      report.problem("the video that {each.path} stood for has gone")
      return none
    }

    Selected { id, path: each.path, copied_as: each.copied_as }
  })
}

// It's empty for a folder whose contents `cp -r` would copy without it.
fn copied_name(path: cli.File) -> Text {
  last = path.text().split('/').filter(name => not name.is_empty()).last() else ""
  if last is "." | ".." { "" } else { Place.of(io.real_path(path.path())).name }
}

fn not_in_tree(path: cli.File) -> error.Error {
  error.other("{path} isn't a stand-in or a folder in the tree")
}

// The part of a path that's below `top`. It's empty for `top` itself, and none for a link or for
// what isn't there.
fn relative_to(top: Str, path: Path) -> Text? {
  if file_details.metadata(path, true) is none { return none }
  real = io.real_path(path)
  if real == top { return "" }
  if file_details.metadata(path, false)?.kind == :link { return none }
  real.strip_prefix("{top.trim_suffix("/")}/")
}
