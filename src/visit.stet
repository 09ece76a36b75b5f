// Brings one drive and the tree into agreement.
import ./discards
import ./drives { Mounted }
import ./moves
import ./report { Report }
import ./tree { Tree }

pub fn run(edit tree: Tree, drive: Mounted, edit report: Report) {
  name = tree.catalog.drive(drive.id()).name
  tree.catalog.drives[drive.id()].last_seen_at = drive.path
  moves.settle(edit tree, drive)

  known = Set.of(tree.catalog.files_on(drive.id()).map(id => tree.catalog.entries[id].place(id)))
  found = drive.list()
  for each in found.unreadable {
    report.problem("{name}: can't read {each.path}: {each.error.reason}")
  }

  for file in found.files {
    if known.has(file.place) { continue }
    version = drive.version_of(file.place) catch e {
      report.problem("{name}: can't read {file.place.path()}: {e.reason}")
      continue
    }

    tree.catalog.add_file(drive.id(), file.place, version)
  }

  // Deleting comes first, since it may free a place that a move needs.
  survey = tree.survey()
  discards.apply(edit tree, drive, found, survey, edit report)
  moves.apply(edit tree, drive, found, survey, edit report)
  tree.save()
}
