// Brings one drive and the tree into agreement.
import ./changes
import ./discards
import ./drives { Mounted }
import ./fetches
import ./moves
import ./report { Report }
import ./tree { Tree }

pub fn run(edit tree: Tree, drive: Mounted, edit report: Report) {
  // Nothing is read from a drive, or done to it, until it's known not to be a copy.
  claim before moves.settle(_, _) { Mounted.check_in returned _ }
  claim before Mounted.list(_) { Mounted.check_in returned _ }

  // The tree is looked at only after the drive's versions have been read. Otherwise a file could be
  // discarded and edited in between, and the edit would pass for the version that was discarded.
  claim before changes.find(_, _, _, _) { Tree.survey never called }
  claim before changes.record(_, _, _, _, _) { changes.find returned _ and Tree.survey returned _ }

  // Nor may a discarded copy still be there when a new version is recorded for its id.
  claim before changes.record(_, _, _, _, _) { Tree.remove_discarded_copies returned _ }

  // A video is fetched from where it has been found, and before anything is deleted or moved.
  claim before fetches.apply(_, _, _, _) { changes.record returned _ }
  claim before discards.apply(_, _, _, _, _) { fetches.apply returned _ }
  claim before moves.apply(_, _, _, _, _) { fetches.apply returned _ }

  name = tree.catalog.drive(drive.id()).name
  drive.check_in(edit tree.catalog.drives[drive.id()])
  moves.settle(edit tree, drive)

  found = drive.list()
  for path, error in found.unreadable {
    report.problem("{name}: can't read {path}: {error.reason}")
  }

  differences = changes.find(tree.catalog, drive, found, edit report)
  var survey = tree.survey()
  tree.remove_discarded_copies(edit survey)
  changes.record(edit tree, drive.id(), differences, edit survey, edit report)

  // Copying can take hours, which leaves time for more rearranging.
  if fetches.apply(edit tree, drive, found, edit report) {
    survey = tree.survey()
    tree.remove_discarded_copies(edit survey)
  }

  // Deleting comes before moving, since it may free a place that a move needs.
  deleted = discards.apply(edit tree, drive, found, survey, edit report)
  moved = moves.apply(edit tree, drive, found, survey, edit report)
  tree.save()

  // This comes last, since a full drive has no room for it until something has been deleted.
  if deleted > 0 or moved > 0 {
    tree.catalog.drives[drive.id()].revision = drive.advance_revision()
    tree.save()
  }
}
