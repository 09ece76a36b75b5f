// Brings one drive and the tree into agreement.
import ./changes
import ./discards
import ./drives { Mounted }
import ./moves
import ./report { Report }
import ./tree { Tree }

pub fn run(edit tree: Tree, drive: Mounted, edit report: Report) {
  name = tree.catalog.drive(drive.id()).name
  tree.catalog.drives[drive.id()].last_seen_at = drive.path
  moves.settle(edit tree, drive)

  found = drive.list()
  for each in found.unreadable {
    report.problem("{name}: can't read {each.path}: {each.error.reason}")
  }

  differences = changes.find(tree.catalog, drive, found, edit report)
  var survey = tree.survey()
  tree.remove_discarded_copies(edit survey)
  changes.record(edit tree, drive.id(), differences, survey, edit report)

  // Deleting comes first, since it may free a place that a move needs.
  discards.apply(edit tree, drive, found, survey, edit report)
  moves.apply(edit tree, drive, found, survey, edit report)
  tree.save()
}
