// Brings one drive and the tree into agreement.
import ./births
import ./changes
import ./discards
import ./drives { Mounted }
import ./fetches
import ./leftovers
import ./listing { Listing }
import ./moves
import ./numbering
import ./report { Report }
import ./surveys { Survey }
import ./tree { Tree }
import ./twins
import ./updates
import ./upkeep

// Whether changes have been taken in since the last copying, if there was any.
spec fn is_up_to_date() -> Bool {
  fetches.apply returned _ and after fetches.apply(_, _, _, _) returned true { take_in returned _ }
}

pub fn run(edit tree: Tree, drive: Mounted, edit report: Report) {
  // Nothing is read from a drive, or done to it, until it's known not to be a copy.
  claim before moves.settle(_, _) { Mounted.check_in returned _ }
  claim before take_in(_, _, _) { Mounted.check_in returned _ }
  claim never uses Mounted.list except [take_in]

  // A video is fetched from where it has been found, and before anything is deleted or moved.
  claim before fetches.apply(_, _, _, _) { take_in returned _ }
  claim before discards.apply(_, _, _, _, _) { is_up_to_date() }
  claim before moves.apply(_, _, _, _, _) { is_up_to_date() }

  drive.check_in(edit tree.catalog.drives[drive.id()])
  moves.settle(edit tree, drive)
  var seen = take_in(edit tree, drive, edit report)

  // Copying can take hours, which leaves time for more changes, to the drive and to the tree.
  if fetches.apply(edit tree, drive, seen.found, edit report) {
    seen = take_in(edit tree, drive, edit report)
  }

  // Deleting comes before moving, since it may free a place that a move needs.
  deleted = discards.apply(edit tree, drive, seen.found, seen.survey, edit report)
  moved = moves.apply(edit tree, drive, seen.found, seen.survey, edit report)
  tree.save()

  // This comes last, since a full drive has no room for it until something has been deleted.
  if deleted > 0 or moved > 0 {
    tree.catalog.drives[drive.id()].revision = drive.advance_revision()
    tree.save()
  }
}

data Seen { found: Listing, survey: Survey }

// Looks over the drive and the tree, and brings the catalog up to date with the drive.
fn take_in(edit tree: Tree, drive: Mounted, edit report: Report) -> Seen {
  claim if succeeds { Mounted.list returned _ and updates.record returned _ }

  // The tree is looked at only after the drive's versions have been read. Otherwise a file could be
  // discarded and edited in between, and the edit would pass for the version that was discarded.
  claim before changes.find(_, _, _, _) { Tree.survey never called }
  claim before updates.record(_, _, _, _, _) { changes.find returned _ and Tree.survey returned _ }

  // Nor may a discarded copy still be there when a new version is recorded for its id.
  claim before updates.record(_, _, _, _, _) { leftovers.remove_discarded_copies returned _ }

  // No change is recorded until the twins of all that changed or traded places have been marked.
  claim before updates.record(_, on, differences, _, _) {
    any twins.mark(_, marked_on, changed, _) returned _ {
      marked_on == on
        and any births.refresh returned exchanged { changed == differences.by_owner + exchanged }
    }
  }

  claim never uses numbering.renumber except [updates.record]
  claim never uses upkeep.retire except [updates.record]

  name = tree.catalog.drive(drive.id()).name
  found = drive.list()
  for path, error in found.unreadable {
    report.problem("{name}: can't read {path}: {error.reason}")
  }

  differences = changes.find(tree.catalog, drive, found, edit report)
  exchanged = births.refresh(edit tree.catalog, drive, found)
  var survey = tree.survey()
  leftovers.remove_discarded_copies(tree, edit survey)

  // The marks are saved along with the changes, so no later sync can miss them.
  twins.mark(edit tree, drive.id(), differences.by_owner + exchanged, survey)
  updates.record(edit tree, drive.id(), differences, edit survey, edit report)
  Seen { found, survey }
}
