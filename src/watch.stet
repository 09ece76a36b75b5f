// Syncs whenever a drive is plugged in, the tree is rearranged or a video is asked for.
import file_watch { TreeWatch }
import tasks
import unix { Change }
import ./catalog { Drive, DriveId }
import ./commands
import ./mounts
import ./places
import ./report { Report }
import ./tree { Tree }
import ./upkeep

const poll_interval = 2s   // The system doesn't announce mounts to a file watch.
const quiet_time = 3s      // A file manager is left to finish what it's doing.
const retry_interval = 5m  // This takes in new videos, and tries again what was held up.

// Runs until it's killed, which is safe at any moment, or until the tree is removed.
pub fn run(tree_path: Path) {
  var tree_changes = file_watch.watch_tree(tree_path, ["/{upkeep.staging_folder}"])
  var last_report = Report.new()
  while not tasks.is_canceled() {
    // No lock or drive is held between syncs, so other commands work and drives can be ejected.
    (known, times_asked) = look_at(tree_path)
    present = present_drives(known)
    var report = Report.new()
    commands.sync(tree_path, [], edit report) catch e { report.problem("{e}") }
    if report != last_report { report.print() }
    last_report = report

    wait_for_news(edit tree_changes, known, present, () => look_at(tree_path).1 != times_asked)
  }
}

fn look_at(tree_path: Path) -> (Map<DriveId, Drive>, Int) {
  opened = Tree.open(tree_path)
  (opened.catalog.drives, opened.catalog.times_asked)
}

fn present_drives(known: Map<DriveId, Drive>) -> Set<(DriveId, Text)> {
  var unheard = Report.new()  // The sync reports the same problems.
  Set.of(mounts.find_drives(known, edit unheard).map(drive => (drive.id(), drive.path)))
}

fn wait_for_news<E>(
  edit tree_changes: TreeWatch,
  known: Map<DriveId, Drive>,
  present: Set<(DriveId, Text)>,
  has_new_request: fn() -> Bool fails E,
) {
  retry_at = Clock.monotonic() + retry_interval
  while Clock.monotonic() < retry_at
      and present_drives(known) == present
      and not tasks.is_canceled() {
    changes = tasks.limit_waits(poll_interval, () => tree_changes.next()) else continue
    if changes.any(is_rearrangement) {
      while tasks.limit_waits(quiet_time, () => tree_changes.next()) is not none {}
      return
    }

    if changes.any(is_to_state) and has_new_request() { return }
  }
}

fn is_rearrangement(change: Change) -> Bool {
  not is_to_state(change)
    and change.kind is not (:written | :closed_after_write | :metadata_changed)
}

fn is_to_state(change: Change) -> Bool { change.name.cut('/').0 == places.state_folder.bytes }
