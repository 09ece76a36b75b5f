// The tests that run the real main on a simulated machine are in scenes/, a file for each subject.
// Each file has its own helpers at its top, and the ones that they share are in scenes/helpers/.
//
// The rules that must always hold, by their numbers in NOTES.md, are tested mainly in these files:
//   1          discarding
//   2          edited_videos
//   3          overwriting
//   4          moving, generated_days
//   5          moving, discarding, edited_videos, adding
//   6          whats_waiting
//   7          finding_drives
//   8          fetching
//   9          fetching, asking_during_a_sync
//   10 and 11  clearing
//   12         twins_on_a_drive
//   13         drive_changes
import server/scenarios

// Starts a scene on an empty machine that has the program installed.
pub fn with_machine(scene: fn()) { scenarios.run(main, autostart: false, scene) }
