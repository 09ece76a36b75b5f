// Ways to interrupt a command at each of its steps, where a step is one file operation. A test that
// calls one of these is run once for each step.
import io
import sim
import server/scenarios { CommandResult, HostProcess, main_host, run_command, start_command, wait }

const most_steps = 600

// Where the last read begins when a video of 200,000 bytes is sampled.
pub const last_sample = 200_000 - 65_536

// Counts the reads at this offset so far, including one that a command is paused before.
pub fn reads_at(at: Int) -> Int { Disk.read_at.calls.count(call => call.args.at == at) }

// Pauses a command before a step, and does `meanwhile`, which is given the command's process.
// Returns both results. The second is none if the command ended before that step.
fn pause_at_each_step<T>(
  arguments: Str,
  meanwhile: concurrent fn(Int) -> T,
) -> (CommandResult, T?) {
  step = each(1..=most_steps)
  (ran, result) = sim.pause_at_file_operation(step, 1m, () => run_command(arguments), meanwhile)
  if step == most_steps { expect result is none }  // So no step was left out.
  (ran, result)
}

// Returns the command's result, and whether it was killed before it had ended.
pub fn kill_at_each_step(arguments: Str) -> (CommandResult, Bool) {
  (ran, killed) = pause_at_each_step(arguments, process => sim.kill(process))
  (ran, killed is not none)
}

// Cuts the power during a sync of Red, with this many choices of what survives on the disk.
pub fn sync_until_power_cut(ways: Int = 4) -> CommandResult {
  what_survives = each(1..=ways)
  (ran, _) = pause_at_each_step("sync tree Red", process => {
    sim.kill(process)
    main_host().edit_disk(disk => disk.restart(what_survives))
  })

  ran
}

// Does `meanwhile` during a sync of Red, or just after it, and returns its result.
pub fn during_sync<T>(meanwhile: concurrent fn() -> T fails io.Error) -> T {
  (_, result) = pause_at_each_step("sync tree Red", _ => meanwhile() catch e { panic("{e}") })
  result else meanwhile()
}

// Does `meanwhile` during a sync of every drive, but only at the steps where `is_in_time` is true.
// Returns both results at those steps, and none at the others.
pub fn during_sync_if<T>(
  is_in_time: concurrent fn() -> Bool,
  meanwhile: concurrent fn() -> T,
) -> (CommandResult, T)? {
  (ran, result) =
    pause_at_each_step("sync tree", _ => if is_in_time() { some(meanwhile()) } else { none })
  (ran, try try result)
}

// Like `during_sync_if`, but it first starts another command, which has to wait for the sync.
// Returns that command, once it has ended.
pub fn start_during_sync(
  arguments: Str,
  is_in_time: concurrent fn() -> Bool,
  meanwhile: concurrent fn(HostProcess),
) -> HostProcess? {
  (_, command) = try during_sync_if(is_in_time, () => {
    started = start_command(arguments)
    wait(1s)
    meanwhile(started)
    started
  })

  expect command.wait_for_exit(1m) is not none
  command
}
