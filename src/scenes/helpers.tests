// Ways for a scene to run a pass, to stop one, and to see what it left.
import server/scenarios {
  CommandResult, main_host, power_loss, read_file, read_file_bytes, run_command, write_file,
}
import sim
import ../main { with_files }

// Running a pass

pub fn scrub_logs(arguments: Str) -> CommandResult { run_command("--state state {arguments}") }

// Writes the rules to the file "rules", and runs a pass with that as its policy.
pub fn scrub_under(rules: Str, arguments: Str) -> CommandResult {
  write_file("rules", rules)
  scrub_logs("--policy rules {arguments}")
}

// The result of a pass that went well, and printed these lines.
pub fn printed(lines: [Str]) -> CommandResult { CommandResult { stdout: lines.join("\n") + "\n" } }

pub const policy_changed = CommandResult {
  exit_code: 2,
  stderr: "cardmask: state: the policy has changed, so run with --rescan\n",
}

// Returns the names of the machine's folders, and its files with their contents.
pub fn whole_disk() -> (Map<Text, Bool>, Map<Text, List<u8>>) {
  main_host().edit_disk(disk => (disk.folders, disk.files))
}

// Runs a pass after its dry run, which has to change nothing and to say the same.
pub fn try_then_scrub(arguments: Str) -> CommandResult {
  (before, changes) = (whole_disk(), main_host().edit_disk(disk => disk.changes_tried))
  tried = scrub_logs("--dry-run {arguments}")
  expect whole_disk() == before
  expect main_host().edit_disk(disk => disk.changes_tried) == changes

  result = scrub_logs(arguments)
  stdout = result.stdout.replace("\n", " (dry run)\n").replace("<number> (dry run)", "<number>")
  expect tried == CommandResult { ..result, stdout }
  result
}

// Stopping a pass

pub const most_operations = 80  // more than a pass over a few lines makes

pub type Operation = Int where 1 <= it <= most_operations

// The point just before one of a pass's file operations.
pub data Point { operation: Int, is_last: Bool = false }

// The points before a pass's first `count` operations. A test fails if its pass gets to the last of
// them, so none is ever left out.
pub fn all_points(count: Size = most_operations) -> List<Point> {
  List.filled_by(count, at => Point { operation: at + 1, is_last: at + 1 == count })
}

// Runs a pass, and pauses it at the point for `interruption`, which is given the pass's process.
// Returns none if the pass ended before that.
pub fn interrupt(point: Point, arguments: Str, interruption: concurrent fn(Int)) -> CommandResult? {
  (result, reached) =
    sim.pause_at_file_operation(point.operation, 1m, () => scrub_logs(arguments), interruption)
  if point.is_last { expect reached is none }
  reached.map(_ => result)
}

pub type Stop = kill | blackout | disk_failure

// Returns none if the pass ended before the point, and so wasn't stopped.
pub fn scrub_until(point: Point, stop: Stop, arguments: Str) -> CommandResult? {
  stopped = interrupt(point, arguments, process => match stop {
    :kill => sim.kill(process)
    :blackout => power_loss()
    :disk_failure => main_host().edit_disk(disk => { disk.failing_calls = [0] })
  })

  main_host().edit_disk(disk => { disk.failing_calls = [] })
  stopped
}

// Comparing what passes leave behind

// What a pass printed, unless it was killed, and what it left in the state folder and in its log.
pub data Trace { result: CommandResult?, state: List<List<u8>>, log: Text? }

// Returns each file in the state folder by its contents, since a temporary one has a random name.
fn saved_state() -> List<List<u8>> {
  paths = main_host().edit_disk(disk => disk.files.keys())
  paths.filter(path => path.contains("state/")).filter_map(path => read_file_bytes(path))
}

// Traces a pass that's cut short, and then one that's tried and run to its end. Both get these
// arguments, and their log is the first of the files.
pub fn traces_of(
  files: [(Str, [u8])],
  arguments: Str,
  cut_short: fn(Str) -> CommandResult?,
) -> List<Trace> {
  var traces = List<Trace>()
  with_files(files, () => {
    for is_first in [true, false] {
      result = if is_first { cut_short(arguments) } else { some(try_then_scrub(arguments)) }
      traces.push(Trace { result, state: saved_state(), log: read_file(files[0].0) })
    }
  })

  traces
}
