// Runs the program while the machine changes or fails under it.
import io
import sim
import server/scenarios { CommandResult, main_host, run_command }

// Runs the program once for each of its calls to the disk, and fails that one. Each run has to give
// the `expected` result or say that something went wrong, and pass `check`. Returns how many runs
// there were.
pub fn whichever_call_fails(
  arguments: Str,
  expected: CommandResult,
  check: fn(CommandResult),
) -> Int {
  var calls_before = 0, is_past_the_end = false
  while not is_past_the_end {
    main_host().edit_disk(disk => disk.failing_calls = [calls_before])
    result = run_command(arguments)
    expect result == expected or (result.exit_code is 2 | 3 and result.stderr != "")
    check(result)
    main_host().edit_disk(disk => is_past_the_end = not disk.failing_calls.is_empty())
    calls_before += 1
  }

  calls_before
}

// Runs the program once for each of its file operations, and makes `change` just before that one.
// Each run is on a machine that `set_up` has put back as it was.
pub fn whenever_it_changes(
  arguments: Str,
  set_up: fn(),
  change: concurrent fn(),
  check: fn(CommandResult),
) {
  var operation = 1
  loop {
    set_up()
    (result, changed) =
      sim.pause_at_file_operation(operation, 1m, () => run_command(arguments), _ => change())
    check(result)
    if changed is none { break }
    operation += 1
  }

  expect operation > 20
}

// Runs the program, and makes `change` after it has read the processes and before its walk ends.
// That's just before the given file operation, which has to be a later one if it has more to do
// before the walk.
pub fn changing_in_the_walk(
  arguments: Str,
  change: concurrent fn(),
  operation: Int = 100,
) -> CommandResult {
  for at in 0..60 { io.make_folders("app/padding/{at}") }
  (result, changed) =
    sim.pause_at_file_operation(operation, 1m, () => run_command(arguments), _ => change())
  expect changed is not none
  result
}
