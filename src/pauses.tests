// Helpers for the tests in which somebody acts in the middle of an `apply`. Such a test runs once
// for each of the first `points` file operations, with the command paused just before that one.
import sim
import server/scenarios { CommandResult, read_file, run_command }

fn pause_apply<T>(operation: Int, act: concurrent fn(Int) -> T) -> (CommandResult, T?) {
  sim.pause_at_file_operation(operation, 1m, () => run_command("apply drive"), act)
}

// Returns what `act` did, or none if the run had ended. It gets the caller that `sim.kill` takes.
pub fn at_each_point<T>(points: Int, act: concurrent fn(Int) -> T) -> T? {
  operation = each(1..=points)
  (_, done) = pause_apply(operation, act)
  if operation == points { expect done is none }  // So no point was left out.
  done
}

// Acts only if `is_time` says so at that point. Returns the run's outcome, and whether it acted.
pub fn at_each_point_when(
  points: Int,
  is_time: concurrent fn() -> Bool,
  act: concurrent fn(),
) -> (CommandResult, Bool) {
  operation = each(1..=points)
  (outcome, has_acted) = pause_apply(operation, _ => {
    if not is_time() { return false }
    act()
    true
  })

  if operation == points { expect has_acted != true }  // So the points don't end in that time.
  (outcome, has_acted == true)
}

// The first save of the ledger comes after the scan, and before any file is touched. Returns
// whether it acted.
pub fn at_each_point_before_first_save(act: concurrent fn()) -> Bool {
  ledger_before = read_file("office/ledger.json")
  at_each_point_when(80, () => read_file("office/ledger.json") == ledger_before, act).1
}
