// Runs commands on the simulated machine that main.tests starts.
import server/scenarios { CommandResult, run_command }

// Runs a command on Friday, January 8, at 08:00 unless it has an --at of its own.
pub fn run_at(command: Str) -> CommandResult { run_command("--at 2027-01-08T08:00 {command}") }

// Runs a command that has to succeed, and returns what it printed.
pub fn ok(command: Str) -> Text {
  outcome = run_at(command)
  expect (outcome.exit_code, outcome.stderr) == (0, "")
  outcome.stdout
}

pub fn run_all(commands: [Str]) {
  for command in commands { _ = ok(command) }
}

pub fn run_all_at(time: Str, commands: [Str]) {
  for command in commands { _ = ok("--at {time} {command}") }
}

// Runs a command that has to be refused without changing anything, and returns the reason.
pub fn refused(command: Str) -> Text {
  before = scenarios.read_file("dock.json")
  outcome = run_at(command)
  expect (outcome.exit_code, outcome.stdout) == (1, "")
  expect scenarios.read_file("dock.json") == before
  outcome.stderr.trim_prefix("dock: ").trim()
}
