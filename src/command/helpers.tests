// Runs the real main on a simulated machine. The tests beside this file try the command as a user
// would, a subject to each file.
import server/scenarios { CommandResult, run_command }
import ../main

// For a test that gives the command files or arguments, or needs its input byte for byte.
pub fn with_tool(scene: fn()) { scenarios.run(main.main, autostart: false, scene) }

// Gives the command these lines on standard input, with a line feed after the last.
pub fn run_plan(lines: Str) -> CommandResult {
  var result: CommandResult? = none
  with_tool(() => { result = run_command("", input: "{lines}\n") })
  result else panic("the command has run")
}

// The command prints these lines, with a line feed after the last.
pub fn report(exit_code: u8, lines: Str) -> CommandResult {
  CommandResult { exit_code, stdout: "{lines}\n" }
}

pub fn refusal(message: Str) -> CommandResult {
  CommandResult { exit_code: 2, stderr: "collide: {message}\n" }
}

// The three services that most of the tests' plans have.
pub const ledger = "service db-a\nservice db-b\nservice ledger needs db-a | db-b"

// Adds two changes, which overlap from 23:00 to 01:00.
pub fn one_night(services: Str, first_stop: Str, second_stop: Str) -> Text {
  """
    {services}
    change C1 from 2027-01-16T22:00Z to 2027-01-17T01:00Z stops {first_stop}
    change C2 from 2027-01-16T23:00Z to 2027-01-17T02:00Z stops {second_stop}
    """
}
