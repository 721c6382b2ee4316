import cli
import cores
import io
import system
import ./mistakes { BadPlan }
import ./parser
import ./plan { Plan }
import ./report { Output, write_report }
import ./risks { Risks }

// Finds planned changes that are safe alone but cause an outage together.
//
// The plan is read from standard input if no file is named. Its lines look like these:
//   service db-a
//   service ledger needs network, db-a | db-b
//   change CHG-1 from 2027-01-16T22:00Z to 2027-01-17T01:00Z stops db-a
//   hours nights Mon-Fri 20:00-06:00, Sat-Sun 00:00-00:00 in Europe/London
//   freeze month-end from 2027-01-29T00:00Z to 2027-02-02T00:00Z for ledger
//   margin 30 minutes
//   round slots to 15 minutes
//
// Exits with 0 if all is clear, 1 for a collision or a breach of the calendar, 2 for a bad plan and
// 3 if output was lost.
data Options { plan: cli.FileOrDash? }

Options is cli.Cli { plan as "PLAN" }

table Exit    | code: u8 {
  clear       | 0
  conflict    | 1
  bad_input   | 2
  lost_output | 3
}

// A plan in which a service stands in for itself never gets a report, so it's never called safe.
claim before write_report(risks, _) { not risks.plan.has_stand_in() }

fn main() -> u8 {
  options = cli.read<Options>("collide") catch e { return cli.report(e) }
  plan = read_plan(options.plan) catch e {
    return match e {
      io.Error(error) => complain(:bad_input, "{error}")
      BadPlan(problem) => complain(:bad_input, problem.message())
    }
  }

  outcome = write_report(Risks(plan), StandardOutput {}) catch e {
    return complain(:lost_output, "output was lost: {e}")
  }

  if outcome.collision_count + outcome.breach_count > 0 {
    Exit.conflict.code
  } else {
    Exit.clear.code
  }
}

// A plan of fewer bytes than this is checked sooner than other cores could be started.
const small_plan = 32 * 1024

fn read_plan(file: cli.FileOrDash?) -> Plan {
  var reader = io.reader_or_stdin(file?.path())
  if reader.fill(small_plan) < small_plan { cores.at_most(1) }
  parser.read_plan(reader)
}

type StandardOutput {}

StandardOutput is Output {
  fn write(edit self, text: [u8]) { io.write_stdout(text) }
}

fn complain(exit: Exit, message: Str) -> u8 {
  io.report(exit.code, "collide: {system.unquoted_line(message)}")
}
