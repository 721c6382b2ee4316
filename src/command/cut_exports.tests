// Plans that end in the middle of a line.
import random
import server/scenarios { CommandResult, run_command, write_file }
import ../random_plans { small_plan, with_extras, without_stand_ins }
import ./helpers { refusal, report, run_plan, with_tool }

// Without its last two bytes, B stops db-1, and nothing collides.
const export = """
  service db-1
  service db-12
  service db-2
  service ledger needs db-2 | db-12
  change A from 2027-01-16T22:00Z to 2027-01-16T23:00Z stops db-2
  change B from 2027-01-16T22:00Z to 2027-01-16T23:00Z stops db-12\n
  """

fn cut_short(line: Int) -> CommandResult {
  refusal("line {line}: the last line has no line break, so the plan may have been cut short")
}

test "a whole export may end in CR LF" with scenarios {
  expected = """
    Collision of A + B from 2027-01-16T22:00Z to 2027-01-16T23:00Z
      Endangered: ledger
      Chains:
        ledger -> db-2 | db-12
        db-2 (stopped by A)
        db-12 (stopped by B)

    Later slots to try:
      B from 2027-01-16T23:00Z to 2027-01-17T00:00Z

    1 collision among 2 changes and 4 services.
    """
  expect run_plan("{export.replace("\n", "\r\n")}# The end\r") == report(1, expected)
}

test "an export that's cut within its last name isn't called safe" with scenarios {
  with_tool(() => {
    expect run_command("", input: export[..export.size - 2]) == cut_short(6)
  })
}

test "an export that's cut in a comment, in spaces or after a CR is refused" with scenarios {
  with_tool(() => {
    write_file("export.plan", "{export}\n# The second wee")
    expect run_command("export.plan") == cut_short(8)
    expect run_command("", input: "{export}  ") == cut_short(7)
    expect run_command("-", input: export.replace("\n", "\r\n").trim_suffix("\n")) == cut_short(6)
  })
}

test "a cut export with another mistake is refused for that one" with scenarios {
  input = export[..export.size - 2].replace("needs db-2", "needs db-3")
  with_tool(() => {
    expect run_command("", input: input) == refusal("line 4: no service is named 'db-3'")
    expect run_command("", input: "# Janu") == refusal("the plan has no services")
  })
}

// This doesn't use the plain version, which could share a slip.
test "a plan that ends in the middle of a line never gets a report" (seed: u64) with scenarios {
  var rng = random.new(seed), read_so_far = ""
  drawn = without_stand_ins(small_plan(seed))
  plan = with_extras(drawn, seed, freezes: true, margin: true, hours: true, rounding: true)
  with_tool(() => {
    for index, statement in "{plan.text()}\n".lines() {
      line = "{statement}{["", "  ", " # why", "\r"][rng.below(4)]}"
      if not line.is_empty() {
        kept = if rng.chance(0.3) { line.size } else { rng.between(1, line.size) }
        input = "{read_so_far}{line[..kept]}"
        ended = run_command("", input: "{input}\n")
        expected = if ended.exit_code == 2 { ended } else { cut_short(index + 1) }
        write_file("cut.plan", input)
        expect run_command(["-", "cut.plan"][rng.below(2)], input: input) == expected
        expect expected.stdout.is_empty()
      }

      read_so_far.add("{line}\n")
    }
  })
}
