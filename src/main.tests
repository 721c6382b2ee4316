// Where the command reads and writes. What it says about a plan is tested in command/.
import server/scenarios { run_command, start_command, write_file }
import ./command/helpers { refusal, report, with_tool }

const bank_plan: [u8] = embed "../examples/bank.plan"
const bank_report: [u8] = embed "../examples/bank.report"

test "the bank's plan gets its report, from a file or standard input" with scenarios {
  expected = report(1, bank_report.utf8_lossy().trim_suffix("\n"))
  with_tool(() => {
    write_file("bank.plan", bank_plan)
    expect run_command("bank.plan") == expected
    expect run_command("-", input: bank_plan) == expected
  })
}

test "a plan that's missing, empty or wrong is refused" with scenarios {
  with_tool(() => {
    expect run_command("x") == refusal("\"x\": no such file or folder")
    expect run_command("", input: "") == refusal("the plan has no services")
    expect run_command("", input: "\nservice a needs b")
      == refusal("line 2: no service is named 'b'")
  })
}

test "a report that's lost isn't taken for a verdict" with scenarios {
  with_tool(() => {
    write_file("bank.plan", bank_plan)
    process = start_command("bank.plan")
    process.close_output()
    expect process.wait_for_exit(1m) == 3
  })
}
