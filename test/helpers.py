"""What the Python scripts here share, as helpers.sh does for those in shell.

A script starts in an empty folder, where it keeps its plan in the file `plan`.
"""
import os
import resource
import subprocess
import sys

# Each run gets this many seconds of processor time, since other scripts run beside it. The clock
# only stops a run that hangs.
TIME_LIMIT = 15
HANG_LIMIT = 120

JUDGE = os.path.join(os.path.dirname(os.path.abspath(__file__)), "judge.py")


def expect_exit(expected_code, lines):
    """Runs the built program on a plan of these lines. Its output goes to the file `report`."""
    with open("plan", "w") as plan:
        plan.write("\n".join(lines) + "\n")
    with open("report", "w") as report:
        code = subprocess.run(
            [os.environ["PROGRAM"], "plan"],
            stdout=report,
            timeout=HANG_LIMIT,
            preexec_fn=lambda: resource.setrlimit(resource.RLIMIT_CPU, (TIME_LIMIT, TIME_LIMIT)),
        ).returncode
    if code != expected_code:
        sys.exit(f"{len(lines):,} lines: expected exit code {expected_code} within {TIME_LIMIT} s, but got {code}")


def judge_report():
    subprocess.run([sys.executable, JUDGE, "plan", "report"], check=True)
