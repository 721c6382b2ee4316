#!/usr/bin/env python3
"""Checks that the work on a need grows with its number of alternatives, and not with its square.

Hosts are lost in each way that there is, and needs list them in several orders. A narrow plan of
each kind is judged by the rules. A wide one takes about a second, but minutes if any step looks at
the whole need for each alternative that's lost.
"""
import itertools
import os
import random
import subprocess
import sys

WIDE, LIMIT = 300_000, 20
JUDGE = os.path.join(os.path.dirname(os.path.abspath(__file__)), "judge.py")

# What the first and second halves of the hosts need. Changes stop a and b, and then c and d.
SHAPES = {
    "racks": ("a", "b"),
    "switches": ("a | b", "a | b"),
    "a rack and switches": ("b", "c | d"),
    "one rack": ("a", "a"),
}
ORDERS = {
    "in order": lambda hosts: hosts,
    "backward": lambda hosts: hosts[::-1],
    "shuffled": lambda hosts: random.Random(1).sample(hosts, len(hosts)),
}


def write_plan(width, needs, order):
    hosts = [f"h{n}" for n in range(width)]
    lines = [f"service {name}" for name in ["a", "b", "c", "d", "spare"]]
    lines += [f"service {host} needs {needs[2 * n // width]}" for n, host in enumerate(hosts)]
    listed = order(hosts)
    lines.append("service pairs needs a | b, c | d")
    lines.append(f"service pool needs {' | '.join(listed)}")

    # This one survives, so the search for an alternative that's up is never cut short.
    listed = listed[: width * 3 // 4] + ["spare"] + listed[width * 3 // 4 :]
    lines.append(f"service spared-pool needs {' | '.join(listed)}")
    for name, start, end in [("a", 0, 2), ("b", 1, 3), ("c", 2, 5), ("d", 2, 6), ("spare", 9, 10)]:
        window = f"from 2027-01-16T{start:02}:00Z to 2027-01-16T{end:02}:00Z"
        lines.append(f"change CHG-{name} {window} stops {name}")
    with open("plan", "w") as plan:
        plan.write("\n".join(lines) + "\n")


def finishes():
    with open("report", "w") as report:
        try:
            run = subprocess.run([os.environ["PROGRAM"], "plan"], stdout=report, timeout=LIMIT)
        except subprocess.TimeoutExpired:
            return False
    assert run.returncode == 1, f"exit code {run.returncode}"
    return True


for shape, order in itertools.product(SHAPES, ORDERS):
    write_plan(40, SHAPES[shape], ORDERS[order])
    assert finishes()
    subprocess.run([sys.executable, JUDGE, "plan", "report"], check=True)

    write_plan(WIDE, SHAPES[shape], ORDERS[order])
    if not finishes():
        sys.exit(f"{shape}, {order}: {WIDE:,} alternatives took over {LIMIT} s")
