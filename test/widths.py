#!/usr/bin/env python3
"""Checks that the work on a need grows with its number of alternatives, and not with its square.

Hosts are lost in each way that there is, and needs list them in several orders. A narrow plan of
each kind is judged by the rules. A wide one takes about a second, but minutes if any step looks at
the whole need for each alternative that's lost.
"""
import itertools
import random

from helpers import expect_exit, judge_report

WIDE = 300_000

# What the first and second halves of the hosts need. Changes stop a and b, and then c and d.
SHAPES = {
    "racks": ("a", "b"),
    "switches": ("a | b", "a | b"),
    "a rack and switches": ("b", "c | d"),
    "one rack": ("a", "a"),
}
ORDERS = {
    "in order": lambda hosts: hosts,
    "backward": lambda hosts: hosts[::-1],
    "shuffled": lambda hosts: random.Random(1).sample(hosts, len(hosts)),
}


def plan_lines(width, needs, order):
    hosts = [f"h{n}" for n in range(width)]
    lines = [f"service {name}" for name in ["a", "b", "c", "d", "spare"]]
    lines += [f"service {host} needs {needs[2 * n // width]}" for n, host in enumerate(hosts)]
    listed = order(hosts)
    lines.append("service pairs needs a | b, c | d")
    lines.append(f"service pool needs {' | '.join(listed)}")

    # This one survives, so the search for an alternative that's up is never cut short.
    listed = listed[: width * 3 // 4] + ["spare"] + listed[width * 3 // 4 :]
    lines.append(f"service spared-pool needs {' | '.join(listed)}")
    for name, start, end in [("a", 0, 2), ("b", 1, 3), ("c", 2, 5), ("d", 2, 6), ("spare", 9, 10)]:
        window = f"from 2027-01-16T{start:02}:00Z to 2027-01-16T{end:02}:00Z"
        lines.append(f"change CHG-{name} {window} stops {name}")
    return lines


for shape, order in itertools.product(SHAPES, ORDERS):
    print(f"{shape}, {order}", flush=True)
    expect_exit(1, plan_lines(40, SHAPES[shape], ORDERS[order]))
    judge_report()
    expect_exit(1, plan_lines(WIDE, SHAPES[shape], ORDERS[order]))
