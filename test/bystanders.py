#!/usr/bin/env python3
"""Checks that harmless changes during a long collision don't each pay for its size.

The collision has its applications in each state that the sweep tells apart. A small plan of each
kind is judged by the rules. A large one takes under a second, but minutes if the applications are
looked at again whenever a bystander starts.
"""
import datetime

from helpers import expect_exit, judge_report

LARGE = 200_000

# What the applications need, and each long change: what it stops, and how many thirds it lasts.
SHAPES = {
    "endangered throughout": ("pair", [("a", 3), ("b", 3)]),
    "down under one of the pair alone": ("pair, a", [("a", 3), ("b", 3)]),
    "down under one of three alone": ("trio, c", [("a", 3), ("b", 3), ("c", 3)]),
    "endangered by one group after another": ("trio", [("a", 2), ("a", 3), ("b", 3), ("c", 3)]),
}


def change(name, start, end, stops):
    times = [datetime.datetime(2027, 1, 1) + datetime.timedelta(minutes=n) for n in (start, end)]
    return f"change {name} from {times[0].isoformat()}Z to {times[1].isoformat()}Z stops {stops}"


def plan_lines(size, needs, long_changes):
    lines = [f"service {name}" for name in ["a", "b", "c", "d", "e", "left", "right"]]
    lines += ["service pair needs a | b", "service trio needs a | b | c"]
    lines += ["service other-pair needs d | e", "service bystander needs left | right"]
    lines += [f"service app-{n} needs {needs}" for n in range(size)]
    lines += [change(f"LONG-{n}", 0, size * thirds // 3, stops) for n, (stops, thirds) in enumerate(long_changes)]
    lines += [change(f"SHORT-{name}", size // 2, size // 2 + 5, name) for name in "de"]
    lines += [change(f"CHG-{n}", n, n + 1, ["left", "right"][n % 2]) for n in range(size)]
    return lines


for name, shape in SHAPES.items():
    print(name, flush=True)
    expect_exit(1, plan_lines(30, *shape))
    judge_report()
    expect_exit(1, plan_lines(LARGE, *shape))
