#!/usr/bin/env python3
"""Checks that a slot doesn't cost the rest of the year for each service that shares its alternatives.

The applications name those in several ways, and the changes move for several reasons. A plan with
a few applications is judged by the rules. A crowd of them has to get the same slots. That takes a
second or two, but minutes if each application's alternatives are followed through the year.
"""
import itertools

from helpers import expect_exit, judge_report

FEW, CROWD = 6, 18_000

# The lines for application {n}, which take turns, and the hours at which each machine is stopped.
APP = "service app-{n} needs "
SHAPES = {
    "either order": ([APP + "a | b", APP + "b | a"], {"a": (20, 21), "b": (22, 23)}),
    "three pairs": ([APP + "a | b", APP + "b | c", APP + "c | a"], {"a": (1, 2), "b": (20, 21), "c": (22, 23)}),
    "a trio": ([APP + "a | b | c"], {"a": (19, 21), "b": (20, 23), "c": (22, 23)}),
    "a spare each": (["service spare-{n} needs c\n" + APP + "a | spare-{n}"], {"a": (20, 21), "c": (22, 23)}),
    "a pair each": (
        ["service a-{n} needs a\nservice b-{n} needs b\n" + APP + "a-{n} | b-{n}"],
        {"a": (20, 21), "b": (22, 23)},
    ),
}
CALENDARS = {
    "hours": "hours nights Mon-Fri 19:00-06:00 in Europe/London\nround slots to 30 minutes",
    "a freeze": "freeze spring from 2027-02-01T00:00Z to 2027-06-01T00:00Z\nmargin 30 minutes",
}


def slots(size, apps, nightly, calendar):
    lines = ["service a", "service b", "service c", calendar]
    lines += [apps[n % len(apps)].format(n=n) for n in range(size)]
    for month, day, (name, hours) in itertools.product(range(1, 13), range(1, 29), nightly.items()):
        start, end = (f"2027-{month:02}-{day:02}T{hour:02}:00Z" for hour in hours)
        lines.append(f"change {name}-{month}-{day} from {start} to {end} stops {name}")
    expect_exit(1, lines)
    return open("report").read().split("Later slots to try:\n")[1].split("\n\n")[0]


for shape, calendar in itertools.product(SHAPES, CALENDARS):
    print(f"{shape}, with {calendar}", flush=True)
    expected = slots(FEW, *SHAPES[shape], CALENDARS[calendar])
    judge_report()
    assert slots(CROWD, *SHAPES[shape], CALENDARS[calendar]) == expected, "the crowd got other slots"
