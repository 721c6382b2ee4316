"""Judges a report by the rules in NOTES.md, from the plan alone: judge.py PLAN REPORT.

It's a helper for the scripts here, and only reads plans as tidy as those of bench/bank.py.
"""
import bisect
import collections
import datetime
import functools
import itertools
import re
import sys
import zoneinfo

needs, windows, stops = {}, {}, {}
rules = {}  # For each, a test of whether a window breaks it, and its services.
dependents = collections.defaultdict(list)
marks = set(range(3600))  # The seconds of an hour at which a slot may start.


def seconds(time):
    return int(datetime.datetime.fromisoformat(time.replace("Z", "+00:00")).timestamp())


def read_freeze(words):
    first, last = seconds(words[1]), seconds(words[3])
    return lambda start, end: start < last and first < end


def read_hours(words):
    days, zone, minutes = "Mon Tue Wed Thu Fri Sat Sun".split(), zoneinfo.ZoneInfo(words[-1]), set()
    for first, last, *clock in re.findall(r"(\w{3})(?:-(\w{3}))? (..):(..)-(..):(..)", " ".join(words)):
        start, end = (60 * int(clock[at]) + int(clock[at + 1]) for at in (0, 2))
        for later in range((days.index(last or first) - days.index(first)) % 7 + 1):
            midnight = 1440 * (days.index(first) + later)
            minutes.update((midnight + m) % 10080 for m in range(start, end + 1440 * (end <= start)))

    @functools.cache
    def is_open(minute):
        shown = datetime.datetime.fromtimestamp(60 * minute, zone)
        return 1440 * shown.weekday() + 60 * shown.hour + shown.minute in minutes

    return lambda start, end: not all(map(is_open, range(start // 60, (end + 59) // 60)))


def read_plan(path):
    for line in open(path):
        kind, name, *rest = line.split()
        if kind == "margin":
            continue
        if kind == "round":
            marks.intersection_update(range(0, 3600, 60 * int(rest[1])))
            continue
        if kind in ("hours", "freeze"):
            text, _, scope = " ".join(rest).partition(" for ")
            read = read_hours if kind == "hours" else read_freeze
            rules[name] = read(text.split()), scope.split(", ") if scope else []
            continue
        if kind == "change":
            windows[name] = seconds(rest[1]), seconds(rest[3])
            stops[name] = "".join(rest[5:]).split(",")
            continue
        needs[name] = [need.split("|") for need in "".join(rest[1:]).split(",") if need]
        for need in needs[name]:
            for provider in need:
                dependents[provider].append((name, need))


def down(changes):
    lost = {service for change in changes for service in stops[change]}
    waiting = list(lost)
    while waiting:
        for service, need in dependents[waiting.pop()]:
            if service not in lost and lost.issuperset(need):
                lost.add(service)
                waiting.append(service)
    return lost


@functools.cache
def down_alone(change):
    return down([change])


@functools.cache
def dependencies(service):
    found, waiting = {service}, [service]
    while waiting:
        for need in needs[waiting.pop()]:
            waiting += set(need) - found
            found.update(need)
    return found


def endangered(changes):
    """The services that are taken down by those of the changes that are safe for them alone."""
    stoppers = collections.defaultdict(set)
    for change in changes:
        for service in down_alone(change):
            stoppers[service].add(change)
    lost = down(changes)

    def is_lost(service, left_out, waiting):
        if stoppers[service] - left_out:
            return True
        return service in lost and service not in waiting and any(
            all(is_lost(provider, left_out, waiting | {service}) for provider in need)
            for need in needs[service]
        )

    return {service for service in lost if is_lost(service, stoppers[service], set())}


class Timeline:
    """What's booked at each of the times when anything starts or ends."""

    def __init__(self, times):
        self.times, self.at = times, collections.defaultdict(set)

    def within(self, start, end):
        return self.times[bisect.bisect_left(self.times, start):bisect.bisect_left(self.times, end)]

    def book(self, bookings):
        for name, window in bookings:
            for time in self.within(*window):
                self.at[time].add(name)
        return self


def judge_chains(group, services, chains):
    causes = {}
    for chain in chains:
        path, _, remark = chain.strip().partition(" (")
        steps = path.split(" -> ")
        for service, need in zip(steps, steps[1:]):
            causes[service] = need.split(" | ")
            assert causes[service] in needs[service], f"no such need: {chain}"
        if remark.startswith("stopped by "):
            change = remark[len("stopped by "):-1]
            assert change in group and steps[-1] in stops[change], f"no such stop: {chain}"
            causes[steps[-1]] = []
    lost = set()
    while more := {s for s, need in causes.items() if s not in lost and lost.issuperset(need)}:
        lost |= more
    assert services <= lost, f"the chains don't explain {group}"


def judge_collisions(collisions, times):
    assert len({frozenset(group) for group, *_ in collisions}) == len(collisions), "a repeat"
    explained = Timeline(times)
    for group, window, services, chains in collisions:
        starts, ends = zip(*(windows[change] for change in group))
        assert window == (max(starts), min(ends)) and window[0] < window[1], f"the time of {group}"
        lost = down(group).difference(*(down(group - {spared}) for spared in group))
        assert services == lost, f"the services of {group}"
        judge_chains(group, services, chains)
        explained.book((service, window) for service in services)

    listed, tried = {frozenset(group) for group, *_ in collisions}, set()
    for time, changes in Timeline(times).book(windows.items()).at.items():
        assert explained.at[time] == endangered(changes), f"what's endangered at {time}"

        # The first service that a pair takes down together has lost a provider to each of them.
        meeting = collections.defaultdict(set)
        for change in changes:
            for provider in down_alone(change):
                for service, _ in dependents[provider]:
                    meeting[service].add(change)
        for service in explained.at[time]:
            tried.update(map(frozenset, itertools.combinations(meeting[service], 2)))
    for a, b in tried - listed:
        assert down([a, b]) == down_alone(a) | down_alone(b), f"{a} + {b} is missing"


def judge_slots(slots, times):
    booked = Timeline(times).book(windows.items())
    for change, (start, end) in slots.items():
        planned = windows[change]
        assert start > planned[0] and end - start == planned[1] - planned[0], f"the slot of {change}"
        assert start % 3600 in marks, f"the slot of {change} starts between marks"
        booked.book([(change, (start, end))])

    # More changes never endanger less, so this covers every choice of suggestions.
    planned = Timeline(times).book(windows.items())
    for time, moved in Timeline(times).book(slots.items()).at.items():
        services = endangered(booked.at[time])
        assert services == endangered(planned.at[time] - moved), f"a new outage at {time}"
        for service, change in itertools.product(services, moved):
            assert service in down_alone(change) or dependencies(service).isdisjoint(stops[change]), (
                f"{service} is endangered in the slot of {change}"
            )

    for time, changes in Timeline(times).book((windows | slots).items()).at.items():
        assert not endangered(changes), f"a collision is left at {time}"


def breaches(change, window):
    for name, (is_broken_by, scope) in rules.items():
        through = [service for service in scope if not dependencies(service).isdisjoint(stops[change])]
        if (through or not scope) and is_broken_by(*window):
            yield f"{change} breaks {name}" + (f" for {through[0]}" if through else "")


def judge(report):
    collisions = [
        (set(group.split(" + ")), (seconds(start), seconds(end)), set(names.split(", ")), chains.splitlines())
        for group, start, end, names, chains in re.findall(
            r"^Collision of (.+) from (\S+) to (\S+)\n  Endangered: (.+)\n  Chains:\n((?:    .+\n)+)", report, re.M
        )
    ]
    slots = {
        change: (seconds(start), seconds(end))
        for change, start, end in re.findall(r"^  (\S+) from (\S+) to (\S+)$", report, re.M)
    }
    times = sorted({time for window in [*windows.values(), *slots.values()] for time in window})
    judge_collisions(collisions, times)
    judge_slots(slots, times)

    listed = re.findall(r"^  (\S+ breaks .+)$", report, re.M)
    assert listed == [line for change in windows for line in breaches(change, windows[change])], "the breaches"
    left = [line for change, window in (windows | slots).items() for line in breaches(change, window)]
    assert not left, f"with every slot taken, {left[0]}"

    effects = re.findall(r"^  (\S+) also takes down (.+)$", report, re.M)
    assert [(change, set(names.split(", "))) for change, names in effects] == [
        (change, lost) for change in stops if (lost := down_alone(change) - set(stops[change]))
    ], "what's down under one change alone"
    counts = f"{len(collisions):,} collisions" + (f" and {len(listed):,} breaches" if rules else "")
    assert report.endswith(
        f"\n{counts} among {len(stops):,} changes and {len(needs):,} services.\n"
    ), "the last line"


read_plan(sys.argv[1])
judge(open(sys.argv[2]).read())
