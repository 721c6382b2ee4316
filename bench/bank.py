#!/usr/bin/env python3
"""Prints a large bank's plan for a year, which is the load that the program is tuned on."""
import argparse
import datetime
import random

parser = argparse.ArgumentParser(description=__doc__)
parser.add_argument("--seed", type=int, default=1)
parser.add_argument("--apps", type=int, default=3000)
parser.add_argument("--changes", type=int, default=40000)
parser.add_argument("--nights", type=int, default=52)
parser.add_argument("--hours-apart", type=int, default=7 * 24, help="from one night to the next")
parser.add_argument("--uplinks", type=int, default=2, help="switches for each host or array")
options = parser.parse_args()
rng = random.Random(options.seed)


def service(name, *needs):
    print(f"service {name} needs {', '.join(needs)}" if needs else f"service {name}")
    return name


def uplinks():
    return " | ".join(rng.sample(switches, options.uplinks))


core = " | ".join([service("core-a"), service("core-b")])
switches = [service(f"switch-{n}", core) for n in range(options.apps // 5)]
arrays = [service(f"array-{n}", uplinks()) for n in range(options.apps // 5)]
hosts = [service(f"host-{n}", uplinks()) for n in range(options.apps)]

shared, halves = ["dns", "ldap", "ntp", "vault", "queue"], []
for name in shared:
    pair = [service(f"{name}-{half}", rng.choice(hosts)) for half in "ab"]
    service(name, " | ".join(pair))
    halves += pair

parts, fronts = [], []
for n in range(options.apps):
    app = f"app-{n}"
    pair = [service(f"{app}-db-{half}", rng.choice(hosts), rng.choice(arrays)) for half in "ab"]
    database = service(f"{app}-db", " | ".join(pair))
    nodes = [service(f"{app}-node-{k}", rng.choice(hosts), database) for k in range(rng.randint(2, 4))]

    # Most dependencies are on the early applications, and the few on any other make cycles.
    others = {
        rng.randrange(options.apps) if rng.random() < 0.01 else int(n * rng.random() ** 3)
        for _ in range(rng.randint(0, 3))
    }
    service(app, " | ".join(nodes), *rng.sample(shared, 2), *[f"app-{k}" for k in sorted(others - {n})])
    fronts.append(service(f"{app}-web", app))
    parts += pair + nodes

machines = hosts + arrays + switches + halves
for n in range(options.changes):
    stopped = rng.choice(rng.choices([parts, machines, fronts], [6, 3, 1])[0])
    hours = options.hours_apart * rng.randrange(options.nights)
    night = datetime.datetime(2027, 1, 2, 20) + datetime.timedelta(hours=hours)
    start = night + datetime.timedelta(minutes=30 * rng.randint(0, 13))
    end = start + datetime.timedelta(minutes=30 * rng.randint(1, 8))
    print(f"change CHG-{n} from {start:%Y-%m-%dT%H:%MZ} to {end:%Y-%m-%dT%H:%MZ} stops {stopped}")
