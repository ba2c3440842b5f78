#!/usr/bin/env python3
"""Runs the built program on half a million servers, and checks it with exact arithmetic.

Only this test runs the real vector instructions. It finds each safe shift by algebra, with no
trials. Rates are in thousandths of a request per second, and the limits are the default ones.
"""
import collections
import csv
import os
import random
import subprocess
import time

SERVERS = 500_000
FULL = 1 << 31
Server = collections.namedtuple("Server", "name service zone capacity rate memory used age")


def make_fleet(service_count):
    rng = random.Random(service_count)
    for number in range(SERVERS):
        service = rng.randrange(service_count)

        # Services differ in size and in how busy they are, so that each limit binds somewhere.
        size = [40_000, 900_000, 5_000_000, 1_000_000_000][service % 4]
        capacity = size + rng.randrange(size)
        rate = int(capacity * rng.uniform(0.2, 0.45 + service % 7 * 0.06))
        memory = rng.choice([8192, 65536, 1 << 20])
        used = int(memory * rng.uniform(0.2, 0.85 - service % 5 * 0.1))
        age = 900 if rng.random() < 0.02 else rng.randrange(61)
        zone = f"zone-{rng.randrange(5)}"
        yield Server(f"host-{number:06}", f"svc-{service}", zone, capacity, rate, memory, used, age)


def write_snapshot(fleet, path):
    with open(path, "w") as out:
        out.write("server,service,zone,capacity_rps,rps,memory_mb,memory_used_mb,age_s\n")
        for s in fleet:
            rates = f"{s.capacity / 1000:.3f},{s.rate / 1000:.3f}"
            out.write(f"{s.name},{s.service},{s.zone},{rates},{s.memory},{s.used},{s.age}\n")


def thousandths(text):
    return round(float(text) * 1000)


def room(s):
    """The most that a server can take. It's negative if the server is past a limit already."""
    return min(
        s.capacity * 80 // 100 - s.rate,
        s.capacity - s.rate - 10_000,  # A delay of 100 ms needs 10 requests a second to spare.
        (s.memory * 90 - s.used * 100) * s.capacity // (s.memory * 100),
    )


def safe_shift(servers):
    """Returns the largest safe shift out of zone-0, and the server that limits it, if any does."""
    traffic = sum(s.rate for s in servers if s.zone == "zone-0")
    receivers = [s for s in servers if s.zone != "zone-0" and s.age <= 60]
    level, first = min(
        (max(0, -(-(room(s) + 1) * FULL // s.capacity)), at) for at, s in enumerate(receivers)
    )
    most = level and sum(
        s.capacity * (level - (at >= first)) // FULL for at, s in enumerate(receivers)
    )
    return (most, receivers[first].name) if most < traffic else (traffic, None)


def check(service_count):
    fleet = list(make_fleet(service_count))
    write_snapshot(fleet, "fleet.csv")

    start = time.monotonic()
    command = [os.environ["PROGRAM"], "fleet.csv", "zone-0", "--forecast", "forecast.csv"]
    run = subprocess.run(command, capture_output=True, text=True, timeout=30)
    print(f"{service_count} services: {time.monotonic() - start:.2f} s")
    assert (run.returncode, run.stderr) == (1, ""), run.stderr

    # With no forecast, the limiting servers' names are read from the file again.
    for cores in "1", "3":
        environment = {**os.environ, "STET_CORES": cores}
        alone = subprocess.run(
            command[:3], capture_output=True, text=True, timeout=30, env=environment
        )
        assert (alone.returncode, alone.stdout, alone.stderr) == (1, run.stdout, ""), cores

    _, service_table, limiter_table, _ = run.stdout.split("\n\n")
    shifts = {row[0]: thousandths(row[2]) for row in map(str.split, service_table.split("\n")[1:])}
    limiters = {row[0]: row[1] for row in map(str.split, reversed(limiter_table.split("\n")[2:]))}
    with open("forecast.csv") as rows:
        changes = {row[0]: thousandths(row[5]) for row in csv.reader(rows) if row[0] != "server"}
    assert len(changes) == SERVERS

    services = collections.defaultdict(list)
    for s in fleet:
        services[s.service].append(s)

    for name, servers in services.items():
        assert (shifts[name], limiters.get(name)) == safe_shift(servers), name
        assert sum(changes[s.name] for s in servers) == 0, name
        assert sum(max(changes[s.name], 0) for s in servers) == shifts[name], name

    for s in fleet:
        if s.zone == "zone-0":
            assert -s.rate <= changes[s.name] <= 0, s
        else:
            assert 0 <= changes[s.name] <= (max(room(s), 0) if s.age <= 60 else 0), s


if __name__ == "__main__":
    check(service_count=1)
    check(service_count=420)
