#!/usr/bin/env python3
"""Runs the built program on half a million servers, and checks its whole answer.

Only the scripts run the real vector instructions.
"""
import csv
import gc
import multiprocessing
import os
import pathlib
import random
import subprocess

from oracle import COLUMNS, Layout, Question, Server, check, write_snapshot

SERVERS = 500_000


def make_fleet(service_count):
    rng = random.Random(service_count)
    for number in range(SERVERS):
        service = rng.randrange(service_count)

        # Services differ in size and in how busy they are, so that each limit binds somewhere.
        size = [40_000, 900_000, 5_000_000, 1_000_000_000][service % 4]
        capacity = size + rng.randrange(size)
        rate = int(capacity * rng.uniform(0.2, 0.45 + service % 7 * 0.06))
        memory = rng.choice([8192, 65536, 1 << 20])
        used = int(memory * rng.uniform(0.2, 0.85 - service % 5 * 0.1))
        age = 1000 * (900 if rng.random() < 0.02 else rng.randrange(61))
        zone = f"zone-{rng.randrange(5)}"
        yield Server(f"host-{number:06}", f"svc-{service}", zone, capacity, rate, memory, used, age)


def usual_question(service_count):
    fleet = list(make_fleet(service_count))
    write_snapshot(fleet, Layout())
    assert check(fleet, Question(["zone-0"])).blocked


def every_option(service_count):
    fleet = list(make_fleet(service_count))
    columns = ["rack", *reversed(COLUMNS)]
    write_snapshot(fleet, Layout(columns, "\r\n", has_mark=True, has_short_numbers=True))
    excluded = {"zone-4", *(s.name for s in fleet[::997])}
    limits = dict(load=93, delay=40_000, memory=97, growth=35, age=45_000)
    answer = check(fleet, Question(["zone-3", "zone-1"], excluded, tried=30, **limits))
    assert 0 < answer.blocked < len(answer.services)


def by_room(service_count):
    fleet = list(make_fleet(service_count))
    write_snapshot(fleet, Layout())
    answer = check(fleet, Question(["zone-0", "zone-2"], load=65, spread="room"))
    assert 0 < answer.blocked < len(answer.services)
    assert any(row[3] == "full" for row in answer.forecast)


def to_targets(service_count):
    fleet = list(make_fleet(service_count))
    write_snapshot(fleet, Layout())
    targets = {"zone-1", *(s.name for s in fleet[::97])}
    excluded = {s.name for s in fleet[::997]}
    answer = check(fleet, Question(["zone-0"], excluded, tried=30, to=targets))
    assert 0 < answer.blocked < len(answer.services)


def refusals(service_count):
    """A fault is found in whichever core's stretch of the file has it."""
    write_snapshot(make_fleet(service_count), Layout(COLUMNS + ["note"], quoting=csv.QUOTE_ALL))
    whole = pathlib.Path("fleet.csv").read_bytes()
    expect_refusal(whole[:-1], "cut off")
    for row in 1, SERVERS // 3, SERVERS - 1:
        lines = whole.splitlines(keepends=True)
        lines[row] = lines[row].replace(b'"7"', b'"7')
        lines[row + 1] = lines[row + 1].replace(b'"', b"").replace(b"\n", b'"\n')
        expect_refusal(b"".join(lines), f"line {row + 1}: a cell can't have a line break")
        lines = whole.splitlines(keepends=True)
        for wiped in row, SERVERS:
            lines[wiped] = lines[wiped].replace(b'"7"', b'"\0"')
        expect_refusal(b"".join(lines), f"line {row + 1}: there's a zero byte")

    middle = len(whole) // 2
    early = whole[:middle].replace(b"zone-4", "zone-0\u200b".encode(), 1)
    late = b"ZONE-0".join(whole[middle:].rsplit(b"zone-4", 1))
    expect_refusal(whole[:middle] + late, '"ZONE-0" and "zone-0" look alike')
    expect_refusal(early + late, '"zone-0U+200B" and "zone-0" look alike')


def expect_refusal(snapshot, words):
    pathlib.Path("bad.csv").write_bytes(snapshot)
    for name in "bad.csv", "-":
        command = [os.environ["PROGRAM"], name, "zone-0", "--forecast", "forecast.csv"]
        done = subprocess.run(command, input=snapshot, capture_output=True, timeout=30)
        assert (done.returncode, done.stdout) == (2, b"") and words in done.stderr.decode(), done
        assert not os.path.exists("forecast.csv")


def run_in_own_folder(case, service_count):
    gc.disable()  # Nothing here has a cycle, and there are millions of objects to search.
    folder = f"{case.__name__}-{service_count}"
    os.mkdir(folder)
    os.chdir(folder)
    case(service_count)


if __name__ == "__main__":
    cases = [(usual_question, 1)]
    cases += [(case, 420) for case in (usual_question, every_option, by_room, to_targets, refusals)]
    processes = [multiprocessing.Process(target=run_in_own_folder, args=case) for case in cases]
    for process in processes:
        process.start()
    for process in processes:
        process.join()
    assert all(process.exitcode == 0 for process in processes)
