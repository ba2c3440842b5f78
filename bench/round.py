#!/usr/bin/env python3
"""Times a responder's round of five questions about half a million servers.

    python3 bench/round.py FOLDER PROGRAM...

It makes FOLDER/fleet.csv if that's missing, runs the programs in turns, checks that they write the
same bytes, and prints each one's median time and peak memory for each question.
"""
import hashlib
import os
import random
import statistics
import subprocess
import sys
import time

SERVERS, SERVICES, ROUNDS = 500_000, 2000, int(os.environ.get("ROUNDS", 5))
ZONES = [f"{area}-{n}" for area in ["us-east", "us-west", "eu-west", "ap-south"] for n in (1, 2, 3)]
WORDS = "api auth cart search mail feed media billing index cache queue ads geo chat".split()


def write_fleet(path):
    rng = random.Random(1)
    sizes = [12 + int(60_000 / rank**1.0227) for rank in range(1, SERVICES + 1)]
    sizes[1] += SERVERS - sum(sizes)
    rows = []
    for number, size in enumerate(sizes):
        service = f"{rng.choice(WORDS)}-{number:04}"
        for at in range(size):
            zone = rng.choice(ZONES)
            capacity = rng.choice([200, 500, 800, 1000, 2000, 4000, 8000])
            load = 0.9 if rng.random() < 10 / SERVERS else rng.uniform(0.3, 0.65)
            memory = rng.choice([16384, 32768, 65536])
            used = int(memory * rng.uniform(0.3, 0.6))
            age = rng.randrange(61, 900) if rng.random() < 0.01 else rng.randrange(31)
            numbers = f"{capacity},{capacity * load:.2f},{memory},{used},{age}"
            rows.append(f"{service}.{zone}.{at:06},{service},{zone},{numbers}\n")

    rng.shuffle(rows)
    with open(path, "w") as out:
        out.write("server,service,zone,capacity_rps,rps,memory_mb,memory_used_mb,age_s\n")
        out.writelines(rows)


def digest(path):
    with open(path, "rb") as file:
        return hashlib.file_digest(file, "sha256").digest()


def run(program, arguments):
    """Returns the run's milliseconds, its peak megabytes, and what it answered."""
    with open("report.txt", "w") as report:
        start = time.perf_counter()
        child = subprocess.Popen([program, "fleet.csv", *arguments], stdout=report)
        _, status, usage = os.wait4(child.pid, 0)
        elapsed = time.perf_counter() - start

    written = ["report.txt"] + ["forecast.csv"] * ("--forecast" in arguments)
    return elapsed * 1000, usage.ru_maxrss / 1024, (status, *map(digest, written))


def main(folder, *programs):
    programs = [os.path.abspath(program) for program in programs]
    os.chdir(folder)
    if not os.path.exists("fleet.csv"):
        # A child's peak memory starts at its parent's, so this process has to stay small.
        if os.fork() == 0:
            write_fleet("fleet.csv")
            os._exit(0)
        os.wait()

    with open("fleet.csv") as fleet:
        server = [fleet.readline() for _ in range(2)][1].split(",")[0]

    questions = {
        "one zone": [ZONES[0]],
        "three zones": ZONES[:3],
        "exclusions": [ZONES[0], "--exclude", ZONES[4], "--exclude", server],
        "try 50%": [ZONES[0], "--try", "50"],
        "forecast": [ZONES[0], "--forecast", "forecast.csv"],
    }
    runs = {(question, program): [] for question in questions for program in programs}
    for _ in range(ROUNDS):
        for question, program in runs:
            runs[question, program].append(run(program, questions[question]))

    totals = dict.fromkeys(programs, 0)
    for question in questions:
        answers = {each[2] for program in programs for each in runs[question, program]}
        assert len(answers) == 1, f"{question}: the answers differ"
        print(f"{question:12}", end="")
        for program in programs:
            times, peaks, _ = zip(*runs[question, program])
            totals[program] += statistics.median(times)
            print(f"{statistics.median(times):9.1f} ms {max(peaks):5.1f} MB", end="")
        print()

    print(f"{'round':12}" + "".join(f"{total:9.1f} ms {'':8}" for total in totals.values()))


if __name__ == "__main__":
    main(*sys.argv[1:])
