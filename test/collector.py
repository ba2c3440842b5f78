#!/usr/bin/env python3
"""Asks the built program about a snapshot while a collector is writing it."""
import itertools
import os
import pathlib
import subprocess
import time

HEADER = b"server,service,zone,capacity_rps,rps,memory_mb,memory_used_mb,age_s\n"
OUTPUTS = [pathlib.Path("forecast.csv"), pathlib.Path("routes.csv")]
REFUSAL = (2, b"", b"drain: the snapshot is still being written\n")


def row(number):
    zone = b"west" if number < 250_000 else b"east"
    return b"h%d,web,%s,1000,500,16000,4000,5\n" % (number, zone)


# East's first rows have just arrived. So far, all of its traffic fits in west.
START = HEADER + b"".join(map(row, range(250_010)))


def ask_during(step, snapshot, stdin=None):
    """Calls `step` until the program ends. Returns its outcome, and the longest time a step took."""
    for output in OUTPUTS:
        output.write_text("earlier")

    command = [os.environ["PROGRAM"], snapshot, "east"]
    command += ["--forecast", OUTPUTS[0], "--routes", OUTPUTS[1]]
    times = [time.monotonic()]
    child = subprocess.Popen(command, stdin=stdin, stdout=subprocess.PIPE, stderr=subprocess.PIPE)
    while child.poll() is None and times[-1] - times[0] < 30:
        step()
        times.append(time.monotonic())

    child.kill()
    stdout, stderr = child.communicate()
    return (child.returncode, stdout, stderr), max(b - a for a, b in zip(times, times[1:]))


def expect_refusal(snapshot, mode="rb", skipped=b""):
    for _ in range(20):
        pathlib.Path("fleet.csv").write_bytes(skipped + START)
        rows = map(row, itertools.count(250_010))
        with open("fleet.csv", "ab", 0) as out, open("fleet.csv", mode, 0) as stdin:
            stdin.read(len(skipped))
            outcome, pause = ask_during(lambda: out.write(next(rows)), snapshot, stdin)

        # A busy machine can pause the collector for a whole read, and then the try shows nothing.
        if outcome == REFUSAL or pause < 0.01:
            break

    assert outcome == REFUSAL, (snapshot, mode, skipped, outcome)
    assert all(output.read_text() == "earlier" for output in OUTPUTS)


def expect_answer_despite_renames():
    def replace():
        next_path = pathlib.Path("next.csv")
        next_path.write_bytes(START)
        next_path.rename("fleet.csv")

    replace()
    expected, _ = ask_during(lambda: time.sleep(0.01), "fleet.csv")
    assert expected[0] == 0, expected
    for snapshot in "fleet.csv", "-":
        with open("fleet.csv", "rb") as stdin:
            assert ask_during(replace, snapshot, stdin)[0] == expected, snapshot


if __name__ == "__main__":
    expect_answer_despite_renames()
    expect_refusal("fleet.csv")
    expect_refusal("/dev/stdin")
    expect_refusal("-")
    expect_refusal("-", mode="r+b")
    expect_refusal("-", skipped=b"# a line that a script has read already\n")
