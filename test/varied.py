#!/usr/bin/env python3
"""Asks the built program many kinds of question, about snapshots in many layouts.

Servers are often exactly at a limit or one step from it, where a wrong vector instruction would
show. To try more cases, pass how many.
"""
import csv
import dataclasses
import random
import sys

from oracle import COLUMNS, Layout, Question, Server, check, up, write_snapshot

MAX_RATE, MAX_MEMORY = 2 * 10**9, 2**32 - 1

# The program treats a name differently beyond each of these sizes.
NAMES = ["n" * (size + extra) for size in (8, 16, 31) for extra in (-1, 0, 1)]
NAMES += ["n" * 15 + "m", "n" * 16 + "m", "e", "east", "zürich", "hall 2"]


def any_question(rng, zones):
    return Question(
        zones=rng.sample(zones, rng.randint(1, 2)),
        tried=rng.choice([None, None, None, 0, 100, rng.randrange(101)]),
        load=rng.choice([80, 100, rng.randint(50, 100)]),
        delay=rng.choice([100_000, 10**9, 2**40, rng.randrange(10 ** rng.randint(1, 9))]),
        memory=rng.choice([90, 100, rng.randint(50, 100)]),
        growth=rng.choice([0, 100, rng.randrange(101)]),
        age=rng.choice([0, 60_000, 7500, 2**33]),
    )


def any_reading(rng, question, scale, is_tight):
    capacity = rng.choice([scale, rng.randint(scale // 2, scale)])
    memory = rng.choice([16_000, 2**22, 2**24 - 1, 2**24, MAX_MEMORY, 1 + rng.randrange(10**5)])
    most_rate = min(capacity * question.load // 100, capacity - up(10**9, question.delay or 1))
    most_used = memory * question.memory // 100
    rate, used = rng.randint(0, max(most_rate, 0) // 2), rng.randint(0, most_used // 2)
    if is_tight and rng.random() < 0.5:
        rate = min(max(most_rate + rng.randint(-3, 1), 0), MAX_RATE)
    elif is_tight:
        used = min(max(most_used + rng.randint(-3, 1), 0), MAX_MEMORY)
    return capacity * (rng.random() > 0.01), rate, memory * (rng.random() > 0.01), used


def any_fleet(rng, size, zones, question):
    services = [
        (name, 2 * 10 ** rng.randint(2, 9), rng.choice([0, 0, 0.01, 0.3]))
        for name in rng.sample(NAMES, rng.randint(1, 8))
    ]
    longest = rng.choice([1, 30, 70])
    for number in range(size):
        service, scale, tightness = rng.choice(services)
        reading = any_reading(rng, question, scale, rng.random() < tightness)
        age = rng.choice([0, question.age, rng.randint(0, question.age)])
        if rng.random() < 0.05:
            age = question.age + rng.choice([1, 1000, 2**32, 2**62])
        name = f"{'h' * rng.randrange(longest)}{number}"
        yield Server(name, service, zones[number % len(zones)], *reading, age)


def any_layout(rng):
    columns = COLUMNS + ["rack", "owner"][: rng.randrange(3)]
    return Layout(
        columns=rng.sample(columns, len(columns)),
        ending=rng.choice(["\n", "\r\n"]),
        has_mark=rng.random() < 0.2,
        has_short_numbers=rng.random() < 0.7,
        quoting=csv.QUOTE_ALL if rng.random() < 0.1 else csv.QUOTE_MINIMAL,
    )


def with_targets(rng, question, zones, fleet):
    names = rng.sample(zones, rng.randrange(3)) + [s.name for s in rng.sample(fleet, 12)]
    spread = rng.choice(["capacity", "room"])
    return dataclasses.replace(question, spread=spread, to=set(names[: rng.randint(1, 14)]))


def main(case_count=120):
    seen = set()
    for seed in range(case_count):
        rng = random.Random(seed)

        # The largest are read by several cores, and have more zones than a byte can number.
        size = 40_000 if seed % 40 == 0 else rng.randint(20, rng.choice([100, 3000]))
        zones = rng.sample(NAMES, rng.randint(3, 9)) + [f"z{n}" for n in range(size // 130)]
        question = any_question(rng, zones)
        fleet = list(any_fleet(rng, size, zones, question))
        if rng.random() < 0.2:
            fleet[size // 2] = fleet[size // 2]._replace(name='a "b", c')
        if rng.random() < 0.5:
            question.exclude = {rng.choice(zones), *(s.name for s in rng.sample(fleet, 9))}

        write_snapshot(fleet, any_layout(rng))
        try:
            answer = check(fleet, question)
            by_room = check(fleet, dataclasses.replace(question, spread="room"))
            if seed % 3 == 0:
                narrowed = with_targets(rng, question, zones, fleet)
                targeted = check(fleet, narrowed)
                seen.update([narrowed.spread + "-unsafe"] * targeted.overloaded)
                seen.add("to-no" if targeted.blocked else "to-yes")
                seen.update("to-" + row[3] for row in targeted.forecast)
        except AssertionError as error:
            sys.exit(f"seed {seed}: {error}")

        seen.add("no" if answer.blocked else "yes")
        seen.update(row[3] for row in answer.limiters + answer.forecast)
        seen.update(row[7] for row in answer.services)
        seen.update(note.split()[0] for [note] in answer.notes)
        seen.update(["unsafe"] * answer.overloaded)
        seen.add("room-no" if by_room.blocked else "room-yes")
        seen.update("room-" + row[3] for row in by_room.limiters + by_room.forecast)

    wanted = "yes no load delay memory source receiver stale excluded no_capacity unbounded -"
    wanted += " room-yes room-no room-load room-delay room-memory room-full"
    wanted += " Stale Servers unsafe room-unsafe"
    wanted += " to-yes to-no to-receiver to-excluded to-stale to-full"
    assert seen.issuperset(wanted.split()), set(wanted.split()) - seen


if __name__ == "__main__":
    main(*map(int, sys.argv[1:]))
