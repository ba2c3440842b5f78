"""Works out a whole answer with exact integers, and holds the built program to it.

It shares no code with the program. Rates and ages are in thousandths, as are delays in ms.
"""
import collections
import csv
import dataclasses
import filecmp
import heapq
import itertools
import os
import re
import subprocess
from fractions import Fraction

FULL = 1 << 31
COLUMNS = "server service zone capacity_rps rps memory_mb memory_used_mb age_s".split()
FORECAST_COLUMNS = (
    "server service zone role rps change_rps new_rps "
    "load_percent delay_ms memory_percent past_limit"
).split()
SERVICE_COLUMNS = "service,rps,safe rps,safe,receivers,stale,peak load,worst delay,peak memory"
ROUTE_COLUMNS = "service zone rps change_rps new_rps".split()
LIMITER_COLUMNS = "service,server,zone,limit,beyond rps,load now,memory now"

Server = collections.namedtuple("Server", "name service zone capacity rate memory used age")
State = collections.namedtuple("State", "load delay memory past")


@dataclasses.dataclass
class Question:
    zones: list
    exclude: list = ()
    tried: int = None
    load: int = 80
    delay: int = 100_000
    memory: int = 90
    growth: int = 100
    age: int = 60_000
    spread: str = "capacity"
    to: list = ()

    def arguments(self):
        """Leaves out each option that has its default, so that the defaults are tested too."""
        options = {
            "tried": "--try={}",
            "load": "--max-load={}",
            "delay": "--max-delay={}us",
            "memory": "--max-memory={}",
            "growth": "--memory-growth={}",
            "age": "--max-age={}ms",
            "spread": "--spread={}",
        }
        words = [*self.zones, *(f"--exclude={name}" for name in self.exclude)]
        words += [f"--to={name}" for name in self.to]
        for field, option in options.items():
            if getattr(self, field) != getattr(Question, field):
                words.append(option.format(getattr(self, field)))
        return words

    def role(self, s):
        if s.zone in self.zones:
            return "source"
        if s.age > self.age:
            return "stale"
        if s.name in self.exclude or s.zone in self.exclude:
            return "excluded"
        if self.to and s.name not in self.to and s.zone not in self.to:
            return "excluded"
        if not (s.capacity and s.memory):
            return "no_capacity"
        return "full" if self.spread == "room" and self.room(s) <= 0 else "receiver"

    def weight(self, s):
        return self.room(s) if self.spread == "room" else s.capacity

    def predict(self, s, change):
        rate = s.rate + change
        hundredths = s.used * 100
        if change > 0:
            hundredths += up(change * s.memory * self.growth, s.capacity)
        delay = up(10**9, s.capacity - rate) if rate < s.capacity else None
        past = ["load"] * (rate * 100 > s.capacity * self.load)
        past += ["delay"] * (delay is None or delay > self.delay)
        past += ["memory"] * (hundredths > s.memory * self.memory)
        load = up(rate * 1000, s.capacity) if s.capacity else None
        return State(load, delay, up(hundredths * 10, s.memory) if s.memory else None, past)

    def room(self, s):
        """The most that a server can take. It's negative if the server is past a limit already."""
        if self.predict(s, 0).past:
            return -1
        most = min(s.capacity * self.load // 100, s.capacity - up(10**9, self.delay)) - s.rate
        free = s.memory * self.memory - s.used * 100
        return min(most, free * s.capacity // (s.memory * self.growth)) if self.growth else most


@dataclasses.dataclass
class Layout:
    columns: list = tuple(COLUMNS)  # Any other name is a column that's ignored.
    ending: str = "\n"
    has_mark: bool = False  # a byte-order mark
    has_short_numbers: bool = False  # no zeros after the last decimal place that isn't one
    quoting: int = csv.QUOTE_MINIMAL


def up(part, whole):
    return -(-part // whole)


def fixed(count):
    return f"{'-' * (count < 0)}{abs(count) // 1000}.{abs(count) % 1000:03}"


def short(count):
    return "" if count is None else fixed(count).rstrip("0").rstrip(".")


def thousandths(text):
    whole, _, places = text.partition(".")
    return int(whole + places.ljust(3, "0"))


def tenths(count):
    return "" if count is None else f"{count // 10}.{count % 10}"


def write_snapshot(fleet, layout):
    number = short if layout.has_short_numbers else fixed
    order = [COLUMNS.index(name) if name in COLUMNS else -1 for name in layout.columns]
    encoding = "utf-8-sig" if layout.has_mark else "utf-8"
    with open("fleet.csv", "w", newline="", encoding=encoding) as file:
        out = csv.writer(file, lineterminator=layout.ending, quoting=layout.quoting)
        out.writerow(layout.columns)
        for s in fleet:
            numbers = number(s.capacity), number(s.rate), s.memory, s.used, number(s.age)
            cells = s.name, s.service, s.zone, *numbers, "7"
            out.writerow([cells[at] for at in order])


def total_at(weights, level):
    return sum([weight * level >> 31 for weight in weights if weight])


def deal(amount, weights):
    if amount == 0:
        return [0] * len(weights)

    whole = sum(weights)
    rounds, rest = divmod(amount, whole)
    low, high = rest * FULL // whole, min((rest + len(weights)) * FULL // whole + 1, FULL)
    while high - low > 1:
        middle = (low + high) // 2
        low, high = (middle, high) if total_at(weights, middle) <= rest else (low, middle)

    parts, left = [], rest - total_at(weights, low)
    for weight in weights:
        share = weight * low >> 31
        extra = min(left, (weight * (low + 1) >> 31) - share)
        parts.append(rounds * weight + share + extra)
        left -= extra
    return parts


def first_to_cross(servers, weights, question):
    """Yields up to five servers, each after the most that can move without taking it too far."""
    levels = sorted(
        (up((question.room(s) + 1) * FULL, s.capacity), at)
        for at, s in enumerate(servers)
        if weights[at]
    )
    for level, at in levels[:5]:
        most = level and total_at(weights[:at], level) + total_at(weights[at:], level - 1)
        yield most, servers[at]


def least_room(servers, roles, question):
    """Yields up to five servers, each after its room."""
    rooms = [
        (max(question.room(s), 0), s)
        for s, role in zip(servers, roles)
        if role in ("receiver", "full")
    ]
    yield from heapq.nsmallest(5, rooms, key=lambda each: Fraction(each[0], each[1].capacity))


@dataclasses.dataclass
class Answer:
    blocked: int = 0
    overloaded: int = 0
    services: list = dataclasses.field(default_factory=list)
    limiters: list = dataclasses.field(default_factory=list)
    notes: list = dataclasses.field(default_factory=list)
    forecast: list = dataclasses.field(default_factory=list)

    def add_service(self, name, servers, question):
        roles = [question.role(s) for s in servers]
        offers = [s.rate * (role == "source") for s, role in zip(servers, roles)]
        weights = [role == "receiver" and question.weight(s) for s, role in zip(servers, roles)]
        traffic = sum(offers)
        if question.spread == "room":
            safe = min(sum(weights), traffic)
            limiters = list(least_room(servers, roles, question)) if safe < traffic else []
        else:
            first = list(first_to_cross(servers, weights, question))
            safe = min(first[0][0], traffic) if first else 0
            limiters = [(most, s) for most, s in first if most < traffic]
        asked = traffic if question.tried is None else up(traffic * question.tried, 100)
        amount = asked if any(weights) and question.tried is not None else safe
        changes = [gain - loss for gain, loss in zip(deal(amount, weights), deal(amount, offers))]
        check_rules(servers, changes, amount, question)

        received = []
        for s, role, change in zip(servers, roles, changes):
            state = question.predict(s, change)
            if role == "receiver":
                received.append(state)
            rates = short(s.rate), short(change), short(s.rate + change)
            after = tenths(state.load), short(state.delay), tenths(state.memory)
            self.forecast.append([s.name, name, s.zone, role, *rates, *after, "+".join(state.past)])

        if "source" not in roles:
            return

        self.blocked += asked > safe
        self.overloaded += any(changes) and any(state.past for state in received)
        share = tenths(safe * 1000 // traffic) + "%" if traffic else "-"
        counted = ["receiver"] + ["full"] * (question.spread == "room") + ["stale"]
        counts = [str(roles.count(role)) for role in counted]
        self.services.append([name, short(traffic), short(safe), share, *counts, *peaks(received)])
        for most, s in limiters:
            past = "+".join(question.predict(s, question.room(s) + 1).past)
            now = question.predict(s, 0)
            percents = tenths(now.load) + "%", tenths(now.memory) + "%"
            self.limiters.append([name, s.name, s.zone, past, short(most), *percents])
        if traffic and not received:
            self.notes.append([f"{name} has no server that can receive traffic."])

    def headline(self, question):
        zones, count = ", ".join(question.zones), len(self.services)
        some = f"No: {self.blocked:,} of {count:,} service{'s' * (count != 1)} can't"
        if question.tried is not None:
            start = some if self.blocked else "Yes: every service can"
            shift = f"move {question.tried}% out of {zones}"
            return f"{start} {shift}. The peaks below are for that shift."
        if self.blocked:
            return f"{some} fully leave {zones}."
        return f"Yes: all traffic can leave {zones}."

    def report(self, question):
        """Returns each line's cells."""
        lines, title = [[self.headline(question)]], "The first servers to pass a limit:"
        service_columns, limiter_columns = SERVICE_COLUMNS.split(","), LIMITER_COLUMNS.split(",")
        if question.spread == "room":
            lines.append(["Spread by room, so each server needs its own weight."])
            service_columns.insert(5, "full")
            title, limiter_columns[4] = "The servers with the least room:", "room rps"

        lines += [[""], service_columns, *self.services]
        if self.limiters:
            lines += [[""], [title], limiter_columns]
        return lines + self.limiters + [[""]] * bool(self.notes) + self.notes


def peaks(states):
    if not states:
        return "-", "-", "-"
    loads, delays, memories, _ = zip(*states)
    delay = "unbounded" if None in delays else short(max(delays)) + "ms"
    return tenths(max(loads)) + "%", delay, tenths(max(memories)) + "%"


def check_rules(servers, changes, amount, question):
    """The program has to give these very changes, so this holds it to NOTES.md's rules too."""
    assert sum(changes) == 0 and sum(change for change in changes if change > 0) == amount
    for s, change in zip(servers, changes):
        if question.to and change > 0:
            assert s.name in question.to or s.zone in question.to, s
        if s.zone in question.zones:
            assert -s.rate <= change <= 0, s
        elif s.age > question.age or s.name in question.exclude or s.zone in question.exclude:
            assert change == 0, s
        else:
            assert change >= 0, s
            assert change == 0 or question.tried is not None or change <= question.room(s), s


def routes_for(forecast):
    """Totals the forecast's own rows, as a responder would."""
    rates, changes, balances = (collections.Counter() for _ in range(3))
    for _, service, zone, _, rate, change, *_ in forecast:
        rates[service, zone] += thousandths(rate)
        changes[service, zone] += thousandths(change)

    routes = []
    for key in sorted(changes, key=lambda key: (key[0].encode(), key[1].encode())):
        if change := changes[key]:
            balances[key[0]] += change
            routes.append([*key, short(rates[key]), short(change), short(rates[key] + change)])
    assert not any(balances.values())
    return routes


def answer_for(fleet, question):
    services, answer = collections.defaultdict(list), Answer()
    for s in fleet:
        services[s.service].append(s)
    for name in sorted(services):
        answer.add_service(name, services[name], question)

    if stale := sum(s.zone in question.zones and s.age > question.age for s in fleet):
        warning = "There may be more traffic to move than is shown."
        answer.notes.append([f"Stale readings in {', '.join(question.zones)}: {stale}. {warning}"])

    listed = {row[0] for row in answer.services}
    busy = (s for s in fleet if s.rate and s.service in listed)
    if blank := sum(question.role(s) == "no_capacity" for s in busy):
        warning = "This answer holds only if they're sent no more."
        answer.notes.append([f"Servers with traffic but no capacity or memory: {blank}. {warning}"])
    return answer


def run(snapshot, arguments, warnings="", **environment):
    with open("fleet.csv", "rb") as file:
        done = subprocess.run(
            [os.environ["PROGRAM"], snapshot, *arguments],
            stdin=file,
            capture_output=True,
            encoding="utf-8",
            timeout=30,
            env={**os.environ, **environment},
        )
    assert done.stderr == warnings, (arguments, done.stderr, warnings)
    return done.returncode, done.stdout


def expect_rows(found, expected, question):
    for row, wanted in itertools.zip_longest(found, expected):
        assert row == wanted, f"{question}\n   found: {row}\nexpected: {wanted}"


def check(fleet, question):
    """Asks about fleet.csv, and compares every cell of the report, forecast and routes."""
    answer, arguments = answer_for(fleet, question), question.arguments()
    code, report = run("fleet.csv", arguments + ["--forecast", "forecast.csv"])
    lines = (re.split("  +", line) for line in report.splitlines())
    expect_rows(lines, answer.report(question), question)
    assert code == (1 if answer.blocked else 0), question
    with open("forecast.csv", newline="", encoding="utf-8") as rows:
        expect_rows(csv.reader(rows), [FORECAST_COLUMNS] + answer.forecast, question)

    os.rename("forecast.csv", "alone.csv")
    both = ["--forecast", "forecast.csv", "--routes", "routes.csv"]
    warning = f"Unsafe routes. Services with a server past a limit: {answer.overloaded}.\n"
    warning *= answer.overloaded > 0
    assert run("fleet.csv", arguments + both, warning) == (code, report), question
    assert filecmp.cmp("alone.csv", "forecast.csv", shallow=False), question
    with open("routes.csv", newline="", encoding="utf-8") as file:
        routes = file.read()
    expected = [ROUTE_COLUMNS] + routes_for(answer.forecast)
    expect_rows(csv.reader(routes.splitlines()), expected, question)
    notes = "".join(f"{note}\n" for [note] in answer.notes)
    printed = run("-", arguments + ["--routes", "-"], notes + warning, STET_CORES="3")
    assert printed == (code, routes), question

    # With no forecast, the limiting servers' names are read from the snapshot again.
    for snapshot, cores in ("fleet.csv", "1"), ("fleet.csv", "3"), ("-", "2"):
        assert run(snapshot, arguments, STET_CORES=cores) == (code, report), (question, cores)
    return answer
