#!/usr/bin/env python3
# Checks what the built program prints against the rules in NOTES.md, with none of its code. This
# covers what the proofs don't: reading the scenario and printing the plan.
import os
import random
import re
import subprocess
from collections import defaultdict


def steps(a, b):
    q, r = a[0] - b[0], a[1] - b[1]
    return (abs(q) + abs(r) + abs(q + r)) // 2


def around(center, radius):
    span = range(-radius, radius + 1)
    return [(center[0] + q, center[1] + r) for q in span for r in span if abs(q + r) <= radius]


def to_cell(word):
    return tuple(map(int, word.split(",")))


class Scenario:
    def __init__(self, channel_count, reuse):
        self.channels, self.reuse = set(range(1, channel_count + 1)), reuse
        self.demand, self.forbidden, self.pins = {}, defaultdict(set), defaultdict(set)
        self.text = f"channels {channel_count}\nreuse {reuse}\n"

    def add_demand(self, count, center, radius):
        self.text += f"demand {count} at {center[0]},{center[1]} radius {radius}\n"
        self.demand.update((cell, count) for cell in around(center, radius))

    def forbid(self, first, last, center, radius):
        self.text += f"forbid {first}-{last} at {center[0]},{center[1]} radius {radius}\n"
        for cell in around(center, radius):
            self.forbidden[cell].update(range(first, last + 1))

    def pin_if_allowed(self, channel, cell):
        is_clear = all(channel not in self.pins[other] for other in around(cell, self.reuse - 1))
        has_room = len(self.pins[cell]) < self.demand[cell]
        if is_clear and has_room and channel not in self.forbidden[cell]:
            self.text += f"pin {channel} at {cell[0]},{cell[1]}\n"
            self.pins[cell].add(channel)


def run(scenario, *options):
    command = [os.environ["PROGRAM"], *options]
    return subprocess.check_output(command, input=scenario.text, text=True, timeout=300)


def check_cells(scenario, rows):
    """Returns the channels of each cell."""
    held = {}
    for cell, demand, assigned, unmet, *labels in rows:
        cell = to_cell(cell)
        held[cell] = {int(label.rstrip("*+")) for label in labels if label != "-"}
        assert len(held[cell]) == int(assigned) and int(unmet) >= 0
        assert int(assigned) + int(unmet) == int(demand) == scenario.demand[cell]
        assert {int(label[:-1]) for label in labels if label[-1] == "*"} == scenario.pins[cell]

    assert len(rows) == len(held) == len(scenario.demand)
    for cell, channels in held.items():
        close = [held.get(other, ()) for other in around(cell, scenario.reuse - 1) if other != cell]
        allowed = scenario.channels.difference(scenario.forbidden[cell], *close)
        assert channels <= allowed and len(channels) == min(scenario.demand[cell], len(allowed))
    return held


def check_closest(scenario, held, rows):
    users = defaultdict(set)
    for cell, channels in held.items():
        for channel in channels:
            users[channel].add(cell)

    assert [int(row[0]) for row in rows] == sorted(users)
    for channel, count, distance, *between in rows:
        cells = users[int(channel)]
        assert int(count) == len(cells) and (distance == "-") == (len(cells) == 1)
        if distance == "-":
            continue
        first, second = to_cell(between[0]), to_cell(between[2])
        assert {first, second} <= cells and steps(first, second) == int(distance) >= scenario.reuse
        if int(distance) > scenario.reuse:  # Anything closer than that is ruled out already.
            assert int(distance) == min(steps(a, b) for a in cells for b in cells if a != b)


def check(scenario):
    """Returns the rows of the map."""
    sections = [section.splitlines() for section in run(scenario, "--list").split("\n\n")]
    _, cells, closest, unmet = [[line.split() for line in lines[2:]] for lines in sections[1:]]
    held = check_cells(scenario, cells)
    check_closest(scenario, held, [row for row in closest if row[0] != "Unused"])
    assert unmet == [row for row in cells if row[3] != "0"]
    demand, assigned = sum(scenario.demand.values()), sum(map(len, held.values()))
    totals = f"Demand {demand:,} = {assigned:,} assigned + {demand - assigned:,} unmet"
    assert sections[0][1] == totals
    return cells


def check_drawing(scenario, rows):
    lines = run(scenario, "--width", "60").splitlines()
    drawn = {}
    for y, line in enumerate(lines):
        for top in re.finditer(r"/( *-?\d+,-?\d+ *)(?=\\)", line):
            start, end = top.span(1)
            inside = lines[y + 1][start:end] + " " + lines[y + 2][start:end]
            drawn[top[1].strip()] = inside.split()

    def words(assigned, unmet, labels):
        return (labels if assigned != "0" else []) + ([f"!{unmet}"] if unmet != "0" else [])

    assert drawn == {row[0]: words(row[2], row[3], row[4:]) for row in rows}


for seed in range(150):
    rng = random.Random(seed)
    channel_count = rng.randint(1, 30)
    scenario = Scenario(channel_count, reuse=rng.randint(1, 5))
    for _ in range(rng.randint(1, 5)):
        center = (rng.randint(-8, 8), rng.randint(-8, 8))
        scenario.add_demand(rng.randint(0, 5), center, rng.randint(0, 5))
    cells = list(scenario.demand)
    for _ in range(rng.randint(0, 4)):
        first, last = sorted(rng.randint(1, channel_count) for _ in range(2))
        scenario.forbid(first, last, rng.choice(cells), rng.randint(0, 3))
    for _ in range(rng.randint(0, 8)):
        scenario.pin_if_allowed(rng.randint(1, channel_count), rng.choice(cells))
    try:
        check_drawing(scenario, check(scenario))
    except AssertionError:
        print(scenario.text)
        raise

# About 100,000 cells, with a region that wants more than there is.
large = Scenario(24, reuse=3)
large.add_demand(2, (0, 0), 182)
large.add_demand(5, (9, 9), 40)
large.forbid(1, 3, (-100, 0), 20)
large.pin_if_allowed(7, (3, 3))
check(large)
