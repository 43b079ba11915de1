#!/usr/bin/env python3
# Checks what the built program prints against the rules in NOTES.md, with none of its code. This
# covers what the proofs don't: reading the scenario and printing the plan.
import os
import random
import re
import subprocess
from collections import defaultdict

ORIGIN = (0, 0)
CELL_COLUMNS = "cell demand assigned unmet channels"


def steps(a, b):
    q, r = a[0] - b[0], a[1] - b[1]
    return (abs(q) + abs(r) + abs(q + r)) // 2


def around(center, radius):
    span = range(-radius, radius + 1)
    return [(center[0] + q, center[1] + r) for q in span for r in span if abs(q + r) <= radius]


def to_cell(word):
    return tuple(map(int, word.split(",")))


def range_text(first, last):
    return f"{first}" if first == last else f"{first}-{last}"


def counted(count, noun):
    return f"{count:,} {noun}{'' if count == 1 else 's'}"


class Scenario:
    def __init__(self, channel_count, reuse):
        self.channels, self.reuse = set(range(1, channel_count + 1)), reuse
        self.demand, self.forbidden, self.pins = {}, defaultdict(set), defaultdict(set)
        self.text = f"channels {channel_count}\nreuse {reuse}\n"

    def add_demand(self, count, center, radius):
        self.text += f"demand {count} at {center[0]},{center[1]} radius {radius}\n"
        self.demand.update((cell, count) for cell in around(center, radius))

    def forbid(self, first, last, center, radius):
        self.text += f"forbid {first}-{last} at {center[0]},{center[1]} radius {radius}\n"
        for cell in around(center, radius):
            self.forbidden[cell].update(range(first, last + 1))

    def pin_if_allowed(self, channel, cell):
        is_clear = all(channel not in self.pins[other] for other in around(cell, self.reuse - 1))
        has_room = len(self.pins[cell]) < self.demand[cell]
        if is_clear and has_room and channel not in self.forbidden[cell]:
            self.text += f"pin {channel} at {cell[0]},{cell[1]}\n"
            self.pins[cell].add(channel)


def run(scenario, *options):
    """Returns the lines of each section of the output."""
    command = [os.environ["PROGRAM"], *options]
    output = subprocess.check_output(command, input=scenario.text, text=True, timeout=300)
    return [section.splitlines() for section in output.split("\n\n")]


def table(lines, columns):
    """Returns the words of each row under a section's title and its columns."""
    assert lines[1].split() == columns.split()
    return [line.split() for line in lines[2:]]


def channels_of(labels, mark=""):
    return [int(label.rstrip("*+")) for label in labels if label != "-" and label.endswith(mark)]


def check_cells(scenario, rows):
    """Returns the channels of each cell."""
    held = {}
    for cell, demand, assigned, unmet, *labels in rows:
        cell = to_cell(cell)
        held[cell] = set(channels_of(labels))
        assert channels_of(labels) == sorted(held[cell])
        assert len(held[cell]) == int(assigned) and int(unmet) >= 0
        assert int(assigned) + int(unmet) == int(demand) == scenario.demand[cell]
        assert set(channels_of(labels, "*")) == scenario.pins[cell]

    assert len(rows) == len(held) == len(scenario.demand)
    for cell, channels in held.items():
        close = [held.get(other, ()) for other in around(cell, scenario.reuse - 1) if other != cell]
        allowed = scenario.channels.difference(scenario.forbidden[cell], *close)
        assert channels <= allowed and len(channels) == min(scenario.demand[cell], len(allowed))
    return held


def repeats(u, v, a, b):
    """Says whether two cells are whole vectors apart."""
    q, r, area = a[0] - b[0], a[1] - b[1], u[0] * v[1] - u[1] * v[0]
    i, j = (q * v[1] - r * v[0]) // area, (r * u[0] - q * u[1]) // area
    return (i * u[0] + j * v[0], i * u[1] + j * v[1]) == (q, r)


def keeps_distance(u, v, reuse):
    return [cell for cell in around(ORIGIN, reuse - 1) if repeats(u, v, cell, ORIGIN)] == [ORIGIN]


def check_pattern(scenario, lines, map_rows):
    title = re.fullmatch(r"Pattern: repeats along (\S+) and (\S+) in (.+)", lines[0])
    u, v = to_cell(title[1]), to_cell(title[2])
    assert title[3] == counted(abs(u[0] * v[1] - u[1] * v[0]), "group")
    assert keeps_distance(u, v, scenario.reuse)

    rows = table(lines, "group of cells channels")
    dealt = {to_cell(row[0]): [] if row[2:] == ["-"] else list(map(int, row[2:])) for row in rows}
    all_dealt = [channel for channels in dealt.values() for channel in channels]
    assert len(set(all_dealt)) == len(all_dealt) and set(all_dealt) <= scenario.channels

    # A cell is in just one group, and a + marks each channel that isn't its group's or pinned.
    members = defaultdict(list)
    for cell, _, _, _, *labels in map_rows:
        cell = to_cell(cell)
        [group] = [first for first in dealt if repeats(u, v, first, cell)]
        members[group].append(cell)
        patched = set(channels_of(labels)).difference(dealt[group], scenario.pins[cell])
        assert set(channels_of(labels, "+")) == patched

    assert [int(row[1]) for row in rows] == [len(members[first]) for first in dealt]
    for first, cells in members.items():
        assert first == min(cells, key=lambda cell: (steps(ORIGIN, cell), cell))


def check_closest(scenario, held, lines):
    users = defaultdict(set)
    for cell, channels in held.items():
        for channel in channels:
            users[channel].add(cell)

    unused = sorted(scenario.channels.difference(users))
    if unused:
        firsts = [channel for channel in unused if channel - 1 not in unused]
        lasts = [channel for channel in unused if channel + 1 not in unused]
        assert lines[-1] == "Unused channels: " + " ".join(map(range_text, firsts, lasts))
        lines = lines[:-1]

    assert lines[0] == "Closest reuse"
    rows = table(lines, "channel cells steps between")
    assert [int(row[0]) for row in rows] == sorted(users)
    for channel, count, distance, *between in rows:
        cells = users[int(channel)]
        assert int(count) == len(cells) and (distance == "-") == (len(cells) == 1)
        if distance == "-":
            assert between == ["not", "reused"]
            continue
        first, second = to_cell(between[0]), to_cell(between[2])
        assert {first, second} <= cells and steps(first, second) == int(distance) >= scenario.reuse
        if int(distance) > scenario.reuse:  # Anything closer than that is ruled out already.
            assert int(distance) == min(steps(a, b) for a in cells for b in cells if a != b)


def check(scenario):
    """Checks every line that --list prints, and returns the sections."""
    sections = run(scenario, "--list")
    summary, pattern, cells, closest, unmet = sections
    rows = table(cells, CELL_COLUMNS)
    held = check_cells(scenario, rows)
    check_pattern(scenario, pattern, rows)
    check_closest(scenario, held, closest)

    short = [row for row in rows if row[3] != "0"]
    if short:
        assert unmet[0] == "Unmet demand" and table(unmet, CELL_COLUMNS) == short
    else:
        assert unmet == ["Unmet demand: none"]

    demand, assigned = sum(scenario.demand.values()), sum(map(len, held.values()))
    sizes = f"{counted(len(held), 'cell')}, {counted(len(scenario.channels), 'channel')}"
    assert summary == [
        f"{sizes}, reuse distance {scenario.reuse}",
        f"Demand {demand:,} = {assigned:,} assigned + {demand - assigned:,} unmet",
    ]
    return sections


def check_drawing(scenario, listed):
    """Checks that the drawing says what the list did."""
    sections = run(scenario, "--width", "60")
    assert sections[:2] + sections[-2:] == listed[:2] + listed[-2:]

    drawn = {}
    for lines in sections[2:-2]:
        for y, line in enumerate(lines):
            for top in re.finditer(r"/( *-?\d+,-?\d+ *)(?=\\)", line):
                start, end = top.span(1)
                inside = lines[y + 1][start:end] + " " + lines[y + 2][start:end]
                drawn[top[1].strip()] = inside.split()

    has_crowded = sections[-3][0] == "Cells with too many channels to draw"
    crowded = table(sections[-3], CELL_COLUMNS) if has_crowded else []
    rows = table(listed[2], CELL_COLUMNS)
    assert all(row in rows for row in crowded)

    def words(row):
        _, _, assigned, unmet, *labels = row
        shown = [f"({assigned})"] if row in crowded else labels if assigned != "0" else []
        return shown + ([f"!{unmet}"] if unmet != "0" else [])

    assert drawn == {row[0]: words(row) for row in rows}


for seed in range(150):
    rng = random.Random(seed)
    channel_count = rng.randint(1, 30)
    scenario = Scenario(channel_count, reuse=rng.randint(1, 5))
    for _ in range(rng.randint(1, 5)):
        center = (rng.randint(-8, 8), rng.randint(-8, 8))
        scenario.add_demand(rng.randint(0, 5), center, rng.randint(0, 5))
    cells = list(scenario.demand)
    for _ in range(rng.randint(0, 4)):
        first, last = sorted(rng.randint(1, channel_count) for _ in range(2))
        scenario.forbid(first, last, rng.choice(cells), rng.randint(0, 3))
    for _ in range(rng.randint(0, 8)):
        scenario.pin_if_allowed(rng.randint(1, channel_count), rng.choice(cells))
    try:
        check_drawing(scenario, check(scenario))
    except Exception:
        print(scenario.text)
        raise

# The two cells in the middle have too many channels to draw.
crowded = Scenario(40, reuse=2)
crowded.add_demand(1, ORIGIN, 2)
crowded.add_demand(20, ORIGIN, 0)
crowded.add_demand(20, (1, 0), 0)
check_drawing(crowded, check(crowded))

# About 100,000 cells, with a region that wants more than there is.
large = Scenario(24, reuse=3)
large.add_demand(2, (0, 0), 182)
large.add_demand(5, (9, 9), 40)
large.forbid(1, 3, (-100, 0), 20)
large.pin_if_allowed(7, (3, 3))
check(large)
