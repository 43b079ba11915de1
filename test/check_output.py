#!/usr/bin/env python3
# Checks what the built program prints against the rules in README.md and NOTES.md, with none of its
# code. This covers what the proofs don't: reading the scenario and the air, and printing and saving
# the plan.
import functools
import itertools
import os
import random
import re
import subprocess
from collections import Counter, defaultdict, namedtuple
from pathlib import Path

ORIGIN = (0, 0)
CELL_COLUMNS = "cell demand assigned unmet channels"


def steps(a, b):
    q, r = a[0] - b[0], a[1] - b[1]
    return (abs(q) + abs(r) + abs(q + r)) // 2


def around(center, radius):
    span = range(-radius, radius + 1)
    return [(center[0] + q, center[1] + r) for q in span for r in span if abs(q + r) <= radius]


def to_cell(word):
    return tuple(map(int, word.split(",")))


def range_text(first, last):
    return f"{first}" if first == last else f"{first}-{last}"


def counted(count, noun):
    return f"{count:,} {noun}{'' if count == 1 else 's'}"


def cell_text(cell):
    return f"{cell[0]},{cell[1]}"


Area = namedtuple("Area", "text cells")


def single(cell):
    return Area(cell_text(cell), {cell})


def disc(center, radius):
    return Area(f"{cell_text(center)} radius {radius}", set(around(center, radius)))


def block(a, b):
    qs, rs = (range(min(ends), max(ends) + 1) for ends in zip(a, b))
    return Area(f"{cell_text(a)} to {cell_text(b)}", set(itertools.product(qs, rs)))


class Scenario:
    """A scenario's lines, and what they mean. Add the demand first, then bans, and then the rest."""

    def __init__(self, channel_count, reuse):
        self.channels, self.reuse = set(range(1, channel_count + 1)), reuse
        self.demand, self.forbidden, self.pins = {}, defaultdict(set), defaultdict(set)
        self.lattice, self.held = None, set()
        # Each line is kept with the cells whose demand it sets.
        self.lines = [(f"channels {channel_count}", set()), (f"reuse {reuse}", set())]
        self.mistakes = []  # Each is a text that has to be refused, and the line to blame.

    def add(self, line, is_valid):
        if is_valid:
            self.lines.append((line, set()))
        else:
            self.mistakes.append((self.text() + line, len(self.lines) + 1))
        return is_valid

    def add_demand(self, count, area):
        self.lines.append((f"demand {count} at {area.text}", area.cells))
        self.demand.update((cell, count) for cell in area.cells)

    def forbid(self, spans, area):
        channels = {channel for first, last in spans for channel in range(first, last + 1)}
        line = f"forbid {' '.join(range_text(*span) for span in spans)} at {area.text}"
        if self.add(line, channels <= self.channels and not area.cells.isdisjoint(self.demand)):
            for cell in area.cells:
                self.forbidden[cell] |= channels

    def pin(self, channels, cell):
        close = [self.pins[other] for other in around(cell, self.reuse - 1) if other != cell]
        allowed = self.channels.difference(self.forbidden[cell], *close)
        pins = self.pins[cell].union(channels)
        line = f"pin {' '.join(map(str, channels))} at {cell_text(cell)}"
        if self.add(line, pins <= allowed and len(pins) <= self.demand.get(cell, 0)):
            self.pins[cell] = pins

    def hold(self, area):
        if self.add(f"hold {area.text}", not area.cells.isdisjoint(self.demand)):
            self.held |= area.cells.intersection(self.demand)

    def set_lattice(self, u, v):
        is_valid = u[0] * v[1] != u[1] * v[0] and keeps_distance(u, v, self.reuse)
        if self.add(f"lattice {cell_text(u)} {cell_text(v)}", is_valid):
            self.lattice = (u, v)

    def text(self):
        return "".join(f"{line}\n" for line, _ in self.lines)

    def shuffled_text(self, rng):
        """Returns the same scenario in another order and layout. Only demand lines that overlap
        keep their order."""
        lines = []
        for line, cells in self.lines:
            overlaps = [index + 1 for index, (_, other) in enumerate(lines) if cells & other]
            lines.insert(rng.randint(max(overlaps, default=0), len(lines)), (line, cells))

        endings = ["\n", "\r\n", "\n\n  ", "# pin 1 at 0,0\n", "\n# demand 9 at 0,0\n"]
        spaced = [line.replace(" ", rng.choice([" ", "  ", "\t"])) for line, _ in lines]
        return "".join(line + rng.choice(endings) for line in spaced)


def run(text, *options):
    command = [os.environ["PROGRAM"], *options]
    return subprocess.run(command, input=text, text=True, capture_output=True, timeout=300)


def sections_of(text, *options):
    """Returns the lines of each section of the output."""
    result = run(text, *options)
    assert (result.returncode, result.stderr) == (0, ""), result
    return [section.splitlines() for section in result.stdout.split("\n\n")]


def table(lines, columns):
    """Returns the words of each row under a section's title and its columns."""
    assert lines[1].split() == columns.split()
    return [line.split() for line in lines[2:]]


def channels_of(labels, mark=""):
    return [int(label.rstrip("*+")) for label in labels if label != "-" and label.endswith(mark)]


def check_cells(scenario, rows):
    """Returns the channels of each cell."""
    assigned = {}
    for cell, demand, count, unmet, *labels in rows:
        cell = to_cell(cell)
        assigned[cell] = set(channels_of(labels))
        assert channels_of(labels) == sorted(assigned[cell])
        assert len(assigned[cell]) == int(count) and int(unmet) >= 0
        assert int(count) + int(unmet) == int(demand) == scenario.demand[cell]
        assert set(channels_of(labels, "*")) == scenario.pins[cell]

    assert len(rows) == len(assigned) == len(scenario.demand)
    for cell, channels in assigned.items():
        others = [other for other in around(cell, scenario.reuse - 1) if other != cell]
        close = [assigned.get(other, ()) for other in others]
        allowed = scenario.channels.difference(scenario.forbidden[cell], *close)
        assert channels <= allowed and len(channels) == min(scenario.demand[cell], len(allowed))
        if scenario.demand[cell] > 0 and not channels:
            check_dark_cell(scenario, assigned, cell)
    return assigned


def check_dark_cell(scenario, assigned, cell):
    """Each channel that the cell allows has to be one that a close cell can't spare."""
    kept = [
        assigned[other] if len(assigned[other]) == 1 else scenario.pins[other]
        for other in around(cell, scenario.reuse - 1)
        if other in assigned
    ]
    assert not scenario.channels.difference(scenario.forbidden[cell], *kept), cell


def repeats(u, v, a, b):
    """Says whether two cells are whole vectors apart."""
    q, r, area = a[0] - b[0], a[1] - b[1], u[0] * v[1] - u[1] * v[0]
    i, j = (q * v[1] - r * v[0]) // area, (r * u[0] - q * u[1]) // area
    return (i * u[0] + j * v[0], i * u[1] + j * v[1]) == (q, r)


def keeps_distance(u, v, reuse):
    return [cell for cell in around(ORIGIN, reuse - 1) if repeats(u, v, cell, ORIGIN)] == [ORIGIN]


def check_pattern(scenario, lines, map_rows):
    title = re.fullmatch(r"Pattern: repeats along (\S+) and (\S+) in (.+)", lines[0])
    u, v = to_cell(title[1]), to_cell(title[2])
    assert title[3] == counted(abs(u[0] * v[1] - u[1] * v[0]), "group")
    assert keeps_distance(u, v, scenario.reuse) and scenario.lattice in (None, (u, v))

    rows = table(lines, "group of cells channels")
    dealt = {to_cell(row[0]): [] if row[2:] == ["-"] else list(map(int, row[2:])) for row in rows}
    all_dealt = [channel for channels in dealt.values() for channel in channels]
    assert len(set(all_dealt)) == len(all_dealt) and set(all_dealt) <= scenario.channels

    # A cell is in just one group, and a + marks each channel that isn't its group's or pinned.
    members = defaultdict(list)
    for cell, _, _, _, *labels in map_rows:
        cell = to_cell(cell)
        [group] = [first for first in dealt if repeats(u, v, first, cell)]
        members[group].append(cell)
        patched = set(channels_of(labels)).difference(dealt[group], scenario.pins[cell])
        assert set(channels_of(labels, "+")) == patched

    assert [int(row[1]) for row in rows] == [len(members[first]) for first in dealt]
    for first, cells in members.items():
        assert first == min(cells, key=lambda cell: (steps(ORIGIN, cell), cell))


def check_closest(scenario, assigned, lines):
    users = defaultdict(set)
    for cell, channels in assigned.items():
        for channel in channels:
            users[channel].add(cell)

    unused = sorted(scenario.channels.difference(users))
    if unused:
        firsts = [channel for channel in unused if channel - 1 not in unused]
        lasts = [channel for channel in unused if channel + 1 not in unused]
        assert lines[-1] == "Unused channels: " + " ".join(map(range_text, firsts, lasts))
        lines = lines[:-1]

    assert lines[0] == "Closest reuse"
    rows = table(lines, "channel cells steps between")
    assert [int(row[0]) for row in rows] == sorted(users)
    for channel, count, distance, *between in rows:
        cells = users[int(channel)]
        assert int(count) == len(cells) and (distance == "-") == (len(cells) == 1)
        if distance == "-":
            assert between == ["not", "reused"]
            continue
        first, second = to_cell(between[0]), to_cell(between[2])
        assert {first, second} <= cells and steps(first, second) == int(distance) >= scenario.reuse
        if int(distance) > scenario.reuse:  # Anything closer than that is ruled out already.
            assert int(distance) == min(steps(a, b) for a in cells for b in cells if a != b)


def check(scenario, *options):
    """Checks every line that --list prints, apart from Changes, and returns the sections."""
    sections = sections_of(scenario.text(), "--list", *options)
    summary, pattern, cells, closest, unmet = sections
    rows = table(cells, CELL_COLUMNS)
    assigned = check_cells(scenario, rows)
    if "--from" not in options:
        check_pattern(scenario, pattern, rows)
    check_closest(scenario, assigned, closest)

    short = [row for row in rows if row[3] != "0"]
    if short:
        assert unmet[0] == "Unmet demand" and table(unmet, CELL_COLUMNS) == short
    else:
        assert unmet == ["Unmet demand: none"]

    demand, total = sum(scenario.demand.values()), sum(map(len, assigned.values()))
    sizes = f"{counted(len(assigned), 'cell')}, {counted(len(scenario.channels), 'channel')}"
    assert summary == [
        f"{sizes}, reuse distance {scenario.reuse}",
        f"Demand {demand:,} = {total:,} assigned + {demand - total:,} unmet",
    ]
    return sections


def check_drawing(scenario, listed, *options):
    """Checks that the drawing says what the list did."""
    sections = sections_of(scenario.text(), "--width", "60", *options)
    assert sections[:2] + sections[-2:] == listed[:2] + listed[-2:]

    drawn = {}
    for lines in sections[2:-2]:
        for y, line in enumerate(lines):
            for top in re.finditer(r"/( *-?\d+,-?\d+ *)(?=\\)", line):
                start, end = top.span(1)
                inside = lines[y + 1][start:end] + " " + lines[y + 2][start:end]
                drawn[top[1].strip()] = inside.split()

    has_crowded = sections[-3][0] == "Cells with too many channels to draw"
    crowded = table(sections[-3], CELL_COLUMNS) if has_crowded else []
    rows = table(listed[2], CELL_COLUMNS)
    assert all(row in rows for row in crowded)

    def words(row):
        _, _, assigned, unmet, *labels = row
        shown = [f"({assigned})"] if row in crowded else labels if assigned != "0" else []
        return shown + ([f"!{unmet}"] if unmet != "0" else [])

    assert drawn == {row[0]: words(row) for row in rows}


def check_mistakes(scenario):
    for text, line_number in scenario.mistakes:
        result = run(text)
        assert (result.returncode, result.stdout) == (1, ""), text
        assert result.stderr.startswith(f"hexplan: line {line_number}: "), (text, result.stderr)


def pairs_in(sections, mark=""):
    """Returns each cell of the map with each of its channels that has this mark."""
    rows = table(sections[2], CELL_COLUMNS)
    return {(to_cell(row[0]), channel) for row in rows for channel in channels_of(row[4:], mark)}


def saved_text(pairs):
    lines = itertools.groupby(sorted(pairs), key=lambda pair: pair[0])
    return "".join(f"{cell_text(cell)} {' '.join(str(c) for _, c in its)}\n" for cell, its in lines)


def users_near(scenario, pairs, cell, channel):
    return [other for other in around(cell, scenario.reuse - 1) if (other, channel) in pairs]


def keep(scenario, air):
    """Follows steps 1 and 2 in README.md. Returns what's then kept, and why the rest isn't."""
    kept = {(cell, channel) for cell, channels in scenario.pins.items() for channel in channels}
    counts, reasons = Counter(cell for cell, _ in kept), {}
    for cell, channel in sorted(air - kept, key=lambda pair: (pair[0] not in scenario.held, pair)):
        if cell not in scenario.demand:
            reasons[cell, channel] = "off the map"
        elif channel not in scenario.channels:
            reasons[cell, channel] = "no such channel"
        elif channel in scenario.forbidden[cell]:
            reasons[cell, channel] = "forbidden"
        elif users_near(scenario, kept, cell, channel):
            reasons[cell, channel] = "too close"
        elif counts[cell] == scenario.demand[cell]:
            reasons[cell, channel] = "over demand"
        else:
            kept.add((cell, channel))
            counts[cell] += 1
    return kept, reasons


def read_changes(lines):
    if lines == ["Changes: none"]:
        return {}
    rows = table(lines, "cell channel change")
    changes = {(to_cell(cell), int(channel)): " ".join(words) for cell, channel, *words in rows}
    assert list(changes) == sorted(changes) and len(changes) == len(rows) > 0
    added = list(changes.values()).count("added")
    cells = counted(len({cell for cell, _ in changes}), "cell")
    assert lines[0] == f"Changes: {len(rows) - added:,} dropped, {added:,} added, in {cells}"
    return changes


def check_no_move_is_left(scenario, plan, costly):
    """No short cell could win a channel by moves that leave the costly channels alone."""
    counts = Counter(cell for cell, _ in plan)

    def allowed(cell):
        return scenario.channels - scenario.forbidden[cell]

    @functools.cache
    def has_free_channel(cell):
        return any(not users_near(scenario, plan, cell, channel) for channel in allowed(cell))

    for cell, demand in scenario.demand.items():
        for channel in allowed(cell) if counts[cell] < demand else []:
            assert any(
                other == cell
                or channel in scenario.pins[other]
                or (other, channel) in costly
                or not has_free_channel(other)
                for other in users_near(scenario, plan, cell, channel)
            ), (cell, channel)


def untidy_text(air, rng):
    """Returns the same air in another order, with repeats and with lines that say nothing."""
    lines = [f"{cell_text(cell)} {channel}\n" for cell, channel in sorted(air)]
    lines += rng.sample(lines, len(lines) // 4) + ["# 0,0 1\n", "\r\n", "0,0\n"]
    rng.shuffle(lines)
    return "".join(lines)


def replan(scenario, air, allowance, rng):
    """Re-plans into the file "saved", checks what's true of any plan, and returns the sections.
    The list comes from an untidy air and the drawing from a tidy one, and they have to agree."""
    retune = ["--retune", str(allowance)]
    Path("saved").write_text(untidy_text(air, rng))
    listed = check(scenario, "--from", "saved", "--save", "saved", *retune)
    Path("air").write_text(saved_text(air))
    check_drawing(scenario, listed, "--from", "air", *retune)
    return listed


def check_saved(scenario, plan, name):
    """The file has just this plan, and re-planning from it changes nothing."""
    assert Path(name).read_text() == saved_text(plan)
    assert sections_of(scenario.text(), "--from", name)[1] == ["Changes: none"]


def check_changes(air, plan, changes, listed):
    """Making the changes to the air gives the plan, and a + marks each new, unpinned channel."""
    assert set(changes) == air ^ plan
    assert {pair for pair, words in changes.items() if words == "added"} == plan - air
    assert pairs_in(listed, "+") == plan - air - pairs_in(listed, "*")


def close_to_dark_cells(scenario, pairs):
    """Returns the cells that are closer than the reuse distance to one that these leave dark."""
    lit = {cell for cell, _ in pairs}
    dark = [cell for cell, demand in scenario.demand.items() if demand > 0 and cell not in lit]
    return {other for cell in dark for other in around(cell, scenario.reuse - 1)}


def check_reasons(scenario, kept, drop_reasons, changes):
    """A channel is given up only near a cell that was dark after step 2. Any other that's gone,
    and wasn't moved, has the reason that step 2 had for dropping it."""
    may_give_up = close_to_dark_cells(scenario, kept)
    for (cell, channel), words in changes.items():
        if words == "given up":
            assert cell in may_give_up, (cell, channel)
        elif words not in ("added", "moved"):
            assert words == drop_reasons[cell, channel], (cell, channel)


def check_losses(scenario, kept, plan):
    """A cell ends with fewer channels than it had after step 2 only near one that was then dark."""
    losses = Counter(cell for cell, _ in kept) - Counter(cell for cell, _ in plan)
    assert set(losses) <= close_to_dark_cells(scenario, kept), losses


def check_moves(scenario, air, allowance, plan, changes):
    """The moves fit the allowance and spare held cells, and none is left that's sure to fit."""
    moved = {pair for pair, words in changes.items() if words == "moved"}
    held = {pair for pair in air if pair[0] in scenario.held}
    assert len(moved) <= allowance and moved.isdisjoint(held)
    check_no_move_is_left(scenario, plan, costly=air if allowance < len(air) else held)


def check_replan(scenario, air, allowance, rng):
    """Checks a re-plan from this air against each rule, and returns its changes."""
    listed = replan(scenario, air, allowance, rng)
    plan, changes = pairs_in(listed), read_changes(listed[1])
    kept, drop_reasons = keep(scenario, air)

    check_saved(scenario, plan, "saved")
    check_changes(air, plan, changes, listed)
    check_reasons(scenario, kept, drop_reasons, changes)
    check_losses(scenario, kept, plan)
    check_moves(scenario, air, allowance, plan, changes)
    return changes


def add_holds(scenario, rng):
    """Holds some cells, and checks that a plan that's made afresh takes no notice."""
    afresh = sections_of(scenario.text(), "--list", "--save", "afresh")
    scenario.mistakes.clear()
    for cell in rng.choices(sorted(scenario.demand), k=rng.randint(1, 5)):
        near = rng.choice(around(cell, 2))
        scenario.hold(rng.choice([single(near), disc(near, rng.randint(0, 6)), block(cell, near)]))

    check_mistakes(scenario)
    assert sections_of(scenario.shuffled_text(rng), "--list", "--save", "saved") == afresh
    assert Path("saved").read_text() == Path("afresh").read_text()


def check_replans(scenario, listed, rng):
    """Re-plans a scenario from its own plan, and then from a damaged one after an edit, without
    holds and with them. Returns each kind of change that it saw, and whether its cell was held."""
    air = pairs_in(listed)
    assert sections_of(scenario.text(), "--list", "--save", "air") == listed
    check_saved(scenario, air, "air")

    cells = sorted(scenario.demand)
    free = [cell for cell in cells if not scenario.pins[cell]] + [(-50, 50)]
    for cell in rng.choices(free, k=4):
        scenario.add_demand(rng.randint(0, 5), single(cell))
    for cell in rng.choices(free, k=rng.randint(0, 9)):
        scenario.forbid([sorted(rng.choices(sorted(scenario.channels), k=2))], single(cell))

    share = rng.choice([0, 0.1, 0.9])
    air = {pair for pair in sorted(air) if rng.random() >= share}
    for cell in rng.choices(cells, k=int(share * len(cells))):
        air.add((rng.choice(around(cell, 1)), rng.randint(1, len(scenario.channels) + 1)))
    changes = check_replan(scenario, air, rng.choice([0, 0, 1, 2, 5, 1_000_000_000]), rng)
    kinds = {(words, False) for words in changes.values()}

    add_holds(scenario, rng)
    changes = check_replan(scenario, air, rng.choice([0, 2, 1_000_000_000, 1_000_000_000]), rng)
    return kinds | {(words, True) for (cell, _), words in changes.items() if cell in scenario.held}


def draw_scenario(rng):
    channel_count = rng.randint(1, 30)
    scenario = Scenario(channel_count, reuse=rng.randint(1, 5))

    def near(cell, reach):
        return (cell[0] + rng.randint(-reach, reach), cell[1] + rng.randint(-reach, reach))

    def area(cell, reach):
        shapes = [single(cell), disc(cell, rng.randint(0, reach)), block(cell, near(cell, reach))]
        return rng.choices(shapes, weights=[1, 3, 3])[0]

    def channel():
        return rng.randint(1, channel_count + 1)  # The last of these doesn't exist.

    def span():
        first = channel()
        return sorted([first, rng.choice([first, channel()])])

    def some(draw):
        return [draw() for _ in range(rng.randint(1, 3))]

    middle = rng.choice([ORIGIN, ORIGIN, (999_999_900, -999_999_900)])
    for _ in range(rng.randint(1, 5)):
        scenario.add_demand(rng.randint(0, 5), area(near(middle, 8), 6))
    cells = sorted(scenario.demand)
    for _ in range(rng.randint(0, 4)):
        scenario.forbid(some(span), area(near(rng.choice(cells), 1), rng.choice([3, 20])))
    for _ in range(rng.randint(0, 12)):
        scenario.pin(some(channel), near(rng.choice(cells), rng.choice([0, 0, 0, 1])))
    if rng.random() < 0.5:
        scenario.set_lattice(near(ORIGIN, 6), near(ORIGIN, 6))
    return scenario


def draw_busy_region(rng):
    """In most of these, patching leaves dark cells that can take a channel."""
    scenario = Scenario(16, reuse=4)
    scenario.add_demand(2, disc(ORIGIN, 10))
    cells = sorted(scenario.demand)
    for _ in range(6):
        scenario.add_demand(rng.randint(0, 4), disc(rng.choice(cells), rng.randint(0, 3)))
    for _ in range(8):
        first = rng.randint(1, 10)
        scenario.forbid([(first, first + 6)], disc(rng.choice(cells), rng.randint(0, 3)))
    for _ in range(6):
        scenario.pin([rng.randint(1, 16)], rng.choice(cells))
    return scenario


kinds_of_change = set()
for seed in range(240):
    rng = random.Random(seed)
    scenario = draw_scenario(rng) if seed < 200 else draw_busy_region(rng)
    shuffled = scenario.shuffled_text(rng)
    try:
        listed = check(scenario)
        check_drawing(scenario, listed)
        check_mistakes(scenario)
        assert sections_of(shuffled, "--list") == listed, shuffled
        kinds_of_change.update(check_replans(scenario, listed, rng))
    except Exception:
        print(scenario.text())
        raise

# A held cell has every kind of change but `moved` and `off the map`.
assert Counter(is_held for _, is_held in kinds_of_change) == {False: 8, True: 6}, kinds_of_change

# The two cells in the middle have too many channels to draw.
crowded = Scenario(40, reuse=2)
crowded.add_demand(1, disc(ORIGIN, 2))
crowded.add_demand(20, block(ORIGIN, (1, 0)))
check_drawing(crowded, check(crowded))

# 0,1 moves from channel 1 to 3, and then loses that to the dark 0,2. It never had 3 on the air, so
# it ends with fewer channels though nothing is listed as given up.
column = Scenario(3, reuse=2)
column.add_demand(2, block(ORIGIN, (0, 3)))
column.forbid([(2, 3)], single(ORIGIN))
column.forbid([(1, 1)], single((0, 2)))
changes = check_replan(column, {((0, 1), 1), ((0, 1), 2)}, 1, random.Random(0))
assert [words for (cell, _), words in changes.items() if cell == (0, 1)] == ["moved"]
assert "given up" not in changes.values()

# About 100,000 cells, with a region that wants more than there is.
large = Scenario(24, reuse=3)
large.add_demand(2, disc(ORIGIN, 182))
large.add_demand(5, disc((9, 9), 40))
large.forbid([(1, 3)], disc((-100, 0), 20))
large.pin([7], (3, 3))
air = pairs_in(check(large))
large.forbid([(1, 14)], disc((60, 0), 15))
large.add_demand(2, block((150, -100), (200, 0)))
assert len(check_replan(large, air, 100, random.Random(0))) > 2000
