#!/usr/bin/env python3
# Checks that no kind of scenario takes far longer than its size calls for. Each is compared with a
# plain one, in processor time, so that the machine's speed and load don't matter.
import os
import random
import resource
import subprocess
from pathlib import Path

too_slow = []


def seconds(text, *options, exit_code=0):
    def used():
        usage = resource.getrusage(resource.RUSAGE_CHILDREN)
        return usage.ru_utime + usage.ru_stime

    before = used()
    command = [os.environ["PROGRAM"], "--list", *options]
    result = subprocess.run(command, input=text, text=True, capture_output=True, timeout=300)
    assert result.returncode == exit_code, result.stderr
    return used() - before


def judge(name, times, limit):
    print(f"{name}: {times:.1f} times as long as the plain scenario")
    if times > limit:
        too_slow.append(name)


def check(name, text, plain_seconds, *options):
    judge(name, seconds(text, *options) / plain_seconds, limit=8)


def check_bans(name, bans):
    """With channels to spare, bans cost little more than it takes to read them."""
    plain = "channels 2000\nreuse 3\ndemand 1 at 0,0 radius 57\n"
    text = plain + "".join(f"forbid {words} at 0,0 radius 57\n" for words in bans)
    check(name, text, seconds(plain) + seconds(text + "pin 2001 at 0,0", exit_code=1))


check_bans("every other channel is banned", range(1, 400, 2))
check_bans("a run of channels, one by one", [" ".join(map(str, range(1, 601)))])
check_bans("a run of channels, backward", range(600, 0, -1))
check_bans("the same ban again and again", ["5-9"] * 300)
for seed in range(2):
    rng = random.Random(seed)
    firsts = [rng.randint(1, 1500) for _ in range(300)]
    check_bans(f"drawn bans {seed}", [f"{first}-{first + rng.randint(0, 5)}" for first in firsts])


def check_demand(name, demand_of):
    """An uneven shortage costs about as much as an even one, where each cell tries each channel."""
    setting = "channels 3200\nreuse 3\n"
    lines = [f"demand {demand_of(q, r)} at {q},{r}\n" for q in range(10) for r in range(10)]
    check(name, setting + "".join(lines), seconds(setting + "demand 550 at 0,0 to 9,9"))


rng = random.Random(1)
check_demand("every cell has its own demand", lambda q, r: rng.randint(0, 800))
check_demand("a busy town", lambda q, r: 2000 if 3 <= q <= 6 and 3 <= r <= 6 else 200)
check_demand("demand that rises across the map", lambda q, r: 50 * (q + r))
for number in range(4):
    levels = [rng.randint(0, 1200) for _ in range(3)]
    check_demand(f"drawn levels {number}", lambda q, r: rng.choice(levels))


def check_dark_cells():
    """Serving thousands of dark cells costs about as much as a shortage that leaves none."""
    plain = "channels 4\nreuse 2\ndemand 2 at 0,0 to 200,200\n"
    rng = random.Random(2)
    cells = [f"{rng.randint(0, 200)},{rng.randint(0, 200)}" for _ in range(8000)]
    bans = [f"forbid {rng.choice(['1-2', '2-3', '3-4'])} at {cell}\n" for cell in cells]
    check("many dark cells", plain + "".join(bans), seconds(plain))


check_dark_cells()


def check_pins(name, plain, cells):
    """Pinning these cells to what they were given takes at most about twice as long. Says whether
    the plan stayed the same, which it needn't."""
    seconds(plain, "--save", "unpinned")
    given = dict(line.split(" ", 1) for line in Path("unpinned").read_text().splitlines())
    pins = "".join(f"pin {given[f'{q},{r}']} at {q},{r}\n" for q, r in cells)

    # A shared machine's speed can halve from one run to the next, so a pair has a few tries.
    for _ in range(3):
        times = seconds(plain + pins, "--save", "pinned") / seconds(plain, "--save", "unpinned")
        if times <= 2.5:
            break
    judge(name, times, limit=2.5)
    return Path("pinned").read_text() == Path("unpinned").read_text()


def disc(q, r, radius):
    span = range(-radius, radius + 1)
    return [(q + right, r + down) for right in span for down in span if abs(right + down) <= radius]


gateway = "channels 512\nreuse 3\ndemand 1 at 1,1 to 400,400\ndemand 400 at 5,5\n"
wide = "channels 1000\nreuse 20\ndemand 3 at 1,1 to 400,400\n"
assert check_pins("a pinned gateway", gateway, [(5, 5)])
assert check_pins("a pinned town", wide, disc(100, 100, 5))
check_pins("a pinned region", wide, disc(200, 200, 80))
hub = "channels 200000\nreuse 2\ndemand 1 at 1,1 to 200,200\ndemand 150000 at 5,5\n"
check_pins("a very busy cell that's pinned", hub, [(5, 5)])
for seed in range(4):
    rng = random.Random(seed)
    cells = [(rng.randint(1, 300), rng.randint(1, 300)) for _ in range(rng.choice([300, 3000]))]
    reuse, demand = rng.choice([(4, 10), (10, 4), (20, 3), (30, 2)])
    plain = f"channels 2000\nreuse {reuse}\ndemand {demand} at 1,1 to 300,300\n"
    plain += "".join(f"demand 50 at {q},{r}\n" for q, r in cells[:3])
    check_pins(f"scattered pins {seed}", plain, cells)


def check_replan(name, before, after, plain=None):
    """Re-planning costs about as much as planning afresh."""
    seconds(before, "--save", "air")
    plain_seconds = seconds(plain or after)
    for allowance in ["0", "1000000000"]:
        options = ["--from", "air", "--retune", allowance]
        check(f"{name}, with --retune {allowance}", after, plain_seconds, *options)


def square(channel_count, reuse, side=250):
    return f"channels {channel_count}\nreuse {reuse}\ndemand 2 at 1,1 to {side},{side}\n"


check_replan("a new ban", square(14, 3), square(14, 3) + "forbid 1-4 at 9,9 radius 2")
check_replan("a larger map", square(14, 3, side=100), square(14, 3))
check_replan("an unchanged shortage", square(12, 3), square(12, 3))
busy = "channels 200000\nreuse 2\ndemand 1 at 0,0 radius 3\ndemand 150000 at 0,0\n"
check_replan("a very busy cell", busy, busy + "demand 100000 at 0,0")

# What's kept of this air leaves a shortage all over the map, so it's compared with one. Each win
# then leads to the next, along the map's edge.
check_replan("a longer reuse distance", square(24, 3), square(24, 4), plain=square(20, 4))

# Holds cost little, even if there are many, or they leave dark cells nothing else to take.
holds = "".join(f"hold {q},{r} radius 6\n" for q in range(1, 250, 5) for r in range(1, 250, 5))
check_replan("many holds", square(14, 3), square(14, 3) + holds)
short = square(4, 2, side=200)
bans = "".join(f"forbid 1-2 at {q},{r}\n" for q in range(1, 200, 3) for r in range(1, 200, 2))
check_replan("dark cells among held ones", short, short + bans + "hold 0,0 radius 1000000000")

# Without --retune, one cell would stay dark here, and a lattice with a vast shortage would be tried.
Path("air").write_text("-50,0 1\n")
boxed_in = wide + "demand 1 at -50,0 to -50,1\nforbid 2-1000 at -50,1\n"
check("a cell that needs a retune", boxed_in, seconds(boxed_in), "--from", "air", "--retune", "1")

assert not too_slow, too_slow
