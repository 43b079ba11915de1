#!/usr/bin/env python3
# Checks that no kind of scenario takes far longer than its size calls for. Each is compared with a
# plain one, in processor time, so that the machine's speed and load don't matter.
import os
import resource
import subprocess


def seconds(text, exit_code=0):
    def used():
        usage = resource.getrusage(resource.RUSAGE_CHILDREN)
        return usage.ru_utime + usage.ru_stime

    before = used()
    command = [os.environ["PROGRAM"], "--list"]
    result = subprocess.run(command, input=text, text=True, capture_output=True, timeout=300)
    assert result.returncode == exit_code, result.stderr
    return used() - before


def check(name, text, plain_seconds):
    times = seconds(text) / plain_seconds
    print(f"{name}: {times:.1f} times as long as the plain scenario")
    assert times < 8, name


def check_bans(name, bans):
    """With channels to spare, bans cost little more than it takes to read them."""
    plain = "channels 2000\nreuse 3\ndemand 1 at 0,0 radius 57\n"
    text = plain + "".join(f"forbid {words} at 0,0 radius 57\n" for words in bans)
    check(name, text, seconds(plain) + seconds(text + "pin 2001 at 0,0", exit_code=1))


check_bans("every other channel is banned", range(1, 400, 2))
