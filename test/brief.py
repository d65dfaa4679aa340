#!/usr/bin/env python3
"""Draws steady rotors from README.md's range whose blockage is brief. Each has to be found within
twelve cycles, and with whole blocks to stay found."""
import math
import random
import re
import subprocess
from pathlib import Path

from harness import fetch_command, serving

MICROSECONDS = {"ms": 1000, "s": 1_000_000}


def misses(rng):
    """Returns the fetch's options and what it printed, if that's wrong."""
    airtime, slice_size = rng.randrange(1000, 32_000), rng.choice([1024, 1024, 1024, 512, 256, 128])
    slice_time = math.ceil(airtime * (1024 + 19 * slice_size) / 20_480)
    period = rng.randrange(200 * slice_time, 1024 * slice_time)
    blockage = math.ceil(period * 0.01 * 3 ** (rng.random() ** 2))
    Path("map").write_bytes(rng.randbytes(max(12 * period // airtime, 1000) * 1024))

    options = f"--airtime {airtime}us --slice {slice_size} --period {period}us"
    options += f" --blockage {blockage}us --noise {rng.choice([0, 0, 0.3])}"
    command = fetch_command("map", *options.split())
    printed = subprocess.run(command, check=True, stdout=subprocess.PIPE, text=True).stdout
    told = [float(n) * MICROSECONDS[unit] for n, unit in re.findall(r"every (.*?)(m?s)", printed)]
    is_found = told and all(abs(each - period) <= period / 100 for each in told)
    has_lapsed = slice_size == 1024 and "no rhythm" in printed
    return None if is_found and not has_lapsed else (options, printed)


def main():
    rng = random.Random(1)
    with serving(log=subprocess.DEVNULL):
        wrong = [miss for _ in range(60) if (miss := misses(rng))]

    assert not wrong, f"{len(wrong)} rotors were missed, such as {wrong[0]}"


main()
