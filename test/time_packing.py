#!/usr/bin/env python3
"""Times the packing of a few long scratches. It starts in an empty folder."""
import hashlib
import pathlib
import random

from timing import CORES, pack_within, write_scratches


def digest(printed):
    return hashlib.sha256(printed.encode() + pathlib.Path("table").read_bytes()).hexdigest()[:16]


def check_two_crossing_scratches():
    """Each digest is of the merges and the table that pricing every hull afresh gives."""
    for sectors, expected in (100, "232cdabcf28cb19f"), (63, "6e793c604c8d19d3"):
        write_scratches(2_000_000, sectors, [0, 1])
        _, printed = pack_within(20 * CORES, 2_000_000, sectors, 4096, "--explain")
        assert digest(printed) == expected, sectors


def check_growth():
    """Crossing scratches take about as long for each track, however many there are. Sixteen times
    the tracks may take 64 times as long, where the square would be 256. It's timed on one core, so
    that waiting for the others doesn't count."""
    rng = random.Random(1)
    drawn = [(rng.randint(40, 160), [0, rng.choice([-1, 1, 1.5, 3])]) for _ in range(4)]
    for sectors, slopes in [(100, [0, 1]), (63, [0, 1]), (63, [1, 2]), *drawn]:
        write_scratches(62_500, sectors, slopes)
        short, _ = pack_within(60, 62_500, sectors, 4096, on_one_core=True)
        write_scratches(1_000_000, sectors, slopes)
        pack_within(64 * short + 2, 1_000_000, sectors, 4096, on_one_core=True)


check_two_crossing_scratches()
check_growth()
